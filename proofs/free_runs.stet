// Why the words of free_runs.stet say what their bits do.

part of free_runs

// The 64 bits that begin at this one.
spec fn window_at(word: u64, next: u64, start: Int) -> u64 {
  require 0 <= start < word_size

  (word >> start) | ((next <<% 1) <<% (word_size - 1 - start))
}

// How many slots are free from this bit of a word on, up to `max_run`.
spec fn run_at(word: u64, next: u64, at: Int) -> Int {
  opaque

  claim 0 <= result <= max_run

  if 0 <= at < word_size { min(window_at(word, next, at).trailing_zeros(), max_run) } else { 0 }
}

spec fn is_longest(word: u64, next: u64, size: Int) -> Bool {
  (every at in 0..word_size { run_at(word, next, at) <= size })
    and any at in 0..word_size { run_at(word, next, at) == size }
}

// The bits that a run of slots has in one word.
pub spec fn mask_in(word: Int, start: Size, size: RunSize) -> u64 {
  run = (u64(1) <<% size) -% 1
  shift = start % word_size
  if word == start / word_size {
    run <<% shift
  } else if word == start / word_size + 1 {
    (run >> 1) >> (word_size - 1 - shift)
  } else {
    0
  }
}

proof fn skips_run(word: u64, next: u64, start: Int) {
  require 0 <= start < word_size

  spec run = window_at(word, next, start).trailing_zeros()
  claim run_at(word, next, start) == min(run, max_run)
  claim every at in start..min(start + run, word_size) { run_at(word, next, at) <= run }

  prove every at in start..min(start + run, word_size) { run_at(word, next, at) <= run } by {
    if run < max_run { window_bit(word, next, at, start + run - at) }
  }
}

proof fn skips_used(word: u64, next: u64, start: Int) {
  require 0 <= start < word_size

  spec count = (~window_at(word, next, start)).trailing_zeros()
  claim every at in start..min(start + count, word_size) { run_at(word, next, at) == 0 }

  prove every at in start..min(start + count, word_size) { run_at(word, next, at) == 0 } by {
    leading_bits_are_set(window_at(word, next, start), at - start)
  }
}

proof fn skips_used_in_word(word: u64, next: u64, start: Int) {
  require 0 <= start < word_size

  spec count = (~(word >> start)).trailing_zeros()
  claim every at in start..min(start + count, word_size) { run_at(word, next, at) == 0 }

  prove every at in start..min(start + count, word_size) { run_at(word, next, at) == 0 } by {
    leading_bits_are_set(word >> start, at - start)
  }
}

proof fn far_words_keep_their_runs(
  bits: u64,
  next: u64,
  word: Int,
  start: Size,
  size: RunSize,
  longest: Int,
) {
  require word >= 0, is_longest(bits, next, longest)
  claim max(start - max_run, 0) / word_size <= word <= (start + size - 1) / word_size
    or is_longest(bits ^ mask_in(word, start, size), next ^ mask_in(word + 1, start, size), longest)

  if max(start - max_run, 0) / word_size <= word <= (start + size - 1) / word_size { return }
  mask = mask_in(word + 1, start, size)
  prove mask_in(word, start, size) == 0
  prove mask & 0x1f_ffff == 0
  prove every at in 0..word_size { run_at(bits, next ^ mask, at) == run_at(bits, next, at) } by {
    unfold run_at(bits, next ^ mask, at)
    (a, b) = (window_at(bits, next ^ mask, at), window_at(bits, next, at))
    same_start_same_run(a, b)
  }
}

proof fn same_start_same_run(a: u64, b: u64) {
  require a & 0x1f_ffff == b & 0x1f_ffff
  claim min(a.trailing_zeros(), max_run) == min(b.trailing_zeros(), max_run)
}

proof fn leading_bits_are_set(word: u64, at: Int) {
  require 0 <= at < (~word).trailing_zeros()
  claim has_bit(word, at)
}

proof fn window_bit(word: u64, next: u64, start: Int, offset: Int) {
  require 0 <= start < word_size, 0 <= offset < word_size

  spec at = start + offset
  claim has_bit(window_at(word, next, start), offset)
    == if at < word_size { has_bit(word, at) } else { has_bit(next, at - word_size) } by bits
}

proof fn bit_from(bits: [u64], word: Int, start: Int, offset: Int) {
  require 0 <= word < bits.size - 1, 0 <= start < word_size, 0 <= offset < word_size
  claim has_bit(window_at(bits[word], bits[word + 1], start), offset)
    == is_set(bits, word * word_size + start + offset)

  window_bit(bits[word], bits[word + 1], start, offset)
}

proof fn run_is_clear(bits: [u64], word: Int, start: Int, size: RunSize) {
  require 0 <= word < bits.size - 1, 0 <= start < word_size
  claim (run_at(bits[word], bits[word + 1], start) >= size)
    == is_clear(bits, word * word_size + start, size)

  window = window_at(bits[word], bits[word + 1], start)
  run = window.trailing_zeros()
  first = word * word_size + start
  if run >= size {
    prove every at in first..first + size { not is_set(bits, at) } by {
      bit_from(bits, word, start, at - first)
    }
  } else {
    bit_from(bits, word, start, run)
  }
}

proof fn first_in_first_word(bits: [u64], longest: [u8], word: Int, start: Int, size: RunSize) {
  require bits.size == longest.size + 1, 0 <= word < longest.size, 0 <= start < word_size
  require every at in 0..word {
    longest[at] < size and is_longest(bits[at], bits[at + 1], longest[at])
  }

  require run_at(bits[word], bits[word + 1], start) >= size
  require every at in 0..start { run_at(bits[word], bits[word + 1], at) < size }
  claim is_first_fit(bits, word * word_size + start, size)

  run_is_clear(bits, word, start, size)
  prove every at in 0..word * word_size + start { not is_clear(bits, at, size) } by {
    run_is_clear(bits, at / word_size, at % word_size, size)
  }
}

// What a flip does to each slot's bit.
proof fn flips_its_run(before: [u64], after: [u64], start: Size, size: RunSize) {
  require after.size == before.size, start + size <= room_in(before)
  require every word in 0..after.size { after[word] == before[word] ^ mask_in(word, start, size) }
  claim every at: Int {
    is_set(after, at) == (is_set(before, at) != (start <= at < start + size))
  }

  claim every word in after.size - 2..after.size { after[word] == before[word] }
}

// The runs depend on nothing but the bits.
pub proof fn same_bits_same_runs(a: FreeRuns, b: FreeRuns) {
  require a.used == b.used
  claim identical(a, b)
}
