// Which slots are in use, kept so that the first free run of a size can be found without a pass.

import masks
import ./layout { max_chain_size, max_slots }

part proofs/free_runs

// How many slots a file may need.
const max_run = max_chain_size + 1
pub type RunSize = Int where 1 <= it <= max_run

const word_size = 64

// `used` has a bit for each slot, and then two words that stay empty, so that there's always a run.
// For each word but the last, `longest` has the longest free run that starts there, up to
// `max_run`.
pub type FreeRuns { pub readonly used: List<u64>, longest: List<u8> }
  where used.size == longest.size + 1, 2 <= used.size <= max_slots / word_size + 2
  claim @used[@used.size - 2] == 0 and @used[@used.size - 1] == 0
  claim every word in 0..@longest.size { is_longest(@used[word], @used[word + 1], @longest[word]) }

pub spec fn is_set(bits: [u64], at: Int) -> Bool {
  opaque

  0 <= at < bits.size * word_size and has_bit(bits[at / word_size], at % word_size)
}

pub spec fn is_clear(bits: [u64], start: Int, size: Int) -> Bool {
  every at in start..start + size { not is_set(bits, at) }
}

pub spec fn is_flipped(before: [u64], after: [u64], start: Size, size: RunSize) -> Bool {
  after.size == before.size
    and (every word in 0..after.size { after[word] == before[word] ^ mask_in(word, start, size) })
    and (every word in max(after.size - 2, 0)..after.size { after[word] == before[word] })
    and every at: Int {
      is_set(after, at) == (is_set(before, at) != (start <= at < start + size))
    }
}

// How many slots these bits have room for.
pub spec fn room_in(bits: [u64]) -> Int { (bits.size - 2) * word_size }

// Returns a bit for each of this many slots, none of them set.
pub fn blank_bits(slot_count: Size) -> List<u64> {
  require slot_count <= max_slots
  claim slot_count <= room_in(result) <= max_slots
  claim result.size >= 2 and result[result.size - 2] == 0 and result[result.size - 1] == 0
  claim every at: Int { not is_set(result, at) }

  List.filled(slot_count.ceil_div(word_size) + 2, 0)
}

// Flips the bits for a file's slots.
pub inline fn flip(edit bits: [u64], start: Size, size: RunSize) {
  proved require start + size <= room_in(bits)
  claim is_flipped(old bits, bits, start, size) by { flips_its_run(old bits, bits, start, size) }

  run = (u64(1) << size) - 1
  shift = start % word_size
  bits[start / word_size] ^= run <<% shift
  bits[start / word_size + 1] ^= (run >> 1) >> (word_size - 1 - shift)
}

// `used` came from `blank_bits`.
pub fn FreeRuns.of(take used: List<u64>) -> FreeRuns {
  require 2 <= used.size <= max_slots / word_size + 2
  require used[used.size - 2] == 0 and used[used.size - 1] == 0
  claim result.used == used

  longest = List.filled_by(used.size - 1, word => longest_run(used[word], used[word + 1]))
  FreeRuns { used, longest }
}

pub fn FreeRuns.is_used(self, at: Size) -> Bool {
  require at < @used.size * word_size
  claim result == is_set(@used, at)

  (@used[at / word_size] >> (at % word_size)) & 1 != 0
}

// Takes slots that were all free, or frees slots that were all in use.
pub fn FreeRuns.flip(edit self, start: Size, size: RunSize) {
  proved require start + size <= room_in(@used)
  claim is_flipped(old @used, @used, start, size)

  flip(edit @used, start, size)

  // A run that starts in the word before may reach these slots.
  spec first = max(start - max_run, 0) / word_size
  spec last = (start + size - 1) / word_size
  prove every word in 0..@longest.size {
    first <= word <= last or is_longest(@used[word], @used[word + 1], @longest[word])
  } by {
    far_words_keep_their_runs(
      (old @used)[word],
      (old @used)[word + 1],
      word,
      start,
      size,
      @longest[word],
    )
  }

  for word in max(start - max_run, 0) / word_size..(start + size - 1) / word_size + 1 {
    @longest[word] = longest_run(@used[word], @used[word + 1])
  }
}

// Returns the start of the first run of this many free slots, which may go past the last slot.
pub fn FreeRuns.first_fit(self, size: RunSize) -> Size {
  claim is_first_fit(@used, result, size)

  // The last two words are empty, so the search always ends.
  prove @longest[@longest.size - 1] >= size
  word = first_at_least(@longest, u8(size))
  start = first_run(@used[word], @used[word + 1], size)
  proof first_in_first_word(@used, @longest, word, start, size)
  word * word_size + start
}

pub spec fn is_first_fit(bits: [u64], start: Int, size: Int) -> Bool {
  start >= 0
    and is_clear(bits, start, size)
    and every earlier in 0..start { not is_clear(bits, earlier, size) }
}

// Returns where the first run of this size starts in a word that has one.
inline fn first_run(word: u64, next: u64, size: RunSize) -> Size {
  proved require any at in 0..word_size { run_at(word, next, at) >= size }
  claim result < word_size and run_at(word, next, result) >= size
  claim every at in 0..result { run_at(word, next, at) < size }

  var start = 0
  loop {
    invariant every at in 0..start { run_at(word, next, at) < size }

    // Each step passes over slots in use, and then over a run that's too short.
    proof skips_used(word, next, start)
    start += (~bits_from(word, next, start)).trailing_zeros()
    run = bits_from(word, next, start).trailing_zeros()
    proof skips_run(word, next, start)
    if run >= size { return start }
    start += run
  }
}

simd fn first_at_least(sizes: [u8], wanted: u8) -> Size {
  proved require sizes.size > 0 and sizes[sizes.size - 1] >= wanted
  claim result < sizes.size and sizes[result] >= wanted
  claim every at in 0..result { sizes[at] < wanted }

  var start: Size = 0
  while start + 32 <= sizes.size {
    block = sizes[start..start + 32]
    found = masks.bitmask_x32(lane => block[lane] >= wanted)
    if found != 0 { return start + found.trailing_zeros() }
    start += 32
  }

  start + (sizes[start..].find_where(size => size >= wanted) else never)
}

fn longest_run(word: u64, next: u64) -> u8 {
  claim is_longest(word, next, result)

  var longest = 0, start = (~word).trailing_zeros()
  proof skips_used_in_word(word, next, 0)
  while start < word_size {
    invariant every at in 0..min(start, word_size) { run_at(word, next, at) <= longest }
    invariant longest == 0
      or any at in 0..word_size { run_at(word, next, at) == min(longest, max_run) }

    run = bits_from(word, next, start).trailing_zeros()
    proof skips_run(word, next, start)
    longest = max(longest, run)
    start += run
    if start < word_size {
      proof skips_used_in_word(word, next, start)
      start += (~(word >> start)).trailing_zeros()
    }
  }

  u8(min(longest, max_run))
}

// Returns the 64 bits that begin at this one.
inline fn bits_from(word: u64, next: u64, start: Int) -> u64 {
  require 0 <= start < word_size

  (word >> start) | ((next <<% 1) <<% (word_size - 1 - start))
}
