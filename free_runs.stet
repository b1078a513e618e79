// Which slots are in use, kept so that the first free run of a size can be found without a pass.

import masks
import ./layout { max_chain_size, max_slots }

// How many slots a file may need.
const max_run = max_chain_size + 1
pub type RunSize = Int where 1 <= it <= max_run

const word_size = 64

// `used` has a bit for each slot, and then two words that stay empty, so that there's always a run.
// For each word but the last, `longest` has the longest free run that starts there, up to
// `max_run`.
pub type FreeRuns { used: List<u64>, longest: List<u8> } where used.size == longest.size + 1

// Returns a bit for each of this many slots, none of them set.
pub fn blank_bits(slot_count: Size) -> List<u64> {
  require slot_count <= max_slots

  List.filled(slot_count.ceil_div(word_size) + 2, 0)
}

// Flips the bits for a file's slots.
pub inline fn flip(edit bits: [u64], start: Size, size: RunSize) {
  run = (u64(1) << size) - 1
  shift = start % word_size
  bits[start / word_size] ^= run <<% shift
  bits[start / word_size + 1] ^= (run >> 1) >> (word_size - 1 - shift)
}

// `used` came from `blank_bits`.
pub fn FreeRuns.of(take used: List<u64>) -> FreeRuns {
  longest = List.filled_by(used.size - 1, word => longest_run(used[word], used[word + 1]))
  FreeRuns { used, longest }
}

pub fn FreeRuns.is_used(self, at: Size) -> Bool {
  (@used[at / word_size] >> (at % word_size)) & 1 != 0
}

// Takes slots that were all free, or frees slots that were all in use.
pub fn FreeRuns.flip(edit self, start: Size, size: RunSize) {
  flip(edit @used, start, size)

  // A run that starts in the word before may reach these slots.
  for word in max(start - max_run, 0) / word_size..=(start + size - 1) / word_size {
    @longest[word] = longest_run(@used[word], @used[word + 1])
  }
}

// Returns the start of the first run of this many free slots, which may go past the last slot.
pub fn FreeRuns.first_fit(self, size: RunSize) -> Size {
  word = first_at_least(@longest, u8(size))
  var start = 0
  loop {
    // Each step passes over slots in use, and then over a run that's too short.
    start += (~bits_from(@used[word], @used[word + 1], start)).trailing_zeros()
    run = bits_from(@used[word], @used[word + 1], start).trailing_zeros()
    if run >= size { return word * word_size + start }
    start += run
  }
}

simd fn first_at_least(sizes: [u8], wanted: u8) -> Size {
  var start: Size = 0
  while start + 32 <= sizes.size {
    block = sizes[start..start + 32]
    found = masks.bitmask_x32(lane => block[lane] >= wanted)
    if found != 0 { return start + found.trailing_zeros() }
    start += 32
  }

  start + (sizes[start..].find_where(size => size >= wanted) else panic("the last word is free"))
}

fn longest_run(word: u64, next: u64) -> u8 {
  var longest = 0, start = (~word).trailing_zeros()
  while start < word_size {
    run = bits_from(word, next, start).trailing_zeros()
    longest = max(longest, run)
    start += run
    if start < word_size { start += (~(word >> start)).trailing_zeros() }
  }

  u8(min(longest, max_run))
}

// Returns the 64 bits that begin at this one.
inline fn bits_from(word: u64, next: u64, start: Int) -> u64 {
  (word >> start) | ((next <<% 1) <<% (word_size - 1 - start))
}
