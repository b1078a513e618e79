// Shares the work on a large directory among the processor's cores. Each part then fits in its
// core's cache, which the whole directory doesn't. A small directory starts no threads.

import parallel
import ./layout { end_mark, slot_size }

// How many slots a core takes at a time.
pub const part_slots = 8192

// Whether this many slots are worth sharing. Fewer take less time than it does to wake a thread.
pub fn is_large(slot_count: Size) -> Bool { slot_count > part_slots }

// Whether the end mark seems to come late enough for a search to be shared among cores. This only
// affects speed, so it doesn't matter that old slots after the end mark can fool it.
pub fn seems_large(disk: [u8]) -> Bool {
  disk.get(2 * part_slots * slot_size) is some(byte) and byte != end_mark
}

// Returns the answer for each part of the slots, given where it starts and ends.
pub inline fn map<T>(slot_count: Size, answer: pure fn(Size, Size) -> T) -> List<T> {
  if not is_large(slot_count) { return [answer(0, slot_count)] }
  parallel.filled_by(slot_count.ceil_div(part_slots), part => {
    answer(part * part_slots, min((part + 1) * part_slots, slot_count))
  })
}
