// Shares the work on a large directory among the processor's cores. Each part then fits in its
// core's cache, which the whole directory doesn't. A small directory starts no threads.

import parallel

// How many slots a core takes at a time.
pub const part_slots = 8192

// Whether this many slots are worth sharing. Fewer take less time than it does to wake a thread.
pub fn is_large(slot_count: Size) -> Bool { slot_count > part_slots }

// Makes a list like `List.filled_by`, from a directory of this many slots.
pub inline fn filled_by<T>(count: Size, slot_count: Size, item: pure fn(Int) -> T) -> List<T> {
  if is_large(slot_count) { parallel.filled_by(count, item) } else { List.filled_by(count, item) }
}

// Returns the answer for each part of the slots, given where it starts and ends.
pub inline fn map<T>(slot_count: Size, answer: pure fn(Size, Size) -> T) -> List<T> {
  if not is_large(slot_count) { return [answer(0, slot_count)] }
  parallel.filled_by(slot_count.ceil_div(part_slots), part => {
    answer(part * part_slots, min((part + 1) * part_slots, slot_count))
  })
}
