// Loops over a whole directory, which use several cores if it's large.

import parallel
import ./files { spec_has_file }
import ./layout { Slot, end_mark, is_file, max_slots, slot_size }
import ./parts { is_large, seems_large }

// Makes a list like `List.filled_by`, from a directory of this many slots.
pub inline fn filled_by<T>(count: Size, slot_count: Size, item: pure fn(Int) -> T) -> List<T> {
  if is_large(slot_count) { parallel.filled_by(count, item) } else { List.filled_by(count, item) }
}

// Returns how many whole slots come before the end mark.
pub fn count_before_end(disk: [u8]) -> Size {
  claim result <= disk.size / slot_size
  claim has_no_end(disk, 0, result)
    and (result == disk.size / slot_size or disk[result * slot_size] == end_mark)

  count = disk.size / slot_size
  if not seems_large(disk) { return find_end(disk, 0, count) else count }
  for part, end in parts.map(count, (from, to) => find_end(disk, from, to)) {
    invariant has_no_end(disk, 0, min(part * parts.part_slots, count))

    if end is some(at) { return at }
  }

  count
}

spec fn has_no_end(disk: [u8], from: Int, to: Int) -> Bool {
  every at in from..to { disk.get(at * slot_size) != end_mark }
}

fn find_end(disk: [u8], from: Size, to: Size) -> Size? {
  require to <= disk.size / slot_size
  claim has_no_end(disk, from, result else to)
  claim if result is some(at) { from <= at < to and disk[at * slot_size] == end_mark }

  for at in from..to {
    if disk[at * slot_size] == end_mark { return at }
  }

  none
}

// Returns the position of each file's short entry.
pub fn file_positions(slots: [Slot]) -> List<u16> {
  require slots.size <= max_slots
  claim are_files_before(slots, result, slots.size) and result.size <= slots.size

  // Files come too irregularly for a branch to be predicted, so each slot first gets a bit.
  words = filled_by(slots.size.ceil_div(64), slots.size, word => file_bits(slots, word * 64))

  var positions = List<u16>()
  positions.reserve_exact(words.sum(bits => bits.count_ones()))
  for word, all_bits in words {
    var bits = all_bits
    spec var done = 0
    while bits != 0 {
      invariant 0 <= done <= 64 and are_files_before(slots, positions, word * 64 + done)
      invariant every i in 0..64 {
        has_bit(bits, i) == (i >= done and spec_has_file(slots, word * 64 + i))
      }

      spec done = bits.trailing_zeros() + 1
      positions.push(u16(word * 64 + bits.trailing_zeros()))
      bits &= bits - 1
    }
  }

  positions
}

// Returns a bit for each of the 64 slots from `start` on, which is set if that's a short entry.
inline fn file_bits(slots: [Slot], start: Size) -> u64 {
  require start <= slots.size
  claim every i in 0..64 { has_bit(result, i) == spec_has_file(slots, start + i) }

  var bits: u64 = 0
  for i, slot in slots[start..].first_items(64) { bits |= u64(Int(is_file(slot))) << i }

  bits
}

// Whether these are the positions of the files before `end`, all of them and in order.
pub spec fn are_files_before(slots: [Slot], positions: [u16], end: Int) -> Bool {
  positions.size <= end_of(positions, positions.size) <= min(end, slots.size)
    and has_no_file(slots, end_of(positions, positions.size), end)
    and every i, at in positions {
      end_of(positions, i) <= at
        and spec_has_file(slots, at)
        and has_no_file(slots, end_of(positions, i), at)
    }
}

// The slot after the first `count` files.
pub spec fn end_of(positions: [u16], count: Int) -> Int {
  if 1 <= count <= positions.size { positions[count - 1] + 1 } else { 0 }
}

pub spec fn has_no_file(slots: [Slot], from: Int, to: Int) -> Bool {
  every at in from..to { not spec_has_file(slots, at) }
}

pub proof fn has_every_file(slots: [Slot], positions: [u16], count: Int) {
  require are_files_before(slots, positions, slots.size), 0 <= count <= positions.size
  decreases count
  claim every at in 0..end_of(positions, count) {
    if spec_has_file(slots, at) {
      any i in 0..count { positions[i] == at }
    }
  }

  if count > 0 { has_every_file(slots, positions, count - 1) }
}
