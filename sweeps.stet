// Loops over a whole directory, which use several cores if it's large.

import parallel
import ./layout { Slot, end_mark, is_file, max_slots, slot_size }
import ./parts { is_large, seems_large }

// Makes a list like `List.filled_by`, from a directory of this many slots.
pub inline fn filled_by<T>(count: Size, slot_count: Size, item: pure fn(Int) -> T) -> List<T> {
  if is_large(slot_count) { parallel.filled_by(count, item) } else { List.filled_by(count, item) }
}

// Returns how many whole slots come before the end mark.
pub fn count_before_end(disk: [u8]) -> Size {
  claim result <= disk.size / slot_size

  count = disk.size / slot_size
  if not seems_large(disk) { return find_end(disk, 0, count) else count }
  parts.map(count, (from, to) => find_end(disk, from, to)).filter_map(end => end).first() else count
}

fn find_end(disk: [u8], from: Size, to: Size) -> Size? {
  require to <= disk.size / slot_size

  for at in from..to {
    if disk[at * slot_size] == end_mark { return at }
  }

  none
}

// Returns the position of each file's short entry.
pub fn file_positions(slots: [Slot]) -> List<u16> {
  require slots.size <= max_slots

  // Files come too irregularly for a branch to be predicted, so each slot first gets a bit.
  words = filled_by(slots.size.ceil_div(64), slots.size, word => {
    var bits: u64 = 0
    for i, slot in slots[word * 64..].first_items(64) { bits |= u64(Int(is_file(slot))) << i }
    bits
  })

  var positions = List<u16>()
  positions.reserve_exact(words.sum(bits => bits.count_ones()))
  for word, all_bits in words {
    var bits = all_bits
    while bits != 0 {
      positions.push(u16(word * 64 + bits.trailing_zeros()))
      bits &= bits - 1
    }
  }

  positions
}
