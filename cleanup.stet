// Finds what an old writer leaves behind: chains that have lost their short entries, and long names
// that it has reused because it couldn't see them.

import ./layout { Slot, chain_size, deleted_mark, kind_of, name_in, short_name_of }
import ./names { upper_unit }
import ./short_names { short_name_matches, short_text }

// Returns the short entry of each file whose long name is another file's short name, or an earlier
// file's long name.
pub fn files_with_clashing_names(slots: [Slot]) -> List<Size> {
  claim every at in result { at < slots.size and kind_of(slots[at]) == :file }

  var short_keys = Set<List<u16>>()
  for slot in slots {
    if kind_of(slot) == :file {
      short_keys.add(key(short_text(short_name_of(slot)).to_utf16()))
    }
  }

  var long_keys = Set<List<u16>>(), clashing = List<Size>()
  for at, slot in slots {
    if kind_of(slot) != :file { continue }
    name = name_in(slots[at - chain_size(slots, at)..at]) else continue
    if short_name_matches(short_name_of(slot), name) { continue }
    long_key = key(name.units)
    if short_keys.has(long_key) or not long_keys.add(long_key) { clashing.push(at) }
  }

  clashing
}

fn key(units: [u16]) -> List<u16> { units.map(upper_unit) }

// Frees each long-name slot that isn't in a file's chain, and returns how many there were.
pub fn free_orphans(edit slots: [Slot]) -> Size {
  // Going backward, a short entry comes before its chain.
  var freed: Size = 0, chain_start = slots.size
  for at in reverse 0..slots.size {
    match kind_of(slots[at]) {
      :file => chain_start = at - chain_size(slots, at)
      :long_name => if at < chain_start {
        slots[at][0] = deleted_mark
        freed += 1
      }
      :free | :reserved => {}
    }
  }

  freed
}
