// Finds what an old writer leaves behind: chains that have lost their short entries, and long names
// that it has reused because it couldn't see them.

import ./index { Index }
import ./layout { Slot, chain_size, deleted_mark, is_in_use, kind_of, name_in }
import ./pieces { upper_unit }
import ./short_names { Key, short_text }

// Returns the short entry of each file whose long name is another file's short name, or an earlier
// file's long name.
pub fn files_with_clashing_names(slots: [Slot]) -> List<Size> {
  claim every at in result { at < slots.size and kind_of(slots[at]) == :file }

  var short_keys = Set<List<u16>>()
  for slot in slots {
    if kind_of(slot) == :file { short_keys.add(key(short_text(slot).to_utf16())) }
  }

  var long_keys = Set<List<u16>>(), clashing = List<Size>()
  for at, slot in slots {
    if kind_of(slot) != :file { continue }
    name = name_in(slots[at - chain_size(slots, at)..at]) else continue
    units = name.to_utf16()
    if Key.of_name(units) == Key.of(slot) { continue }
    long_key = key(units)
    if short_keys.has(long_key) or not long_keys.add(long_key) { clashing.push(at) }
  }

  clashing
}

fn key(units: [u16]) -> List<u16> { units.map(upper_unit) }

// Frees each long-name slot that isn't in a file's chain, and returns how many there were.
pub fn free_orphans(edit slots: [Slot], edit index: Index) -> Size {
  tested claim if (old index).describes(old slots, (old index).limit) {
    every i in 0..slots.size { is_cleaned(old slots, slots, i) }
  }

  var freed: Size = 0
  for at in index.take_orphans() {
    // A file may have been put here since, and then removed.
    if kind_of(slots[at]) != :long_name { continue }
    slots[at][0] = deleted_mark
    freed += 1
  }

  freed
}

// Whether a slot has been freed if it was an orphan, and left alone if it wasn't.
spec fn is_cleaned(before: [Slot], after: [Slot], i: Int) -> Bool {
  0 <= i < before.size
    and i < after.size
    and if kind_of(before[i]) == :long_name and not is_in_use(before, i) {
      kind_of(after[i]) == :free
    } else {
      after[i] == before[i]
    }
}
