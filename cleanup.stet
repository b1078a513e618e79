// Finds what an old writer leaves behind: chains that have lost their short entries, and long names
// that it has reused because it couldn't see them.

import ./layout {
  Slot, chain_size, deleted_mark, is_chain, is_in_use, kind_of, max_chain_size, name_in,
}
import ./pieces { upper_unit }
import ./short_names { Key, short_text }

// Returns the short entry of each file whose long name is another file's short name, or an earlier
// file's long name.
pub fn files_with_clashing_names(slots: [Slot]) -> List<Size> {
  claim every at in result { at < slots.size and kind_of(slots[at]) == :file }

  var short_keys = Set<List<u16>>()
  for slot in slots {
    if kind_of(slot) == :file { short_keys.add(key(short_text(slot).to_utf16())) }
  }

  var long_keys = Set<List<u16>>(), clashing = List<Size>()
  for at, slot in slots {
    if kind_of(slot) != :file { continue }
    name = name_in(slots[at - chain_size(slots, at)..at]) else continue
    units = name.to_utf16()
    if Key.of_name(units) == Key.of(slot) { continue }
    long_key = key(units)
    if short_keys.has(long_key) or not long_keys.add(long_key) { clashing.push(at) }
  }

  clashing
}

fn key(units: [u16]) -> List<u16> { units.map(upper_unit) }

// Frees each long-name slot that isn't in a file's chain, and returns how many there were.
pub fn free_orphans(edit slots: [Slot]) -> Size {
  claim every i in 0..slots.size { is_cleaned(old slots, slots, i) }

  // Going backward, a short entry comes before its chain.
  var freed: Size = 0, chain_start = slots.size
  for at in reverse 0..slots.size {
    invariant every i in 0..at { slots[i] == (old slots)[i] }

    // Each slot that has been passed is as it should end up.
    invariant every i in at..slots.size { is_cleaned(old slots, slots, i) }

    // The slots from `chain_start` on are just those that a file behind us still owns.
    invariant every i in chain_start..at { is_in_use(old slots, i) }
    invariant every owner in at..slots.size {
      every size in 1..=max_chain_size {
        if kind_of((old slots)[owner]) == :file
            and is_chain(old slots, owner, size)
            and owner - size < at {
          chain_start <= owner - size
        }
      }
    }

    match kind_of(slots[at]) {
      :file => {
        size = chain_size(slots, at)
        prove size == 0 or is_chain(old slots, at, size)
        prove every other in 1..=max_chain_size {
          if is_chain(old slots, at, other) { is_chain(slots, at, other) }
        }

        chain_start = at - size
      }
      :long_name => if at < chain_start {
        slots[at][0] = deleted_mark
        freed += 1
      }
      :free | :reserved => {}
    }
  }

  freed
}

// Whether a slot has been freed if it was an orphan, and left alone if it wasn't.
spec fn is_cleaned(before: [Slot], after: [Slot], i: Int) -> Bool {
  0 <= i < before.size
    and i < after.size
    and if kind_of(before[i]) == :long_name and not is_in_use(before, i) {
      kind_of(after[i]) == :free
    } else {
      after[i] == before[i]
    }
}
