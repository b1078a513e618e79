// Finds what an old writer leaves behind: chains that have lost their short entries, and long names
// that it has reused because it couldn't see them.

import ./files { alias_capitals_at, deleted, is_orphan, without_orphans }
import ./index { Index }
import ./layout { Slot, deleted_mark, kind_of }
import ./owners { Owners, is_alias_of_other }
import ./pieces { spec_folded }
import ./reading { shown_text }
import ./rules { is_long_name_before, must_yield }
import ./short_names { Key }

// Returns the short entry of each file whose long name is another file's short name, or an earlier
// file's long name.
pub fn files_with_clashing_names(slots: [Slot]) -> List<Size> {
  claim every at in result { at < slots.size and kind_of(slots[at]) == :file }
  claim every at in 0..slots.size { result.has(at) == must_yield(slots, at) }

  var owners = Owners.of_aliases(slots), clashing = List<Size>()
  for at, slot in slots {
    invariant every other in clashing { other < at and kind_of(slots[other]) == :file }
    invariant every other in 0..at { clashing.has(other) == must_yield(slots, other) }
    invariant every name: List<u16> {
      every later in at..slots.size {
        owners.has_rival(name, later)
          == (is_alias_of_other(slots, name, later, slots.size)
            or is_long_name_before(slots, name, at))
      }
    }

    if kind_of(slot) != :file { continue }
    proof unfold must_yield(slots, at)
    proof unfold alias_capitals_at(slots, at)
    name = shown_text(slots, at) else continue
    units = name.to_utf16()
    proof if Key.of_name(units) == Key.of(slot) {
      short_names.same_key_same_name(spec_folded(units), alias_capitals_at(slots, at))
    }

    is_own_alias = Key.of_name(units) == Key.of(slot)
    if not is_own_alias and not owners.add(units, at) { clashing.push(at) }
  }

  clashing
}

// Frees each long-name slot that isn't in a file's chain, and returns how many there were.
pub fn free_orphans(edit slots: [Slot], edit index: Index) -> Size {
  proved require index.slots == slots
  claim slots == without_orphans(old slots) and index.slots == slots
  claim index.limit == old index.limit and index.may_clash == old index.may_clash

  var freed: Size = 0
  orphans = index.take_orphans()
  for done, at in orphans {
    invariant every i in 0..slots.size {
      slots[i]
        == if is_orphan(old slots, i) and orphans[..done].has(u16(i)) {
          deleted((old slots)[i])
        } else {
          (old slots)[i]
        }
    }

    // A file may have been put here since, and then removed.
    if kind_of(slots[at]) != :long_name { continue }
    slots[at][0] = deleted_mark
    freed += 1
  }

  freed
}
