// Tells which files of a folder are the jobs in a copy that was saved earlier. The cutter never
// moves a short entry, so a file is only compared with the one in the same slot.

import ./files { shown_spelling_at, spec_has_file }
import ./layout { Slot, details_of, short_name_of }
import ./reading { has_file, shown_text }

// What a slot has in the folder, compared with the copy. It's `unrelated` unless both have a short
// entry there, and those are the same job's.
pub type Likeness = same_short_name | renamed | unrelated

// A short entry's name is its first 11 bytes, and its attributes are the next. The last 12 are its
// cluster, time, date and size.
pub spec fn spec_likeness_at(saved: [Slot], slots: [Slot], at: Int) -> Likeness {
  opaque

  claim result == :unrelated or (spec_has_file(saved, at) and spec_has_file(slots, at))

  if not spec_has_file(saved, at) or not spec_has_file(slots, at) { return :unrelated }
  (before, after) = (saved[at], slots[at])
  has_cluster = before[20..22] != [0, 0] or before[26..28] != [0, 0]
  if before[..11] == after[..11] {
    :same_short_name
  } else {
    if has_cluster and before[20..] == after[20..] { :renamed } else { :unrelated }
  }
}

pub fn likeness_at(saved: [Slot], slots: [Slot], at: Size) -> Likeness {
  claim result == spec_likeness_at(saved, slots, at)

  if not has_file(saved, at) or not has_file(slots, at) { return :unrelated }
  if short_name_of(saved[at]) == short_name_of(slots[at]) { return :same_short_name }
  before = details_of(saved[at])
  after = details_of(slots[at])

  // Every empty file has a cluster of 0, so that doesn't tell one from another.
  has_same_contents = before.first_cluster != 0
    and before.first_cluster == after.first_cluster
    and before.size == after.size
    and before.date == after.date
    and before.time == after.time
  if has_same_contents { :renamed } else { :unrelated }
}

// Whether there's a job here that has kept its short name, but has other details, or shows a
// long name that the copy doesn't show for it.
pub spec fn spec_has_changed(saved: [Slot], slots: [Slot], at: Int) -> Bool {
  opaque

  claim if result { spec_likeness_at(saved, slots, at) == :same_short_name }

  spec_likeness_at(saved, slots, at) == :same_short_name
    and (saved[at][11] != slots[at][11]
      or saved[at][20..] != slots[at][20..]
      or (shown_spelling_at(slots, at) is some(name) and shown_spelling_at(saved, at) != name))
}

pub fn has_changed(saved: [Slot], slots: [Slot], at: Size) -> Bool {
  proved require spec_likeness_at(saved, slots, at) == :same_short_name
  claim result == spec_has_changed(saved, slots, at)

  details_of(saved[at]) != details_of(slots[at]) or compare_long_names(saved, slots, at) == :other
}

// The long name that a slot's file shows, compared with what the copy shows there. It's `other` if
// the copy has another spelling, or none.
pub type ShownName = absent | same | other

pub inline fn compare_long_names(saved: [Slot], slots: [Slot], at: Size) -> ShownName {
  claim result
    == if shown_spelling_at(slots, at) is some(spelling) {
      if shown_spelling_at(saved, at) == spelling { :same } else { :other }
    } else {
      :absent
    }

  name = shown_text(slots, at) else return :absent
  old_name = shown_text(saved, at) else return :other
  proof utf16_round_trip(name)
  proof utf16_round_trip(old_name)
  if name == old_name { :same } else { :other }
}
