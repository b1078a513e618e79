// The files in a directory's slots, for claims. Nothing here knows of the index.
//
// Here and in every module, a spec function that gives just what some code returns has that code's
// name after `spec_`, as `spec_kind_of` has `kind_of`'s. The two are written apart, so that one
// slip can't change both.
//
// A file goes by the position of its short entry, and there are six words for its names. A spelling
// is a name's UTF-16 units in their own case. Two names have the same capitals just if they differ
// in nothing but case.
//
//   Its alias                                 alias_spelling_at   alias_capitals_at
//   The long name that's in its chain         long_spelling_at    long_capitals_at
//   That long name, if a file may have it     shown_spelling_at   shown_capitals_at

import ./layout {
  Slot, deleted_mark, is_chain, is_in_use, is_name_for, max_chain_size, slot_size, spec_chain_size,
  spec_kind_of, spec_units_in,
}
import ./pieces { spec_folded }
import ./short_names { short_name_size, spelling_of }

part proofs/files

pub spec fn spec_has_file(slots: [Slot], at: Int) -> Bool {
  0 <= at < slots.size and spec_kind_of(slots[at]) == :file
}

pub spec fn spec_first_slot_of(slots: [Slot], at: Int) -> Int { at - spec_chain_size(slots, at) }

pub spec fn alias_spelling_at(slots: [Slot], at: Int) -> List<u16>? {
  if spec_has_file(slots, at) { spelling_of(slots[at][..short_name_size]) } else { none }
}

pub spec fn alias_capitals_at(slots: [Slot], at: Int) -> List<u16> {
  opaque

  if 0 <= at < slots.size { spec_folded(spelling_of(slots[at][..short_name_size])) } else { [] }
}

pub spec fn long_spelling_at(slots: [Slot], at: Int) -> List<u16>? {
  if spec_has_file(slots, at) and spec_chain_size(slots, at) > 0 {
    spec_units_in(slots[spec_first_slot_of(slots, at)..at])
  } else {
    none
  }
}

pub spec fn long_capitals_at(slots: [Slot], at: Int) -> List<u16>? {
  opaque

  claim (result is none) == (spec_chain_size(slots, at) == 0)

  if spec_chain_size(slots, at) == 0 {
    none
  } else {
    spec_folded(spec_units_in(slots[spec_first_slot_of(slots, at)..at]))
  }
}

pub spec fn shown_spelling_at(slots: [Slot], at: Int) -> List<u16>? {
  opaque

  claim if result is some(units) {
    spec_has_file(slots, at) and long_capitals_at(slots, at) == spec_folded(units)
  }

  spelling = try long_spelling_at(slots, at)
  if is_name_for(none, spelling) { none } else { spelling }
}

pub spec fn shown_capitals_at(slots: [Slot], at: Int) -> List<u16>? {
  if shown_spelling_at(slots, at) is none { none } else { long_capitals_at(slots, at) }
}

// Whether there's a file here, whose long or short name is this name.
pub spec fn has_name(slots: [Slot], at: Int, name: [u16]) -> Bool {
  spec_has_file(slots, at)
    and (alias_capitals_at(slots, at) == name or long_capitals_at(slots, at) == name)
}

// Whether a slot is part of a long name that's being ignored.
pub spec fn is_orphan(slots: [Slot], at: Int) -> Bool {
  0 <= at < slots.size and spec_kind_of(slots[at]) == :long_name and not is_in_use(slots, at)
}

// Whether there's a file here before and after a change, with the same slots and names.
pub spec fn keeps_names(before: [Slot], after: [Slot], at: Int) -> Bool {
  spec_has_file(before, at)
    and spec_has_file(after, at)
    and spec_chain_size(after, at) == spec_chain_size(before, at)
    and alias_capitals_at(after, at) == alias_capitals_at(before, at)
    and long_capitals_at(after, at) == long_capitals_at(before, at)
}

// The same, and any long name is shown just as it was.
pub spec fn keeps_spelling(before: [Slot], after: [Slot], at: Int) -> Bool {
  keeps_names(before, after, at) and shown_spelling_at(after, at) == shown_spelling_at(before, at)
}

// Whether each slot that has changed was free or part of a long name, and still is one of those.
pub spec fn keeps_short_entries(before: [Slot], after: [Slot]) -> Bool {
  after.size == before.size and every i, slot in before {
    after[i] == slot
      or (spec_kind_of(slot) is :free | :long_name and spec_kind_of(after[i]) is :free | :long_name)
  }
}

// Whether the same files and other slots are in use outside this range, under the same names.
pub spec fn is_same_outside(before: [Slot], after: [Slot], from: Int, to: Int) -> Bool {
  every at in 0..max(before.size, after.size) {
    if not from <= at < to {
      is_in_use(after, at) == is_in_use(before, at)
        and (keeps_names(before, after, at)
          or not (spec_has_file(before, at) or spec_has_file(after, at)))
    }
  }
}

// Whether `more` has a file in these slots, where `fewer` has none, and they're otherwise the same.
pub spec fn differ_by_file(fewer: [Slot], more: [Slot], first: Int, at: Int) -> Bool {
  spec_has_file(more, at)
    and first == spec_first_slot_of(more, at)
    and is_same_outside(fewer, more, first, at + 1)
    and (every i in first..=at { not is_in_use(fewer, i) and not spec_has_file(fewer, i) })
    and every i in 0..max(fewer.size, more.size) { first <= i <= at or fewer.get(i) == more.get(i) }
}

// A slot is deleted by changing its first byte, and no other.
pub spec fn deleted(slot: Slot) -> Slot {
  opaque

  claim spec_kind_of(result) == :free and result[0] == deleted_mark
  claim every at in 1..slot_size { result[at] == slot[at] }

  var marked = slot
  marked[0] = deleted_mark
  marked
}

pub spec fn without_file(slots: [Slot], at: Int) -> List<Slot> {
  opaque

  claim result.size == slots.size
  claim every i, slot in slots {
    result[i] == if spec_first_slot_of(slots, at) <= i <= at { deleted(slot) } else { slot }
  }

  range_list(0, slots.size)
    .map(i => if spec_first_slot_of(slots, at) <= i <= at { deleted(slots[i]) } else { slots[i] })
}

pub spec fn without_orphans(slots: [Slot]) -> List<Slot> {
  opaque

  claim result.size == slots.size
  claim every i, slot in slots {
    result[i] == if is_orphan(slots, i) { deleted(slot) } else { slot }
  }

  range_list(0, slots.size).map(i => if is_orphan(slots, i) { deleted(slots[i]) } else { slots[i] })
}
