// What each kind of change to the slots does to the files in them.

part of files

// The short entry of the file whose chain has this slot, or else -1.
pub spec fn owner_of(slots: [Slot], i: Int) -> Int {
  opaque

  claim result == -1
    or (spec_has_file(slots, result) and spec_first_slot_of(slots, result) <= i < result)
  claim if result == -1 {
    every at in 0..slots.size {
      not (spec_has_file(slots, at) and spec_first_slot_of(slots, at) <= i < at)
    }
  }

  for at in 0..slots.size {
    invariant every other in 0..at {
      not (spec_has_file(slots, other) and spec_first_slot_of(slots, other) <= i < other)
    }

    if spec_has_file(slots, at) and spec_first_slot_of(slots, at) <= i < at { return at }
  }

  -1
}

pub proof fn has_one_chain(slots: [Slot], at: Int, size: Int) {
  require size <= max_chain_size, is_chain(slots, at, size)
  claim spec_chain_size(slots, at) == size
}

pub proof fn says_why_in_use(slots: [Slot], i: Int) {
  claim is_in_use(slots, i)
    == (0 <= i < slots.size
      and (spec_kind_of(slots[i]) is :file | :reserved or owner_of(slots, i) >= 0))
  claim if owner_of(slots, i) >= 0 { 0 <= i and spec_kind_of(slots[i]) == :long_name }
}

pub proof fn uses_its_slots(slots: [Slot], at: Int) {
  require spec_has_file(slots, at)
  claim spec_first_slot_of(slots, at) >= 0
  claim every i in spec_first_slot_of(slots, at)..=at { is_in_use(slots, i) }
  claim every i in spec_first_slot_of(slots, at)..at { spec_kind_of(slots[i]) == :long_name }
}

// A file keeps its names if neither its old chain nor any new one has a slot that changed.
pub proof fn file_is_kept(before: [Slot], after: [Slot], at: Int) {
  require spec_has_file(before, at), spec_has_file(after, at)
  require after[at][..short_name_size] == before[at][..short_name_size]
  require every i in spec_first_slot_of(before, at)..at { after[i] == before[i] }
  require every i in spec_first_slot_of(after, at)..at { after[i] == before[i] }
  claim keeps_names(before, after, at)

  if spec_chain_size(before, at) > 0 { has_one_chain(after, at, spec_chain_size(before, at)) }
}

pub proof fn spelling_is_kept(before: [Slot], after: [Slot], at: Int) {
  require spec_has_file(before, at), spec_has_file(after, at), after[at] == before[at]
  require every i in spec_first_slot_of(before, at)..at { after[i] == before[i] }
  require every i in spec_first_slot_of(after, at)..at { after[i] == before[i] }
  claim keeps_spelling(before, after, at)

  file_is_kept(before, after, at)
}

// Whether the files outside a range are kept, and none of them has a slot inside it.
spec fn keeps_files_outside(before: [Slot], after: [Slot], from: Int, to: Int) -> Bool {
  every at in 0..max(before.size, after.size) {
    if spec_has_file(before, at) or spec_has_file(after, at) {
      if from <= at < to {
        (not spec_has_file(before, at) or spec_first_slot_of(before, at) >= from)
          and (not spec_has_file(after, at) or spec_first_slot_of(after, at) >= from)
      } else {
        keeps_names(before, after, at)
      }
    }
  }
}

spec fn is_reserved_at(slots: [Slot], at: Int) -> Bool {
  0 <= at < slots.size and spec_kind_of(slots[at]) == :reserved
}

proof fn use_is_kept(before: [Slot], after: [Slot], from: Int, to: Int) {
  require keeps_files_outside(before, after, from, to)
  require every i in 0..max(before.size, after.size) {
    is_reserved_at(before, i) == is_reserved_at(after, i)
  }

  claim is_same_outside(before, after, from, to)

  prove every i in 0..max(before.size, after.size) {
    if not from <= i < to { is_in_use(after, i) == is_in_use(before, i) }
  } by {
    says_why_in_use(before, i)
  }
}

// Deleting a file's slots leaves the others as they were.
pub proof fn deletes_one_file(before: [Slot], at: Int) {
  require spec_has_file(before, at)
  claim differ_by_file(without_file(before, at), before, spec_first_slot_of(before, at), at)

  after = without_file(before, at)
  prove every other in 0..after.size {
    if other != at and spec_has_file(before, other) { keeps_names(before, after, other) }
  } by {
    file_is_kept(before, after, other)
  }

  use_is_kept(before, after, spec_first_slot_of(before, at), at + 1)
}

// Whether a run of slots is free, and follows one that's in use.
pub spec fn is_room(slots: [Slot], start: Int, end: Int) -> Bool {
  (start == 0 or is_in_use(slots, start - 1)) and every i in start..end { not is_in_use(slots, i) }
}

// So does writing a file where there's room, and it gets no chain but its own.
pub proof fn stores_one_file(before: [Slot], after: [Slot], start: Int, at: Int) {
  require 0 <= start <= at <= start + max_chain_size,
    start <= before.size,
    is_room(before, start, at + 1)
  require after.size == max(before.size, at + 1), spec_has_file(after, at)
  require start == at or is_chain(after, at, at - start)
  require every i in 0..before.size { start <= i <= at or after[i] == before[i] }
  claim differ_by_file(before, after, start, at)

  prove every other in 0..before.size {
    if spec_has_file(before, other) { keeps_names(before, after, other) }
  } by {
    file_is_kept(before, after, other)
  }

  use_is_kept(before, after, start, at + 1)
}

// Freeing orphans changes no file, and nor do new details.
pub proof fn changes_no_file(before: [Slot], after: [Slot]) {
  require after.size == before.size
  require every i in 0..after.size {
    after[i] == before[i]
      or ((is_orphan(before, i) or spec_kind_of(before[i]) == :free)
        and spec_kind_of(after[i]) == :free)
      or (spec_has_file(before, i)
        and spec_has_file(after, i)
        and after[i][..short_name_size] == before[i][..short_name_size])
  }

  claim is_same_outside(before, after, 0, 0)

  prove every at in 0..after.size {
    if spec_has_file(before, at) { keeps_names(before, after, at) }
  } by {
    file_is_kept(before, after, at)
  }

  use_is_kept(before, after, 0, 0)
}

pub proof fn frees_the_orphans(slots: [Slot]) {
  claim is_same_outside(slots, without_orphans(slots), 0, 0)
  claim every at in 0..slots.size { not is_orphan(without_orphans(slots), at) }

  changes_no_file(slots, without_orphans(slots))
}
