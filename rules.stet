// The rules about names and room, stated from the slots alone. Names are given as capitals,
// and spellings as they were written.

import ./aliases { Basis, max_number }
import ./files {
  alias_capitals_at, alias_spelling_at, has_name, is_orphan, keeps_names, long_capitals_at,
  long_spelling_at, shown_capitals_at, shown_spelling_at, spec_first_slot_of, spec_has_file,
}
import ./layout { Slot, is_in_use, is_its_own_alias, slot_size }
import ./names { capitals_of, is_allowed }
import ./pieces { spec_folded }
import ./short_names { spelling_of }

// Whether these slots are the first bytes, and are followed by an end mark or by nothing.
pub spec fn are_slots_in(slots: [Slot], bytes: [u8]) -> Bool {
  end = slots.size * slot_size
  end <= bytes.size
    and (every at, slot in slots { bytes[at * slot_size..(at + 1) * slot_size] == slot })
    and (end == bytes.size or bytes[end] == 0)
}

// Whether a slot of these bytes is neither deleted nor blank, but has an end mark or comes after
// one.
pub spec fn is_hidden(bytes: [u8], at: Int) -> Bool {
  0 <= at < bytes.size / slot_size
    and bytes[at * slot_size] != 0xe5
    and (any i in at * slot_size..(at + 1) * slot_size { bytes[i] != 0 })
    and any mark in 0..=at { bytes[mark * slot_size] == 0x00 }
}

// Whether a file's long or short name is this name.
pub spec fn is_taken(slots: [Slot], name: [u16]) -> Bool {
  any at in 0..slots.size { has_name(slots, at, name) }
}

pub spec fn is_taken_by_other(slots: [Slot], name: [u16], except: Int) -> Bool {
  any at in 0..slots.size { at != except and has_name(slots, at, name) }
}

// Whether no file's alias is another's long or short name.
pub spec fn aliases_are_unique(slots: [Slot]) -> Bool {
  every at in 0..slots.size {
    if spec_has_file(slots, at) {
      not is_taken_by_other(slots, alias_capitals_at(slots, at), at)
    }
  }
}

// Whether this is the file that a name means when it's spelled so, or else none has the name. The
// file at `except` doesn't count.
pub spec fn is_found(slots: [Slot], spelling: [u16], found: Int?, except: Int) -> Bool {
  name = spec_folded(spelling)
  (if found is some(at) { at != except and has_name(slots, at, name) })
    and every other in 0..slots.size {
      if other != except and has_name(slots, other, name) {
        found is some(at)
          and spec_precedence(slots, at, spelling) <= spec_precedence(slots, other, spelling)
      }
    }
}

// The lowest wins. An exact spelling comes before any other, then a short name before a long one,
// and then the first file.
pub spec fn spec_precedence(slots: [Slot], at: Int, spelling: [u16]) -> Int {
  if alias_spelling_at(slots, at) == spelling {
    at
  } else if long_spelling_at(slots, at) == spelling {
    slots.size + at
  } else if alias_capitals_at(slots, at) == spec_folded(spelling) {
    2 * slots.size + at
  } else {
    3 * slots.size + at
  }
}

// Whether there's a file here that's listed with exactly this alias, and no other file is.
pub spec fn is_only_alias_spelled(slots: [Slot], at: Int, spelling: [u16]) -> Bool {
  alias_spelling_at(slots, at) == spelling
    and every other in 0..slots.size { other == at or alias_spelling_at(slots, other) != spelling }
}

// Whether there's a file here that's listed with exactly this long name, and no other file is
// listed with that as its long name or its alias.
pub spec fn is_only_long_name_spelled(slots: [Slot], at: Int, spelling: [u16]) -> Bool {
  shown_spelling_at(slots, at) == spelling and every other in 0..slots.size {
    other == at
      or not (alias_spelling_at(slots, other) == spelling
        or shown_spelling_at(slots, other) == spelling)
  }
}

pub spec fn is_number_taken(slots: [Slot], basis: Basis, number: Int) -> Bool {
  is_taken(slots, spec_folded(spelling_of(basis.with_number(number))))
}

pub spec fn is_lowest_unused(slots: [Slot], basis: Basis, alias: [u8]) -> Bool {
  any number in 1..=max_number {
    alias == basis.with_number(number)
      and not is_number_taken(slots, basis, number)
      and every lower in 1..number { is_number_taken(slots, basis, lower) }
  }
}

// Whether this is the first run of free slots that's long enough, in a directory of any capacity.
pub spec fn is_first_room(slots: [Slot], start: Int, size: Int) -> Bool {
  start >= 0
    and is_free(slots, start, size)
    and every earlier in 0..start { not is_free(slots, earlier, size) }
}

pub spec fn is_free(slots: [Slot], start: Int, size: Int) -> Bool {
  every at in start..start + size { not is_in_use(slots, at) }
}

// A file has a short entry, and a slot for every thirteen units of any long name.
pub spec fn slots_for(name: [u8]) -> Int {
  units = utf16_of_utf8(name)
  if is_its_own_alias(units) { 1 } else { 1 + (units.size + 12) / 13 }
}

// Whether a new file may have this name, and there's room for it.
pub spec fn can_hold(slots: [Slot], capacity: Int, name: [u8]) -> Bool {
  is_allowed(name)
    and not is_taken(slots, capitals_of(name))
    and any start in 0..=capacity - slots_for(name) { is_free(slots, start, slots_for(name)) }
}

// Whether a change leaves alone every slot that's in use and every file's names, apart from those
// of the file at `changed`.
pub spec fn keeps_others(before: [Slot], after: [Slot], changed: Int) -> Bool {
  before.size <= after.size and every i in 0..before.size {
    if is_in_use(before, i) and not spec_first_slot_of(before, changed) <= i <= changed {
      after[i] == before[i] and (not spec_has_file(before, i) or keeps_names(before, after, i))
    }
  }
}

// Whether the same files are in the same slots and show the same long names, and only the one at
// `changed` may have other bytes or another alias.
pub spec fn keeps_all_but_an_alias(before: [Slot], after: [Slot], changed: Int) -> Bool {
  after.size == before.size
    and keeps_others(before, after, changed)
    and every at in 0..before.size {
      spec_has_file(after, at) == spec_has_file(before, at)
        and if spec_has_file(before, at) {
          spec_first_slot_of(after, at) == spec_first_slot_of(before, at)
            and long_capitals_at(after, at) == long_capitals_at(before, at)
            and shown_spelling_at(after, at) == shown_spelling_at(before, at)
        }
    }
}

// Whether the file here can't have this alias. That's so if it's another file's alias, or if it's
// another's long name and would be new.
pub spec fn is_alias_taken(slots: [Slot], alias: [u16], at: Int) -> Bool {
  any other in 0..slots.size {
    other != at
      and has_name(slots, other, alias)
      and (alias_capitals_at(slots, other) == alias or alias_capitals_at(slots, at) != alias)
  }
}

// Whether a file has to give up its long name, which isn't just its own alias, because that's
// another file's alias or an earlier file's long name.
pub spec fn must_yield(slots: [Slot], at: Int) -> Bool {
  opaque

  claim if result { spec_has_file(slots, at) }

  spec_has_file(slots, at)
    and shown_capitals_at(slots, at) is some(name)
    and name != alias_capitals_at(slots, at)
    and (is_alias_before(slots, name, slots.size) or is_long_name_before(slots, name, at))
}

// Whether the file here has a long name that's also another file's long name or alias.
pub spec fn shares_its_long_name(slots: [Slot], at: Int) -> Bool {
  long_capitals_at(slots, at) is some(name) and is_taken_by_other(slots, name, at)
}

// Whether tidying has nothing to do.
pub spec fn is_tidy(slots: [Slot]) -> Bool {
  every at in 0..slots.size { not is_orphan(slots, at) and not must_yield(slots, at) }
}

pub spec fn is_alias_before(slots: [Slot], name: [u16], end: Int) -> Bool {
  any at in 0..end {
    spec_has_file(slots, at) and alias_capitals_at(slots, at) == name
  }
}

pub spec fn is_long_name_before(slots: [Slot], name: [u16], end: Int) -> Bool {
  any at in 0..end {
    spec_has_file(slots, at) and shown_capitals_at(slots, at) == name
  }
}
