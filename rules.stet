// The rules about names, stated from the slots alone, for claims about the index.

import ./aliases { Basis, max_number }
import ./layout { Slot, chain_matches, chain_size, kind_of, max_slots, name_in, short_name_of }
import ./names { Name }
import ./short_names { Key, short_name_matches }

// Whether a file's long or short name is this name, in any case.
pub spec fn is_taken(slots: [Slot], name: Name) -> Bool {
  slots.size <= max_slots and any at in 0..slots.size {
    kind_of(slots[at]) == :file
      and (short_name_matches(short_name_of(slots[at]), name)
        or chain_matches(slots[at - chain_size(slots, at)..at], name))
  }
}

spec fn has_number(slots: [Slot], basis: Basis, number: Int) -> Bool {
  1 <= number <= max_number and slots.size <= max_slots and any at in 0..slots.size {
    alias = Key.of(basis.numbered(number))
    kind_of(slots[at]) == :file
      and (Key.of(slots[at]) == alias
        or (name_in(slots[at - chain_size(slots, at)..at]) is some(long)
          and Key.of_name(long.to_utf16()) == alias))
  }
}

// Each slot holds at most one name, so one of these numbers is unused.
pub spec fn is_lowest_unused(slots: [Slot], basis: Basis, alias: Key) -> Bool {
  slots.size <= max_slots and any number in 1..=slots.size + 1 {
    alias == Key.of(basis.numbered(number))
      and not has_number(slots, basis, number)
      and every lower in 1..number { has_number(slots, basis, lower) }
  }
}
