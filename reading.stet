// Reads the file whose short entry is in a given slot: whether there is one, where it starts, and
// its long name. files.stet says the same for claims.

import ./files { shown_spelling_at, spec_first_slot_of, spec_has_file }
import ./layout { Slot, chain_size, kind_of, name_in }

pub fn has_file(slots: [Slot], at: Size) -> Bool {
  claim result == spec_has_file(slots, at)

  at < slots.size and kind_of(slots[at]) == :file
}

// Returns where a file's chain starts, or `at` itself if it has none that's whole.
pub inline fn first_slot_of(slots: [Slot], at: Size) -> Size {
  require at < slots.size
  claim result == spec_first_slot_of(slots, at)

  at - chain_size(slots, at)
}

// Returns the slots of a file's long name. There are none if that's ignored.
pub inline fn chain_of(slots: [Slot], at: Size) -> [Slot] {
  require at < slots.size
  claim result == slots[spec_first_slot_of(slots, at)..at]

  slots[first_slot_of(slots, at)..at]
}

// Returns the long name that's shown for the file here, if there's a file and it has one.
pub fn shown_text(slots: [Slot], at: Size) -> Text? {
  claim if result is some(name) {
    shown_spelling_at(slots, at) == utf16_of_utf8(name)
  } else {
    shown_spelling_at(slots, at) is none
  }

  proof if has_file(slots, at) and name_in(chain_of(slots, at)) is some(name) {
    utf16_round_trip(name)
  }

  if has_file(slots, at) { name_in(chain_of(slots, at)) } else { none }
}
