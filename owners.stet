// Which file has each name, long or short and in any case. Unlike the index, this answers in one
// step even if thousands of files share a name, or their names were chosen to collide.

import ./layout { Slot, chain_size, kind_of, units_of_chain }
import ./pieces { upper_unit }
import ./short_names { short_text }

type Owner = one(Size) | several

pub type Owners { by_capitals: Map<List<u16>, Owner> = Map() }

pub fn Owners.of(slots: [Slot]) -> Owners {
  var owners = Owners {}
  for at, slot in slots {
    if kind_of(slot) != :file { continue }
    owners.add(short_text(slot).to_utf16(), at)
    first = at - chain_size(slots, at)
    if first < at { owners.add(units_of_chain(slots[first..at]), at) }
  }

  owners
}

// Notes that the file at `at` has this name.
pub fn Owners.add(edit self, units: [u16], at: Size) {
  edit owner = @by_capitals.get_or_insert(units.map(upper_unit), :one(at))
  if owner != :one(at) { owner = :several }
}

// Whether any file but the one at `at` has this name.
pub fn Owners.has_other(self, units: [u16], at: Size) -> Bool {
  @by_capitals.get(units.map(upper_unit)) is some(owner) and owner != :one(at)
}
