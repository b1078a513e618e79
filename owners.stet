// Which file has each name, long or short and in any case. Unlike the index, this answers in one
// step even if thousands of files share a name, or their names were chosen to collide.

import ./files { alias_capitals_at, has_name, long_capitals_at }
import ./layout { Slot, kind_of, units_in }
import ./pieces { folded, spec_folded }
import ./reading { chain_of }
import ./rules { is_taken_by_other }
import ./short_names { short_text }

type Owner = one(Size) | several

pub type Owners { by_capitals: Map<List<u16>, Owner> = Map() }

// Whether these capitals have been noted for any file but the one at `at`.
pub spec fn Owners.has_rival(self, name: List<u16>, at: Int) -> Bool {
  opaque

  match @by_capitals.get(name) {
    none => false
    some(:one(owner)) => owner != at
    some(:several) => true
  }
}

// Whether these are the names of the files in these slots.
pub spec fn Owners.describe(self, slots: [Slot]) -> Bool {
  every name: List<u16> {
    every at in 0..slots.size { @has_rival(name, at) == is_taken_by_other(slots, name, at) }
  }
}

pub fn Owners.of(slots: [Slot]) -> Owners {
  claim result.describe(slots)

  var owners = Owners {}
  for at, slot in slots {
    invariant every name: List<u16> {
      every except in 0..slots.size {
        owners.has_rival(name, except)
          == any other in 0..at { other != except and has_name(slots, other, name) }
      }
    }

    if kind_of(slot) != :file { continue }
    proof unfold alias_capitals_at(slots, at)
    proof unfold long_capitals_at(slots, at)
    owners.add(short_text(slot).to_utf16(), at)
    chain = chain_of(slots, at)
    if not chain.is_empty() { owners.add(units_in(chain), at) }
  }

  owners
}

// Notes that the file at `at` has this name.
pub fn Owners.add(edit self, units: [u16], at: Size) {
  claim every name: List<u16> {
    every except: Int {
      @has_rival(name, except)
        == ((old self).has_rival(name, except) or (name == spec_folded(units) and at != except))
    }
  }

  edit owner = @by_capitals.get_or_insert(folded(units), :one(at))
  if owner != :one(at) { owner = :several }
}

// Whether any file but the one at `at` has this name.
pub fn Owners.has_other(self, units: [u16], at: Size) -> Bool {
  claim result == @has_rival(spec_folded(units), at)

  @by_capitals.get(folded(units)) is some(owner) and owner != :one(at)
}
