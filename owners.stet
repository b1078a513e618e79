// Which file has each name, long or short and in any case. Unlike the index, this answers in one
// step even if thousands of files share a name, or their names were chosen to collide.

import ./files { alias_capitals_at, has_name, long_capitals_at, spec_has_file }
import ./layout { Slot, kind_of, units_in }
import ./pieces { folded, spec_folded }
import ./reading { chain_of }
import ./rules { is_taken_by_other }
import ./short_names { short_text }

type Owner = one(Size) | several

pub type Owners { by_capitals: Map<List<u16>, Owner> = Map() }

// Whether these capitals have been noted for any file but the one at `at`.
pub spec fn Owners.has_rival(self, name: List<u16>, at: Int) -> Bool {
  opaque

  match @by_capitals.get(name) {
    none => false
    some(:one(owner)) => owner != at
    some(:several) => true
  }
}

// Whether these are the names of the files in these slots.
pub spec fn Owners.describe(self, slots: [Slot]) -> Bool {
  every name: List<u16> {
    every at in 0..slots.size { @has_rival(name, at) == is_taken_by_other(slots, name, at) }
  }
}

// Notes only the files' aliases.
pub fn Owners.of_aliases(slots: [Slot]) -> Owners {
  claim every name: List<u16> {
    every except in 0..slots.size {
      result.has_rival(name, except) == is_alias_of_other(slots, name, except, slots.size)
    }
  }

  var owners = Owners {}
  for at, slot in slots {
    invariant every name: List<u16> {
      every except in 0..slots.size {
        owners.has_rival(name, except) == is_alias_of_other(slots, name, except, at)
      }
    }

    proof unfold alias_capitals_at(slots, at)
    if kind_of(slot) == :file { _ = owners.add(short_text(slot).to_utf16(), at) }
  }

  owners
}

// Whether a file before `end` has this alias, apart from the one at `except`.
pub spec fn is_alias_of_other(slots: [Slot], name: List<u16>, except: Int, end: Int) -> Bool {
  any at in 0..end {
    at != except and spec_has_file(slots, at) and alias_capitals_at(slots, at) == name
  }
}

// Notes every name, even a long one that isn't shown.
pub fn Owners.of(slots: [Slot]) -> Owners {
  claim result.describe(slots)

  var owners = Owners.of_aliases(slots)
  for at, slot in slots {
    invariant every name: List<u16> {
      every except in 0..slots.size {
        owners.has_rival(name, except)
          == (is_alias_of_other(slots, name, except, slots.size)
            or any other in 0..at { other != except and has_name(slots, other, name) })
      }
    }

    if kind_of(slot) != :file { continue }
    proof unfold long_capitals_at(slots, at)
    chain = chain_of(slots, at)
    if not chain.is_empty() { _ = owners.add(units_in(chain), at) }
  }

  owners
}

// Notes that the file at `at` has this name. Returns false if another file has it too.
pub fn Owners.add(edit self, take units: List<u16>, at: Size) -> Bool {
  claim result == not (old self).has_rival(spec_folded(old units), at)
  claim every name: List<u16> {
    every except: Int {
      @has_rival(name, except)
        == ((old self).has_rival(name, except) or (name == spec_folded(old units) and at != except))
    }
  }

  edit owner = @by_capitals.get_or_insert(folded(units), :one(at))
  if owner != :one(at) { owner = :several }
  owner != :several
}

// Whether any file but the one at `at` has this name.
pub fn Owners.has_other(self, units: [u16], at: Size) -> Bool {
  claim result == @has_rival(spec_folded(units), at)

  @by_capitals.get(folded(units)) is some(owner) and owner != :one(at)
}
