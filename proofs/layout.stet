// How a chain's slots hold the pieces of its name.

part of layout

// Each of a chain's slots has one piece of the name.
pub proof fn has_piece(chain: [Slot], i: Int) {
  require 0 <= i < chain.size

  spec piece = piece_in(chain[i])
  claim piece_at(spec_units_in(chain), (chain.size - 1 - i) * piece_size)
    == if i == 0 { pieces.without_padding(piece) } else { piece }
  claim pieces.size_of(piece) == size_in(chain[i])

  start = (chain.size - 1 - i) * piece_size
  stored = piece_in(chain[i])
  expected = if i == 0 { pieces.without_padding(stored) } else { stored }
  prove every at in 0..16 {
    unit_of(piece_at(spec_units_in(chain), start), at) == unit_of(expected, at)
  } by {
    if at < piece_size {
      prove (start + at) / piece_size == chain.size - 1 - i and (start + at) % piece_size == at
    }
  }

  same_units_same_piece(piece_at(spec_units_in(chain), start), expected)
}

spec fn is_same_at(a: [u16], b: [u16], at: Int) -> Bool {
  spec_upper_unit(pieces.unit_or_zero(a, at)) == spec_upper_unit(pieces.unit_or_zero(b, at))
}

spec fn are_same_from(a: [u16], b: [u16], start: Int) -> Bool {
  every at in start..max(a.size, b.size) { is_same_at(a, b, at) }
}

spec fn piece_of(name: Name, number: Int) -> Piece { name.pieces.get(number) else [0; 4] }

proof fn compares_piece(units: [u16], name: Name, number: Int) {
  require number >= 0

  spec start = number * piece_size
  spec is_same = pieces.is_same(piece_at(units, start), piece_of(name, number))
  claim if is_same {
    every at in start..start + piece_size { is_same_at(units, name.units, at) }
  }

  claim if spec_folded(units) == spec_folded(name.units) { is_same }

  (own, wanted) = (piece_at(units, number * piece_size), piece_of(name, number))
  prove every at in 0..piece_size {
    unit_of(wanted, at) == pieces.unit_or_zero(name.units, number * piece_size + at)
  }

  if pieces.is_same(own, wanted) {
    prove every at in number * piece_size..(number + 1) * piece_size {
      is_same_at(units, name.units, at)
    } by {
      prove spec_upper_unit(unit_of(own, at - number * piece_size))
        == spec_upper_unit(unit_of(wanted, at - number * piece_size))
    }
  } else if spec_folded(units) == spec_folded(name.units) {
    prove every at in 0..piece_size {
      spec_upper_unit(unit_of(own, at)) == spec_upper_unit(unit_of(wanted, at))
    } by {
      prove spec_folded(units).get(number * piece_size + at)
        == spec_folded(name.units).get(number * piece_size + at)
    }
  }
}

// Neither a name nor the last piece of a chain has a 0, so the two end together.
proof fn ends_with_name(chain: [Slot], name: Name) {
  require chain.size > 0, (chain.size - 1) * piece_size <= name.size
  require are_same_from(spec_units_in(chain), name.units, 0)
  claim spec_folded(spec_units_in(chain)) == spec_folded(name.units)

  units = spec_units_in(chain)
  if units.size < name.size { prove is_same_at(units, name.units, units.size) }

  prove units.size == name.size
  prove every at in 0..units.size { spec_folded(units)[at] == spec_folded(name.units)[at] } by {
    prove is_same_at(units, name.units, at)
  }
}

// Whether a slot is the one with this number in a name's chain.
pub spec fn is_written(slot: Slot, number: Int, is_end: Bool, name: Name, sum: Int) -> Bool {
  piece = piece_of(name, number - 1)
  count = if is_end { min(pieces.size_of(piece) + 1, piece_size) } else { piece_size }
  spec_kind_of(slot) == :long_name
    and slot[0] == number + (if is_end { 0x40 } else { 0 })
    and slot[checksum_at] == sum
    and every at in 0..count { unit_in(slot, at) == unit_of(piece, at) }
}

pub proof fn chain_reads_back(chain: [Slot], name: Name, sum: Int) {
  require chain.size == name.pieces.size
  require every i in 0..chain.size { is_written(chain[i], chain.size - i, i == 0, name, sum) }
  claim spec_units_in(chain) == name.units

  last = name.pieces[chain.size - 1]
  rest = name.size - (chain.size - 1) * piece_size
  prove is_written(chain[0], chain.size, true, name, sum)
  prove last == piece_at(name.units, (chain.size - 1) * piece_size)
  prove every at in 0..piece_size { (unit_of(last, at) == 0) == (at >= rest) }
  prove rest == piece_size or unit_in(chain[0], rest) == 0
}

proof fn has_units(chain: [Slot], i: Int) {
  require 0 <= i < chain.size

  spec start = (chain.size - 1 - i) * piece_size
  claim every at in start..min(start + piece_size, spec_units_in(chain).size) {
    spec_units_in(chain)[at] == unit_in(chain[i], at - start)
  }
}

proof fn ends_at_zero(slot: Slot, low: [u8; 16], high: [u8; 16], zeros: u16) {
  require every lane in 0..piece_size { low[lane] + 0x100 * high[lane] == unit_in(slot, lane) }
  require every lane in 0..16 { has_bit(zeros, lane) == (low[lane] | high[lane] == 0) }
  claim (zeros | (1 << piece_size)).trailing_zeros() == size_in(slot)
}

pub proof fn copy_reads_back(chain: [Slot], source: [Slot], sum: Int) {
  require chain.size == source.size, chain.size > 0
  require every i in 0..chain.size { is_tied_copy(chain[i], source[i], sum) }
  claim spec_units_in(chain) == spec_units_in(source)

  prove every i in 0..chain.size {
    every at in 0..piece_size { unit_in(chain[i], at) == unit_in(source[i], at) }
  }
}
