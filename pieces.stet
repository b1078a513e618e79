// The thirteen UTF-16 units of a name that one slot holds, packed into words so that they can be
// compared, hashed and converted several at a time.

import unicode

part proofs/pieces

pub const piece_size = 13

// Each word has four units, lowest first, and the last word has one. Zeros follow a name's end.
pub type Piece = [u64; 4]

const each_unit: u64 = 0x0001_0001_0001_0001

// No capital comes before A, so a name's dots, spaces and size are the same in any case.
type Capital = u16 where it >= 'A'

// The capital of each unit after ASCII. Half of a surrogate pair has no case.
//
// It's a table so that `spec_upper_unit` needn't call code. slow/importer.sh says why that matters.
const capital_table: [Capital; 0x1_0000 - 0x80] = find_capitals()

fn find_capitals() -> [Capital; 0x1_0000 - 0x80] {
  var found = [Capital('A'); 0x1_0000 - 0x80]
  for unit in u16(0x80)..=0xffff {
    found[unit - 0x80] = if Char.of(unit) is some(c) {
      Capital.of(Int(unicode.upper_char(c))) else unit
    } else {
      unit
    }
  }

  found
}

// Names are compared in upper case, one unit at a time, as FAT does.
pub fn upper_unit(unit: u16) -> u16 {
  claim result == spec_upper_unit(unit)

  if unit < 0x80 { u8(unit).upper_ascii() } else { capital_table[unit - 0x80] }
}

pub fn folded(take units: List<u16>) -> List<u16> {
  claim result == spec_folded(old units)

  for edit unit in units { unit = upper_unit(unit) }
  units
}

pub spec fn spec_folded(units: [u16]) -> List<u16> {
  opaque

  claim result.size == units.size
  claim every at in 0..units.size { result[at] == spec_upper_unit(units[at]) }

  units.map(unit => spec_upper_unit(unit))
}

pub spec fn spec_upper_unit(unit: u16) -> u16 {
  opaque

  claim if unit < 'A' { result == unit } else { result >= 'A' }
  claim if unit < 0x80 {
    result == if 'a' <= unit <= 'z' { unit - 0x20 } else { unit }
  }

  if unit >= 0x80 {
    capital_table[unit - 0x80]
  } else if 'a' <= unit <= 'z' {
    unit - 0x20
  } else {
    unit
  }
}

// A piece has room for sixteen units, and the last three are 0.
pub spec fn unit_of(piece: Piece, at: Int) -> u16 {
  opaque

  if 0 <= at < 16 { u16.wrap(piece[at / 4] >> (16 * (at % 4))) } else { 0 }
}

// The piece that has a name's units from `start` on.
pub spec fn piece_at(units: [u16], start: Int) -> Piece {
  opaque

  claim every at in 0..16 {
    unit_of(result, at) == if at < piece_size { unit_or_zero(units, start + at) } else { 0 }
  } by {
    cases at
  }

  [
    word_at(units, start),
    word_at(units, start + 4),
    word_at(units, start + 8),
    unit_or_zero(units, start + 12),
  ]
}

pub spec fn unit_or_zero(units: [u16], at: Int) -> u16 {
  if 0 <= at < units.size { units[at] } else { 0 }
}

pub fn of_units(units: [u16]) -> Piece {
  require units.size <= piece_size
  claim every at in 0..16 { unit_of(result, at) == unit_or_zero(units, at) }

  var piece: Piece = [0; 4]
  for i, unit in units {
    invariant every at in 0..16 {
      unit_of(piece, at) == if at < i { units[at] } else { 0 }
    }

    set_unit(edit piece, i, unit)
  }

  piece
}

inline fn set_unit(edit piece: Piece, at: Size, unit: u16) {
  require at < piece_size
  proved require unit_of(piece, at) == 0
  claim every i in 0..16 {
    unit_of(piece, i) == if i == at { unit } else { unit_of(old piece, i) }
  } by {
    cases at, i
  }

  piece[at / 4] |= u64(unit) << (16 * (at % 4))
}

pub inline fn units_of(piece: Piece) -> [u16; piece_size] {
  claim every at in 0..piece_size { result[at] == unit_of(piece, at) }

  var units = [u16(0); piece_size]
  for i in 0..piece_size { units[i] = u16.wrap(piece[i / 4] >> (16 * (i % 4))) }
  units
}

// Returns the piece that this text starts with.
pub inline fn of_ascii(text: [u8]) -> Piece {
  claim every at in 0..16 {
    unit_of(result, at) == if at < min(text.size, piece_size) { text[at] } else { 0 }
  }

  (low, high) = if text.size >= piece_size {
    (text.load_le64(0), text.load_le64(piece_size - 8) >> 24)
  } else if text.size > 8 {
    (text.load_le64(0), text.load_le64(text.size - 8) >> (8 * (16 - text.size)))
  } else {
    (text.load_le64_padded(), u64(0))
  }

  prove every at in 0..8 { byte_in_word(low, at) == (text.get(at) else 0) }
  prove every at in 0..8 {
    byte_in_word(high, at) == if at + 8 < min(text.size, piece_size) { text[at + 8] } else { 0 }
  }

  proof widens(low, high)
  [widen(u32.wrap(low)), widen(u32(low >> 32)), widen(u32.wrap(high)), high >> 32]
}

inline fn widen(bytes: u32) -> u64 {
  pairs = (u64(bytes) | (u64(bytes) << 16)) & 0x0000_ffff_0000_ffff
  (pairs | (pairs << 8)) & 0x00ff_00ff_00ff_00ff
}

inline fn is_ascii(piece: Piece) -> Bool {
  (piece[0] | piece[1] | piece[2] | piece[3]) & (0xff80 * each_unit) == 0
}

// Returns how many units come before the first zero.
pub inline fn size_of(piece: Piece) -> Size {
  claim result <= piece_size and (result == piece_size or unit_of(piece, result) == 0)
  claim every at in 0..result { unit_of(piece, at) != 0 }

  // Multiplying gathers each word's four flags into its top bits.
  var zeros: u64 = 1 << piece_size
  for i, word in piece {
    flags = ((word -% each_unit) & ~word & (0x8000 * each_unit)) >> 15
    zeros |= ((flags *% 0x1000_2000_4000_8000) >> 60) << (4 * i)
  }

  prove every at in 0..piece_size {
    if at <= zeros.trailing_zeros() { (unit_of(piece, at) == 0) == (at == zeros.trailing_zeros()) }
  }

  min(zeros.trailing_zeros(), piece_size)
}

// For each size, the bits of that many units.
const masks: List<Piece> =
  List.filled_by(piece_size + 1, size => of_units(List.filled(size, 0xffff)))

// Drops whatever follows the first zero.
pub inline fn without_padding(piece: Piece) -> Piece {
  claim every at in 0..16 {
    unit_of(result, at) == if at < size_of(piece) { unit_of(piece, at) } else { 0 }
  }

  mask = masks[size_of(piece)]
  [piece[0] & mask[0], piece[1] & mask[1], piece[2] & mask[2], piece[3] & mask[3]]
}

// A name that doesn't fill its last slot is followed by a 0, and then by units of 0xffff.
pub inline fn with_padding(piece: Piece) -> Piece {
  claim every at in 0..min(size_of(piece) + 1, piece_size) {
    unit_of(result, at) == unit_of(piece, at)
  } by {
    cases size_of(piece), at
  }

  mask = masks[min(size_of(piece) + 1, piece_size)]
  [piece[0] | ~mask[0], piece[1] | ~mask[1], piece[2] | ~mask[2], piece[3] | (mask[3] ^ 0xffff)]
}

fn upper(piece: Piece) -> Piece {
  claim is_upper_of(result, piece)

  var changed: Piece = [0; 4]
  for i, unit in units_of(piece) {
    invariant every at in 0..16 {
      unit_of(changed, at) == if at < i { spec_upper_unit(unit_of(piece, at)) } else { 0 }
    }

    set_unit(edit changed, i, upper_unit(unit))
  }

  changed
}

// Whether two pieces differ in nothing but case.
pub inline fn is_same(a: Piece, b: Piece) -> Bool {
  claim result == every at in 0..piece_size {
    spec_upper_unit(unit_of(a, at)) == spec_upper_unit(unit_of(b, at))
  }

  proof same_units_same_piece(upper(a), upper(b))
  prove if (a[0] ^ b[0]) | (a[1] ^ b[1]) | (a[2] ^ b[2]) | (a[3] ^ b[3]) == 0 { a == b }
  (a[0] ^ b[0]) | (a[1] ^ b[1]) | (a[2] ^ b[2]) | (a[3] ^ b[3]) == 0 or upper(a) == upper(b)
}

// Returns two words to hash, which are the same for pieces that differ only in case.
pub inline fn without_case(piece: Piece) -> (u64, u64) {
  claim every capitals: Piece {
    if is_upper_of(capitals, piece) and piece[3] <= 0xffff { result == words_to_hash(capitals) }
  } by {
    same_units_same_piece(capitals, upper(piece))
    if is_ascii(piece) { ascii_differs_in_case_bits(piece, capitals) }
  }

  words = if is_ascii(piece) { piece } else { upper(piece) }
  mask = ~(0x2020 * each_unit)
  ((words[0] ^ words[1].rotate_left(8)) & mask, (words[2] ^ (words[3] <<% 8)) & mask)
}
