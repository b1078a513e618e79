// The thirteen UTF-16 units of a name that one slot holds, packed into words so that they can be
// compared, hashed and converted several at a time.

import unicode

pub const piece_size = 13

// Each word has four units, lowest first, and the last word has one. Zeros follow a name's end.
pub type Piece = [u64; 4]

const each_unit: u64 = 0x0001_0001_0001_0001

// Names are compared in upper case, one unit at a time, as FAT does.
pub fn upper_unit(unit: u16) -> u16 {
  if unit < 0x80 { return u8(unit).upper_ascii() }

  // Half of a surrogate pair has no case.
  c = Char.of(unit) else return unit
  u16.of(Int(unicode.upper_char(c))) else unit
}

pub fn of_units(units: [u16]) -> Piece {
  require units.size <= piece_size

  var piece: Piece = [0; 4]
  for i, unit in units { piece[i / 4] |= u64(unit) << (16 * (i % 4)) }
  piece
}

pub inline fn units_of(piece: Piece) -> [u16; piece_size] {
  var units = [u16(0); piece_size]
  for i in 0..piece_size { units[i] = u16.wrap(piece[i / 4] >> (16 * (i % 4))) }
  units
}

// Returns the piece that this text starts with.
pub inline fn of_ascii(text: [u8]) -> Piece {
  (low, high) = if text.size >= piece_size {
    (text.load_le64(0), text.load_le64(piece_size - 8) >> 24)
  } else if text.size > 8 {
    (text.load_le64(0), text.load_le64(text.size - 8) >> (8 * (16 - text.size)))
  } else {
    (text.load_le64_padded(), u64(0))
  }

  [widen(u32.wrap(low)), widen(u32(low >> 32)), widen(u32.wrap(high)), high >> 32]
}

inline fn widen(bytes: u32) -> u64 {
  pairs = (u64(bytes) | (u64(bytes) << 16)) & 0x0000_ffff_0000_ffff
  (pairs | (pairs << 8)) & 0x00ff_00ff_00ff_00ff
}

inline fn is_ascii(piece: Piece) -> Bool {
  (piece[0] | piece[1] | piece[2] | piece[3]) & (0xff80 * each_unit) == 0
}

// Returns how many units come before the first zero.
pub inline fn size_of(piece: Piece) -> Size {
  claim result <= piece_size

  // Multiplying gathers each word's four flags into its top bits.
  var zeros: u64 = 1 << piece_size
  for i, word in piece {
    flags = ((word -% each_unit) & ~word & (0x8000 * each_unit)) >> 15
    zeros |= ((flags *% 0x1000_2000_4000_8000) >> 60) << (4 * i)
  }

  min(zeros.trailing_zeros(), piece_size)
}

// For each size, the bits of that many units.
const masks: List<Piece> =
  List.filled_by(piece_size + 1, size => of_units(List.filled(size, 0xffff)))

// Drops whatever follows the first zero.
pub inline fn without_padding(piece: Piece) -> Piece {
  mask = masks[size_of(piece)]
  [piece[0] & mask[0], piece[1] & mask[1], piece[2] & mask[2], piece[3] & mask[3]]
}

// A name that doesn't fill its last slot is followed by a 0, and then by units of 0xffff.
pub inline fn with_padding(piece: Piece) -> Piece {
  mask = masks[min(size_of(piece) + 1, piece_size)]
  [piece[0] | ~mask[0], piece[1] | ~mask[1], piece[2] | ~mask[2], piece[3] | (mask[3] ^ 0xffff)]
}

fn upper(piece: Piece) -> Piece {
  var changed: Piece = [0; 4]
  for i, unit in units_of(piece) { changed[i / 4] |= u64(upper_unit(unit)) << (16 * (i % 4)) }
  changed
}

// Whether two pieces differ in nothing but case.
pub inline fn is_same(a: Piece, b: Piece) -> Bool {
  (a[0] ^ b[0]) | (a[1] ^ b[1]) | (a[2] ^ b[2]) | (a[3] ^ b[3]) == 0 or upper(a) == upper(b)
}

// Returns two words to hash, which are the same for pieces that differ only in case.
pub inline fn without_case(piece: Piece) -> (u64, u64) {
  words = if is_ascii(piece) { piece } else { upper(piece) }
  mask = ~(0x2020 * each_unit)
  ((words[0] ^ words[1].rotate_left(8)) & mask, (words[2] ^ (words[3] <<% 8)) & mask)
}
