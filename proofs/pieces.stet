// What the words of a piece say about its units.

part of pieces

spec fn word_at(units: [u16], at: Int) -> u64 {
  u64(unit_or_zero(units, at))
    | (u64(unit_or_zero(units, at + 1)) << 16)
    | (u64(unit_or_zero(units, at + 2)) << 32)
    | (u64(unit_or_zero(units, at + 3)) << 48)
}

spec fn byte_in_word(word: u64, at: Int) -> u8 {
  if 0 <= at < 8 { u8.wrap(word >> (8 * at)) } else { 0 }
}

pub spec fn is_upper_of(capitals: Piece, piece: Piece) -> Bool {
  every at in 0..16 {
    unit_of(capitals, at) == if at < piece_size { spec_upper_unit(unit_of(piece, at)) } else { 0 }
  }
}

pub proof fn same_units_same_piece(a: Piece, b: Piece) {
  claim if every at in 0..16 { unit_of(a, at) == unit_of(b, at) } { a == b }
}

pub proof fn last_word_has_one_unit(piece: Piece) {
  claim (piece[3] <= 0xffff) == every at in piece_size..16 { unit_of(piece, at) == 0 }
}

spec fn widened(low: u64, high: u64) -> Piece {
  [widen(u32.wrap(low)), widen(u32(low >> 32)), widen(u32.wrap(high)), high >> 32]
}

proof fn widens(low: u64, high: u64) {
  spec piece = widened(low, high)

  require byte_in_word(high, 5) == 0, byte_in_word(high, 6) == 0, byte_in_word(high, 7) == 0

  claim every at in 0..16 {
    unit_of(piece, at) == if at < 8 { byte_in_word(low, at) } else { byte_in_word(high, at - 8) }
  }
}

// An ASCII letter's case makes no difference to these.
pub spec fn words_to_hash(words: Piece) -> (u64, u64) {
  mask = ~(0x2020 * each_unit)
  ((words[0] ^ words[1].rotate_left(8)) & mask, (words[2] ^ (words[3] <<% 8)) & mask)
}

spec fn without_case_bits(piece: Piece) -> Piece {
  mask = ~(0x20 * each_unit)
  [piece[0] & mask, piece[1] & mask, piece[2] & mask, piece[3] & mask]
}

proof fn ascii_differs_in_case_bits(piece: Piece, capitals: Piece) {
  require is_ascii(piece), piece[3] <= 0xffff, is_upper_of(capitals, piece)
  claim words_to_hash(piece) == words_to_hash(capitals)

  last_word_has_one_unit(piece)
  (a, b) = (without_case_bits(piece), without_case_bits(capitals))
  prove every at in 0..16 { unit_of(a, at) == unit_of(b, at) } by {
    drops_case_bit(piece, at)
    drops_case_bit(capitals, at)
  }

  same_units_same_piece(a, b)
  prove words_to_hash(piece) == words_to_hash(a) by bits
  prove words_to_hash(capitals) == words_to_hash(b) by bits
}

proof fn drops_case_bit(piece: Piece, at: Int) {
  require 0 <= at < 16
  claim unit_of(without_case_bits(piece), at) == unit_of(piece, at) & 0xffdf
  claim if is_ascii(piece) { unit_of(piece, at) < 0x80 }
}
