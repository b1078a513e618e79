// Long names: which ones are allowed, and when two of them count as the same.

import ./pieces { Piece, piece_at, piece_size, same_units_same_piece, spec_folded }

part proofs/names

pub const max_name_size = 255

// A name that a file may have. Its size is in UTF-16 units.
pub type Name {
  pub readonly pieces: List<Piece>,
  pub readonly size: Int,
  pub readonly units: ProofOnly<List<u16>>,
} where 1 <= size <= max_name_size, pieces.size == (size + piece_size - 1) / piece_size
  claim @units.size == @size and every unit in @units { unit != 0 }
  claim every i, piece in @pieces { piece == piece_at(@units, i * piece_size) }

// Two names are the same just if these are.
pub spec fn capitals_of(text: [u8]) -> List<u16> { spec_folded(utf16_of_utf8(text)) }

// Whether a file may have this name.
pub spec fn is_allowed(text: [u8]) -> Bool {
  1 <= utf16_of_utf8(text).size <= max_name_size and is_well_spelled(text)
}

pub spec fn is_well_spelled(text: [u8]) -> Bool {
  (text.size == 0 or text[text.size - 1] is not ('.' | ' ')) and every byte in text {
    byte >= ' ' and byte is not ('"' | '*' | '/' | ':' | '<' | '>' | '?' | '\\' | '|')
  }
}

// The last two are only given for an alias that the caller has chosen.
pub type BadName = empty | too_long | forbidden(Char) | ends_in_dot_or_space | not_short | device

BadName is Shown {
  fn text(self) -> Text {
    match self {
      :empty => "a name can't be empty"
      :too_long => "a name can't be longer than {max_name_size} UTF-16 units"
      :forbidden(c) => "a name can't hold the character U+{Int(c).hex(4).upper_ascii()}"
      :ends_in_dot_or_space => "a name can't end in a dot or a space"
      :not_short => "an alias has to fit 8.3, with only A to Z, digits and !#$%&'()-@^_`\{}~"
      :device => "an alias can't be the name of a DOS device"
    }
  }
}

pub fn Name.parse(text: Str) -> Name fails BadName {
  claim succeeds == is_allowed(text)
  claim if succeeds { result.units == utf16_of_utf8(text) }

  spec all = utf16_of_utf8(text)
  proof has_no_zero(text)
  if as_ascii_name(text) is not none {
    proof ascii_in_utf16(text)
    count = (text.size + piece_size - 1) / piece_size
    packed = List.filled_by(count, i => pieces.of_ascii(text.bytes[i * piece_size..]))
    prove every i in 0..count { packed[i] == piece_at(all, i * piece_size) } by {
      same_units_same_piece(packed[i], piece_at(all, i * piece_size))
    }

    return Name { pieces: packed, size: text.size, units: proof_only(all) }
  }

  check_spelling(text)
  units = text.to_utf16()
  if units.is_empty() { fail :empty }
  if units.size > max_name_size { fail :too_long }
  count = (units.size + piece_size - 1) / piece_size
  packed =
    List.filled_by(count, i => pieces.of_units(units[i * piece_size..].first_items(piece_size)))
  prove every i in 0..count { packed[i] == piece_at(all, i * piece_size) } by {
    same_units_same_piece(packed[i], piece_at(all, i * piece_size))
  }

  Name { pieces: packed, size: units.size, units: proof_only(all) }
}

pub fn check_spelling(text: Str) fails BadName {
  claim succeeds == is_well_spelled(text)

  if text.find_in(forbidden) is some(at) { fail :forbidden(Char(text[at])) }

  // Other systems drop these when they look a name up, and would then open another file or none.
  if text.ends_with(".") or text.ends_with(" ") { fail :ends_in_dot_or_space }
}

// Returns these bytes as text if they're ASCII and a file may have that name, as most names are.
pub inline fn as_ascii_name(bytes: [u8]) -> Str? {
  claim if result is not none { 1 <= bytes.size <= max_name_size }
  claim if result is some(text) {
    text == bytes and is_well_spelled(bytes) and every byte in bytes { byte < 0x80 }
  }

  if not 1 <= bytes.size <= max_name_size or bytes[bytes.size - 1] is '.' | ' ' { return none }
  run = bytes.span(allowed)
  if run.size == bytes.size { run.as_str() } else { none }
}

const forbidden = ascii_set_where(c => is_forbidden(Char(c)))
const allowed = ascii_set_where(c => not is_forbidden(Char(c)))

pub fn is_forbidden(c: Char) -> Bool {
  c < ' ' or c is '"' | '*' | '/' | ':' | '<' | '>' | '?' | '\\' | '|'
}
