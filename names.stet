// Long names: which ones are allowed, and when two of them count as the same.

import unicode

pub const max_name_size = 255

// A name that a file may have, in UTF-16 units. If it has no dot, `first_dot` is its size.
pub type Name { pub readonly units: List<u16>, pub readonly first_dot: Size }
  where 1 <= units.size <= max_name_size, first_dot <= units.size

pub type BadName = empty | too_long | forbidden(Char) | ends_in_dot_or_space

BadName is Shown {
  fn text(self) -> Text {
    match self {
      :empty => "a name can't be empty"
      :too_long => "a name can't be longer than {max_name_size} UTF-16 units"
      :forbidden(c) => "a name can't hold the character U+{Int(c).hex(4).upper_ascii()}"
      :ends_in_dot_or_space => "a name can't end in a dot or a space"
    }
  }
}

pub fn Name.parse(text: Str) -> Name fails BadName {
  for c in text.chars {
    if is_forbidden(c) { fail :forbidden(c) }
  }

  // Other systems drop these when they look a name up, and would then open another file or none.
  if text.ends_with(".") or text.ends_with(" ") { fail :ends_in_dot_or_space }

  units = text.to_utf16()
  if units.is_empty() { fail :empty }
  if units.size > max_name_size { fail :too_long }
  first_dot = units.find_unit_or_end('.')
  Name { units, first_dot }
}

pub fn Name.text(self) -> Text { Text.from_utf16(@units) }

pub fn is_forbidden(c: Char) -> Bool {
  c < ' ' or c is '"' | '*' | '/' | ':' | '<' | '>' | '?' | '\\' | '|'
}

// Names are compared in upper case, one unit at a time, as FAT does.
pub fn upper_unit(unit: u16) -> u16 {
  if unit < 0x80 { return u8(unit).upper_ascii() }

  // Half of a surrogate pair has no case.
  c = Char.of(unit) else return unit
  u16.of(Int(unicode.upper_char(c))) else unit
}

pub fn is_same_unit(a: u16, b: u16) -> Bool { a == b or upper_unit(a) == upper_unit(b) }
