// Invents a readable alias for a name that doesn't fit a short entry, such as SPRING~1.PLT for
// "Springfield Township.plt".

import unicode
import ./short_names { ShortName, base_size, is_short_char, short_name_size, size_without_padding }

// Five digits are more than the largest directory can use up.
pub const max_number = 99_999
const max_digits = 5

pub type Number = Int where 1 <= it <= max_number

// The alias before it's given a number. Its stem is the first `stem_size` characters.
pub type Basis { short: ShortName, stem_size: Int } where 1 <= stem_size <= base_size

pub fn Basis.of(name: Str) -> Basis {
  (stem, extension) = split_extension(name)
  var short: ShortName = [' '; short_name_size]
  _ = abbreviate(extension, edit short[base_size..])
  stem_size = abbreviate(stem, edit short[..base_size])
  if stem_size > 0 { return Basis { short, stem_size } }

  short[0] = '_'
  Basis { short, stem_size: 1 }
}

// The dots in "St. Marys Road" and ".profile" don't start extensions.
fn split_extension(name: Str) -> (Str, Str) {
  (stem, rest) = name.cut_last('.')
  if rest is some(extension) and not extension.has(' ') and stem.bytes.any(byte => byte != '.') {
    (stem, extension)
  } else {
    (name, "")
  }
}

// Fills the start of a field with as much of the text as fits, and returns how much that was.
fn abbreviate(text: Str, edit field: [u8]) -> Size {
  claim result <= field.size

  // NFKD parts a letter from its accents, and turns "ﬁ" and "²" into "fi" and "2".
  var plain = List<u8>()
  for c in unicode.upper(unicode.nfkd(text)).chars {
    if plain.size >= field.size { break }
    if u8.of(Int(c)) is some(byte) and is_short_char(byte) {
      plain.push(byte)
    } else {
      plain.extend(stand_in(c))
    }
  }

  size = min(plain.size, field.size)
  field[..size].copy_from(plain[..size])
  size
}

// Spaces, accents and punctuation are left out, since there's little enough room for the letters.
fn stand_in(c: Char) -> Str {
  match c {
    'Æ' => "AE"
    'Œ' => "OE"
    'Þ' => "TH"
    'Ð' | 'Đ' => "D"
    'Ħ' => "H"
    'Ł' => "L"
    'Ø' => "O"
    else => if unicode.is_letter(c) or unicode.is_digit(c) { "_" } else { "" }
  }
}

// The stem gives way as the number grows: SPRING~9, SPRIN~10, SPRI~100.
fn Basis.tilde_at(self, digits: Int) -> Int {
  require 1 <= digits <= max_digits

  min(@stem_size, base_size - 1 - digits)
}

pub fn Basis.numbered(self, number: Number) -> ShortName {
  digits = "{number}"
  tilde = @tilde_at(digits.size)
  var short = @short
  short[tilde..base_size].fill(' ')
  short[tilde] = '~'
  short[tilde + 1..tilde + 1 + digits.size].copy_from(digits)
  short
}

// Returns the number that would give this short name, in any case. Reading the number back from
// each name is what lets one pass find them all, where trying each number would take a pass apiece.
pub fn Basis.number_in(self, short: ShortName) -> Number? {
  end = size_without_padding(short[..base_size])
  var start = end, number = 0, scale = 1
  while start > 1 and end - start < max_digits and short[start - 1].is_digit() {
    start -= 1
    number += Int(short[start] - '0') * scale
    scale *= 10
  }

  if start == end or short[start] == '0' or short[start - 1] != '~' { return none }
  tilde = start - 1
  if tilde != @tilde_at(end - start) { return none }
  for i in 0..short_name_size {
    if not tilde <= i < base_size and short[i].upper_ascii() != @short[i] { return none }
  }

  number
}
