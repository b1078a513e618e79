// Invents a readable alias for a name that doesn't fit a short entry, such as SPRING~1.PLT for
// "Springfield Township.plt".

must not panic

import unicode
import ./short_names { Key, ShortName, base_size, is_short_char, short_name_size, spaces }

// Five digits are more than the largest directory can use up.
pub const max_number = 99_999
pub const max_digits = 5

pub type Number = Int where 1 <= it <= max_number

// The alias before it's given a number. Its stem is the first `stem_size` characters.
pub type Basis { short: ShortName, stem_size: Int } where 1 <= stem_size <= base_size
  claim is_short_char(@short[0])

pub fn Basis.of(name: Str) -> Basis {
  (stem, extension) = split_extension(name)
  var short: ShortName = [' '; short_name_size]
  _ = abbreviate(extension, edit short[base_size..])
  stem_size = abbreviate(stem, edit short[..base_size])
  if stem_size > 0 { return Basis { short, stem_size } }

  short[0] = '_'
  Basis { short, stem_size: 1 }
}

// The dots in "St. Marys Road" and ".profile" don't start extensions.
fn split_extension(name: Str) -> (Str, Str) {
  (stem, rest) = name.cut_last('.')
  if rest is some(extension) and not extension.has(' ') and stem.bytes.any(byte => byte != '.') {
    (stem, extension)
  } else {
    (name, "")
  }
}

// Fills the start of a field with as much of the text as fits, and returns how much that was.
fn abbreviate(text: Str, edit field: [u8]) -> Size {
  claim result <= field.size
  claim every i in 0..result { is_short_char(field[i]) }

  var size: Size = 0
  for c in text.chars {
    if size == field.size { break }
    if latin_letters.get(Int(c)) is some(letter) and letter != 0 {
      if letter == ' ' { continue }
      field[size] = letter
      size += 1
    } else {
      plain = in_ascii(c)
      count = min(plain.size, field.size - size)
      field[size..size + count].copy_from(plain[..count])
      size += count
    }
  }

  size
}

// What each of the first characters becomes. It's a space for nothing, and 0 for several letters.
const latin_letters: List<u8> = List.filled_by(0x180, code => {
  match in_ascii(Char.of(u32(code)) else ' ') {
    [] => ' '
    [letter] => letter
    else => 0
  }
})

// NFKD parts a letter from its accents, and turns "ﬁ" and "²" into "fi" and "2".
fn in_ascii(character: Char) -> List<u8> {
  claim every byte in result { is_short_char(byte) }

  var plain = List<u8>()
  for c in unicode.upper(unicode.nfkd("{character}")).chars {
    if u8.of(Int(c)) is some(byte) and is_short_char(byte) {
      plain.push(byte)
    } else {
      plain.extend(stand_in(c))
    }
  }

  plain
}

// Spaces, accents and punctuation are left out, since there's little enough room for the letters.
fn stand_in(c: Char) -> Str {
  match c {
    'Æ' => "AE"
    'Œ' => "OE"
    'Þ' => "TH"
    'Ð' | 'Đ' => "D"
    'Ħ' => "H"
    'Ł' => "L"
    'Ø' => "O"
    else => if unicode.is_letter(c) or unicode.is_digit(c) { "_" } else { "" }
  }
}

// Returns the alias with this byte in place of each digit of its number, and where those start. The
// stem gives way as the number grows: SPRING~9, SPRIN~10, SPRI~100.
pub inline fn Basis.with_blank_number(self, digits: Int, blank: u8) -> (Key, Int) {
  require 1 <= digits <= max_digits
  claim 2 <= result.1 <= base_size - digits

  tilde = min(@stem_size, base_size - 1 - digits)
  stem = @short.load_le64(0) & ((u64(1) << (8 * tilde)) - 1)
  blanks = (u64(blank) *% 0x0101_0101_0101_0101) >> (8 * (base_size - digits))
  tail = '~' | (blanks <<% 8) | (spaces <<% (8 * (digits + 1)))
  extension = @short.load_le32(base_size - 1) >> 8
  (Key { base: stem | (tail <<% (8 * tilde)), extension }, tilde + 1)
}

// Returns the alias that has this number. Only claims and tests need to ask for one by its number.
pub fn Basis.numbered(self, number: Number) -> ShortName {
  digits = "{number}"
  (blank, start) = @with_blank_number(digits.size, '0')
  var short = blank.short_name()
  short[start..start + digits.size].copy_from(digits)
  short
}
