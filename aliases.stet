// Invents a readable alias for a name that can't be its own, such as SPRING~1.PLT for
// "Springfield Township.plt".

must not panic

import unicode
import ./short_names { Key, ShortName, base_size, is_short_char, packs, short_name_size, spaces }

// Five digits are more than the largest directory can use up.
pub const max_number = 99_999
pub const max_digits = 5

// The alias before it's given a number. Its stem is the first `stem_size` characters.
pub type Basis { short: ShortName, stem_size: Int } where 1 <= stem_size <= base_size
  claim every at in 0..@stem_size { is_short_char(@short[at]) }
  claim every at in base_size..short_name_size { is_short_char(@short[at]) or @short[at] == ' ' }
  claim every at in base_size + 1..short_name_size { @short[at - 1] != ' ' or @short[at] == ' ' }

// The alias that has this number, as it's stored.
pub spec fn Basis.with_number(self, number: Int) -> [u8] { @with_tail(digits_of(number)) }

// The stem gives way as the tail grows: SPRING~9, SPRIN~10, SPRI~100.
pub spec fn Basis.with_tail(self, tail: [u8]) -> [u8] {
  opaque

  claim result.size == short_name_size
  claim if tail.size <= max_digits {
    every at in 0..short_name_size { result[at] == @byte_with(tail, at) }
  }

  if tail.size > max_digits { return @short }
  base = @short[..@tilde_at(tail.size)] + ['~'] + tail
  base + repeated_byte(' ', base_size - base.size) + @short[base_size..]
}

pub spec fn Basis.tilde_at(self, digits: Int) -> Int { min(@stem_size, base_size - 1 - digits) }

pub spec fn Basis.byte_with(self, tail: [u8], at: Int) -> u8 {
  require 0 <= at < short_name_size

  tilde = @tilde_at(tail.size)
  if at < tilde or at >= base_size { return @short[at] }
  if at == tilde { '~' } else if at <= tilde + tail.size { tail[at - tilde - 1] } else { ' ' }
}

// A number in decimal. 0 has no digits.
pub spec fn digits_of(number: Int) -> [u8] {
  decreases number
  claim every digit in result { '0' <= digit <= '9' }
  claim (result.size == 0) == (number <= 0)

  if number <= 0 { [] } else { digits_of(number / 10) + [u8('0' + number % 10)] }
}

pub fn Basis.of(name: Str) -> Basis {
  (stem, extension) = split_extension(name)
  var short: ShortName = [' '; short_name_size]
  _ = abbreviate(extension, edit short[base_size..])
  stem_size = abbreviate(stem, edit short[..base_size])
  if stem_size > 0 { return Basis { short, stem_size } }

  short[0] = '_'
  Basis { short, stem_size: 1 }
}

// The dots in "St. Marys Road" and ".profile" don't start extensions.
fn split_extension(name: Str) -> (Str, Str) {
  (stem, rest) = name.cut_last('.')
  if rest is some(extension) and not extension.has(' ') and stem.bytes.any(byte => byte != '.') {
    (stem, extension)
  } else {
    (name, "")
  }
}

// Fills the start of a field with as much of the text as fits, and returns how much that was.
fn abbreviate(text: Str, edit field: [u8]) -> Size {
  claim result <= field.size
  claim every i in 0..result { is_short_char(field[i]) }
  claim every i in result..field.size { field[i] == (old field)[i] }

  var size: Size = 0
  for c in text.chars {
    invariant size <= field.size and every i in 0..size { is_short_char(field[i]) }
    invariant every i in size..field.size { field[i] == (old field)[i] }

    if size == field.size { break }
    if latin_letters.get(Int(c)) is some(letter) and letter != 0 {
      if letter == ' ' { continue }
      prove is_short_char(letter)
      field[size] = letter
      size += 1
    } else {
      plain = in_ascii(c)
      count = min(plain.size, field.size - size)
      field[size..size + count].copy_from(plain[..count])
      size += count
    }
  }

  size
}

// What each of the first characters becomes. It's a space for nothing, and 0 for several letters.
const latin_letters: List<u8> = List.filled_by(0x180, code => {
  match in_ascii(Char.of(u32(code)) else ' ') {
    [] => ' '
    [letter] => letter
    else => 0
  }
})

// NFKD parts a letter from its accents, and turns "ﬁ" and "²" into "fi" and "2".
fn in_ascii(character: Char) -> List<u8> {
  claim every byte in result { is_short_char(byte) }

  var plain = List<u8>()
  for c in unicode.upper(unicode.nfkd("{character}")).chars {
    if u8.of(Int(c)) is some(byte) and is_short_char(byte) {
      plain.push(byte)
    } else {
      plain.extend(stand_in(c))
    }
  }

  plain
}

// Spaces, accents and punctuation are left out, since there's little enough room for the letters.
fn stand_in(c: Char) -> Str {
  match c {
    'Æ' => "AE"
    'Œ' => "OE"
    'ẞ' => "SS"
    'Þ' => "TH"
    'Ð' | 'Đ' => "D"
    'Ħ' => "H"
    'Ł' => "L"
    'Ø' => "O"
    else => if unicode.is_letter(c) or unicode.is_digit(c) { "_" } else { "" }
  }
}

// Returns the alias with this byte in place of each digit of its number, and where those start.
pub inline fn Basis.with_blank_number(self, digits: Int, blank: u8) -> (Key, Int) {
  require 1 <= digits <= max_digits
  claim 2 <= result.1 <= base_size - digits and result.1 == @tilde_at(digits) + 1
  claim result.0.has_bytes(@with_tail(repeated_byte(blank, digits)))

  tilde = min(@stem_size, base_size - 1 - digits)
  stem = @short.load_le64(0) & ((u64(1) << (8 * tilde)) - 1)
  blanks = (u64(blank) *% 0x0101_0101_0101_0101) >> (8 * (base_size - digits))
  tail = '~' | (blanks <<% 8) | (spaces <<% (8 * (digits + 1)))
  extension = @short.load_le32(base_size - 1) >> 8
  key = Key { base: stem | (tail <<% (8 * tilde)), extension }
  spec plain = Key { base: @short.load_le64(0), extension }
  proof packs(@short)
  prove every at in 0..short_name_size {
    key.byte(at)
      == if at < tilde or at >= base_size {
        plain.byte(at)
      } else if at == tilde {
        '~'
      } else if at <= tilde + digits {
        blank
      } else {
        ' '
      }
  }

  (key, tilde + 1)
}
