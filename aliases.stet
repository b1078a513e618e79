// Invents a readable alias for a name that doesn't fit a short entry, such as SPRING~1.PLT for
// "Springfield Township.plt".

import unicode
import ./short_names { ShortName, base_size, is_short_char, short_name_size }

// Five digits are more than the largest directory can use up.
pub const max_number = 99_999
const max_digits = 5

pub type Number = Int where 1 <= it <= max_number

// The alias before it's given a number. Its stem is the first `stem_size` characters.
pub type Basis { short: ShortName, stem_size: Int } where 1 <= stem_size <= base_size
  claim is_short_char(@short[0])

pub fn Basis.of(name: Str) -> Basis {
  (stem, extension) = split_extension(name)
  var short: ShortName = [' '; short_name_size]
  _ = abbreviate(extension, edit short[base_size..])
  stem_size = abbreviate(stem, edit short[..base_size])
  if stem_size > 0 { return Basis { short, stem_size } }

  short[0] = '_'
  Basis { short, stem_size: 1 }
}

// The dots in "St. Marys Road" and ".profile" don't start extensions.
fn split_extension(name: Str) -> (Str, Str) {
  (stem, rest) = name.cut_last('.')
  if rest is some(extension) and not extension.has(' ') and stem.bytes.any(byte => byte != '.') {
    (stem, extension)
  } else {
    (name, "")
  }
}

// Fills the start of a field with as much of the text as fits, and returns how much that was.
fn abbreviate(text: Str, edit field: [u8]) -> Size {
  claim result <= field.size
  claim every i in 0..result { is_short_char(field[i]) }

  // NFKD parts a letter from its accents, and turns "ﬁ" and "²" into "fi" and "2".
  var plain = List<u8>()
  for c in unicode.upper(unicode.nfkd(text)).chars {
    if plain.size >= field.size { break }
    if u8.of(Int(c)) is some(byte) and is_short_char(byte) {
      plain.push(byte)
    } else {
      plain.extend(stand_in(c))
    }
  }

  size = min(plain.size, field.size)
  field[..size].copy_from(plain[..size])
  size
}

// Spaces, accents and punctuation are left out, since there's little enough room for the letters.
fn stand_in(c: Char) -> Str {
  match c {
    'Æ' => "AE"
    'Œ' => "OE"
    'Þ' => "TH"
    'Ð' | 'Đ' => "D"
    'Ħ' => "H"
    'Ł' => "L"
    'Ø' => "O"
    else => if unicode.is_letter(c) or unicode.is_digit(c) { "_" } else { "" }
  }
}

// The stem gives way as the number grows: SPRING~9, SPRIN~10, SPRI~100.
fn Basis.tilde_at(self, digits: Int) -> Int {
  require 1 <= digits <= max_digits

  min(@stem_size, base_size - 1 - digits)
}

pub fn Basis.numbered(self, number: Number) -> ShortName {
  claim is_short_char(result[0])

  digits = "{number}"
  tilde = @tilde_at(digits.size)
  var short = @short
  short[tilde..base_size].fill(' ')
  short[tilde] = '~'
  short[tilde + 1..tilde + 1 + digits.size].copy_from(digits)
  short
}

// Recognizes a basis's aliases. Reading the number back from each name is what lets one pass find
// them all, where trying each number would take a pass apiece.
pub type Family { extension: Pattern, bases: [Pattern; max_digits], tildes: [Tilde; max_digits] }

type Tilde = Int where 1 <= it < base_size - 1

// Up to eight characters that are compared at once. The mask leaves out the bit that gives a
// letter its case, and all the bits of a character that may be anything.
type Pattern { bits: u64, mask: u64 }

fn Pattern.of(field: [u8], wild_from: Int = 0, wild_to: Int = 0) -> Pattern {
  require field.size <= 8

  var bits = [u8(0); 8], mask = [u8(0); 8]
  for i, byte in field {
    if wild_from <= i < wild_to { continue }
    bits[i] = byte
    mask[i] = if byte.is_letter() { 0xdf } else { 0xff }
  }

  Pattern { bits: bits.load_le64(0), mask: mask.load_le64(0) }
}

fn Pattern.matches(self, word: u64) -> Bool { word & @mask == @bits }

// There's one pattern for each count of digits.
pub fn Basis.family(self) -> Family {
  extension = Pattern.of(@short[base_size..])
  var family = Family { extension, bases: [extension; max_digits], tildes: [1; max_digits] }
  for i, number in [1, 10, 100, 1000, 10_000] {
    tilde = @tilde_at(i + 1)
    family.tildes[i] = tilde
    family.bases[i] = Pattern.of(@numbered(number)[..base_size], tilde + 1, tilde + i + 2)
  }

  family
}

// Returns the number that would give this short name, in any case. It takes a slice so that it can
// read a slot in place, since loading words from a fresh copy stalls the processor.
pub fn Family.number_in(self, short: [u8]) -> Number? {
  require short.size == short_name_size

  if not @extension.matches(short.load_le32(base_size - 1) >> 8) { return none }
  base = short.load_le64(0)
  for i in 0..max_digits {
    if not @bases[i].matches(base) { continue }
    if read_number(base >> (8 * (@tildes[i] + 1)), i + 1) is some(number) { return number }
  }

  none
}

// Reads the digits in a word's low bytes, if that's what they are and the first isn't 0.
fn read_number(word: u64, digits: Int) -> Number? {
  require 1 <= digits <= max_digits

  if u8.wrap(word) == '0' { return none }
  var number = 0
  for i in 0..digits {
    byte = u8.wrap(word >> (8 * i))
    if not byte.is_digit() { return none }
    number = number * 10 + Int(byte - '0')
  }

  number
}
