// Short names, which have a base of up to eight characters and an extension of up to three.

import ./names { Name, is_forbidden }
import ./pieces { spec_folded, spec_upper_unit, upper_unit }

part proofs/short_names

pub const base_size = 8
pub const extension_size = 3
pub const short_name_size = base_size + extension_size

// The longest that a short name can be when it's written with its dot.
pub const max_spelling_size = short_name_size + 1

// The base and then the extension, each padded with spaces. The dot isn't stored.
pub type ShortName = [u8; short_name_size]

// A first byte of 0xe5 would mark the slot as deleted, so other systems store this in its place.
const escaped_e5: u8 = 0x05

// What a byte is shown as if no name may hold it.
const replacement: u16 = 0xfffd

// We only write ASCII. Other systems also use the upper half of the IBM PC's code page 437.
const upper_half = "ÇüéâäàåçêëèïîìÄÅÉæÆôöòûùÿÖÜ¢£¥₧ƒáíóúñÑªº¿⌐¬½¼¡«»░▒▓│┤╡╢╖╕╣║╗╝╜╛┐"
  + "└┴┬├─┼╞╟╚╔╩╦╠═╬╧╨╤╥╙╘╒╓╫╪┘┌█▄▌▐▀αßΓπΣσµτΦΘΩδ∞φε∩≡±≥≤⌠⌡÷≈°∙·√ⁿ²■\u{a0}"

const upper_units: List<u16> = upper_half.to_utf16()
const unit_of_byte: [u16; 256] = decoding_table()

// This is 0 for a byte that isn't shown as ASCII.
const ascii_of_byte: [Ascii; 256] = table_of(Ascii(0), unit => Ascii.of(unit) else 0)

// An empty base, as a word.
pub const spaces: u64 = 0x2020_2020_2020_2020

// Converts the unit that each byte is shown as.
fn table_of<T: Plain>(blank: T, convert: fn(u16) -> T) -> [T; 256] {
  var items = [blank; 256]
  for byte, unit in unit_of_byte { items[byte] = convert(unit) }
  items
}

fn decoding_table() -> [u16; 256] {
  var units = [replacement; 256]
  for byte in u8(0)..0x80 {
    if byte != '.' and not is_forbidden(Char(byte)) { units[byte] = byte }
  }

  units[0x80..].copy_from(upper_units)
  units
}

// Whether we may put this character in a short name.
pub fn is_short_char(unit: u16) -> Bool {
  unit is 'A'..='Z' | '0'..='9' | '!' | '#'..=')' | '-' | '@' | '^'..='`' | '{' | '}' | '~'
}

// Whether we could have written these bytes. Their only spaces are padding.
pub spec fn is_plain(short: [u8]) -> Bool {
  short.size == short_name_size
    and is_short_char(short[0])
    and (every byte in short { is_short_char(byte) or byte == ' ' })
    and every at in 1..short_name_size {
      at == base_size or short[at - 1] != ' ' or short[at] == ' '
    }
}

// A short name's UTF-16 units as people write it, with its dot and without its padding.
pub spec fn spelling_of(short: [u8]) -> List<u16> {
  opaque

  require short.size == short_name_size

  spec dot = max(spec_size_without_padding(short[..base_size]), 1)
  spec rest = spec_size_without_padding(short[base_size..])
  claim result.size == if rest == 0 { dot } else { dot + 1 + rest }
  claim every at in 0..result.size {
    result[at]
      == if at == dot {
        '.'
      } else {
        unit_shown(short, if at < dot { at } else { base_size + at - dot - 1 })
      }
  }

  base = max(spec_size_without_padding(short[..base_size]), 1)
  extension = spec_size_without_padding(short[base_size..])
  units = range_list(0, short_name_size).map(at => unit_shown(short, at))
  if extension == 0 {
    units[..base]
  } else {
    units[..base] + ['.'] + units[base_size..base_size + extension]
  }
}

// Where the spaces at the end of a field start.
pub spec fn spec_size_without_padding(field: [u8]) -> Int {
  opaque

  decreases field.size
  claim 0 <= result <= field.size and (result == 0 or field[result - 1] != ' ')
  claim every at in result..field.size { field[at] == ' ' }

  if field.last() == ' ' { spec_size_without_padding(field[..field.size - 1]) } else { field.size }
}

pub spec fn unit_shown(short: [u8], at: Int) -> u16 {
  byte = short.get(at) else 0
  if at == 0 and byte == ' ' { return replacement }
  unit_of_byte[if at == 0 and byte == escaped_e5 { 0xe5 } else { byte }]
}

// Whether a name's capitals are 8.3, with only characters that we may put in a short name.
pub spec fn fits_short_name(capitals: [u16]) -> Bool {
  dot = dot_in(capitals)
  1 <= dot <= base_size
    and (dot == capitals.size or 1 <= capitals.size - dot - 1 <= extension_size)
    and every at, unit in capitals {
      at == dot
        or unit is 'A'..='Z' | '0'..='9' | '!' | '#'..=')' | '-' | '@' | '^'..='`' | '{' | '}' | '~'
    }
}

// Whether DOS would take a name with these capitals for a device. Its extension doesn't matter.
pub spec fn is_device(capitals: [u16]) -> Bool {
  capitals[..dot_in(capitals)] is ['C', 'O', 'N']
    | ['P', 'R', 'N']
    | ['A', 'U', 'X']
    | ['N', 'U', 'L']
    | ['C', 'L', 'O', 'C', 'K', '$']
    | ['C', 'O', 'M', '1'..='9']
    | ['L', 'P', 'T', '1'..='9']
}

// Whether a name's capitals can be its alias, with no number.
pub spec fn can_be_alias(capitals: [u16]) -> Bool {
  fits_short_name(capitals) and not is_device(capitals)
}

// Returns the short name that differs from a name only in case, if there is one.
pub fn as_short_name(units: [u16]) -> ShortName? {
  claim (result is not none) == fits_short_name(spec_folded(units))
  claim if result is some(short) {
    is_plain(short) and spec_folded(spelling_of(short)) == spec_folded(units)
  }

  spec capitals = spec_folded(units)
  dot = units.find('.') else units.size
  prove dot == dot_in(capitals)
  if not 1 <= dot <= base_size or units.size - dot > extension_size + 1 { return none }
  if dot == units.size - 1 { return none }

  var short: ShortName = [' '; short_name_size]
  for i, unit in units {
    invariant every earlier in 0..i { earlier == dot or is_short_char(capitals[earlier]) }
    invariant every at in 0..short_name_size {
      short[at] == if source_of(capitals, at) < i { capitals[source_of(capitals, at)] } else { ' ' }
    }

    if i == dot { continue }
    upper = upper_unit(unit)
    if not is_short_char(upper) { return none }
    short[if i < dot { i } else { base_size + i - dot - 1 }] = u8(upper)
  }

  proof spells_its_name(short, capitals)
  short
}

// The number that ties a long name's slots to their short entry.
pub inline fn checksum(short: ShortName) -> u8 {
  claim result == spec_checksum(short)

  var sum: u8 = 0
  for i, byte in short {
    invariant sum == spec_checksum(short[..i])

    sum = sum.rotate_right(1) +% byte
  }

  sum
}

// The checksum as VFAT defines it. Before each byte is added, the lowest bit moves to the top.
pub spec fn spec_checksum(bytes: [u8]) -> Int {
  opaque

  decreases bytes.size
  claim 0 <= result < 256

  last = bytes.last() else return 0
  sum = spec_checksum(bytes[..bytes.size - 1])
  (sum % 2 * 128 + sum / 2 + last) % 256
}

// Returns the name as people write it. Whatever the bytes are, that's a name that a file may have.
pub fn short_text(short: [u8]) -> Text {
  require short.size >= short_name_size
  claim utf16_of_utf8(result) == spelling_of(short[..short_name_size])

  base_end = base_size - (short.load_le64(0) ^ spaces).leading_zeros() / 8
  extension_end = 4 - ((short.load_le32(base_size - 1) >> 8) ^ 0x20_2020).leading_zeros() / 8
  proof finds_padding(short[..short_name_size])
  var bytes = List<Ascii>.filled(max_spelling_size, 0), lowest: u8 = 0xff
  for i in 0..base_size {
    invariant every at in 0..i {
      bytes[at] == ascii_of_byte[short[at]] and lowest <= bytes[at]
    }

    shown = ascii_of_byte[short[i]]
    bytes[i] = shown
    lowest = min(lowest, shown)
  }

  bytes[base_end] = '.'
  for i in 0..extension_size {
    invariant bytes.size == max_spelling_size and bytes[base_end] == '.'
    invariant every at in 0..base_end { bytes[at] == ascii_of_byte[short[at]] }
    invariant every at in base_end + 1..base_end + 1 + i {
      bytes[at] == ascii_of_byte[short[at + base_size - base_end - 1]]
    }

    invariant every at in 0..base_size + i { lowest <= ascii_of_byte[short[at]] }

    shown = ascii_of_byte[short[base_size + i]]
    bytes[base_end + 1 + i] = shown
    lowest = min(lowest, shown)
  }

  if lowest == 0 or short[0] == ' ' { return foreign_text(short) }
  bytes.truncate(if extension_end == 0 { base_end } else { base_end + 1 + extension_end })
  prove every at in 0..short_name_size {
    unit_shown(short[..short_name_size], at) == ascii_of_byte[short[at]]
  } by {
    shows_ascii(short[at])
  }

  proof names.ascii_in_utf16(bytes)
  Text.of(bytes)
}

// Spells a short name that's damaged, or isn't ASCII.
fn foreign_text(short: [u8]) -> Text {
  require short.size >= short_name_size
  claim utf16_of_utf8(result) == spelling_of(short[..short_name_size])

  var units =
    short[..max(size_without_padding(short[..base_size]), 1)].map(byte => unit_of_byte[byte])
  if short[0] == escaped_e5 { units[0] = unit_of_byte[0xe5] }
  if short[0] == ' ' { units[0] = replacement }

  extension = short[base_size..short_name_size]
  size = size_without_padding(extension)
  if size > 0 { units.push('.') }
  spec start = units
  for i, byte in extension[..size] {
    invariant units == start + extension[..i].map(each => unit_of_byte[each])

    units.push(unit_of_byte[byte])
  }

  prove units == spelling_of(short[..short_name_size])
  prove every byte: u8 { not 0xd800 <= unit_of_byte[byte] < 0xe000 }
  proof names.units_round_trip(units)
  Text.from_utf16(units)
}

fn size_without_padding(field: [u8]) -> Size {
  claim result <= field.size and result == spec_size_without_padding(field)

  var size = field.size
  while size > 0 and field[size - 1] == ' ' { size -= 1 }
  size
}

// Whether a short name differs from a name in nothing but case.
pub fn short_name_matches(short: ShortName, name: Name) -> Bool {
  claim result == (spec_folded(spelling_of(short)) == spec_folded(name.units))

  proof if key_of(name) == Key.of(short) {
    same_key_same_name(spec_folded(spelling_of(short)), spec_folded(name.units))
  }

  key_of(name) == Key.of(short)
}

// Returns the short name that differs from a name only in case, if there's one that DOS can open.
pub fn short_name_for(name: Name) -> ShortName? {
  claim (result is not none) == can_be_alias(spec_folded(name.units))
  claim if result is not none { name.size <= max_spelling_size }
  claim if result is some(short) {
    is_plain(short) and spec_folded(spelling_of(short)) == spec_folded(name.units)
  }

  if name.size > max_spelling_size { return none }
  units = pieces.units_of(name.pieces[0])
  prove units[..name.size] == name.units
  short = try as_short_name(units[..name.size])
  proof has_its_base(short)
  if has_device_base(short) { none } else { short }
}

fn has_device_base(short: ShortName) -> Bool {
  base = short[..base_size]
  base is "CON     " | "PRN     " | "AUX     " | "NUL     " | "CLOCK$  "
    or (base[..3] is "COM" | "LPT" and base[3] is '1'..='9' and base[4..] == "    ")
}

pub inline fn key_of(name: Name) -> Key? {
  claim result == key_for(spec_folded(name.units))

  if name.size > max_spelling_size { return none }
  units = pieces.units_of(name.pieces[0])
  prove units[..name.size] == name.units
  Key.of_name(units[..name.size])
}

// A short name in one standard spelling, so that two have the same key just when they differ in
// nothing but case. Each byte is the lowest that reads as the same letter, so a name that we could
// have written is its own key. The first byte of each field is its lowest.
pub data Key { base: u64, extension: u32 }

// A key's bytes are numbered as a short name's are. It has a twelfth, which is 0.
pub spec fn Key.byte(self, at: Int) -> u8 {
  opaque

  if 0 <= at < base_size {
    u8.wrap(@base >> (8 * at))
  } else if base_size <= at <= short_name_size {
    u8.wrap(@extension >> (8 * (at - base_size)))
  } else {
    0
  }
}

pub spec fn Key.has_bytes(self, bytes: [u8]) -> Bool {
  bytes.size == short_name_size
    and @byte(short_name_size) == 0
    and every at in 0..short_name_size { @byte(at) == bytes[at] }
}

pub spec fn Key.of_bytes(bytes: [u8]) -> Key {
  opaque

  claim if bytes.size == short_name_size { result.has_bytes(bytes) } by {
    if bytes.size == short_name_size { packs(bytes) }
  }

  if bytes.size != short_name_size { return Key { base: 0, extension: 0 } }
  Key { base: bytes.load_le64(0), extension: bytes.load_le32(base_size - 1) >> 8 }
}

const upper_of_byte: [u16; 256] = table_of(u16(0), upper_unit)
const standard_byte: [u8; 256] = standard_bytes(is_first: false)
const standard_first_byte: [u8; 256] = standard_bytes(is_first: true)

fn standard_bytes(is_first: Bool) -> [u8; 256] {
  var bytes = [u8(0); 256]
  for byte, upper in upper_of_byte {
    bytes[byte] = u8(upper_of_byte.find_unit_or_end(upper) % 256)
  }

  if is_first {
    bytes[escaped_e5] = bytes[0xe5]
    bytes[' '] = bytes['?']
  }

  bytes
}

// It takes a slice so that it can read a slot in place.
pub inline fn Key.of(short: [u8]) -> Key {
  require short.size >= short_name_size
  claim result == key_for(spec_folded(spelling_of(short[..short_name_size])))

  var base = u64(standard_first_byte[short[0]]), extension: u32 = 0
  for i in 1..base_size { base |= u64(standard_byte[short[i]]) << (8 * i) }
  for i in 0..extension_size {
    extension |= u32(standard_byte[short[base_size + i]]) << (8 * i)
  }

  spec key = Key { base, extension }
  proof has_its_key(short[..short_name_size], key)
  Key { base, extension }
}

// Returns the key of the short names that read as this name, if there are any.
pub fn Key.of_name(units: [u16]) -> Key? {
  claim result == key_for(spec_folded(units))

  spec capitals = spec_folded(units)
  dot = units.find('.') else units.size
  prove dot == dot_in(capitals)
  if not 1 <= dot <= base_size or units.size - dot > extension_size + 1 { return none }
  if units[0] == ' ' or units[dot - 1] == ' ' or units[units.size - 1] is ' ' | '.' { return none }

  var key = Key { base: spaces, extension: 0x20_2020 }
  for i in 0..dot {
    invariant is_filled_to(key, capitals, i)

    byte = try byte_for(units[i])
    proof fills_base(key, i, byte)
    key.base ^= u64(byte ^ ' ') << (8 * i)
  }

  for i in 0..units.size - dot - 1 {
    invariant is_filled_to(key, capitals, dot + 1 + i)

    byte = try byte_for(units[dot + 1 + i])
    proof fills_extension(key, i, byte)
    key.extension ^= u32(byte ^ ' ') << (8 * i)
  }

  proof is_key_for(key, capitals)
  key
}

fn byte_for(unit: u16) -> u8? {
  claim result == byte_of(spec_upper_unit(unit))

  proof finds_byte(unit)
  if unit < 0x80 {
    return if unit_of_byte[unit] == unit { standard_byte[unit] } else { none }
  }

  u8(try upper_of_byte.find(upper_unit(unit)))
}

pub inline fn Key.short_name(self) -> ShortName {
  claim every at in 0..short_name_size { result[at] == @byte(at) }

  var short: ShortName = [0; short_name_size]
  short.store_le32(base_size - 1, @extension <<% 8)
  short.store_le64(0, @base)
  short
}

// Returns the bits of the base that are the same in every short name that has this key.
pub fn Key.fixed_bits(self) -> u64 {
  var mask: u64 = 0
  for i, byte in @base.le_bytes() {
    bits: u8 = if byte.is_letter() { 0xdf } else if ' ' <= byte < 0x80 { 0xff } else { 0 }
    mask |= u64(bits) << (8 * i)
  }

  mask
}
