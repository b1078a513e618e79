// Why two names have the same key just when they differ in nothing but case.

part of short_names

pub proof fn packs(bytes: [u8]) {
  require bytes.size == short_name_size
  claim Key { base: bytes.load_le64(0), extension: bytes.load_le32(base_size - 1) >> 8 }.has_bytes(
    bytes
  )
}

pub proof fn same_bytes_same_key(a: Key, b: Key) {
  require every at in 0..=short_name_size { a.byte(at) == b.byte(at) }
  claim a == b
}

// Where a name's first dot is, or else its size.
spec fn dot_in(units: [u16]) -> Int {
  opaque

  claim 0 <= result <= units.size and (result == units.size or units[result] == '.')
  claim every at in 0..result { units[at] != '.' }

  units.find('.') else units.size
}

// Which of a name's units goes in this byte of a short name. For padding, it's past the end.
spec fn source_of(units: [u16], at: Int) -> Int {
  dot = dot_in(units)
  if at >= base_size { dot + 1 + at - base_size } else if at < dot { at } else { units.size }
}

// The lowest byte that reads as this capital.
spec fn byte_of(capital: u16) -> u8? {
  opaque

  claim if result is some(byte) { upper_of_byte[byte] == capital }

  u8(try upper_of_byte.find(capital))
}

spec fn has_short_shape(units: [u16]) -> Bool {
  dot = dot_in(units)
  1 <= dot <= base_size
    and units.size - dot <= extension_size + 1
    and units[0] != ' '
    and units[dot - 1] != ' '
    and units[units.size - 1] is not (' ' | '.')
    and every at in 0..units.size { at == dot or byte_of(units[at]) is not none }
}

spec fn byte_from(units: [u16], source: Int) -> u8 {
  if 0 <= source < units.size { byte_of(units[source]) else 0 } else { ' ' }
}

// The key of the short names that read as these capitals, if there are any.
pub spec fn key_for(capitals: [u16]) -> Key? {
  opaque

  claim (result is not none) == has_short_shape(capitals)
  claim if result is some(key) {
    capitals.size <= max_spelling_size and is_filled_to(key, capitals, capitals.size)
  }

  if not has_short_shape(capitals) { return none }
  Key.of_bytes(
    range_list(0, short_name_size).map(at => byte_from(capitals, source_of(capitals, at)))
  )
}

// Whether a key has the bytes for this many of a name's units, and spaces for the rest.
spec fn is_filled_to(key: Key, units: [u16], count: Int) -> Bool {
  key.byte(short_name_size) == 0
    and (every at in 0..min(count, units.size) {
      at == dot_in(units) or byte_of(units[at]) is not none
    })
    and every at in 0..short_name_size {
      source = source_of(units, at)
      key.byte(at) == if source < count { byte_from(units, source) } else { ' ' }
    }
}

proof fn is_key_for(key: Key, capitals: [u16]) {
  require has_short_shape(capitals), is_filled_to(key, capitals, capitals.size)
  claim key_for(capitals) == key

  if key_for(capitals) is some(other) { same_bytes_same_key(key, other) }
}

proof fn fills_base(key: Key, place: Int, byte: u8) {
  require 0 <= place < base_size, key.byte(place) == ' '

  spec filled = Key { ..key, base: key.base ^ (u64(byte ^ ' ') <<% (8 * place)) }
  claim every at in 0..=short_name_size {
    filled.byte(at) == if at == place { byte } else { key.byte(at) }
  }
}

proof fn fills_extension(key: Key, place: Int, byte: u8) {
  require 0 <= place < extension_size, key.byte(base_size + place) == ' '

  spec filled = Key { ..key, extension: key.extension ^ (u32(byte ^ ' ') <<% (8 * place)) }
  claim every at in 0..=short_name_size {
    filled.byte(at) == if at == base_size + place { byte } else { key.byte(at) }
  }
}

proof fn standard_is_lowest(byte: u8, other: u8) {
  require upper_of_byte[other] == upper_of_byte[byte]
  claim standard_byte[byte] <= other
}

// What the tables say of each byte.
proof fn reads_as(byte: u8) {
  claim spec_upper_unit(unit_of_byte[byte]) == upper_of_byte[byte] by {
    unfold spec_upper_unit(unit_of_byte[byte])
    cases byte
  }

  claim byte_of(upper_of_byte[byte]) == standard_byte[byte] by {
    unfold byte_of(upper_of_byte[byte])
    prove upper_of_byte[standard_byte[byte]] == upper_of_byte[byte]
    if byte_of(upper_of_byte[byte]) is some(found) { standard_is_lowest(byte, found) }
  }

  claim upper_of_byte[byte] != '.'
    and upper_of_byte[byte] != 0
    and (upper_of_byte[byte] == ' ') == (byte == ' ')
  claim standard_byte[byte] != '*'
  claim if is_short_char(byte) or byte == ' ' {
    upper_of_byte[byte] == byte and standard_byte[byte] == byte
  }

  claim standard_first_byte[byte]
    == standard_byte[if byte == ' ' { '?' } else if byte == escaped_e5 { 0xe5 } else { byte }]
}

proof fn finds_byte(unit: u16) {
  claim if unit < 0x80 {
    byte_of(spec_upper_unit(unit))
      == if unit_of_byte[unit] == unit { standard_byte[unit] } else { none }
  }

  claim spec_upper_unit(unit) == upper_unit(unit)
  claim byte_of(spec_upper_unit(unit)) == upper_of_byte.find(spec_upper_unit(unit))

  if unit < 0x80 {
    reads_as(u8(unit))
    if byte_of(spec_upper_unit(unit)) is some(byte) {
      prove upper_of_byte[byte] >= 0x80 or unit_of_byte[upper_of_byte[byte]] == upper_of_byte[byte]
    }
  }
}

spec fn standard_at(short: [u8], at: Int) -> u8 {
  byte = short.get(at) else 0
  if at == 0 { standard_first_byte[byte] } else { standard_byte[byte] }
}

proof fn shows_byte(short: [u8], at: Int) {
  require 0 <= at < short.size

  spec capital = spec_upper_unit(unit_shown(short, at))
  claim byte_of(capital) == standard_at(short, at) and capital != '.'
  claim (capital == ' ') == (at > 0 and short[at] == ' ')

  reads_as(short[at])
  reads_as('?')
  reads_as(0xe5)
}

proof fn has_its_key(short: [u8], key: Key) {
  require short.size == short_name_size, key.byte(short_name_size) == 0
  require every at in 0..short_name_size { key.byte(at) == standard_at(short, at) }
  claim key_for(spec_folded(spelling_of(short))) == key

  capitals = spec_folded(spelling_of(short))
  base = max(spec_size_without_padding(short[..base_size]), 1)
  extension = spec_size_without_padding(short[base_size..])
  prove every at in 0..short_name_size {
    capital = spec_upper_unit(unit_shown(short, at))
    byte_of(capital) == standard_at(short, at)
      and capital != '.'
      and (capital == ' ') == (at > 0 and short[at] == ' ')
  } by {
    shows_byte(short, at)
  }

  prove base == capitals.size or capitals[base] == '.'
  prove dot_in(capitals) == base
  prove has_short_shape(capitals)
  prove every at in 0..short_name_size {
    if source_of(capitals, at) >= capitals.size { at > 0 and short[at] == ' ' }
  }

  is_key_for(key, capitals)
}

// A name that we could have written is its own key.
pub proof fn plain_is_its_key(short: [u8]) {
  require is_plain(short)
  claim key_for(spec_folded(spelling_of(short))) == Key.of_bytes(short)

  has_its_key(short, Key.of_bytes(short))
}

pub proof fn same_key_same_name(a: [u16], b: [u16]) {
  require key_for(a) is not none, key_for(a) == key_for(b)
  claim a == b

  key = key_for(a) else never
  is_start_of(key, a, b)
  is_start_of(key, b, a)
}

// A key has all that's needed to spell its name.
proof fn has_unit(key: Key, units: [u16], at: Int) {
  require key_for(units) == key, 0 <= at < short_name_size

  spec source = source_of(units, at)
  claim upper_of_byte[key.byte(at)] == if source < units.size { units[source] } else { ' ' }

  reads_as(' ')
}

proof fn is_start_of(key: Key, a: [u16], b: [u16]) {
  require key_for(a) == key, key_for(b) == key
  claim a.size <= b.size and every at in 0..a.size { a[at] == b[at] }

  has_unit(key, a, dot_in(a) - 1)
  has_unit(key, b, dot_in(a) - 1)
  has_unit(key, a, dot_in(b) - 1)
  dot = dot_in(a)
  if a.size > dot {
    has_unit(key, a, base_size + a.size - dot - 2)
    has_unit(key, b, base_size + a.size - dot - 2)
  }

  prove every at in 0..a.size { a[at] == b[at] } by {
    if at != dot {
      has_unit(key, a, if at < dot { at } else { base_size + at - dot - 1 })
    }
  }
}

pub proof fn key_has_no_star(capitals: [u16]) {
  claim if key_for(capitals) is some(key) {
    every at in 0..base_size { key.byte(at) != '*' }
  }

  if key_for(capitals) is some(key) {
    prove every at in 0..base_size { key.byte(at) != '*' } by { has_unit(key, capitals, at) }
  }
}

proof fn spells_its_name(short: [u8], capitals: [u16]) {
  spec dot = dot_in(capitals)

  require short.size == short_name_size, 1 <= dot <= base_size
  require capitals.size - dot <= extension_size + 1, dot != capitals.size - 1
  require every at in 0..capitals.size { at == dot or is_short_char(capitals[at]) }
  require every at in 0..short_name_size {
    short[at]
      == if source_of(capitals, at) < capitals.size {
        capitals[source_of(capitals, at)]
      } else {
        ' '
      }
  }

  claim is_plain(short) and spec_folded(spelling_of(short)) == capitals

  plain_is_its_key(short)
  prove every at in 0..capitals.size { at == dot or byte_of(capitals[at]) == u8(capitals[at]) } by {
    reads_as(u8(capitals[at]))
  }

  is_key_for(Key.of_bytes(short), capitals)
  same_key_same_name(capitals, spec_folded(spelling_of(short)))
}

proof fn shows_ascii(byte: u8) {
  claim ascii_of_byte[byte] == 0
    or (ascii_of_byte[byte] == unit_of_byte[byte] and byte != escaped_e5)
}

// Counting a word's leading spaces finds the padding.
proof fn finds_padding(short: [u8]) {
  require short.size == short_name_size
  claim spec_size_without_padding(short[..base_size])
    == base_size - (short.load_le64(0) ^ spaces).leading_zeros() / 8
  claim spec_size_without_padding(short[base_size..])
    == 4 - ((short.load_le32(base_size - 1) >> 8) ^ 0x20_2020).leading_zeros() / 8

  extension = spec_size_without_padding(short[base_size..])

  word = (short.load_le32(base_size - 1) >> 8) ^ 0x20_2020
  prove word >> (8 * extension) == 0 and (extension == 0 or word >> (8 * extension - 8) != 0)
}

// An alias that we write is 8.3 and in capitals, and is a name that a file may have.
pub proof fn plain_is_allowed(short: [u8], text: Str) {
  require is_plain(short), utf16_of_utf8(text) == spelling_of(short)
  claim names.is_allowed(text) and spec_folded(spelling_of(short)) == spelling_of(short)
  claim fits_short_name(spelling_of(short))

  units = spelling_of(short)
  prove every at in 0..short_name_size { unit_shown(short, at) == short[at] }
  prove every unit in units { is_short_char(unit) or unit is ' ' | '.' }
  prove units[units.size - 1] is not (' ' | '.')
  names.ascii_from_utf16(units)
  utf16_round_trip(text)
}

// What comes before the dot in an alias that we write is its base, without the padding.
pub proof fn has_its_base(short: [u8]) {
  require is_plain(short)

  spec capitals = spec_folded(spelling_of(short))
  claim 1 <= dot_in(capitals) <= base_size
  claim every at in 0..dot_in(capitals) { capitals[at] == short[at] and short[at] != ' ' }
  claim every at in dot_in(capitals)..base_size { short[at] == ' ' }

  prove every at in 0..short_name_size { unit_shown(short, at) == short[at] }
  prove dot_in(spec_folded(spelling_of(short))) == spec_size_without_padding(short[..base_size])
}

proof fn shows_what_a_name_may_hold(byte: u8) {
  spec unit = unit_of_byte[byte]
  claim names.may_hold(unit) and not 0xd800 <= unit < 0xe000
  claim unit != '.' and (unit == ' ') == (byte == ' ')
}

// Whatever its bytes, a short name is listed as a name that a file may have.
pub proof fn listed_is_allowed(short: [u8], text: Str) {
  require short.size == short_name_size, utf16_of_utf8(text) == spelling_of(short)
  claim names.is_allowed(text)

  units = spelling_of(short)
  prove every at in 0..short_name_size {
    unit = unit_shown(short, at)
    names.may_hold(unit)
      and not 0xd800 <= unit < 0xe000
      and unit != '.'
      and (unit == ' ') == (at > 0 and short[at] == ' ')
  } by {
    shows_what_a_name_may_hold(short[at])
  }

  names.spelling_carries_over(units)
  utf16_round_trip(text)
}
