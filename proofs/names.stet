// How a text's bytes and its UTF-16 units are related.

part of names

pub proof fn ascii_in_utf16(text: [u8]) {
  require every byte in text { byte < 0x80 }
  decreases text.size
  claim utf16_of_utf8(text).size == text.size
  claim every at in 0..text.size { utf16_of_utf8(text)[at] == text[at] }

  if text.size > 0 { ascii_in_utf16(text[1..]) }
}

proof fn has_no_zero(text: [u8]) {
  decreases text.size
  claim if every byte in text { byte != 0 } {
    every unit in utf16_of_utf8(text) { unit != 0 }
  }

  if text.size > 0 and utf8_whole(text, 0) { has_no_zero(text[utf8_width(text[0])..]) }
}

pub spec fn has_no_surrogate(units: [u16]) -> Bool {
  every unit in units { not 0xd800 <= unit < 0xe000 }
}

// Units come back from UTF-8 as they were, unless one has been replaced by U+FFFD.
pub proof fn units_round_trip(units: [u16]) {
  require has_no_surrogate(units) or not utf8_of_utf16(units).has(0xef)
  decreases units.size
  claim utf16_of_utf8(utf8_of_utf16(units)) == units

  if units.size == 0 { return }
  is_pair = units.size >= 2 and 0xd800 <= units[0] < 0xdc00 and 0xdc00 <= units[1] < 0xe000
  count = if is_pair { 2 } else { 1 }
  units_round_trip(units[count..])
}

// Changing the case of ASCII letters doesn't make another name.
pub proof fn has_same_capitals(a: [u8], b: [u8]) {
  require a.size == b.size,
    every at in 0..a.size {
      a[at] == b[at] or ('A' <= a[at] <= 'Z' and b[at] == a[at] + 0x20)
    }

  decreases a.size
  claim capitals_of(a) == capitals_of(b)

  unfold utf16_of_utf8(a)
  unfold utf16_of_utf8(b)
  if a.size == 0 { return }
  if not utf8_whole(a, 0) { return }
  width = utf8_width(a[0])
  has_same_capitals(a[width..], b[width..])
}

pub proof fn ascii_from_utf16(units: [u16]) {
  require every unit in units { unit < 0x80 }
  decreases units.size
  claim utf8_of_utf16(units).size == units.size
  claim every at in 0..units.size { utf8_of_utf16(units)[at] == units[at] }

  if units.size > 0 { ascii_from_utf16(units[1..]) }
}

// What a name may not hold or end in is all ASCII, so its units show that as well as its bytes do.
pub proof fn spelling_carries_over(units: [u16]) {
  spec text = utf8_of_utf16(units)

  require has_no_surrogate(units), every unit in units { may_hold(unit) }
  decreases units.size

  claim every byte in text { may_hold(byte) }
  claim (text.size == 0) == (units.size == 0)
  claim units.size == 0
    or units[units.size - 1] is '.' | ' '
    or text[text.size - 1] is not ('.' | ' ')

  if units.size > 0 { spelling_carries_over(units[1..]) }
}

pub spec fn may_hold(unit: Int) -> Bool {
  unit >= ' ' and unit is not ('"' | '*' | '/' | ':' | '<' | '>' | '?' | '\\' | '|')
}
