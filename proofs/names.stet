// How a text's bytes and its UTF-16 units are related.

part of names

pub proof fn ascii_in_utf16(text: [u8]) {
  require every byte in text { byte < 0x80 }
  decreases text.size
  claim utf16_of_utf8(text).size == text.size
  claim every at in 0..text.size { utf16_of_utf8(text)[at] == text[at] }

  unfold utf16_of_utf8(text)
  if text.size > 0 { ascii_in_utf16(text[1..]) }
}

proof fn has_no_zero(text: [u8]) {
  decreases text.size
  claim if every byte in text { byte != 0 } {
    every unit in utf16_of_utf8(text) { unit != 0 }
  }

  unfold utf16_of_utf8(text)
  if text.size > 0 and utf8_whole(text, 0) { has_no_zero(text[utf8_width(text[0])..]) }
}
