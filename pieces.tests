fn is_same_unit(a: u16, b: u16) -> Bool { is_same(of_units([a]), of_units([b])) }

test "case is ignored, and accents aren't" {
  expect is_same_unit('a', 'A') and is_same_unit(0xe9, 0xc9) and is_same_unit(0x3c2, 0x3c3)
  expect not is_same_unit('e', 0xe9) and not is_same_unit('[', '{')
  expect not is_same_unit(0xd83d, 0xd83e)
}

test "the table has Unicode's capital for every unit" {
  for unit in u16(0)..=0xffff {
    capital = if Char.of(unit) is some(c) { Int(unicode.upper_char(c)) } else { unit }
    expect upper_unit(unit) == if capital > 0xffff { unit } else { capital }
  }
}

test "a piece ends at its first zero, whatever follows" (drawn: [u16; piece_size]) {
  for end in 0..=piece_size {
    var units = drawn
    if end < piece_size { units[end] = 0 }
    size = units.find_unit_or_end(0)
    piece = of_units(units[..size])
    expect units_of(of_units(units)) == units
    expect size_of(of_units(units)) == size and without_padding(of_units(units)) == piece

    var padded = units[..size] + [0]
    padded.grow_to(piece_size, 0xffff)
    expect with_padding(piece) == of_units(padded[..piece_size])
  }
}

test "ASCII of any size is widened" {
  text = "Springfield Township"[..each(0..=20)]
  start = text.first_bytes(piece_size)
  expect of_ascii(text) == of_units(start.to_utf16())
}
