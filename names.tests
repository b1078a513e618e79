test "a name keeps its spelling" {
  text = each("a", " Côte-Nord, Rte. 138.plt", ".hidden", "東京", "🚧 detour")
  expect Name.parse(text).text() == text
}

test "a name that other systems would misread is refused" {
  expect Name.parse("") fails :empty
  expect Name.parse("north/south") fails :forbidden('/')
  expect Name.parse("a\nb") fails :forbidden('\n')
  expect Name.parse(each(".", "..", "Mill Rd.", "Mill ")) fails :ends_in_dot_or_space
}

test "a name's size is counted in UTF-16 units" {
  expect Name.parse("é".repeat(255)).units.size == 255
  expect Name.parse("a".repeat(256)) fails :too_long
  expect Name.parse("🚧".repeat(128)) fails :too_long
}

test "case is ignored, and accents aren't" {
  expect is_same_unit('a', 'A') and is_same_unit(0xe9, 0xc9) and is_same_unit(0x3c2, 0x3c3)
  expect not is_same_unit('e', 0xe9) and not is_same_unit('[', '{')
  expect not is_same_unit(0xd83d, 0xd83e)
}
