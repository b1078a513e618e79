test "a name keeps its spelling" {
  text =
    each("a", " Côte-Nord, Rte. 138.plt", ".hidden", "東京", "🚧 detour", "Oak Road and Elm Street")
  name = Name.parse(text)
  units = name.pieces.flat_map(piece => pieces.units_of(piece).list())
  expect Text.from_utf16(units[..name.size]) == text
}

test "a name that other systems would misread is refused" {
  expect Name.parse("") fails :empty
  expect Name.parse("north/south") fails :forbidden('/')
  expect Name.parse("a\nb") fails :forbidden('\n')
  expect Name.parse(each(".", "..", "Mill Rd.", "Mill ")) fails :ends_in_dot_or_space
}

test "a name's size is counted in UTF-16 units" {
  expect Name.parse("é".repeat(255)).size == 255
  expect Name.parse("a".repeat(256)) fails :too_long
  expect Name.parse("🚧".repeat(128)) fails :too_long
}
