import ./numbers { Numbers }
import ./plain
import ./short_names { as_short_name, short_text }

type Number = Int where 1 <= it <= max_number

fn Basis.numbered(self, number: Number) -> ShortName {
  digits = "{number}"
  (blank, start) = @with_blank_number(digits.size, '0')
  var short = blank.short_name()
  short[start..start + digits.size].copy_from(digits)
  short
}

// Returns the numbers with all of those below this one taken.
fn Basis.taken_below(self, number: Number) -> Numbers {
  var taken = Numbers.new()
  for lower in 1..number { taken.add(Key.of(@numbered(lower))) }
  taken
}

// Whether a name takes this number, which is the lowest unused. This leaves the numbers as they
// were.
fn takes(edit taken: Numbers, name: ShortName, basis: Basis, number: Number) -> Bool {
  taken.add(Key.of(name))
  is_taken = taken.lowest_unused(basis) != Key.of(basis.numbered(number))
  taken.remove(Key.of(name))
  is_taken
}

fn alias(name: Str, number: Number = 1) -> Text { short_text(Basis.of(name).numbered(number)) }

fn short(text: Str) -> ShortName { as_short_name(text.to_utf16()) else panic("it isn't short") }

test "an alias keeps the start of the name and of its extension" {
  expect alias("Springfield Township.plt") == "SPRING~1.PLT"
  expect alias("Oak Rd.plot") == "OAKRD~1.PLO"
  expect alias("Ely, MN.v2.plt") == "ELYMNV~1.PLT"
  expect alias("O'Hare Road") == "O'HARE~1"
}

test "not every dot starts an extension" {
  expect alias("St. Marys Road") == "STMARY~1"
  expect alias("St. Marys Road.plt") == "STMARY~1.PLT"
  expect alias(each(".profile", "..profile")) == "PROFIL~1"
}

test "letters outside ASCII stay readable where they can" {
  expect alias("Côte-Nord.plt") == "COTE-N~1.PLT"
  expect alias("Straße") == "STRASS~1"
  expect alias("Łódź") == "LODZ~1"
  expect alias("Ærø") == "AERO~1"
  expect ["Œuilly", "Þórshöfn", "Garður", "Đakovo", "Ħamrun"].map(name => alias(name))
    == ["OEUILL~1", "THORSH~1", "GARDUR~1", "DAKOVO~1", "HAMRUN~1"]
  expect alias("Route ٦٦") == "ROUTE_~1"
  expect alias("東京 Road") == "__ROAD~1"
  expect alias("🚧.plt") == "_~1.PLT"
}

test "a sharp s is spelled out in capitals too" {
  expect alias(each("Große Straße.plt", "GROẞE STRAẞE.plt")) == "GROSSE~1.PLT"
}

test "every letter gives the same alias in either case" {
  for code in u32(0)..=0x10_ffff {
    c = Char.of(code) else continue
    for other in [unicode.lower_char(c), unicode.upper_char(c)] {
      if other != c {
        expect alias("{c} Road.{c}") == alias("{other} Road.{other}")
      }
    }
  }
}

test "the stem gives way as the number grows" {
  expect [9, 10, 100, 1000, 65_537].map(number => alias("Springfield", number))
    == ["SPRING~9", "SPRIN~10", "SPRI~100", "SPR~1000", "SP~65537"]
  expect alias("A b", 65_537) == "AB~65537"
}

test "every number is read back from its alias" {
  basis = Basis.of(each("Springfield.plt", "a+", "1 2 3 4", "~1~2~3~4"))
  var taken = Numbers.new()
  for number in 1..=max_number {
    expect taken.lowest_unused(basis).short_name() == basis.numbered(number)
    taken.add(Key.of(basis.numbered(number)))
  }

  for number in [max_number, 54_321, 10_000, 9999, 1200, 100, 99, 10, 9, 1] {
    taken.remove(Key.of(basis.numbered(number)))
    expect taken.lowest_unused(basis).short_name() == basis.numbered(number)
  }
}

test "a name that only resembles an alias has no number" {
  text = each(
    "SPRING~1",
    "SPRING~1.PLX",
    "SPRONG~1.PLT",
    "SPRIN~1.PLT",
    "SPRIN~01.PLT",
    "SPRING~0.PLT",
    "SPRING~.PLT",
    "SPRING11.PLT",
    "S~123456.PLT",
    "SPRIN~1A.PLT",
    "~1.PLT",
  )
  basis = Basis.of("Springfield.plt")
  for number in [1, 10, 11, 12_345] {
    var taken = basis.taken_below(number)
    expect not takes(edit taken, short(text), basis, number)
  }
}

test "a short name that was stored in lower case has its number too" {
  var stored = short("SPRING~7.PLT")
  stored.copy_from(stored.lower_ascii())
  basis = Basis.of("Springfield.plt")
  var taken = basis.taken_below(7)
  expect takes(edit taken, stored, basis, 7)
}

test "any name's alias is one that an old reader accepts" (name: Text, number: Number) {
  expect short(alias(name, number)) == Basis.of(name).numbered(number)
}

test "with any one byte changed, a name has a number just if it's that number's alias" {
  basis = Basis.of(each("Springfield.plt", "a+", "1 2 3 4", "~1~2~3~4.@"))
  for number in [1, 10, 123, 9999, 10_000] {
    var taken = basis.taken_below(number)
    lower = Set.of(List.filled_by(number - 1, i => Key.of(basis.numbered(i + 1))))
    for at in 0..short_name_size {
      for byte in u8(0)..=255 {
        var changed = basis.numbered(number)
        changed[at] = byte
        expect takes(edit taken, changed, basis, number)
          == (changed.upper_ascii() == basis.numbered(number))

        // It may be a lower number's alias, which has to stay taken.
        if lower.has(Key.of(changed)) { taken.add(Key.of(changed)) }
      }
    }
  }
}

// The plain version converts a whole name at once, which can reorder its accents.
test "each letter of a name can be converted by itself" (text: Text) {
  for name in [text, "{text}.{text}", "a\u{345}\u{301}{text}"] {
    expect alias(name) == plain.numbered_alias(name, 1)
  }
}
