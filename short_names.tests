fn stored(bytes: [u8]) -> ShortName {
  var short: ShortName = [0; short_name_size]
  short.copy_from(bytes)
  short
}

test "a name that fits is padded and put in upper case" {
  expect as_short_name("Main.plt".to_utf16()) == stored("MAIN    PLT")
  expect as_short_name("highway9".to_utf16()) == stored("HIGHWAY9   ")
  expect as_short_name("o'hare~1.a".to_utf16()) == stored("O'HARE~1A  ")
}

test "a name that isn't 8.3, or has a character that a short name can't hold, doesn't fit" {
  text = each("", "township9", "a.plot", ".plt", "a.", "a.b.c", "oak rd", "a+b", "côte")
  expect as_short_name(text.to_utf16()) is none
}

test "the checksum is VFAT's" { expect checksum(stored("THEQUI~1FOX")) == 0x07 }

test "a short name is written with its dot and without its padding" {
  expect short_text(stored("MAIN    PLT")) == "MAIN.PLT"
  expect short_text(stored("OAK RD     ")) == "OAK RD"
  expect short_text(stored(concat([[0x05], "CAF", [0x90], "   A  "]))) == "σCAFÉ.A"
  expect short_text(stored("../X       ")) == "\u{fffd}\u{fffd}\u{fffd}X"
  expect short_text(stored("           ")) == "\u{fffd}"
}

test "a short name matches a name in any case" {
  expect short_name_matches(stored("MAIN    PLT"), Name.parse("main.Plt"))
  expect short_name_matches(stored(concat(["caf", [0x82], "       "])), Name.parse("CAFÉ"))
  expect not short_name_matches(
    stored("MAIN    PLT"),
    Name.parse(each("MAIN", "MAINPLT", "MAIN.PLX")),
  )
}

test "any bytes are shown as an allowed name, which matches them" (short: ShortName) {
  expect short_name_matches(short, Name.parse(short_text(short)))
}

test "a name has a short name's key just if it reads as that, in any case" (short: ShortName) {
  text = short_text(short)
  expect Key.of_name(each(text, text.lower_ascii()).to_utf16()) == Key.of(short)
}

test "two bytes have the same key just if they read the same, and its fixed bits are theirs" {
  at = each(0, 3, 9)
  var keys = Map<List<u16>, Key>(), readings = Map<Key, List<u16>>()
  for byte in u8(0)..=255 {
    var short = stored("MAINROADPLT")
    short[at] = byte
    key = Key.of(short)
    reading = short_text(short).to_utf16().map(upper_unit)
    expect keys.get_or_insert(reading, key) == key
      and readings.get_or_insert(key, reading) == reading
    expect (short.load_le64(0) ^ key.base) & key.fixed_bits() == 0
  }
}

test "a name that no short name reads as has no key" {
  text =
    each("", "township9", "a.plot", ".plt", "a.", "a.b.c", " a", "a .b", "a ", "a?", "東", "\0")
  expect Key.of_name(text.to_utf16()) is none
}
