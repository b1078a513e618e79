fn stored(bytes: [u8]) -> ShortName {
  var short: ShortName = [0; short_name_size]
  short.copy_from(bytes)
  short
}

test "a name that fits is padded and put in upper case" {
  expect as_short_name("Main.plt".to_utf16()) == stored("MAIN    PLT")
  expect as_short_name("highway9".to_utf16()) == stored("HIGHWAY9   ")
  expect as_short_name("o'hare~1.a".to_utf16()) == stored("O'HARE~1A  ")
}

test "other names don't fit" {
  text = each("", "township9", "a.plot", ".plt", "a.", "a.b.c", "oak rd", "a+b", "côte")
  expect as_short_name(text.to_utf16()) is none
}

test "the checksum is VFAT's" { expect checksum(stored("THEQUI~1FOX")) == 0x07 }

test "a short name is written with its dot and without its padding" {
  expect short_text(stored("MAIN    PLT")) == "MAIN.PLT"
  expect short_text(stored("OAK RD     ")) == "OAK RD"
  expect short_text(stored(concat([[0x05], "CAF", [0x90], "   A  "]))) == "σCAFÉ.A"
  expect short_text(stored("../X       ")) == "\u{fffd}\u{fffd}\u{fffd}X"
  expect short_text(stored("           ")) == "\u{fffd}"
}

test "a short name matches a name in any case" {
  expect short_name_matches(stored("MAIN    PLT"), Name.parse("main.Plt"))
  expect short_name_matches(stored(concat(["caf", [0x82], "       "])), Name.parse("CAFÉ"))
  expect not short_name_matches(
    stored("MAIN    PLT"),
    Name.parse(each("MAIN", "MAINPLT", "MAIN.PLX")),
  )
}

test "any bytes are shown as an allowed name, which matches them" (short: ShortName) {
  expect short_name_matches(short, Name.parse(short_text(short)))
}
