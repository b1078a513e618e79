import ./samples { chain, file, short_entry, unused }

fn Directory.names(self) -> List<Text> { @entries().map(entry => entry.name) }

test "another system's directory is listed, and written back as it was" {
  bytes = concat([
    short_entry("SIGN SHOP  ", 0x08),
    short_entry(".          ", 0x10),
    short_entry("..         ", 0x10),
    file("Springfield Township.plt", "SPRING~1PLT"),
    short_entry(concat([[0xe5], "ONE    PLT"])),
    short_entry("README  TXT"),
    unused(2),
  ])

  directory = Directory.from_bytes(bytes)
  expect directory.names() == ["Springfield Township.plt", "README.TXT"]
  expect directory.entries().map(e => (e.first_slot, e.slot_count)) == [(3, 3), (7, 1)]
  expect directory.capacity == 10 and directory.to_bytes() == bytes
}

test "a file is found by either name, in any case" {
  directory = Directory.from_bytes(file("Côte Road.plt", "COTERO~1PLT"))
  expect directory.find(each("CÔTE ROAD.PLT", "cotero~1.plt"))?.alias == "COTERO~1.PLT"
  expect directory.find(each("Cote Road.plt", "Côte Road", "COTERO~1", "", "a/b")) is none
}

test "a short name wins over another file's long name" {
  directory = Directory.from_bytes(file("Main.plt", "OTHER   PLT") + short_entry("MAIN    PLT"))
  expect directory.find("Main.plt")?.alias == "MAIN.PLT"
}

test "a file whose long name is ignored goes by its short name" {
  name = "Springfield Township.plt"
  ignored = each(chain(name, "SPRING~2PLT"), chain(name, "SPRING~1PLT")[32..].list())
  directory = Directory.from_bytes(ignored + short_entry("SPRING~1PLT"))
  expect directory.names() == ["SPRING~1.PLT"] and directory.find(name) is none
}

test "a hostile long name isn't handed out" {
  expect Directory.from_bytes(file(each("../boot", ".."), "BOOT       ")).names() == ["BOOT"]
}

test "Windows's lower-case flags are honored" {
  for (flags, name) in [(0x08, "main.PLT"), (0x10, "MAIN.plt"), (0x18, "main.plt")] {
    var bytes = short_entry("MAIN    PLT")
    bytes[12] = u8(flags)
    expect Directory.from_bytes(bytes).names() == [name]
  }
}

test "a short entry's details are read" {
  var bytes = short_entry("MAIN    PLT", 0x21)
  bytes[20..].copy_from([1, 2, 3, 4, 5, 6, 7, 8, 9, 10, 11, 12])
  expect Directory.from_bytes(bytes).find("MAIN.PLT")?.details == Details {
    attributes: 0x21,
    first_cluster: 0x0201_0807,
    size: 0x0c0b_0a09,
    date: 0x0605,
    time: 0x0403,
  }
}

test "what follows the end mark isn't part of the directory" {
  directory = Directory.from_bytes(unused(1) + short_entry("GHOST      "))
  expect directory.entries().is_empty() and directory.to_bytes() == unused(2)
}

test "bytes of an impossible size are refused" {
  expect Directory.from_bytes("x") fails :partial_slot
  expect Directory.from_bytes(unused(65_537)) fails :too_many_slots
  expect Directory.from_bytes(unused(65_536)).capacity == 65_536
  expect Directory.from_bytes([]).entries().is_empty()
}
