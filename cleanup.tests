import ./cutter
import ./longnames { Directory, Tidied }
import ./samples { chain, checksum, file, short_entry, unused }
import ./shop { names_in }

// Returns another short name whose checksum is the same, as one in 256 are.
fn twin_of(short: Str) -> Text {
  twins = List.filled_by(10_000, n => "T{n.zero_pad(4)}")
  twins.first_where(twin => checksum(twin.pad_end(11)) == checksum(short)) else panic("no twin")
}

test "tidying frees what the cutter left behind, and nothing else" {
  var disk = concat([
    short_entry("SIGNS      ", 0x08),
    file("Springfield Township.plt", "SPRING~1PLT"),
    file("Springfield Road.plt", "SPRING~2PLT"),
    file("Oak Road.plt", "OAKROA~1PLT"),
  ])

  cutter.delete(edit disk, "SPRING~1.PLT")
  cutter.rename(edit disk, "OAKROA~1.PLT", "OAK.PLT")
  var directory = Directory.from_bytes(disk)
  expect directory.tidy() == Tidied { orphan_slots: 3, lost_long_names: [] }
  expect names_in(directory.entries()) == ["Springfield Road.plt", "OAK.PLT"]

  for slot in [1, 2, 7] { disk[slot * 32] = 0xe5 }
  expect directory.to_bytes() == disk
  expect directory.tidy().orphan_slots == 0
}

test "a chain that's cut off by the end of the directory is freed" {
  var directory =
    Directory.from_bytes(chain("Springfield Road", "SPRING~1   ") + unused(each(0, 1)))
  expect directory.tidy().orphan_slots == 2
}

test "after tidying, a new file can't inherit a deleted one's long name" {
  var disk = file("Oak Road", "OAKROA~1   ")
  cutter.delete(edit disk, "OAKROA~1")
  var directory = Directory.from_bytes(disk)
  _ = directory.tidy()
  disk = directory.to_bytes()
  cutter.create(edit disk, "FIRST")
  cutter.create(edit disk, twin_of("OAKROA~1   "))
  expect names_in(Directory.from_bytes(disk).entries()) == ["FIRST", twin_of("OAKROA~1   ")]
}

test "a long name gives way to a file that the cutter has given that name" {
  var disk = file("Main.plt", "MAIN    PLT") + unused(1)
  twin = twin_of("MAIN    PLT")
  cutter.rename(edit disk, "MAIN.PLT", twin)
  cutter.create(edit disk, "MAIN.PLT")

  var directory = Directory.from_bytes(disk)
  expect names_in(directory.entries()) == ["Main.plt", "MAIN.PLT"]
  expect names_in(directory.tidy().lost_long_names) == ["Main.plt"]
  expect names_in(directory.entries()) == [twin, "MAIN.PLT"]
}

test "of two files with the same long name, the first keeps it" {
  var directory =
    Directory.from_bytes(file("Oak Road", "OAKROA~1   ") + file("OAK ROAD", "OAKROA~2   "))
  expect directory.tidy().lost_long_names.map(entry => entry.alias) == ["OAKROA~2"]
  expect names_in(directory.entries()) == ["Oak Road", "OAKROA~2"]
}

test "a long name doesn't clash with its own alias" {
  var directory = Directory.from_bytes(file("Main.plt", "MAIN    PLT"))
  expect directory.tidy() == Tidied { orphan_slots: 0, lost_long_names: [] }
}

test "tidying leaves alone a file that was put in an ignored long name's slots" {
  var directory = Directory.from_bytes(chain("Springfield Township Line Road", "SPRING~1   "))
  _ = directory.add("Oak Road")
  if each(false, true) { _ = directory.remove("Oak Road") }
  before = directory.entries()
  expect directory.tidy().orphan_slots == 1 and directory.entries() == before
}
