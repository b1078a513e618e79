import ./longnames { Directory }
import ./samples { chain, file, short_entry, unused }

fn names_on(disk: [u8]) -> List<Text> {
  Directory.from_bytes(disk).entries().map(entry => entry.name)
}

test "the cutter sees each file under its alias, and nothing else" {
  var directory = Directory.from_bytes(
    short_entry("SIGNS      ", 0x08) + short_entry(".          ", 0x10) + unused(9)
  )
  for name in ["Springfield Township.plt", "Springfield Road.plt", "Elm.plt"] {
    _ = directory.add(name)
  }

  expect list(directory.to_bytes()) == ["SPRING~1.PLT", "SPRING~2.PLT", "ELM.PLT"]
}

test "a rename leaves the old chain behind, and it's then ignored" {
  var disk = file("Oak Road.plt", "OAKROA~1PLT")
  rename(edit disk, "oakroa~1.plt", "oak.plt")
  expect disk == chain("Oak Road.plt", "OAKROA~1PLT") + short_entry("OAK     PLT")
  expect names_on(disk) == ["OAK.PLT"]
}

test "a new file in a deleted one's slot doesn't get its long name" {
  var disk = file("Oak Road.plt", "OAKROA~1PLT")
  delete(edit disk, "OAKROA~1.PLT")
  expect list(disk).is_empty() and names_on(disk).is_empty()
  create(edit disk, "TEST.PLT")
  expect disk == chain("Oak Road.plt", "OAKROA~1PLT") + short_entry("TEST    PLT")
  expect names_on(disk) == ["TEST.PLT"]
}

test "the cutter moves the end mark" {
  var disk = unused(1) + short_entry("GHOST      ")
  create(edit disk, "A")
  expect list(disk) == ["A"]
}

test "what the cutter refuses changes nothing" {
  before = file("Oak Road.plt", "OAKROA~1PLT") + short_entry("ELM     PLT")
  var disk = copy before
  expect delete(edit disk, "Oak Road.plt") fails :missing
  expect rename(edit disk, "ASH.PLT", "FIR.PLT") fails :missing
  expect rename(edit disk, "ELM.PLT", "Elm Road.plt") fails :not_a_short_name
  expect rename(edit disk, "ELM.PLT", "OAKROA~1.PLT") fails :name_taken
  expect create(edit disk, "elm.plt") fails :name_taken
  expect create(edit disk, "ASH.PLT") fails :no_room
  expect disk == before
}
