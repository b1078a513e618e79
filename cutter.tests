import ./longnames { Directory }
import ./samples { chain, file, russian_disk, short_entry, unused }
import ./shop { names_in }

test "the cutter sees each file under its alias, and nothing else" {
  var directory = Directory.from_bytes(
    short_entry("SIGNS      ", 0x08) + short_entry(".          ", 0x10) + unused(9)
  )
  for name in ["Springfield Township.plt", "Springfield Road.plt", "Elm.plt"] {
    _ = directory.add(name)
  }

  expect list(directory.to_bytes()) == ["SPRING~1.PLT", "SPRING~2.PLT", "ELM.PLT"]
}

test "a rename leaves the old chain behind, and it's then ignored" {
  var disk = file("Oak Road.plt", "OAKROA~1PLT")
  rename(edit disk, "oakroa~1.plt", "oak.plt")
  expect disk == chain("Oak Road.plt", "OAKROA~1PLT") + short_entry("OAK     PLT")
  expect names_in(Directory.from_bytes(disk).entries()) == ["OAK.PLT"]
}

test "a new file in a deleted one's slot doesn't get its long name" {
  var disk = file("Oak Road.plt", "OAKROA~1PLT")
  delete(edit disk, "OAKROA~1.PLT")
  expect list(disk).is_empty() and names_in(Directory.from_bytes(disk).entries()).is_empty()
  create(edit disk, "TEST.PLT")
  expect disk == chain("Oak Road.plt", "OAKROA~1PLT") + short_entry("TEST    PLT")
  expect names_in(Directory.from_bytes(disk).entries()) == ["TEST.PLT"]
}

test "the cutter moves the end mark" {
  var disk = unused(1) + short_entry("GHOST      ")
  create(edit disk, "A")
  expect list(disk) == ["A"]
}

test "the cutter itself accepts a device's name" {
  var disk = unused(2)
  create(edit disk, "Con.plt")
  rename(edit disk, "CON.PLT", "nul")
  expect list(disk) == ["NUL"]
  delete(edit disk, "NUL")
  expect list(disk).is_empty()
}

test "what the cutter refuses changes nothing" {
  before = file("Oak Road.plt", "OAKROA~1PLT") + short_entry("ELM     PLT")
  var disk = copy before
  expect delete(edit disk, "Oak Road.plt") fails :missing
  expect rename(edit disk, "ASH.PLT", "FIR.PLT") fails :missing
  expect rename(edit disk, "ELM.PLT", "Elm Road.plt") fails :not_a_short_name
  expect rename(edit disk, "ELM.PLT", "OAKROA~1.PLT") fails :name_taken
  expect create(edit disk, "elm.plt") fails :name_taken
  expect create(edit disk, "ASH.PLT") fails :no_room
  expect disk == before
}

test "the cutter deletes or renames the file whose alias was spelled" {
  var disk = russian_disk(), expected = russian_disk()
  if each(true, false) {
    delete(edit disk, "ÆÄè.PLT")
    expected[32] = 0xe5
  } else {
    rename(edit disk, "ÆÄè.PLT", "TOK.PLT")
    expected[32..43].copy_from("TOK     PLT")
  }

  expect disk == expected
}

// Returns a disk that's searched in three parts, and has only these short entries.
fn large_disk(entries: [(Int, Str)]) -> List<u8> {
  var disk = List.filled((2 * parts.part_slots + 41) * slot_size, deleted_mark)
  for (at, short) in entries {
    disk[at * slot_size..][..slot_size].copy_from(short_entry(short))
  }

  disk
}

test "on a large disk, the cutter takes the exact spelling or else the first, and sees every rival" {
  last = 2 * parts.part_slots + 40
  at = each(1, 31, 32, parts.part_slots - 1, parts.part_slots, last - 2)
  var disk =
    large_disk([(at, "oak     plt"), (last - 1, "OAK     PLT"), (each(0, last), "ELM        ")])
  expect rename(edit disk, "OAK.PLT", "ELM") fails :name_taken
  expect create(edit disk, "ELM") fails :name_taken
  (name, picked, other) = each(("Oak.plt", at, last - 1), ("OAK.PLT", last - 1, at))
  rename(edit disk, name, "ASH")
  expect disk[picked * slot_size..].starts_with("ASH        ")
  delete(edit disk, name)
  expect disk[other * slot_size] == deleted_mark
}

test "on a large disk, the cutter sees nothing after the end mark" {
  end = each(1, parts.part_slots - 1, parts.part_slots, 2 * parts.part_slots - 1)
  var disk = large_disk([(0, "OAK        "), (end + 1, "ELM        "), (end + 40, "ASH        ")])
  disk[end * slot_size] = end_mark
  expect delete(edit disk, each("ELM", "ASH")) fails :missing
  rename(edit disk, "OAK", "ASH")
  expect list(disk) == ["ASH"]
}

test "an exact spelling after the end mark doesn't win" {
  end = each(1, parts.part_slots - 1, parts.part_slots, 2 * parts.part_slots - 1)
  var disk = large_disk([(0, "oak        "), (end + 1, "OAK        ")])
  disk[end * slot_size] = end_mark
  delete(edit disk, "OAK")
  expect list(disk).is_empty() and disk[(end + 1) * slot_size] == 'O'
}

test "the cutter ignores part of a slot at the end of the disk" {
  var disk =
    large_disk([]).last_items(each(0, 64, 16_400) * slot_size) + short_entry("OAK        ")[..31]
  expect delete(edit disk, "OAK") fails :missing
  expect list(disk).is_empty()
}
