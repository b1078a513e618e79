import ./longnames { CaughtUp, Directory, Tidied }
import ./samples { file, short_entry }
import ./shop { after_cutter, five_jobs, listed_as }

fn only_orphans(orphan_slots: Size) -> CaughtUp {
  CaughtUp { lost_inherited_names: [], tidied: Tidied { orphan_slots, lost_long_names: [] } }
}

fn free_slots(folder: Directory) -> List<Int> {
  disk = folder.to_bytes()
  List.filled_by(folder.capacity, at => at).filter(at => disk[at * 32] == 0xe5)
}

test "a new file loses the long name that it inherited from a deleted job" {
  var folder = after_cutter(five_jobs(), ["delete SPRING~1.PLT", "create JOB2013.PLT"])
  heir = listed_as(folder, "Springfield Township.plt")
  expect folder.catch_up(five_jobs())
    == CaughtUp { ..only_orphans(0), lost_inherited_names: [heir] }
  expect listed_as(folder, "JOB2013.PLT").first_slot == 4 and free_slots(folder) == [2, 3]
  expect folder.find("Springfield Township.plt") is none
  expect folder.add("Oak Lane.plt").first_slot == 2
}

test "a job that kept its long name through a rename is left alone" {
  var folder = after_cutter(five_jobs(), ["rename SPRING~1.PLT JOB2013.PLT"])
  disk = folder.to_bytes()
  expect folder.catch_up(five_jobs()) == only_orphans(0) and folder.to_bytes() == disk
}

test "a new file keeps a long name that's spelled another way, or was in another slot" {
  saved = Directory.from_bytes(file("Oak Road", "OAKROA~1   "))
  disk = if each(false, true) {
    file("OAK ROAD", "OAKROA~2   ")
  } else {
    short_entry("TEST       ") + file("Oak Road", "OAKROA~2   ")
  }

  var folder = Directory.from_bytes(disk)
  expect folder.catch_up(saved) == only_orphans(0) and folder.to_bytes() == disk
}

test "a new file keeps a long name that was only the short name of the file in its slot" {
  saved = Directory.from_bytes(short_entry("ELM        ") + short_entry("OAK        "))
  var folder = Directory.from_bytes(file("OAK", "OAK~1      "))
  expect folder.catch_up(saved) == only_orphans(0) and folder.find("OAK")?.alias == "OAK~1"
}

test "an inherited name goes before tidying, so a later file doesn't have to yield to it" {
  saved = Directory.from_bytes(file("Oak Road", "OAKROA~1   "))
  var folder =
    Directory.from_bytes(file("Oak Road", "TEST       ") + file("Oak Road", "OAKROA~2   "))
  expect folder.catch_up(saved).tidied.lost_long_names.is_empty()
  expect folder.entries().map(entry => entry.name) == ["TEST", "Oak Road"]
}

test "with an empty copy, catching up is tidying" {
  disk = concat([
    file("Oak Road", "OAKROA~1   "),
    file("OAK ROAD", "OAKROA~2   "),
    file("Elm", "ELM        "),
  ])
  var folder = after_cutter(Directory.from_bytes(disk), ["delete ELM"]), tidied = copy folder
  expect folder.catch_up(Directory.new(0)) == CaughtUp { ..only_orphans(0), tidied: tidied.tidy() }
  expect folder.to_bytes() == tidied.to_bytes() and free_slots(folder) == [2, 4, 5]
}
