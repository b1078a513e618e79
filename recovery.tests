import ./longnames {
  CaughtUp, Details, Directory, Entry, NotRestored, Tidied, Versions, count_hidden_slots,
}
import ./samples { chain, file, short_entry, unused }
import ./shop { after_cutter, county_jobs, five_jobs, listed_as, names_in, with_byte }

fn only_orphans(orphan_slots: Size) -> CaughtUp {
  CaughtUp {
    lost_inherited_names: [],
    tidied: Tidied { orphan_slots, lost_long_names: [] },
    restored: [],
    not_restored: [],
  }
}

fn free_slots(folder: Directory) -> List<Int> {
  disk = folder.to_bytes()
  List.filled_by(folder.capacity, at => at).filter(at => disk[at * 32] == 0xe5)
}

fn reasons_in(report: CaughtUp) -> List<Text> {
  report.not_restored.map(item => "{item.name} ({item.job.alias}): {item.reason.name}")
}

test "a new file loses the long name that it inherited from a deleted job" {
  var folder = after_cutter(five_jobs(), ["delete SPRING~1.PLT", "create JOB2013.PLT"])
  heir = listed_as(folder, "Springfield Township.plt")
  expect folder.catch_up(five_jobs())
    == CaughtUp { ..only_orphans(0), lost_inherited_names: [heir] }
  expect listed_as(folder, "JOB2013.PLT").first_slot == 4 and free_slots(folder) == [2, 3]
  expect folder.find("Springfield Township.plt") is none
  expect folder.add("Oak Lane.plt").first_slot == 2
}

test "a job whose alias I chose keeps its long name, even if it counts as deleted and new" {
  name = "County Road 12.plt"
  has_cluster = each(true, false)
  var saved = county_jobs()
  if not has_cluster { saved.set_details(name, Details { size: 100 }) }

  var folder = copy saved
  _ = folder.set_alias(name, "CR12.PLT")
  if has_cluster {
    folder.set_details(name, Details { first_cluster: 2, size: 200 })
  }

  job = listed_as(folder, name)
  expect folder.changes_since(saved) == [:deleted(listed_as(saved, name)), :new(job)]

  disk = folder.to_bytes()
  expect folder.catch_up(saved) == only_orphans(0) and folder.to_bytes() == disk
  expect folder.find(name) == job and job.alias == "CR12.PLT"
}

// JOB2016.PLT has the same checksum as COUNTY~1.PLT.
test "a new file with the old checksum loses the long name, even if it was I who chose its alias" {
  name = "County Road 12.plt"
  var folder = county_jobs()
  if each(false, true) {
    _ = folder.set_alias(name, "JOB2016.PLT")
    folder.set_details(name, Details { first_cluster: 2, size: 200 })
  } else {
    folder = after_cutter(folder, ["delete COUNTY~1.PLT", "create JOB2016.PLT"])
  }

  heir = listed_as(folder, name)
  expect folder.catch_up(county_jobs())
    == CaughtUp { ..only_orphans(0), lost_inherited_names: [heir] }
  expect listed_as(folder, "JOB2016.PLT").first_slot == 2 and folder.find(name) is none
}

test "a job that kept its long name through a rename is left alone" {
  var folder = after_cutter(five_jobs(), ["rename SPRING~1.PLT JOB2013.PLT"])
  disk = folder.to_bytes()
  expect folder.catch_up(five_jobs()) == only_orphans(0) and folder.to_bytes() == disk
}

// T79 has the same checksum as OAKROA~1.
test "a new file keeps a long name that's spelled another way, or was in another slot" {
  saved = Directory.from_bytes(file("Oak Road", "OAKROA~1   "))
  disk = if each(false, true) {
    file("OAK ROAD", "T79        ")
  } else {
    short_entry("TEST       ") + file("Oak Road", "T79        ")
  }

  var folder = Directory.from_bytes(disk)
  expect folder.catch_up(saved) == only_orphans(0) and folder.to_bytes() == disk
}

// T2100 has the same checksum as OAK.
test "a new file keeps a long name that was only the short name of the file in its slot" {
  saved = Directory.from_bytes(short_entry("ELM        ") + short_entry("OAK        "))
  var folder = Directory.from_bytes(file("OAK", "T2100      "))
  expect folder.catch_up(saved) == only_orphans(0) and folder.find("OAK")?.alias == "T2100"
}

// T79 has the same checksum as OAKROA~1.
test "an inherited name goes before tidying, so a later file doesn't have to yield to it" {
  saved = Directory.from_bytes(file("Oak Road", "OAKROA~1   "))
  var folder =
    Directory.from_bytes(file("Oak Road", "T79        ") + file("Oak Road", "OAKROA~2   "))
  expect folder.catch_up(saved).tidied.lost_long_names.is_empty()
  expect names_in(folder.entries()) == ["T79", "Oak Road"]
}

test "with an empty copy, catching up is tidying" {
  disk = concat([
    file("Oak Road", "OAKROA~1   "),
    file("OAK ROAD", "OAKROA~2   "),
    file("Elm", "ELM        "),
  ])
  var folder = after_cutter(Directory.from_bytes(disk), ["delete ELM"]), tidied = copy folder
  expect folder.catch_up(Directory.new(0)) == CaughtUp { ..only_orphans(0), tidied: tidied.tidy() }
  expect folder.to_bytes() == tidied.to_bytes() and free_slots(folder) == [2, 4, 5]
}

test "a renamed job gets its long name back, and that's then like any other" {
  saved = five_jobs()
  var folder = after_cutter(saved, [
    "rename SPRING~1.PLT DONE1.PLT",
    "rename MILL.PLT DONE2.PLT",
    "delete OAKROA~1.PLT",
  ])
  job = Entry {
    name: "Springfield Township.plt",
    alias: "DONE1.PLT",
    details: Details { first_cluster: 3, size: 100 },
    first_slot: 2,
    slot_count: 3,
  }

  expect folder.catch_up(saved) == CaughtUp { ..only_orphans(3), restored: [job] }
  if each(false, true) { folder = Directory.from_bytes(folder.to_bytes()) }
  expect names_in(folder.entries()) == [job.name, "Springfield Road.plt", "Elm.plt", "DONE2.PLT"]
  expect folder.find(each("SPRINGFIELD TOWNSHIP.PLT", "DONE1.PLT")) == job
  expect free_slots(folder) == [0, 1]
  expect folder.add("Springfield Township.plt") fails :name_taken
  fair = folder.add("Springfield Fair.plt")
  expect (fair.alias, fair.first_slot, fair.slot_count) == ("SPRING~1.PLT", 11, 3)
  expect folder.remove(job.name) == job and free_slots(folder) == [0, 1, 2, 3, 4]
}

test "jobs that have swapped short names each get their own long name" {
  var folder = after_cutter(five_jobs(), [
    "rename SPRING~1.PLT T",
    "rename SPRING~2.PLT SPRING~1.PLT",
    "rename T SPRING~2.PLT",
  ])

  restored = folder.catch_up(five_jobs()).restored
  expect restored == folder.entries()[1..3]
  expect restored.map(job => (job.name, job.alias, job.details.first_cluster)) == [
    ("Springfield Township.plt", "SPRING~2.PLT", 3),
    ("Springfield Road.plt", "SPRING~1.PLT", 4),
  ]
}

test "a name that's now another file's alias isn't given back" {
  var folder = after_cutter(five_jobs(), ["rename ELM.PLT DONE1.PLT", "create ELM.PLT"])
  missed = NotRestored { job: listed_as(folder, "DONE1.PLT"), name: "Elm.plt", reason: :taken }
  expect folder.catch_up(five_jobs()) == CaughtUp { ..only_orphans(1), not_restored: [missed] }
  expect free_slots(folder) == [8] and folder.find("Elm.plt")?.first_slot == 11
}

test "a name is given back even after tidying, unless a file has been put in its slots" {
  var folder = after_cutter(five_jobs(), ["rename SPRING~1.PLT DONE1.PLT"])
  _ = folder.tidy()
  var crowded = after_cutter(folder, ["create TEST.PLT"])
  expect names_in(folder.catch_up(five_jobs()).restored) == ["Springfield Township.plt"]

  disk = crowded.to_bytes()
  expect reasons_in(crowded.catch_up(five_jobs()))
    == ["Springfield Township.plt (DONE1.PLT): no_room"]
  expect crowded.to_bytes() == disk and disk[11 * 32..] == unused(5)
}

test "a job that was saved over keeps its name, but doesn't get it back if it was also renamed" {
  var folder = with_byte(five_jobs(), 7, 28, 200)
  expect folder.catch_up(five_jobs()) == only_orphans(0)
  expect folder.find("Springfield Road.plt")?.details.size == 200

  folder = after_cutter(folder, ["rename SPRING~2.PLT DONE1.PLT"])
  expect folder.catch_up(five_jobs()) == only_orphans(2)
    and folder.find("Springfield Road.plt") is none
}

test "a job with no cluster doesn't get its name back after a rename" {
  var saved = five_jobs()
  saved.set_details("OAKROA~1.PLT", Details { size: 100 })
  var folder = after_cutter(saved, ["rename OAKROA~1.PLT DONE1.PLT"])
  expect folder.catch_up(saved) == only_orphans(1) and folder.find("Oak Road.plt") is none
}

test "a damaged long name is mended, and another computer's new file keeps its own" {
  var folder = five_jobs()
  ash = folder.add("Ash Lane.plt")
  folder = with_byte(folder, 5, 0, 0xe5)
  expect folder.catch_up(five_jobs())
    == CaughtUp { ..only_orphans(1), restored: [listed_as(five_jobs(), "Springfield Road.plt")] }
  expect folder.find("Ash Lane.plt") == ash and ash.first_slot == 11
  expect folder.to_bytes()[..11 * 32] == five_jobs().to_bytes()[..11 * 32]
}

test "a job's own alias isn't in the way of its name, unless another file has that too" {
  var folder = with_byte(five_jobs(), 8, 0, 0xe5)
  var twins = Directory.from_bytes(folder.to_bytes()[..11 * 32] + short_entry("elm     plt"))
  expect names_in(folder.catch_up(five_jobs()).restored) == ["Elm.plt"]
  expect reasons_in(twins.catch_up(five_jobs())) == ["Elm.plt (ELM.PLT): taken"]
}

test "a name that's taken and has no room is reported as taken" {
  var folder = after_cutter(five_jobs(), ["rename ELM.PLT DONE1.PLT"])
  _ = folder.tidy()
  folder = after_cutter(folder, ["create ELM.PLT"])
  expect folder.find("ELM.PLT")?.first_slot == 8
  expect reasons_in(folder.catch_up(five_jobs())) == ["Elm.plt (DONE1.PLT): taken"]
}

test "a name that's now another file's long name isn't given back" {
  var folder = after_cutter(five_jobs(), ["rename SPRING~1.PLT DONE1.PLT"])
  folder = Directory.from_bytes(
    folder.to_bytes()[..11 * 32] + file("SPRINGFIELD township.plt", "OTHER   PLT")
  )
  expect reasons_in(folder.catch_up(five_jobs())) == ["Springfield Township.plt (DONE1.PLT): taken"]
}

test "of two jobs that have one name in the copy, the first gets it back" {
  saved = Directory.from_bytes(file("Côte Road", "COTERO~1   ") + file("CÔTE ROAD", "COTERO~2   "))
  var folder = with_byte(with_byte(saved, 0, 0, 0xe5), 2, 0, 0xe5)
  report = folder.catch_up(saved)
  expect names_in(report.restored) == ["Côte Road"]
  expect reasons_in(report) == ["CÔTE ROAD (COTERO~2): taken"]
}

test "a job that has another long name keeps it, unless tidying drops that" {
  saved = Directory.from_bytes(file("Oak Road", "OAKROA~1   "))
  var folder = Directory.from_bytes(file("Elm", "OAKROA~1   ") + unused(1))
  var clashing = after_cutter(folder, ["create ELM"])
  expect folder.catch_up(saved) == only_orphans(0) and names_in(folder.entries()) == ["Elm"]

  report = clashing.catch_up(saved)
  expect names_in(report.tidied.lost_long_names) == ["Elm"] and report.restored == saved.entries()
}

test "a name that no file may have is never given back, and keeps its slots" {
  good = Directory.from_bytes(file("Oak Road", "OAKROA~1   "))
  var bad = Directory.from_bytes(file("../boot", "OAKROA~1   ")), bare = with_byte(bad, 0, 0, 0xe5)
  expect bare.catch_up(bad) == only_orphans(0) and free_slots(bare) == [0]
  expect reasons_in(bad.catch_up(good)) == ["Oak Road (OAKROA~1): no_room"]
}

test "a name that had a spare slot for its terminator gets that back too" {
  saved = Directory.from_bytes(chain("Thirteen unit\0", "THIRTE~1   ") + short_entry("THIRTE~1   "))
  var folder = with_byte(saved, 0, 0, 0xe5)
  expect folder.catch_up(saved).restored.map(job => (job.name, job.slot_count))
    == [("Thirteen unit", 3)]
  expect folder.to_bytes() == saved.to_bytes()
}

test "a name that's given back keeps its number from new aliases" {
  var saved = Directory.new(8)
  _ = saved.add("Spring~1.plt", Details { first_cluster: 2 })
  var folder = after_cutter(saved, ["rename SPRING~1.PLT DONE1.PLT"])
  _ = folder.catch_up(saved)
  expect folder.add("Springfield.plt").alias == "SPRING~2.PLT"
}

test "damage to a short name looks like a rename, and the job gets its long name back" {
  saved = county_jobs()
  var disk = saved.to_bytes()
  disk[64] = 'B'
  expect count_hidden_slots(disk) == 0

  var folder = Directory.from_bytes(disk)
  before = listed_as(saved, "County Road 12.plt")
  expect folder.changes_since(saved)
    == [:renamed(Versions { before, after: listed_as(folder, "BOUNTY~1.PLT") })]

  job = Entry { ..before, alias: "BOUNTY~1.PLT" }
  expect folder.catch_up(saved) == CaughtUp { ..only_orphans(2), restored: [job] }
  expect folder.find("County Road 12.plt") == job
}

test "a job that damage has made a volume label counts as deleted, and its long name is freed" {
  saved = county_jobs()
  var disk = saved.to_bytes()
  disk[75] = 0x28
  expect count_hidden_slots(disk) == 0

  var folder = Directory.from_bytes(disk)
  expect folder.changes_since(saved) == [:deleted(listed_as(saved, "County Road 12.plt"))]
  expect folder.catch_up(saved) == only_orphans(2)
  oak = folder.add("Oak Road.plt")
  expect (oak.first_slot, oak.slot_count) == (0, 2) and folder.add("ASH.PLT").first_slot == 9
}

test "a new file with a deleted job's slot, cluster, size, date and time passes for that job" {
  saved = county_jobs()
  var folder = after_cutter(saved, ["delete COUNTY~1.PLT", "create PROOF.PLT"])
  folder.set_details("PROOF.PLT", Details { first_cluster: 2, size: 100 })
  (before, after) = (listed_as(saved, "County Road 12.plt"), listed_as(folder, "PROOF.PLT"))
  expect after.first_slot == 2
  expect folder.changes_since(saved) == [:renamed(Versions { before, after })]

  job = Entry { ..before, alias: "PROOF.PLT" }
  expect folder.catch_up(saved).restored == [job] and folder.find("County Road 12.plt") == job
}

// JOB2016.PLT has the same checksum as COUNTY~1.PLT.
test "tidying leaves a new file the long name that it inherited, and catching up then takes it" {
  var folder = after_cutter(county_jobs(), ["delete COUNTY~1.PLT", "create JOB2016.PLT"])
  expect folder.tidy() == Tidied { orphan_slots: 0, lost_long_names: [] }

  heir = listed_as(folder, "County Road 12.plt")
  expect heir.alias == "JOB2016.PLT"
  expect folder.catch_up(county_jobs())
    == CaughtUp { ..only_orphans(0), lost_inherited_names: [heir] }
  expect folder.find("County Road 12.plt") is none
}

test "a name that's taken is reported each time, and is given back once it's free" {
  saved = county_jobs()
  var folder = after_cutter(saved, ["rename ELM.PLT DONE1.PLT", "create ELM.PLT"])
  missed = NotRestored { job: listed_as(folder, "DONE1.PLT"), name: "Elm.plt", reason: :taken }
  for orphan_slots in [1, 0] {
    expect folder.catch_up(saved)
      == CaughtUp { ..only_orphans(orphan_slots), not_restored: [missed] }
  }

  _ = folder.remove("ELM.PLT")
  job = Entry { ..missed.job, name: "Elm.plt", first_slot: 6, slot_count: 2 }
  expect folder.catch_up(saved) == CaughtUp { ..only_orphans(0), restored: [job] }
}
