// Runs each call on thousands of similar names, and on the largest directory that there can be.
import longnames { Details, Directory, Entry, count_hidden_slots, max_slots, slot_size }
import longnames/cutter

fn check(holds: Bool, what: Str) {
  if not holds { panic("expected that {what}") }
}

fn alias(number: Int) -> Text {
  tail = "~{number}"
  "{"SPRING".first_bytes(8 - tail.size)}{tail}.PLT"
}

fn job(number: Int) -> Text { "Springfield Township Road {number}.plt" }

// Each job takes four slots, so this many fill the largest directory.
const job_count = max_slots / 4

fn full_folder(details_of: fn(Int) -> Details) -> Directory {
  var folder = Directory.new(max_slots)
  for number in 1..=job_count { _ = folder.add(job(number), details_of(number)) }
  folder
}

fn thousands_of_similar_names() {
  var directory = Directory.new(max_slots)
  for number in 1..=5000 {
    check(directory.add(job(number)).alias == alias(number), "job {number} has its own number")
  }

  var disk = directory.to_bytes()
  for number in [4321, 7, 100] { cutter.delete(edit disk, alias(number)) }
  cutter.rename(edit disk, alias(10), alias(5001))
  directory = Directory.from_bytes(disk)
  check(directory.tidy().orphan_slots == 12, "four chains of three slots are freed")
  for number in [7, 10, 100, 4321, 5002] {
    check(directory.add(job(number)).alias == alias(number), "{number} is the lowest unused")
  }
}

// Every slot but the last three holds an alias of the same name.
fn the_largest_directory() {
  count = max_slots - 3
  var disk = List.filled(max_slots * slot_size, u8(0))
  for number in 1..=count {
    disk[(number - 1) * slot_size..][..11].copy_from(alias(number).replace(".", ""))
  }

  var directory = Directory.from_bytes(disk)
  check(directory.add("Springfield Road.plt").alias == "SP~65534.PLT", "the last file fits")
  check(directory.remove(alias(40_000)).first_slot == 39_999, "a file is found by its alias")
  renamed = directory.rename("Springfield Road.plt", "Springfield Lane.plt")
  check(renamed.alias == alias(40_000), "a removed file's number is used again")
  check(directory.tidy().orphan_slots == 0, "there's nothing to tidy")
  check(directory.entries().size == count, "every file is listed")
  check(cutter.list(directory.to_bytes()).size == count, "the cutter sees every file")

  check(count_hidden_slots(disk) == 0, "a sound disk hides nothing")
  for end in [40_000, 0] {
    var damaged = copy disk
    damaged[end * slot_size] = 0
    check(count_hidden_slots(damaged) == count - end, "every file from slot {end} on is hidden")
  }
}

// Every slot holds the same short name, and only the last has it in lower case.
fn the_largest_directory_of_twins() {
  last = max_slots - 1
  var disk = List.filled(max_slots * slot_size, u8(0))
  for at in 0..max_slots {
    disk[at * slot_size..][..11].copy_from(if at == last { "oak     plt" } else { "OAK     PLT" })
  }

  var directory = Directory.from_bytes(disk)
  directory.set_details("oak.plt", Details { size: 7 })
  check(directory.find("oak.plt")?.details.size == 7, "the exact spelling gets the details")
  check(directory.remove("Oak.plt").first_slot == 0, "any other spelling means the first file")
  check(directory.remove("OAK.PLT").first_slot == 1, "so does one that many files have")
  renamed = directory.rename("oak.plt", "CON.PLT")
  check(renamed.alias == "CON~1.PLT" and renamed.details.size == 7, "the last file is renamed")

  cutter.rename(edit disk, "oak.plt", "ELM.PLT")
  check(cutter.list(disk)[last] == "ELM.PLT", "the cutter renames the last file too")
  cutter.delete(edit disk, "oak.plt")
  check(disk[0] == 0xe5, "the cutter takes the first file once none is spelled so")
}

// Returns the folder with its jobs renamed to D1.PLT, D2.PLT and so on. The cutter itself would
// search the disk for each.
fn with_every_job_renamed(saved: Directory) -> Directory {
  var disk = saved.to_bytes()
  for i, entry in saved.entries() {
    at = entry.first_slot + entry.slot_count - 1
    disk[at * slot_size..][..11].copy_from("D{i + 1}".pad_end(8) + "PLT")
  }

  Directory.from_bytes(disk)
}

fn every_job_is_renamed() {
  saved = full_folder(number => Details { first_cluster: u32(number + 1), size: 100 })
  var folder = with_every_job_renamed(saved)
  changes = folder.changes_since(saved)
  check(
    changes.size == job_count and changes.all(change => change is :renamed(_)),
    "all are renamed",
  )
  check(folder.catch_up(saved).not_restored.is_empty(), "no name is held back")
  listed = folder.entries()
  check(listed.size == job_count, "every job is still listed")
  for i, entry in listed {
    check(entry.name == job(i + 1) and entry.alias == "D{i + 1}.PLT", "job {i + 1} has its name")
    check(folder.find(entry.name) == entry, "job {i + 1} is found by it")
  }

  disk = folder.to_bytes()
  check(folder.catch_up(saved).restored.is_empty() and folder.to_bytes() == disk, "once is enough")
}

// Every job has the same long name in the copy, and then that's every job's alias.
fn every_name_is_taken() {
  var one = Directory.new(2)
  _ = one.add("Oak.plt", Details { first_cluster: 2 })
  var disk = one.to_bytes().repeat(max_slots / 2)
  saved = Directory.from_bytes(disk)
  for at in 0..max_slots by 2 { disk[at * slot_size] = 0xe5 }

  var folder = Directory.from_bytes(disk)
  missed = folder.catch_up(saved).not_restored
  check(missed.count(item => item.reason == :taken) == max_slots / 2, "every name is taken")
  check(folder.to_bytes() == disk, "no name is given back")
}

fn every_alias_is_chosen() {
  var folder = full_folder(number => Details { first_cluster: u32(number + 1) })
  before = folder.entries()

  start = Clock.monotonic()
  for number in 1..=job_count { _ = folder.set_alias(job(number), "S{number}.PLT") }
  check(Clock.monotonic() - start < 1s, "choosing every alias takes under a second")

  listed = Directory.from_bytes(folder.to_bytes()).entries()
  check(listed.size == job_count and listed == folder.entries(), "every job is still listed")
  for i, entry in listed {
    check(entry == Entry { ..before[i], alias: "S{i + 1}.PLT" }, "job {i + 1} has its new alias")
    check(folder.find(entry.alias) == entry, "job {i + 1} is found by it")
  }

  check(folder.rename(job(job_count), job(0)).alias == alias(1), "the old aliases are unused")
}

// The jobs have no clusters, so each counts as deleted and new once its alias is chosen.
fn every_job_keeps_its_name_unless_the_checksum_fits() {
  saved = full_folder(_ => Details {})
  var folder = copy saved
  for number in 1..=job_count { _ = folder.set_alias(job(number), "S{number}.PLT") }
  (kept, disk, listed) = (saved.to_bytes(), folder.to_bytes(), folder.entries())
  look_inherited = listed.filter(entry => {
    checksum_at = entry.first_slot * slot_size + 13
    disk[checksum_at] == kept[checksum_at]
  })

  check(folder.catch_up(saved).lost_inherited_names == look_inherited, "only those lose names")
  named = listed.count(entry => folder.find(entry.name) == entry)
  check(named == job_count - look_inherited.size, "the others keep theirs")
}

fn every_long_name_is_damaged() {
  saved = full_folder(_ => Details {})
  var disk = saved.to_bytes()
  check(Directory.from_bytes(disk).changes_since(saved).is_empty(), "nothing has changed yet")
  for at in 2..max_slots by 4 { disk[at * slot_size + 1] = 's' }
  changes = Directory.from_bytes(disk).changes_since(saved)
  check(
    changes.size == job_count and changes.all(change => change is :changed(_)),
    "all are changed",
  )
}

// Every job's alias is OAK.PLT, and only the last has the long name oak.plt.
fn every_long_name_is_its_alias() {
  var one = Directory.new(2)
  _ = one.add("Oak.plt")
  var disk = one.to_bytes().repeat(max_slots / 2)
  last = max_slots - 2
  disk[last * slot_size + 1] = 'o'

  var folder = Directory.from_bytes(disk)
  check(folder.find("Oak.plt")?.first_slot == 0, "a spelling that many have means the first")
  check(folder.remove("oak.plt").first_slot == last, "the exact long name means the last")
}

fn main() {
  thousands_of_similar_names()
  the_largest_directory()
  the_largest_directory_of_twins()
  every_job_is_renamed()
  every_name_is_taken()
  every_alias_is_chosen()
  every_job_keeps_its_name_unless_the_checksum_fits()
  every_long_name_is_damaged()
  every_long_name_is_its_alias()
}
