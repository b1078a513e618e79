// Choosing the alias that the cutter's panel shows for a job.

import ./cutter
import ./longnames { Details, Directory, Entry, Tidied, Versions }
import ./samples { chain, devices, file, short_entry, unused }
import ./shop { after_cutter, county_jobs, listed_as, names_in, with_byte }

fn job(name: Str, alias: Str, cluster: u32, first_slot: Size, slot_count: Size) -> Entry {
  Entry {
    name,
    alias,
    details: Details { first_cluster: cluster, size: 100 },
    first_slot,
    slot_count,
  }
}

// The folder as it's kept open, and then as it's written and read.
fn open_or_reread(folder: Directory) -> Directory {
  if each(false, true) { Directory.from_bytes(folder.to_bytes()) } else { folder }
}

test "a job keeps its long name, its details and its slots under the alias that I choose" {
  var folder = county_jobs()
  chosen = folder.set_alias("County Road 12.plt", "cr12.plt")
  expect chosen == job("County Road 12.plt", "CR12.PLT", 2, 0, 3)

  folder = open_or_reread(folder)
  expect folder.entries() == [chosen].list() + county_jobs().entries()[1..]
  expect cutter.list(folder.to_bytes()) == ["CR12.PLT", "COUNTY~2.PLT", "ELM.PLT", "MILL.PLT"]
  expect folder.find("CR12.PLT") == chosen and folder.find("County Road 12.plt") == chosen
  expect folder.find("COUNTY~1.PLT") is none
  expect folder.tidy() == Tidied { orphan_slots: 0, lost_long_names: [] }
  expect folder.add("Cr12.plt") fails :name_taken
  expect folder.add("County Road 1.plt", Details { size: 100 })
    == job("County Road 1.plt", "COUNTY~1.PLT", 0, 9, 3)
}

test "a chosen alias uses up its number, and frees the old one" {
  var folder = county_jobs()
  _ = folder.set_alias("county~1.plt", "COUNTY~3.PLT")
  expect folder.add("County Road 1.plt").alias == "COUNTY~1.PLT"
  expect folder.add("County Road 2.plt").alias == "COUNTY~4.PLT"
}

test "an alias is refused for the first reason that applies, and no byte changes" {
  var folder = county_jobs()
  name = "County Road 12.plt"
  expect folder.set_alias(name, each("mill.plt", "COUNTY~2.PLT")) fails :name_taken
  for alias in ["COUNTYRD12.PLT", "CR 12.PLT", "CÔTE.PLT", "CR12.PLOT", ".PLT", "C.R.PLT"] {
    expect folder.set_alias(name, alias) fails :bad_name(:not_short)
  }

  expect folder.set_alias(name, "con.plt") fails :bad_name(:device)
  expect folder.set_alias(name, "") fails :bad_name(:empty)
  expect folder.set_alias(name, "CR12.") fails :bad_name(:ends_in_dot_or_space)
  expect folder.set_alias(name, "County Road 21.plt") fails :bad_name(:not_short)
  expect folder.set_alias("Ash.plt", "CR 12.PLT") fails :missing
  expect folder.to_bytes() == county_jobs().to_bytes()
}

test "an alias may resemble a device's name, have no extension or be typed with a dotless i" {
  var folder = county_jobs()
  expect ["CON7.PLT", "CR12", "ıce"].map(alias => folder.set_alias("Elm.plt", alias).alias)
    == ["CON7.PLT", "CR12", "ICE"]
}

test "no device's name can be chosen, even by a job that has it" {
  device = each(devices())
  var folder = Directory.from_bytes(short_entry(device.pad_end(11)))
  for alias in [device, "{device.lower_ascii()}.plt"] {
    expect folder.set_alias(device, alias) fails :bad_name(:device)
  }
}

test "asking for the alias that a job has changes nothing, and so does going back to it" {
  var folder = county_jobs()
  expect folder.set_alias("County Road 12.plt", "county~1.plt") == county_jobs().entries()[0]
  expect folder.to_bytes() == county_jobs().to_bytes()

  expect folder.set_alias("Elm.plt", "E1.PLT") == job("Elm.plt", "E1.PLT", 4, 6, 2)
  expect folder.set_alias("E1.PLT", "ELM.PLT") == job("Elm.plt", "ELM.PLT", 4, 6, 2)
  expect folder.to_bytes() == county_jobs().to_bytes()
}

test "a job with no long name goes by its new alias" {
  var folder = county_jobs()
  chosen = folder.set_alias("MILL.PLT", "m1.plt")
  expect chosen == job("M1.PLT", "M1.PLT", 5, 8, 1)
  expect folder.entries()[3] == chosen and folder.find("MILL.PLT") is none
}

test "against a copy the job is renamed, and a later rename chooses its alias afresh" {
  saved = county_jobs()
  var folder = county_jobs()
  after = folder.set_alias("County Road 12.plt", "CR12.PLT")
  expect folder.changes_since(saved) == [:renamed(Versions { before: saved.entries()[0], after })]

  disk = folder.to_bytes()
  _ = folder.catch_up(saved)
  expect folder.to_bytes() == disk
  expect folder.rename("CR12.PLT", "County Road 13.plt").alias == "COUNTY~1.PLT"
}

test "an ignored long name doesn't come back with the alias that it had" {
  var folder = after_cutter(county_jobs(), ["rename COUNTY~1.PLT DONE1.PLT"])
  chosen = folder.set_alias("DONE1.PLT", "COUNTY~1.PLT")
  expect chosen == job("COUNTY~1.PLT", "COUNTY~1.PLT", 2, 2, 1)

  folder = open_or_reread(folder)
  expect folder.entries()[0] == chosen and folder.find("County Road 12.plt") is none
  expect folder.catch_up(county_jobs()).restored == [county_jobs().entries()[0]]
  expect folder.to_bytes() == county_jobs().to_bytes()
}

// JOB2013.PLT has the same checksum as SPRING~1.PLT.
test "an ignored long name is freed if it happens to fit, and is otherwise left for tidying" {
  (alias, orphan_slots) = each(("JOB2013.PLT", 0), ("JOB2014.PLT", 2))
  var folder =
    Directory.from_bytes(chain("Springfield Road", "SPRING~1PLT") + short_entry("DONE1   PLT"))
  expect folder.set_alias("DONE1.PLT", alias).slot_count == 1

  folder = open_or_reread(folder)
  expect names_in(folder.entries()) == [alias]
  expect folder.tidy().orphan_slots == orphan_slots
}

test "an alias can be chosen in a full folder" {
  var folder = county_jobs(9)
  expect folder.set_alias("County Road 21.plt", "CR21.PLT")
    == job("County Road 21.plt", "CR21.PLT", 3, 3, 3)
}

test "another job's long name is taken, as an alias and as a number" {
  var folder = county_jobs()
  _ = folder.add("County~3.plt")
  _ = folder.set_alias("Elm.plt", "E1.PLT")
  _ = folder.set_alias("County~3.plt", "C3.PLT")
  disk = folder.to_bytes()
  expect folder.set_alias("MILL.PLT", each("ELM.PLT", "COUNTY~3.PLT")) fails :name_taken
  expect folder.to_bytes() == disk
  expect folder.add("County Road 1.plt").alias == "COUNTY~4.PLT"
}

test "a job's own alias is refused if another file has it, but not for another's long name" {
  bytes = file("Main.plt", "OTHER   PLT") + short_entry("MAIN    PLT")
  var folder = Directory.from_bytes(bytes)
  expect folder.set_alias("MAIN.PLT", "main.plt").first_slot == 2 and folder.to_bytes() == bytes

  folder = Directory.from_bytes(bytes + short_entry("MAIN    PLT"))
  expect folder.set_alias("MAIN.PLT", "main.plt") fails :name_taken
}

test "asking for a job's own alias doesn't take that spelling from another's long name" {
  var folder = Directory.from_bytes(file("main.plt", "OTHER   PLT") + short_entry("MAIN    PLT"))
  chosen = folder.set_alias("MAIN.PLT", "main.plt")
  expect folder.find(chosen.alias) == chosen and folder.find("main.plt")?.alias == "OTHER.PLT"
}

test "a job's own alias is refused even if a third file's long name is spelled just as I gave the alias" {
  alias = each("main.plt", "MAIN.PLT")
  var folder = Directory.from_bytes(concat([
    file(alias, "OTHER   PLT"),
    file("Main Road.plt", "MAIN    PLT"),
    short_entry("Main    PLT"),
  ]))

  expect folder.set_alias("Main Road.plt", alias) fails :name_taken
}

test "a job that's listed in lower case stays so until it gets another alias" {
  var folder = each(
    with_byte(Directory.from_bytes(short_entry("MAIN    PLT")), 0, 12, 0x18),
    Directory.from_bytes(short_entry("main    plt")),
  )
  bytes = folder.to_bytes()
  expect folder.set_alias("main.plt", "MAIN.PLT").name == "main.plt" and folder.to_bytes() == bytes
  expect folder.set_alias("main.plt", "m1.plt").name == "M1.PLT"
  expect folder.to_bytes() == short_entry("M1      PLT")
}

test "a long name that isn't shown keeps its slots" {
  var folder = Directory.from_bytes(file("../boot", "BOOT       "))
  expect folder.set_alias("boot", "b1").name == "B1"
  expect folder.to_bytes() == file("../boot", "B1         ")
}

test "a job keeps a long name that another has too, until tidying" {
  var folder =
    Directory.from_bytes(file("Oak Road", "OAKROA~1   ") + file("OAK ROAD", "OAKROA~2   "))
  chosen = folder.set_alias("OAK ROAD", "OAK2")
  expect chosen == listed_as(folder, "OAK ROAD") and folder.find("OAK ROAD") == chosen
  expect folder.tidy().lost_long_names == [chosen]
}

test "a job with no cluster counts as new against a copy from before the choice" {
  var folder = Directory.from_bytes(file("Oak Road", "OAKROA~1   ") + unused(1))
  earlier = copy folder
  chosen = folder.set_alias("Oak Road", "OAK")
  expect folder.changes_since(earlier) == [:deleted(earlier.entries()[0]), :new(chosen)]
  expect folder.catch_up(copy folder).lost_inherited_names.is_empty()
  expect folder.catch_up(earlier).lost_inherited_names.is_empty() and folder.entries() == [chosen]
}
