import ./cutter
import ./samples { chain, devices, file, russian_disk, short_entry, unused }
import ./shop { after_cutter, county_jobs, listed_as, names_in, refusal_of, with_files }

test "another system's directory is listed, and written back as it was" {
  bytes = concat([
    short_entry("SIGN SHOP  ", 0x08),
    short_entry(".          ", 0x10),
    short_entry("..         ", 0x10),
    file("Springfield Township.plt", "SPRING~1PLT"),
    short_entry(concat([[0xe5], "ONE    PLT"])),
    short_entry("README  TXT"),
    unused(2),
  ])

  directory = Directory.from_bytes(bytes)
  expect names_in(directory.entries()) == ["Springfield Township.plt", "README.TXT"]
  expect directory.entries().map(e => (e.first_slot, e.slot_count)) == [(3, 3), (7, 1)]
  expect directory.capacity == 10 and directory.to_bytes() == bytes
}

test "a file is found by either name, in any case" {
  directory = Directory.from_bytes(file("Côte Road.plt", "COTERO~1PLT"))
  expect directory.find(each("CÔTE ROAD.PLT", "cotero~1.plt"))?.alias == "COTERO~1.PLT"
  expect directory.find(each("Cote Road.plt", "Côte Road", "COTERO~1", "", "a/b")) is none
}

test "a short name wins over another file's long name, unless only that is spelled exactly" {
  directory = Directory.from_bytes(file("Main.plt", "OTHER   PLT") + short_entry("MAIN    PLT"))
  expect directory.find(each("MAIN.PLT", "main.plt"))?.alias == "MAIN.PLT"
  expect directory.find("Main.plt")?.alias == "OTHER.PLT"

  longest = Directory.from_bytes(file("Township.plt", "OTHER   PLT") + short_entry("TOWNSHIPPLT"))
  expect longest.find("township.plt")?.alias == "TOWNSHIP.PLT"
  expect longest.find("Township.plt")?.alias == "OTHER.PLT"

  same = Directory.from_bytes(file("MAIN.PLT", "OTHER   PLT") + short_entry("MAIN    PLT"))
  expect same.find("MAIN.PLT")?.alias == "MAIN.PLT"
}

test "of short names that differ only in case, the exact spelling is found, or else the first" {
  directory = Directory.from_bytes(russian_disk())
  expect directory.find("ÆÄè.PLT")?.details.first_cluster == 3
  expect directory.find(each("æÄè.PLT", "ÆÄè.plt"))?.details.first_cluster == 2
}

test "the file that's removed, renamed or given details is the one whose alias was spelled" {
  var directory = Directory.from_bytes(russian_disk()), expected = russian_disk()
  match each("remove", "rename", "set_details") {
    "remove" => {
      expect directory.remove("ÆÄè.PLT").details.first_cluster == 3
      expected[32] = 0xe5
    }
    "rename" => {
      expect directory.rename("ÆÄè.PLT", "Tok.plt").alias == "TOK.PLT"
      expected[32..96].copy_from(file("Tok.plt", "TOK     PLT"))
      expected.store_le16(64 + 26, 3)
    }
    else => {
      directory.set_details("ÆÄè.PLT", Details { first_cluster: 9, date: 0 })
      expected.store_le16(32 + 26, 9)
    }
  }

  expect directory.to_bytes() == expected
}

test "of long names that differ only in case, the exact spelling is found, but the first is kept" {
  var directory = Directory.from_bytes(
    file("Kırık Yolu.plt", "KIRIKY~1PLT") + file("Kirik Yolu.plt", "KIRIKY~2PLT") + unused(10)
  )
  expect directory.find("Kirik Yolu.plt")?.alias == "KIRIKY~2.PLT"
  expect directory.find(each("Kırık Yolu.plt", "KIRIK YOLU.PLT"))?.alias == "KIRIKY~1.PLT"
  expect names_in(directory.tidy().lost_long_names) == ["Kirik Yolu.plt"]
  expect names_in(directory.entries()) == ["Kırık Yolu.plt", "KIRIKY~2.PLT"]
}

// The job Elm.plt is in slots 6 and 7, and the cutter's ELM.PLT is in slot 9.
fn two_elms() -> Directory {
  var folder = county_jobs()
  _ = folder.set_alias("Elm.plt", "E1.PLT")
  after_cutter(folder, ["create ELM.PLT"])
}

test "a long name that's spelled exactly is found before an alias in another case" {
  expect two_elms().find("Elm.plt").map(job => (job.first_slot, job.slot_count)) == (6, 2)
  expect two_elms().find(each("ELM.PLT", "elm.plt"))?.first_slot == 9
}

test "the job that's changed is the one whose long name was spelled, and not the cutter's file" {
  var folder = two_elms(), expected = folder.to_bytes()
  job = folder.entries()[2]
  match each("remove", "set_details", "set_alias", "rename") {
    "remove" => {
      expect folder.remove("Elm.plt") == job
      for slot in [6, 7] { expected[slot * 32] = 0xe5 }
    }
    "set_details" => {
      folder.set_details("Elm.plt", Details { ..job.details, size: 200 })
      expected[7 * 32 + 28] = 200
    }
    "set_alias" => {
      expect folder.set_alias("Elm.plt", "E2.PLT") == Entry { ..job, alias: "E2.PLT" }
      expected[6 * 32..][..32 + 11].copy_from(file("Elm.plt", "E2      PLT")[..32 + 11])
    }
    else => {
      expect folder.rename("Elm.plt", "Elm Road.plt")
        == Entry { ..job, name: "Elm Road.plt", alias: "ELMROA~1.PLT" }
      expected[6 * 32..][..32 + 11].copy_from(file("Elm Road.plt", "ELMROA~1PLT")[..32 + 11])
    }
  }

  expect folder.to_bytes() == expected
}

test "a long name that's the cutter's file's alias is still taken, and tidying still drops it" {
  var folder = two_elms()
  job = folder.entries()[2]
  expect folder.rename("Elm.plt", "Elm.plt") fails :name_taken
  expect folder.tidy().lost_long_names == [job] and job.alias == "E1.PLT"
  expect folder.find("Elm.plt")?.first_slot == 9
}

test "a long name that's spelled exactly is found even if it's both files' alias" {
  folder = Directory.from_bytes(short_entry("ELM     PLT") + file("Elm.plt", "ELM     PLT"))
  expect folder.find("Elm.plt")?.first_slot == 1
  expect folder.find(each("ELM.PLT", "elm.plt"))?.first_slot == 0
}

test "a file whose long name is ignored goes by its short name" {
  name = "Springfield Township.plt"
  ignored = each(chain(name, "SPRING~2PLT"), chain(name, "SPRING~1PLT")[32..].list())
  directory = Directory.from_bytes(ignored + short_entry("SPRING~1PLT"))
  expect names_in(directory.entries()) == ["SPRING~1.PLT"] and directory.find(name) is none
}

test "a hostile long name isn't handed out" {
  expect names_in(Directory.from_bytes(file(each("../boot", ".."), "BOOT       ")).entries())
    == ["BOOT"]
}

test "Windows's lower-case flags are honored" {
  for (flags, name) in [(0x08, "main.PLT"), (0x10, "MAIN.plt"), (0x18, "main.plt")] {
    var bytes = short_entry("MAIN    PLT")
    bytes[12] = u8(flags)
    expect names_in(Directory.from_bytes(bytes).entries()) == [name]
  }
}

test "a short entry's details are read" {
  var bytes = short_entry("MAIN    PLT", 0x21)
  bytes[20..].copy_from([1, 2, 3, 4, 5, 6, 7, 8, 9, 10, 11, 12])
  expect Directory.from_bytes(bytes).find("MAIN.PLT")?.details == Details {
    attributes: 0x21,
    first_cluster: 0x0201_0807,
    size: 0x0c0b_0a09,
    date: 0x0605,
    time: 0x0403,
  }
}

test "what follows the end mark isn't part of the directory" {
  directory = Directory.from_bytes(unused(1) + short_entry("GHOST      "))
  expect directory.entries().is_empty() and directory.to_bytes() == unused(2)
}

test "the slots that a damaged byte hides are counted, until they're written over" {
  var bytes = with_files(16, ["Oak Road.plt", "Elm Street.plt", "Mill Street.plt"]).to_bytes()
  expect count_hidden_slots(bytes) == 0

  bytes[2 * slot_size] = 0x00
  expect names_in(Directory.from_bytes(bytes).entries()) == ["Oak Road.plt"]
    and count_hidden_slots(bytes) == 6

  bytes[7 * slot_size] = 0xe5
  expect count_hidden_slots(bytes) == 5
  expect count_hidden_slots(Directory.from_bytes(bytes).to_bytes()) == 0
}

test "a job whose own short entry has become the end mark is counted" {
  var bytes = county_jobs().to_bytes()
  expect count_hidden_slots(bytes) == 0

  bytes[8 * slot_size] = 0x00
  expect Directory.from_bytes(bytes).find("MILL.PLT") is none and count_hidden_slots(bytes) == 1
}

test "a job is still counted once the cutter has moved the end mark onto it" {
  var bytes = county_jobs().to_bytes()
  bytes[7 * slot_size] = 0x00
  expect count_hidden_slots(bytes) == 2

  cutter.create(edit bytes, "NEW.PLT")
  expect count_hidden_slots(bytes) == 1
}

test "one stray byte after the end mark is counted, unless its slot is marked deleted" {
  var bytes = county_jobs().to_bytes()
  bytes[12 * slot_size + each(0..slot_size)] = 1
  expect count_hidden_slots(bytes) == 1

  bytes[12 * slot_size] = 0xe5
  expect count_hidden_slots(bytes) == 0
}

test "nothing is hidden without an end mark" {
  expect count_hidden_slots(short_entry("OAK        ").repeat(each(0, 1, 16))) == 0
}

test "a slot of any kind is hidden, even after a second end mark, but part of a slot isn't" {
  label = short_entry("SIGNS      ", 0x08)
  bytes =
    concat([unused(1), label, deleted(1), unused(2), chain("Oak", "OAK        "), label[..31]])
  expect count_hidden_slots(bytes) == 2
}

// Each patch damages a slot's first byte, and each stray is a byte anywhere. The cutter may then
// create a file.
test "the count is of just the slots that writing back would change, apart from deleted ones" (
  patches: [(u8, Bool)],
  strays: [(u16, u8)],
  is_used: Bool,
) {
  var bytes = county_jobs().to_bytes()
  for (at, byte) in strays { bytes[Int(at) % bytes.size] = byte }
  for (slot, is_end) in patches {
    bytes[Int(slot) % 16 * slot_size] = if is_end { 0x00 } else { 0xe5 }
  }

  if is_used {
    cutter.create(edit bytes, "NEW.PLT") catch _ {}
  }

  written = Directory.from_bytes(bytes).to_bytes()
  var erased = 0
  for at in 0..bytes.size by slot_size {
    if bytes[at] != 0xe5 and written[at..][..slot_size] != bytes[at..][..slot_size] { erased += 1 }
  }

  expect count_hidden_slots(bytes) == erased
}

test "bytes of an impossible size are refused" {
  expect Directory.from_bytes("x") fails :partial_slot
  expect Directory.from_bytes(unused(65_537)) fails :too_many_slots
  expect Directory.from_bytes(unused(65_536)).capacity == 65_536
  expect Directory.from_bytes([]).entries().is_empty()
}

fn deleted(slot_count: Size) -> List<u8> {
  short_entry(concat([[0xe5], "ONE       "])).repeat(slot_count)
}

test "an added file is written as another system would write it" {
  var directory = Directory.new(5)
  entry = directory.add("Springfield Township.plt", Details { date: 0 })
  expect entry.name == "Springfield Township.plt" and entry.alias == "SPRING~1.PLT"
  expect directory.to_bytes() == file("Springfield Township.plt", "SPRING~1PLT") + unused(2)
}

test "a file with no details is empty, and dated 1 January 1980" {
  var directory = Directory.new(1)
  _ = directory.add("MAIN.PLT")
  var expected = short_entry("MAIN    PLT")
  expected.store_le16(24, (1 << 5) | 1)  // The month is above the day, and 1980 is year 0.
  expect directory.to_bytes() == expected
}

test "details read back" (details: Details) {
  var directory = Directory.new(2)
  _ = directory.add("a", details)
  expect Directory.from_bytes(directory.to_bytes()).find("a")?.details == details
}

test "a name that fits is its own alias, and has a chain only to keep its case" {
  var directory = Directory.new(9)
  added = ["MAIN.PLT", "Elm.plt", "ıce"].map(name => directory.add(name))
  expect added.map(entry => entry.alias) == ["MAIN.PLT", "ELM.PLT", "ICE"]
  expect added.map(entry => entry.slot_count) == [1, 2, 2]
  expect names_in(directory.entries()) == ["MAIN.PLT", "Elm.plt", "ıce"]
}

test "a device's name gets a number, and is kept as a long name" {
  given: List<Text> = ["Con .plt", "Con.plt", "AUX.PLT", "prn", "lpt9.txt", "CLOCK$"]
  var directory = Directory.new(16)
  added = given.map(name => directory.add(name))
  expect added.map(entry => entry.alias)
    == ["CON~1.PLT", "CON~2.PLT", "AUX~1.PLT", "PRN~1", "LPT9~1.TXT", "CLOCK$~1"]
  expect added.all(entry => entry.slot_count == 2) and names_in(directory.entries()) == given
  expect directory.find("CON.PLT") == added[1]
  expect directory.add("CON.PLT") fails :name_taken
}

// Each device is tried as it is, and with every character put in, taken out or changed.
test "no add or rename gives a device's name, and any other name that fits is its own alias" {
  all = Set.of(devices())
  device = each(devices())
  var bases = [device, device.lower_ascii()].list()
  for at in 0..=device.size {
    (before, after) = (device[..at], device[min(at + 1, device.size)..])
    bases.push(before + after)
    for c in "0123456789ABCDEFGHIJKLMNOPQRSTUVWXYZaz$~".chars {
      bases.extend(["{before}{c}{after}", "{before}{c}{device[at..]}"])
    }
  }

  for base in bases {
    for extension in ["", ".A", ".plt"] {
      name = base + extension
      tail = if all.has(base.upper_ascii()) { "~1" } else { "" }
      var directory = Directory.new(2)
      added = directory.add(name)
      expect added.alias == "{base}{tail}{extension}".upper_ascii()
        and names_in(directory.entries()) == [name]
      _ = directory.rename(name, "Oak Road")
      expect directory.rename("Oak Road", name) == added
    }
  }
}

test "a name that only resembles a device's is its own alias" {
  var directory = Directory.new(16)
  expect ["Cone.plt", "COM0.PLT", "COM10.plt", "Oak.con"].map(name => directory.add(name).alias)
    == ["CONE.PLT", "COM0.PLT", "COM10.PLT", "OAK.CON"]
}

test "a device's name needs two slots, even in capitals" {
  var directory = Directory.new(16)
  for number in 1..=15 { _ = directory.add("JOB{number}") }
  expect directory.add("NUL.PLT") fails :no_room(2)
}

test "a file that has a device's name as its alias keeps it until it's renamed" {
  bytes = file("Con.plt", "CON     PLT") + unused(14)
  var directory = Directory.from_bytes(bytes)
  expect directory.entries().map(entry => (entry.name, entry.alias)) == [("Con.plt", "CON.PLT")]
  expect directory.find(each("Con.plt", "CON.PLT"))?.alias == "CON.PLT"
  expect directory.tidy() == Tidied { orphan_slots: 0, lost_long_names: [] }
  expect directory.to_bytes() == bytes

  expect directory.rename("Con.plt", "Con.plt").alias == "CON~1.PLT"
  expect directory.to_bytes() == file("Con.plt", "CON~1   PLT") + unused(14)
}

test "clashing aliases take the lowest unused number" {
  var directory =
    Directory.from_bytes(short_entry("SPRING~2PLT") + short_entry("SPRIN~10PLT") + unused(40))
  for number in [1, 3, 4, 5, 6, 7, 8, 9] {
    expect directory.add("Springfield {number}.plt").alias == "SPRING~{number}.PLT"
  }

  expect directory.add("Springfield Road.plt").alias == "SPRIN~11.PLT"
}

test "an alias avoids another file's long name" {
  var directory =
    Directory.from_bytes(file(each("Spring~1.plt", "ſpring~1.plt"), "OTHER      ") + unused(3))
  expect directory.add("Springfield.plt").alias == "SPRING~2.PLT"
}

test "names with different stems clash once the stems are cut short" {
  var directory = Directory.new(99)
  for i in 0..10 { _ = directory.add("Springfield {i}") }
  for i in 0..9 { _ = directory.add("Sprinkler {i}") }
  expect directory.add("Sprinkler Lane").alias == "SPRIN~11"
}

test "a name is refused if it's another file's name or alias" {
  var directory = Directory.new(9)
  _ = directory.add("Côte Road.plt")
  before = directory.to_bytes()
  expect directory.add(each("CÔTE road.plt", "cotero~1.plt")) fails :name_taken
  expect directory.add("a?") fails :bad_name(:forbidden('?'))
  expect directory.to_bytes() == before
}

test "a volume label doesn't take a name, and isn't overwritten" {
  var directory = Directory.from_bytes(short_entry("SIGNS      ", 0x08) + unused(1))
  expect directory.add("SIGNS").first_slot == 1
}

test "a file goes in the first run that's long enough" {
  var directory = Directory.from_bytes(concat([
    deleted(1),
    short_entry("A          "),
    deleted(3),
    short_entry("B          "),
    deleted(2),
    unused(1),
  ]))

  expect directory.add("Oak Road").first_slot == 2
  expect directory.add("Springfield Township").first_slot == 6
  expect directory.add("Elm Road") fails :no_room(2)
  expect directory.add("C").first_slot == 0 and directory.add("D").first_slot == 4
  expect directory.add("E") fails :no_room(1)

  directory.grow_to(11)
  directory.grow_to(3)
  expect directory.add("Elm Road").first_slot == 9
}

test "a new short entry doesn't inherit the long name of a deleted one" {
  var directory = Directory.from_bytes(chain("Old job", "MAIN    PLT") + deleted(1))
  _ = directory.add("MAIN.PLT")
  expect names_in(directory.entries()) == ["MAIN.PLT"]
}

test "writing over the end mark doesn't bring back what follows it" {
  var directory = Directory.from_bytes(unused(1) + short_entry("GHOST      "))
  _ = directory.add("A")
  expect names_in(Directory.from_bytes(directory.to_bytes()).entries()) == ["A"]
}

test "removing a file frees its number and all of its slots" {
  var directory = with_files(6, ["Spring One", "Spring Two", "Spring Three"])
  expect directory.remove(each("spring two", "SPRING~2")).name == "Spring Two"
  expect kind_of(directory.slots[2]) == :free and kind_of(directory.slots[3]) == :free
  expect directory.remove("Spring Two") fails :missing
  expect directory.add("Spring Four").alias == "SPRING~2"
  expect names_in(directory.entries()) == ["Spring One", "Spring Four", "Spring Three"]
}

test "a rename keeps everything in the short entry but the name" {
  var bytes = short_entry("MAIN    PLT", 0x21)
  bytes[12] = 0x18
  for at in 13..32 { bytes[at] = u8(at) }
  var directory = Directory.from_bytes(bytes + unused(1))
  expect directory.rename("main.plt", "Main St.plt").alias == "MAINST~1.PLT"
  expect directory.to_bytes()[32 + 11..] == concat([[0x21, 0], bytes[13..]])
}

test "a file doesn't clash with itself, and may reuse its own slots" {
  var directory = with_files(2, ["Spring One"])
  expect directory.rename("Spring One", "SPRING ONE").alias == "SPRING~1"
  expect directory.rename("Spring One", "SPRING~1").slot_count == 1
  expect names_in(directory.entries()) == ["SPRING~1"]
}

test "a rename that's refused changes nothing" {
  var directory = with_files(5, ["Spring One", "Spring Two"])
  before = directory.to_bytes()
  expect directory.rename("Spring One", each("spring two", "spring~2")) fails :name_taken
  expect directory.rename("Spring One", "Spring One Hundred") fails :no_room(3)
  expect directory.rename("Spring One", "") fails :bad_name(:empty)
  expect directory.rename("Spring Ten", "A") fails :missing
  expect directory.to_bytes() == before
}

test "new details don't disturb the name" (details: Details) {
  var directory = with_files(4, ["Oak Road", "Elm Road"])
  directory.set_details("oak road", details)
  expect directory.entries().map(entry => entry.details) == [details, Details {}]
  expect names_in(directory.entries()) == ["Oak Road", "Elm Road"]
  expect directory.set_details("Ash Road", details) fails :missing
}

// Each patch overwrites one byte of a directory that was sound.
test "a damaged directory loses no file, and takes new ones" (patches: [(u16, u8)], name: Text) {
  var bytes =
    with_files(40, ["Springfield Township.plt", "Spring~2.plt", "ELM", "Côte Road"]).to_bytes()
  for (at, byte) in patches { bytes[Int(at) % (9 * slot_size)] = byte }
  var directory = Directory.from_bytes(bytes)
  before = directory.entries()
  for entry in before { expect directory.find(entry.name) is not none }

  _ = directory.tidy()
  tidied = directory.entries()
  expect tidied.map(e => (e.alias, e.details)) == before.map(e => (e.alias, e.details))

  added = directory.add(name) catch _ { directory.add("Springfield Lane.plt") }
  expect directory.entries().filter(entry => entry != added) == tidied
  expect directory.find(added.alias) == added and directory.find(added.name) == added
  expect directory.remove(added.name) == added and directory.entries() == tidied
}

test "each refusal is put in words" {
  var folder = county_jobs(), disk = folder.to_bytes()
  expect refusal_of(() => { _ = folder.add("elm.plt") }) == "another file has that name or alias"
  expect refusal_of(() => { _ = folder.remove("Ash.plt") }) == "no file has that name or alias"
  expect refusal_of(() => { _ = folder.add("a?") }) == "a name can't hold the character U+003F"
  expect refusal_of(() => cutter.delete(edit disk, "County Road 12.plt"))
    == "the cutter has no file of that name"
  expect refusal_of(() => { _ = folder.add("x".repeat(79)) })
    == "the directory has no run of 8 free slots"

  longest = folder.add("x".repeat(78))
  expect (longest.first_slot, longest.slot_count) == (9, 7)
  expect refusal_of(() => { _ = folder.add("A") }) == "the directory has no run of 1 free slot"
}

test "names that look alike are two files, and only control characters below a space are bad" {
  var folder = county_jobs()
  spellings = ["C\u{f4}te.plt", "Co\u{302}te.plt"]
  added = spellings.map(name => folder.add(name))
  expect added.map(job => job.alias) == ["COTE~1.PLT", "COTE~2.PLT"]
  for i, name in spellings { expect folder.find(name) == added[i] }
  expect folder.tidy() == Tidied { orphan_slots: 0, lost_long_names: [] }

  expect folder.add("a\u{7f}b").alias == "AB~1"
  expect folder.add("a\u{1f}b") fails :bad_name(:forbidden('\u{1f}'))
}

test "the lower-case spelling that Windows's flags give a short name isn't an exact one" {
  var disk = county_jobs().to_bytes()
  disk[9 * 32..10 * 32].copy_from(short_entry("MILL    PLT"))
  disk[9 * 32 + 12] = 0x18
  var folder = Directory.from_bytes(disk)
  expect listed_as(folder, "mill.plt").first_slot == 9
  expect folder.find(each("mill.plt", "MILL.PLT")) == county_jobs().entries()[3]

  renamed = folder.rename("mill.plt", "M1.PLT")
  expect (renamed.first_slot, renamed.details.first_cluster) == (8, 5)
  expect folder.find("mill.plt")?.first_slot == 9
}
