// Compares every answer, refusal and byte with those of plain.tests. Unlike model.tests, this keeps
// one Directory through many changes, and uses any names and any damage.

import random
import ./cutter
import ./longnames { CaughtUp, Details, Directory, Entry, Refusal }
import ./parts
import ./plain
import ./samples { checksum, file, short_entry, unused }
import ./shop { county_jobs, last_slot, refusal_of, with_byte }

// Letters whose cases are odd, or that a short name stores or spells in a way of its own.
const odd_letters = [
  "é",
  "É",
  "ÿ",
  "Ÿ",
  "µ",
  "Μ",
  "σ",
  "ς",
  "Σ",
  "ſ",
  "ı",
  "ß",
  "Æ",
  "ﬁ",
  "²",
  "東",
  "🚧",
  "\u{fffd}",
  "\u{ffff}",
  "\u{301}",
  "\u{7f}",
  "a",
  "A",
  "s",
  "I",
  "0",
  "1",
  "~",
  " ",
  ".",
  "+",
  "[",
  "\{",
  "/",
  "\0",
]

fn odd_text(edit rng: random.Rng, size: Int) -> Text {
  List.filled_by(size, _ => odd_letters[rng.below(odd_letters.size)]).join("")
}

fn new_name(edit rng: random.Rng) -> Text {
  n = rng.below(30)
  match rng.below(15) {
    0..=3 => "Springfield {"Road ".repeat(rng.below(7))}{n}.plt"
    4 => "Sprinkler {n}.plt"
    5 => if n < 10 { "SPRING~{n}.PLT" } else { "Sprin~{n}.plt" }
    6 => "Côte {odd_text(edit rng, 1)} Road {n}"
    7 => odd_text(edit rng, rng.below(4))
    8 => "{odd_text(edit rng, rng.below(10))}.{odd_text(edit rng, rng.below(5))}"
    9 => "x".repeat([12, 13, 25, 26, 247, 254, 255][n % 7]) + odd_text(edit rng, rng.below(3))
    10 => "Elm{n % 4}.plt"
    11 => ["Con", "CON", "con ", "Con~1", "LPT{n}"][rng.below(5)] + ["", ".PLT"][n % 2]
    else => "JOB{n}"
  }
}

// Mostly a name that's on the disk, in some case or other.
fn known_name(edit rng: random.Rng, listed: [Entry]) -> Text {
  if listed.is_empty() or rng.below(6) == 0 { return new_name(edit rng) }
  entry = listed[rng.below(listed.size)]
  match rng.below(5) {
    0 => entry.name
    1 => Text.from_utf16(plain.folded(entry.name))
    2 => entry.name.lower_ascii()
    3 => entry.alias.lower_ascii()
    else => entry.alias
  }
}

// Changes a few bytes, or writes a file as another system might, over whatever was there.
fn damage(edit disk: List<u8>, edit rng: random.Rng, listed: [Entry]) {
  if listed.is_empty() { return }
  entry = listed[rng.below(listed.size)]
  at = (entry.first_slot + rng.below(entry.slot_count)) * 32
  last = last_slot(entry) * 32
  byte = [u8(0), 5, 8, 0x0f, ' ', '.', '/', 'a', 0x41, 0x82, 0x90, 0xd8, 0xe4, 0xe5][rng.below(14)]
  match rng.below(5) {
    0 => disk[at + rng.below(32)] = byte
    1 => disk[at + rng.below(32)] = u8(rng.below(256))
    2 => {
      disk[last + rng.below(13)] = byte
      for slot in entry.first_slot * 32..last by 32 {
        disk[slot + 13] = checksum(disk[last..][..11])
      }
    }
    else => {
      other = listed[rng.below(listed.size)]
      var short = disk[last_slot(other) * 32..][..11].list()
      if rng.below(2) == 0 { short = short.lower_ascii() }
      name = known_name(edit rng, listed)
      bytes = match rng.below(3) {
        0 => short_entry(short)
        1 => file(name, short)
        else => file(name, "OTHER{rng.below(10)}     ")
      }

      if at + bytes.size <= disk.size { disk[at..at + bytes.size].copy_from(bytes) }
    }
  }
}

// A call's answer or its refusal.
fn outcome<T: Shown, E: Shown>(call: fn() -> T fails E) -> Text {
  answer = call() catch refusal { return "refused: {refusal}" }
  "{answer}"
}

fn use_cutter(edit disk: List<u8>, edit rng: random.Rng, listed: [Entry]) {
  var expected = copy disk
  name = known_name(edit rng, listed)
  other = if rng.below(4) == 0 { known_name(edit rng, listed) } else { "job{rng.below(40)}" }
  match rng.below(3) {
    0 => expect refusal_of(() => cutter.delete(edit disk, name))
      == refusal_of(() => plain.cutter_delete(edit expected, name))
    1 => expect refusal_of(() => cutter.rename(edit disk, name, other))
      == refusal_of(() => plain.cutter_rename(edit expected, name, other))
    else => expect refusal_of(() => cutter.create(edit disk, other))
      == refusal_of(() => plain.cutter_create(edit expected, other))
  }

  expect disk == expected and cutter.list(disk) == plain.cutter_list(disk)
}

// Mostly one that's allowed, and often one that a file has or had.
fn new_alias(edit rng: random.Rng, listed: [Entry]) -> Text {
  match rng.below(6) {
    0 | 1 => "spring~{1 + rng.below(9)}.plt"
    2 => "Elm{rng.below(4)}.plt"
    3 => "job{rng.below(40)}"
    4 => known_name(edit rng, listed)
    else => new_name(edit rng)
  }
}

// Chooses an alias, and checks the harm that it must never do. This doesn't use the plain version,
// which could share a mistake in the rules.
fn set_alias_harmlessly(edit directory: Directory, name: Str, alias: Str) -> Entry fails Refusal {
  (before, listed) = (directory.to_bytes(), directory.entries())
  found = directory.find(name)
  chosen = directory.set_alias(name, alias) catch refusal {
    expect directory.to_bytes() == before
    fail refusal
  }

  job = found else panic("it was missing")
  expect chosen == Entry { ..job, name: chosen.name, alias: chosen.alias }
  expect chosen.name == job.name
    or (chosen.name == chosen.alias and plain.folded(job.name) == plain.folded(job.alias))
  expect directory.find(chosen.alias) == chosen
  namesake = listed.first_where(entry => entry.slot_count > 1 and entry.name == alias)
  expect directory.find(alias)
    == if alias == chosen.alias or chosen != job { chosen } else { namesake else chosen }
  expect Directory.from_bytes(directory.to_bytes()).entries()
    == listed.map(entry => if entry == job { chosen } else { entry })
  if chosen != job {
    var rest = copy directory
    expect rest.remove(alias) == chosen and rest.find(alias) is none
  }

  chosen
}

type Step = add | rename | set_alias | remove | set_details | tidy | grow | reread

// Takes a step in both versions. `disk` is the plain version's.
fn take_step(edit directory: Directory, edit disk: List<u8>, edit rng: random.Rng, step: Step) {
  listed = plain.entries(disk)
  expect directory.entries() == listed
  name = known_name(edit rng, listed)
  other = if rng.below(6) == 0 { known_name(edit rng, listed) } else { new_name(edit rng) }
  details = Details { size: u32(rng.below(1 << 32)), first_cluster: u32(rng.below(1 << 32)) }
  expect directory.find(name) == plain.find(disk, name)
  match step {
    :add => expect outcome(() => directory.add(other, details))
      == outcome(() => plain.add(edit disk, other, details))
    :rename => expect outcome(() => directory.rename(name, other))
      == outcome(() => plain.rename(edit disk, name, other))
    :set_alias => {
      alias = new_alias(edit rng, listed)
      expect outcome(() => set_alias_harmlessly(edit directory, name, alias))
        == outcome(() => plain.set_alias(edit disk, name, alias))
    }
    :remove =>
      expect outcome(() => directory.remove(name)) == outcome(() => plain.remove(edit disk, name))
    :set_details => expect refusal_of(() => directory.set_details(name, details))
      == refusal_of(() => plain.set_details(edit disk, name, details))
    :tidy => expect directory.tidy() == plain.tidy(edit disk)
    :grow => {
      disk.extend(unused(rng.below(40)))
      directory.grow_to(disk.size / 32)
    }
    :reread => {
      for _ in 0..rng.below(4) { damage(edit disk, edit rng, listed) }
      for _ in 0..rng.below(3) { use_cutter(edit disk, edit rng, listed) }
      directory = Directory.from_bytes(disk)
      disk = plain.reread(disk)
    }
  }

  expect directory.to_bytes() == disk
}

table step_for(draw: Int) -> Step {
  0..=10  => :add
  11..=14 => :rename
  15..=16 => :remove
  17      => :set_details
  18..=19 => :tidy
  20      => :grow
  21..=23 => :reread
  else    => :set_alias
}

test "a directory that's kept open agrees with the plain version" (seed: u32, size: u8) {
  set_time_limit(120s)
  var rng = random.new(seed), disk = unused(size), directory = Directory.new(size)
  for _ in 0..85 {
    step = step_for(rng.below(29))
    take_step(edit directory, edit disk, edit rng, step)
  }
}

// Files of every size lie across the joins between parts, and the end mark is in the last part.
test "a directory that's large enough to share among cores agrees with the plain version" {
  set_time_limit(120s)
  var rng = random.new(1), disk = List<u8>()
  while disk.size < (2 * parts.part_slots + 100) * 32 {
    number = disk.size / 32
    disk.extend(
      file("{"Springfield Road ".repeat(rng.below(14))}{number}", "SP~{number}".pad_end(11))
    )
  }

  listed = plain.entries(disk)
  for _ in 0..20 { disk[rng.below(disk.size / 32) * 32] = 0xe5 }
  disk += unused(1) + short_entry("GHOST      ") + unused(parts.part_slots)

  var directory = Directory.from_bytes(disk)
  disk = plain.reread(disk)
  expect directory.entries() == plain.entries(disk) and directory.to_bytes() == disk
  for entry in directory.entries() { expect directory.find(entry.name) == entry }

  expect directory.remove(listed[0].alias) == plain.remove(edit disk, listed[0].alias)
  expect directory.add("Sp +") == plain.add(edit disk, "Sp +", Details {})
  expect directory.to_bytes() == disk
}

// Returns just this many slots. Most are deleted, since the plain version's tidy reads them all for
// each file. The files are crowded around the joins between parts, and at the ends.
fn sparse_disk(edit rng: random.Rng, slot_count: Size) -> List<u8> {
  var disk = List<u8>(), number = 0
  while disk.size < slot_count * 32 {
    at = disk.size / 32
    is_crowded = (at + 40) % parts.part_slots < 80 or at + 20 >= slot_count
    if is_crowded or rng.below(400) == 0 {
      number += 1
      disk.extend(
        file(new_name(edit rng) + "x", "{"SPRING".first_bytes(7 - "{number}".size)}~{number}PLT")
      )
    } else {
      disk.extend(short_entry(concat([[0xe5], "ONE       "])))
    }
  }

  disk.truncate(slot_count * 32)
  disk
}

// The sizes are on each side of those at which the index and then the cutter start to use cores.
test "every kind of step in a large, damaged directory agrees with the plain version" {
  set_time_limit(120s)
  slot_count = each(1, 2) * parts.part_slots + each(0, 1, 70)
  var rng = random.new(u32(slot_count)), disk = sparse_disk(edit rng, slot_count)
  disk.extend(unused(rng.below(3) * 20))
  var directory = Directory.from_bytes(disk)
  for _ in 0..2 {
    for step in [
      Step.add,
      :rename,
      :set_alias,
      :remove,
      :tidy,
      :set_details,
      :rename,
      :grow,
      :add,
      :reread,
    ] {
      take_step(edit directory, edit disk, edit rng, step)
    }

    listed = plain.entries(disk)
    for _ in 0..8 { use_cutter(edit disk, edit rng, listed) }
    directory = Directory.from_bytes(disk)
    disk = plain.reread(disk)
  }
}

// Bytes that read as one letter in two cases, such as æ and Æ, or as the same character, as do the
// ones that no name may hold.
const twin_bytes: [u8] = ['a', 'A', 0x91, 0x92, 0x05, 0xe4, '?', '*']

// Returns a disk whose files have few names between them, in many spellings. Each file's cluster is
// its own. The files are `gap` deleted slots apart.
fn disk_of_twins(edit rng: random.Rng, gap: Size) -> List<u8> {
  var disk = List<u8>()
  for cluster in u16(0)..12 {
    short =
      concat([[twin_bytes[rng.below(twin_bytes.size)]], "       ", ["PLT", "plt"][rng.below(2)]])
    name = ["Kırık Yolu", "Kirik Yolu", "KIRIK YOLU", "a.plt", "Æ.plt"][rng.below(5)]
    disk.extend(if rng.below(2) == 0 { file(name, short) } else { short_entry(short) })
    disk.store_le16(disk.size - 32 + 26, cluster)
    disk[disk.size - 32 + 12] = [u8(0), 0x08, 0x18][rng.below(3)]
    disk.extend(short_entry(concat([[0xe5], "ONE       "])).repeat(gap))
  }

  disk + unused(1)
}

// Returns the folder as each of the office's calls leaves it, when it's given this name.
fn after_each_call(directory: Directory, name: Str) -> List<Directory> {
  var removed = copy directory, renamed = copy directory, resized = copy directory
  _ = removed.remove(name)
  _ = renamed.rename(name, "NEW")
  resized.set_details(name, Details { size: 1 })
  var chosen = copy directory
  _ = chosen.set_alias(name, "NEW")
  [removed, renamed, resized, chosen]
}

// Gives each call every name that's listed just once. This doesn't use the plain version, which
// could share a mistake in the rule.
fn expect_names_to_mean_their_files(disk: [u8]) {
  directory = Directory.from_bytes(disk)
  listed = directory.entries()
  for entry in listed {
    others = listed.filter(other => other != entry)
    var outcomes = List<Directory>()
    if others.all(other => other.alias != entry.alias) {
      expect directory.find(entry.alias) == entry
      var cut = copy disk, recut = copy disk
      cutter.delete(edit cut, entry.alias)
      cutter.rename(edit recut, entry.alias, "NEW")
      outcomes += after_each_call(directory, entry.alias)
      outcomes += [Directory.from_bytes(cut), Directory.from_bytes(recut)]
    }

    has_namesake = others.any(other => {
      other.alias == entry.name or (other.slot_count > 1 and other.name == entry.name)
    })

    if entry.slot_count > 1 and not has_namesake {
      expect directory.find(entry.name) == entry
      outcomes += after_each_call(directory, entry.name)
    }

    for changed in outcomes {
      expect changed.entries().filter(other => listed.has(other)) == others
    }
  }
}

fn expect_twins_to_agree(take disk: List<u8>, edit rng: random.Rng) {
  expect_names_to_mean_their_files(disk)
  for _ in 0..4 { use_cutter(edit disk, edit rng, plain.entries(disk)) }
  var directory = Directory.from_bytes(disk)
  for entry in plain.entries(disk) {
    for name in [entry.name, entry.name.lower_ascii(), entry.alias, entry.alias.upper_ascii()] {
      expect directory.find(name) == plain.find(disk, name)
    }
  }

  for step in [Step.set_details, :set_alias, :rename, :set_alias, :remove, :add, :tidy] {
    take_step(edit directory, edit disk, edit rng, step)
  }
}

// With a gap, the cutter has whole blocks to skip.
test "among names that differ only in case, each call picks the right file" (seed: u32) {
  set_time_limit(120s)
  var rng = random.new(seed)
  gap = [0, 0, 1, 70][rng.below(4)]
  expect_twins_to_agree(disk_of_twins(edit rng, gap), edit rng)
}

test "each call picks the right file among twins that are spread over a large directory" {
  set_time_limit(120s)
  var rng = random.new(each(1, 2, 3))
  expect_twins_to_agree(disk_of_twins(edit rng, parts.part_slots / 5), edit rng)
}

// Gives a short entry another name, and maybe another size. Its chain may be ignored, or be tied to
// the new name, or still fit, as happens by chance once in 256 times.
fn replace_short_entry(edit disk: List<u8>, edit rng: random.Rng, listed: [Entry]) {
  if listed.is_empty() { return }
  entry = listed[rng.below(listed.size)]
  last = last_slot(entry) * 32
  short = ["JOB{rng.below(30)}".pad_end(11), "ELM{rng.below(4)}    PLT"][rng.below(2)]
  old_sum = checksum(disk[last..last + 11])
  disk[last..last + 11].copy_from(short)
  if rng.below(3) == 0 { disk[last + 28] ^= 1 }
  match rng.below(4) {
    0 | 1 => {}
    2 => {
      for slot in entry.first_slot * 32..last by 32 { disk[slot + 13] = checksum(short) }
    }
    // A name's last byte is just added to its checksum.
    else => disk[last + 10] = disk[last + 10] +% old_sum -% checksum(short)
  }
}

// Returns the disk as it comes back from the cutter, other computers and damage.
fn after_a_trip(take disk: List<u8>, edit rng: random.Rng, step_count: Size) -> List<u8> {
  saved = plain.entries(disk)
  for _ in 0..step_count {
    listed = plain.entries(disk)
    match rng.below(10) {
      0..=2 => use_cutter(edit disk, edit rng, listed)
      3..=5 => replace_short_entry(edit disk, edit rng, listed)
      6 => damage(edit disk, edit rng, listed)
      7 => _ = plain.tidy(edit disk)
      else => _ = outcome(() => plain.add(edit disk, known_name(edit rng, saved), Details {}))
    }

    disk = plain.reread(disk)
  }

  disk
}

// Catches up, and checks the harm that it must never do. This doesn't use the plain version, which
// could share a mistake in the rules.
fn catch_up_harmlessly(edit directory: Directory, saved: Directory) -> CaughtUp {
  (before, listed) = (directory.to_bytes(), directory.entries())
  report = directory.catch_up(saved)
  after = directory.to_bytes()
  expect cutter.list(after) == cutter.list(before)
  for i, entry in directory.entries() {
    last = last_slot(entry) * 32
    expect after[last..last + 32] == before[last..last + 32]
    expect entry == listed[i] or entry.slot_count == 1 or report.restored.has(entry)
  }

  for job in report.restored {
    owner = saved.entries().first_where(entry => entry.first_slot == job.first_slot)
      else panic("it's new")
    expect owner.name == job.name and owner.slot_count == job.slot_count
    expect owner.alias == job.alias or owner.details.first_cluster == job.details.first_cluster
    expect directory.find(job.name) == job
    var rest = copy directory
    expect rest.remove(job.name) == job and rest.find(job.name) is none
  }

  var again = Directory.from_bytes(after)
  expect again.catch_up(saved).restored.is_empty() and again.to_bytes() == after
  report
}

// Checks that no file shows a long name that neither the copy nor the report has for it. This
// doesn't use the plain version, which could share a mistake in the rules.
fn expect_new_names_to_be_reported(directory: Directory, saved: Directory) {
  reported = directory.changes_since(saved).filter_map(change => match change {
    :deleted(_) => none
    :new(file) => file
    :changed(job) | :renamed(job) => job.after
  })

  known = saved.entries().map(job => (job.name, last_slot(job)))
  for job in directory.entries() {
    if job.slot_count == 1 or plain.folded(job.name) == plain.folded(job.alias) { continue }
    expect known.has((job.name, last_slot(job))) or reported.has(job)
  }
}

test "no one damaged byte gives a job another long name without a report" {
  set_time_limit(120s)
  saved = county_jobs()
  slot = each(0..9)
  for offset in 0..32 {
    for byte in u8(0)..=255 {
      expect_new_names_to_be_reported(with_byte(saved, slot, offset, byte), saved)
    }
  }
}

fn expect_catching_up_to_agree(saved: [u8], take disk: List<u8>, edit rng: random.Rng) {
  office = Directory.from_bytes(saved)
  var directory = Directory.from_bytes(disk)
  expect_new_names_to_be_reported(directory, office)
  expect directory.changes_since(office) == plain.changes(disk, saved)
  expect catch_up_harmlessly(edit directory, office) == plain.catch_up(edit disk, saved)
  expect directory.to_bytes() == disk
  for step in [Step.add, :rename, :set_alias, :remove, :add, :tidy] {
    take_step(edit directory, edit disk, edit rng, step)
  }
}

// The copy may be damaged and untidy too, and either of the two may be the larger.
test "comparing with a copy and catching up agree with the plain version" (seed: u32) {
  set_time_limit(120s)
  var rng = random.new(seed), saved = unused(10 + rng.below(60))
  for _ in 0..16 {
    details = Details { first_cluster: u32(rng.below(8)), size: u32(rng.below(2)) }
    _ = outcome(() => plain.add(edit saved, new_name(edit rng), details))
  }

  saved = after_a_trip(saved, edit rng, [0, 3][rng.below(2)])
  var disk = copy saved
  disk.truncate(disk.size - [0, 0, 5][rng.below(3)] * 32)
  disk = after_a_trip(disk + unused(rng.below(3) * 8), edit rng, rng.below(16))
  expect_catching_up_to_agree(saved, disk, edit rng)
}

test "catching up agrees with the plain version among names that differ only in case" (seed: u32) {
  set_time_limit(120s)
  var rng = random.new(seed)
  saved = disk_of_twins(edit rng, rng.below(2))
  expect_catching_up_to_agree(saved, after_a_trip(saved, edit rng, 10), edit rng)
}

test "catching up agrees with the plain version in a directory that's shared among cores" {
  set_time_limit(120s)
  var rng = random.new(1), saved = sparse_disk(edit rng, parts.part_slots + 70)
  for entry in plain.entries(saved) { saved[last_slot(entry) * 32 + 26] = 2 }

  expect_catching_up_to_agree(saved, after_a_trip(saved, edit rng, 30), edit rng)
}

// A job's old alias is the likeliest to fit an ignored long name, which other random ones seldom
// do.
test "giving each job its old alias after a trip agrees with the plain version" (seed: u32) {
  set_time_limit(120s)
  var rng = random.new(seed), saved = unused(40)
  for _ in 0..12 {
    _ = outcome(() => plain.add(edit saved, new_name(edit rng), Details {}))
  }

  var disk = after_a_trip(saved, edit rng, 10), directory = Directory.from_bytes(disk)
  for job in plain.entries(disk) {
    before = plain.entries(saved).first_where(entry => last_slot(entry) == last_slot(job))
    alias = before?.alias else continue
    expect outcome(() => set_alias_harmlessly(edit directory, job.alias, alias))
      == outcome(() => plain.set_alias(edit disk, job.alias, alias))
    expect directory.to_bytes() == disk
  }

  for step in [Step.add, :tidy, :add] { take_step(edit directory, edit disk, edit rng, step) }
}

// This doesn't use the plain version, which could share a mistake in the rules.
test "after my own changes, catching up takes no long name that has a new checksum" (seed: u32) {
  set_time_limit(120s)
  var rng = random.new(seed), saved = Directory.new(40)
  for _ in 0..10 {
    _ = outcome(() => saved.add(new_name(edit rng), Details { first_cluster: u32(rng.below(3)) }))
  }

  var folder = copy saved
  for _ in 0..rng.below(12) {
    listed = folder.entries()
    name = known_name(edit rng, listed)
    other = known_name(edit rng, saved.entries())
    details = Details { first_cluster: u32(rng.below(3)), size: u32(rng.below(2)) }
    match rng.below(7) {
      0..=2 => _ = outcome(() => folder.set_alias(name, new_alias(edit rng, listed)))
      3 => _ = refusal_of(() => folder.set_details(name, details))
      4 => _ = outcome(() => folder.rename(name, other))
      5 => _ = outcome(() => folder.remove(name))
      else => _ = outcome(() => folder.add(other, details))
    }
  }

  (kept, disk) = (saved.to_bytes(), folder.to_bytes())
  tied_anew = folder.entries().filter(job => {
    checksum_at = job.first_slot * 32 + 13
    job.slot_count > 1 and disk[checksum_at] != kept[checksum_at]
  })

  _ = catch_up_harmlessly(edit folder, saved)
  for job in tied_anew { expect folder.find(job.name) == job }
}
