// Compares every answer, refusal and byte with those of plain.tests. Unlike model.tests, this keeps
// one Directory through many changes, and uses any names and any damage.

import random
import ./cutter
import ./generators {
  damage, disk_of_twins, known_name, new_alias, new_name, replace_short_entry, sparse_disk,
}
import ./harm {
  catch_up_harmlessly, expect_names_to_mean_their_files, expect_new_names_to_be_reported,
  set_alias_harmlessly,
}
import ./longnames { Details, Directory, Entry }
import ./parts
import ./plain
import ./samples { file, short_entry, unused }
import ./shop { last_slot, outcome, refusal_of }

// Has the cutter make a random change, in both versions.
fn use_cutter(edit disk: List<u8>, edit rng: random.Rng, listed: [Entry]) {
  var expected = copy disk
  name = known_name(edit rng, listed)
  other = if rng.below(4) == 0 { known_name(edit rng, listed) } else { "job{rng.below(40)}" }
  match rng.below(3) {
    0 => expect refusal_of(() => cutter.delete(edit disk, name))
      == refusal_of(() => plain.cutter_delete(edit expected, name))
    1 => expect refusal_of(() => cutter.rename(edit disk, name, other))
      == refusal_of(() => plain.cutter_rename(edit expected, name, other))
    else => expect refusal_of(() => cutter.create(edit disk, other))
      == refusal_of(() => plain.cutter_create(edit expected, other))
  }

  expect disk == expected and cutter.list(disk) == plain.cutter_list(disk)
}

type Step = add | rename | set_alias | remove | set_details | tidy | grow | reread

// Takes a step in both versions. `disk` is the plain version's.
fn take_step(edit directory: Directory, edit disk: List<u8>, edit rng: random.Rng, step: Step) {
  listed = plain.entries(disk)
  expect directory.entries() == listed
  name = known_name(edit rng, listed)
  other = if rng.below(6) == 0 { known_name(edit rng, listed) } else { new_name(edit rng) }
  details = Details { size: u32(rng.below(1 << 32)), first_cluster: u32(rng.below(1 << 32)) }
  expect directory.find(name) == plain.find(disk, name)
  match step {
    :add => expect outcome(() => directory.add(other, details))
      == outcome(() => plain.add(edit disk, other, details))
    :rename => expect outcome(() => directory.rename(name, other))
      == outcome(() => plain.rename(edit disk, name, other))
    :set_alias => {
      alias = new_alias(edit rng, listed)
      expect outcome(() => set_alias_harmlessly(edit directory, name, alias))
        == outcome(() => plain.set_alias(edit disk, name, alias))
    }
    :remove =>
      expect outcome(() => directory.remove(name)) == outcome(() => plain.remove(edit disk, name))
    :set_details => expect refusal_of(() => directory.set_details(name, details))
      == refusal_of(() => plain.set_details(edit disk, name, details))
    :tidy => expect directory.tidy() == plain.tidy(edit disk)
    :grow => {
      disk.extend(unused(rng.below(40)))
      directory.grow_to(disk.size / 32)
    }
    :reread => {
      for _ in 0..rng.below(4) { damage(edit disk, edit rng, listed) }
      for _ in 0..rng.below(3) { use_cutter(edit disk, edit rng, listed) }
      directory = Directory.from_bytes(disk)
      disk = plain.reread(disk)
    }
  }

  expect directory.to_bytes() == disk
}

table step_for(draw: Int) -> Step {
  0..=10  => :add
  11..=14 => :rename
  15..=16 => :remove
  17      => :set_details
  18..=19 => :tidy
  20      => :grow
  21..=23 => :reread
  else    => :set_alias
}

test "a directory that's kept open agrees with the plain version" (seed: u32, size: u8) {
  set_time_limit(120s)
  var rng = random.new(seed), disk = unused(size), directory = Directory.new(size)
  for _ in 0..85 {
    step = step_for(rng.below(29))
    take_step(edit directory, edit disk, edit rng, step)
  }
}

// Files of every size lie across the joins between parts, and the end mark is in the last part.
test "a directory that's large enough to share among cores agrees with the plain version" {
  set_time_limit(120s)
  var rng = random.new(1), disk = List<u8>()
  while disk.size < (2 * parts.part_slots + 100) * 32 {
    number = disk.size / 32
    disk.extend(
      file("{"Springfield Road ".repeat(rng.below(14))}{number}", "SP~{number}".pad_end(11))
    )
  }

  listed = plain.entries(disk)
  for _ in 0..20 { disk[rng.below(disk.size / 32) * 32] = 0xe5 }
  disk += unused(1) + short_entry("GHOST      ") + unused(parts.part_slots)

  var directory = Directory.from_bytes(disk)
  disk = plain.reread(disk)
  expect directory.entries() == plain.entries(disk) and directory.to_bytes() == disk
  for entry in directory.entries() { expect directory.find(entry.name) == entry }

  expect directory.remove(listed[0].alias) == plain.remove(edit disk, listed[0].alias)
  expect directory.add("Sp +") == plain.add(edit disk, "Sp +", Details {})
  expect directory.to_bytes() == disk
}

// The sizes are on each side of those at which the index and then the cutter start to use cores.
test "every kind of step in a large, damaged directory agrees with the plain version" {
  set_time_limit(120s)
  slot_count = each(1, 2) * parts.part_slots + each(0, 1, 70)
  var rng = random.new(u32(slot_count)), disk = sparse_disk(edit rng, slot_count)
  disk.extend(unused(rng.below(3) * 20))
  var directory = Directory.from_bytes(disk)
  for _ in 0..2 {
    for step in [
      Step.add,
      :rename,
      :set_alias,
      :remove,
      :tidy,
      :set_details,
      :rename,
      :grow,
      :add,
      :reread,
    ] {
      take_step(edit directory, edit disk, edit rng, step)
    }

    listed = plain.entries(disk)
    for _ in 0..8 { use_cutter(edit disk, edit rng, listed) }
    directory = Directory.from_bytes(disk)
    disk = plain.reread(disk)
  }
}

fn expect_twins_to_agree(take disk: List<u8>, edit rng: random.Rng) {
  expect_names_to_mean_their_files(disk)
  for _ in 0..4 { use_cutter(edit disk, edit rng, plain.entries(disk)) }
  var directory = Directory.from_bytes(disk)
  for entry in plain.entries(disk) {
    for name in [entry.name, entry.name.lower_ascii(), entry.alias, entry.alias.upper_ascii()] {
      expect directory.find(name) == plain.find(disk, name)
    }
  }

  for step in [Step.set_details, :set_alias, :rename, :set_alias, :remove, :add, :tidy] {
    take_step(edit directory, edit disk, edit rng, step)
  }
}

// With a gap, the cutter has whole blocks to skip.
test "among names that differ only in case, each call picks the right file" (seed: u32) {
  set_time_limit(120s)
  var rng = random.new(seed)
  gap = [0, 0, 1, 70][rng.below(4)]
  expect_twins_to_agree(disk_of_twins(edit rng, gap), edit rng)
}

test "each call picks the right file among twins that are spread over a large directory" {
  set_time_limit(120s)
  var rng = random.new(each(1, 2, 3))
  expect_twins_to_agree(disk_of_twins(edit rng, parts.part_slots / 5), edit rng)
}

// Returns the disk as it comes back from the cutter, other computers and damage.
fn after_a_trip(take disk: List<u8>, edit rng: random.Rng, step_count: Size) -> List<u8> {
  saved = plain.entries(disk)
  for _ in 0..step_count {
    listed = plain.entries(disk)
    match rng.below(10) {
      0..=2 => use_cutter(edit disk, edit rng, listed)
      3..=5 => replace_short_entry(edit disk, edit rng, listed)
      6 => damage(edit disk, edit rng, listed)
      7 => _ = plain.tidy(edit disk)
      else => _ = outcome(() => plain.add(edit disk, known_name(edit rng, saved), Details {}))
    }

    disk = plain.reread(disk)
  }

  disk
}

fn expect_catching_up_to_agree(saved: [u8], take disk: List<u8>, edit rng: random.Rng) {
  office = Directory.from_bytes(saved)
  var directory = Directory.from_bytes(disk)
  expect_new_names_to_be_reported(directory, office)
  expect directory.changes_since(office) == plain.changes(disk, saved)
  expect catch_up_harmlessly(edit directory, office) == plain.catch_up(edit disk, saved)
  expect directory.to_bytes() == disk
  for step in [Step.add, :rename, :set_alias, :remove, :add, :tidy] {
    take_step(edit directory, edit disk, edit rng, step)
  }
}

// The copy may be damaged and untidy too, and either of the two may be the larger.
test "comparing with a copy and catching up agree with the plain version" (seed: u32) {
  set_time_limit(120s)
  var rng = random.new(seed), saved = unused(10 + rng.below(60))
  for _ in 0..16 {
    details = Details { first_cluster: u32(rng.below(8)), size: u32(rng.below(2)) }
    _ = outcome(() => plain.add(edit saved, new_name(edit rng), details))
  }

  saved = after_a_trip(saved, edit rng, [0, 3][rng.below(2)])
  var disk = copy saved
  disk.truncate(disk.size - [0, 0, 5][rng.below(3)] * 32)
  disk = after_a_trip(disk + unused(rng.below(3) * 8), edit rng, rng.below(16))
  expect_catching_up_to_agree(saved, disk, edit rng)
}

test "catching up agrees with the plain version among names that differ only in case" (seed: u32) {
  set_time_limit(120s)
  var rng = random.new(seed)
  saved = disk_of_twins(edit rng, rng.below(2))
  expect_catching_up_to_agree(saved, after_a_trip(saved, edit rng, 10), edit rng)
}

test "catching up agrees with the plain version in a directory that's shared among cores" {
  set_time_limit(120s)
  var rng = random.new(1), saved = sparse_disk(edit rng, parts.part_slots + 70)
  for entry in plain.entries(saved) { saved[last_slot(entry) * 32 + 26] = 2 }

  expect_catching_up_to_agree(saved, after_a_trip(saved, edit rng, 30), edit rng)
}

// A job's old alias is the likeliest to fit an ignored long name, which other random ones seldom
// do.
test "giving each job its old alias after a trip agrees with the plain version" (seed: u32) {
  set_time_limit(120s)
  var rng = random.new(seed), saved = unused(40)
  for _ in 0..12 {
    _ = outcome(() => plain.add(edit saved, new_name(edit rng), Details {}))
  }

  var disk = after_a_trip(saved, edit rng, 10), directory = Directory.from_bytes(disk)
  for job in plain.entries(disk) {
    before = plain.entries(saved).first_where(entry => last_slot(entry) == last_slot(job))
    alias = before?.alias else continue
    expect outcome(() => set_alias_harmlessly(edit directory, job.alias, alias))
      == outcome(() => plain.set_alias(edit disk, job.alias, alias))
    expect directory.to_bytes() == disk
  }

  for step in [Step.add, :tidy, :add] { take_step(edit directory, edit disk, edit rng, step) }
}
