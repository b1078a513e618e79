// Compares the package with a plain version that's written from the rules, and shares no code with
// it. The plain version reads chains forward, and tries each number and each position in turn.

import random
import ./cutter
import ./longnames { Details, Directory }
import ./samples { chain, checksum, devices, short_entry, unused }

data File { long: Text?, short: Text, first: Int, last: Int }

fn File.is_called(self, name: Str) -> Bool {
  @short.equals_no_case_ascii(name) or (@long is some(long) and long.equals_no_case_ascii(name))
}

fn files_on(disk: [u8]) -> List<File> {
  var files = List<File>(), units = List<u16>()
  var first = 0, awaited = -1, sum = u8(0)
  for at, slot in disk.chunks(32).list() {
    if slot[0] == 0 { break }
    if slot[0] == 0xe5 {
      awaited = -1
    } else if slot[11] == 0x0f {
      if 0x41 <= slot[0] <= 0x54 {
        (first, awaited, sum) = (at, Int(slot[0]) - 0x40, slot[13])
        units.clear()
      }

      fits = (at == first or slot[0] == awaited) and awaited > 0 and slot[13] == sum
      awaited = if fits { awaited - 1 } else { -1 }
      units = concat([slot[1..11], slot[14..26], slot[28..]]).load_le16s(unit => unit) + units
    } else {
      extension = slot[8..11].trim_end().utf8_lossy()
      short =
        slot[..8].trim_end().utf8_lossy() + (if extension == "" { "" } else { ".{extension}" })
      if awaited == 0 and sum == checksum(slot[..11]) {
        long = Text.from_utf16(units[..units.find(0) else units.size])
        files.push(File { long, short, first, last: at })
      } else {
        files.push(File { long: none, short, first: at, last: at })
      }

      awaited = -1
    }
  }

  files
}

fn file_called(disk: [u8], name: Str) -> File? {
  files = files_on(disk)
  at = files.find_where(file => file.short == name)
    else files.find_where(file => file.long == name)
    else files.find_where(file => file.short.equals_no_case_ascii(name))
    else files.find_where(file => file.is_called(name))
  files[try at]
}

// The file that a name belongs to when several have it, however they spell it.
fn owner_of(files: [File], name: Str) -> File? {
  by_alias = files.find_where(file => file.short.equals_no_case_ascii(name))
  files[try (by_alias else files.find_where(file => file.is_called(name)))]
}

// The names below are all ASCII, and have at most one dot.
fn alias_for(name: Str, files: [File]) -> Text {
  upper = name.upper_ascii()
  base = upper.cut('.').0
  if not upper.has(' ') and base.size <= 8 and not devices().has(base) { return upper }

  stem = base.replace(" ", "")
  var number = 1
  loop {
    tail = "~{number}"
    alias = "{stem.first_bytes(8 - tail.size)}{tail}{upper[upper.find_or_end('.')..]}"
    if not files.any(file => file.is_called(alias)) { return alias }
    number += 1
  }
}

fn plain_add(edit disk: List<u8>, name: Str) -> Bool {
  files = files_on(disk)
  if files.any(file => file.is_called(name)) { return false }

  alias = alias_for(name, files)
  (base, extension) = alias.cut('.')
  short = base.pad_end(8) + (extension else "").pad_end(3)
  bytes = if alias == name { short_entry(short) } else { chain(name, short) + short_entry(short) }
  size = bytes.size / 32
  for start in 0..=disk.size / 32 - size {
    if files.any(file => file.first < start + size and start <= file.last) { continue }
    disk[start * 32..(start + size) * 32].copy_from(bytes)
    return true
  }

  false
}

fn plain_remove(edit disk: List<u8>, name: Str) -> Bool {
  file = file_called(disk, name) else return false
  for at in file.first..=file.last { disk[at * 32] = 0xe5 }
  true
}

fn plain_rename(edit disk: List<u8>, name: Str, new_name: Str) -> Bool {
  var changed = copy disk
  if not plain_remove(edit changed, name) or not plain_add(edit changed, new_name) { return false }
  disk = changed
  true
}

// The aliases below are all allowed.
fn plain_set_alias(edit disk: List<u8>, name: Str, alias: Str) -> Bool {
  job = file_called(disk, name) else return false
  others = files_on(disk).filter(file => file != job)
  if job.short == alias { return others.all(file => file.short != alias) }
  if others.any(file => file.is_called(alias)) { return false }

  (base, extension) = alias.cut('.')
  short = base.pad_end(8) + (extension else "").pad_end(3)
  disk[job.last * 32..][..11].copy_from(short)
  if job.long is some(long) {
    disk[job.first * 32..job.last * 32].copy_from(chain(long, short))
  } else if files_on(disk).first_where(file => file.last == job.last) is some(revived) {
    for at in revived.first..revived.last { disk[at * 32] = 0xe5 }
  }

  true
}

fn plain_tidy(edit disk: List<u8>) {
  var kept = Set<Int>()
  files = files_on(disk)
  for file in files {
    kept.add(file.last)
    long = file.long else continue
    if owner_of(files, long) == file {
      kept.extend(List.filled_by(file.last - file.first, i => file.first + i))
    }
  }

  for at in 0..disk.size / 32 {
    if disk[at * 32] != 0 and not kept.has(at) { disk[at * 32] = 0xe5 }
  }
}

// Names that overlap in many ways. Long ones and their aliases are the commonest.
fn some_name(edit rng: random.Rng) -> Text {
  n = rng.below(16)
  match rng.below(13) {
    0..=3 => "Springfield {n}.plt"
    4 => "SPRINKLER {"LANE ".repeat(n)}{n}.PLT"
    5 => "Elm {n % 3}"
    6 => "Spring~{n % 10}.plt"
    7 => "springfield {n}.PLT"
    8 => ["Con.plt", "CON.PLT", "Con .plt", "CON~1.PLT"][n % 4]
    else => some_short_name(edit rng)
  }
}

fn some_short_name(edit rng: random.Rng) -> Text {
  n = rng.below(16)
  if n < 10 { "SPRING~{n}.PLT" } else if n < 14 { "SPRIN~{n}.PLT" } else { "ELM{n % 2}~1" }
}

// Changes a long-name slot's number or checksum, or deletes it. Or else it makes a chain's checksum
// fit the short entry after it, as happens by chance once in 256 of the cutter's renames.
fn damage(edit disk: List<u8>, edit rng: random.Rng) {
  at = rng.below(disk.size / 32 - 1) * 32
  if disk[at + 11] != 0x0f { return }
  match rng.below(4) {
    0 => disk[at] = [u8(1), 2, 3, 0x41, 0x42, 0x43, 0xe5][rng.below(7)]
    1 => disk[at + 13] ^= 1
    else => disk[at + 13] = checksum(disk[at + 32..at + 43])
  }
}

// The cutter renames a file, and the checksum happens to stay the same. The old short name is then
// free for it to use again, although it may still be that file's long name.
fn rename_unnoticed(edit disk: List<u8>, name: Str, new_name: Str, is_reused: Bool) {
  file = file_called(disk, name) else return
  cutter.rename(edit disk, file.short, new_name) catch _ { return }
  for at in file.first..file.last { disk[at * 32 + 13] = checksum(disk[file.last * 32..][..11]) }
  if is_reused {
    cutter.create(edit disk, file.short) catch _ {}
  }
}

test "every change writes the same bytes as the plain version" (seed: u32, is_roomy: Bool) {
  details = Details { date: 0 }
  var rng = random.new(seed), disk = unused(if is_roomy { 96 } else { 20 })
  for _ in 0..70 {
    var directory = Directory.from_bytes(disk)
    name = some_name(edit rng)
    other = some_name(edit rng)
    short = some_short_name(edit rng)
    match rng.below(19) {
      0..=6 =>
        expect plain_add(edit disk, name) == is_made(() => { _ = directory.add(name, details) })
      7 => expect plain_remove(edit disk, name) == is_made(() => { _ = directory.remove(name) })
      8 | 9 => expect plain_rename(edit disk, name, other)
        == is_made(() => { _ = directory.rename(name, other) })
      10 => {
        plain_tidy(edit disk)
        _ = directory.tidy()
        expect every_name_is_unique(disk)
      }
      11..=13 => expect plain_set_alias(edit disk, name, short)
        == is_made(() => { _ = directory.set_alias(name, short) })
      else => {
        match rng.below(7) {
          0 => cutter.create(edit disk, short) catch _ {}
          1 => cutter.delete(edit disk, short) catch _ {}
          2 => cutter.rename(edit disk, short, some_short_name(edit rng)) catch _ {}
          3 | 4 => rename_unnoticed(edit disk, short, some_short_name(edit rng), rng.below(2) == 0)
          else => damage(edit disk, edit rng)
        }

        directory = Directory.from_bytes(disk)
      }
    }

    expect directory.to_bytes() == disk
    expect directory.entries().map(entry => (entry.name, entry.alias))
      == files_on(disk).map(file => (file.long else file.short, file.short))
    expect directory.find(other)?.first_slot == file_called(disk, other)?.first
  }
}

fn is_made<E>(change: fn() fails E) -> Bool {
  change() catch _ { return false }
  true
}

fn every_name_is_unique(disk: [u8]) -> Bool {
  files = files_on(disk)
  files.all(file => {
    files.count(other => other.is_called(file.short) or other.is_called(file.long else file.short))
      == 1
  })
}
