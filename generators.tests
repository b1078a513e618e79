// Random names, damage and disks, for comparison.tests and harm.tests.

import random
import ./longnames { Entry }
import ./parts
import ./plain
import ./samples { checksum, file, short_entry, unused }
import ./shop { last_slot }

// Letters whose cases are odd, or that a short name stores or spells in a way of its own.
const odd_letters = [
  "é",
  "É",
  "ÿ",
  "Ÿ",
  "µ",
  "Μ",
  "σ",
  "ς",
  "Σ",
  "ſ",
  "ı",
  "ß",
  "Æ",
  "ﬁ",
  "²",
  "東",
  "🚧",
  "\u{fffd}",
  "\u{ffff}",
  "\u{301}",
  "\u{7f}",
  "a",
  "A",
  "s",
  "I",
  "0",
  "1",
  "~",
  " ",
  ".",
  "+",
  "[",
  "\{",
  "/",
  "\0",
]

fn odd_text(edit rng: random.Rng, size: Int) -> Text {
  List.filled_by(size, _ => odd_letters[rng.below(odd_letters.size)]).join("")
}

pub fn new_name(edit rng: random.Rng) -> Text {
  n = rng.below(30)
  match rng.below(15) {
    0..=3 => "Springfield {"Road ".repeat(rng.below(7))}{n}.plt"
    4 => "Sprinkler {n}.plt"
    5 => if n < 10 { "SPRING~{n}.PLT" } else { "Sprin~{n}.plt" }
    6 => "Côte {odd_text(edit rng, 1)} Road {n}"
    7 => odd_text(edit rng, rng.below(4))
    8 => "{odd_text(edit rng, rng.below(10))}.{odd_text(edit rng, rng.below(5))}"
    9 => "x".repeat([12, 13, 25, 26, 247, 254, 255][n % 7]) + odd_text(edit rng, rng.below(3))
    10 => "Elm{n % 4}.plt"
    11 => ["Con", "CON", "con ", "Con~1", "LPT{n}"][rng.below(5)] + ["", ".PLT"][n % 2]
    else => "JOB{n}"
  }
}

// Mostly a name that's on the disk, in some case or other.
pub fn known_name(edit rng: random.Rng, listed: [Entry]) -> Text {
  if listed.is_empty() or rng.below(6) == 0 { return new_name(edit rng) }
  entry = listed[rng.below(listed.size)]
  match rng.below(5) {
    0 => entry.name
    1 => Text.from_utf16(plain.folded(entry.name))
    2 => entry.name.lower_ascii()
    3 => entry.alias.lower_ascii()
    else => entry.alias
  }
}

// Mostly one that's allowed, and often one that a file has or had.
pub fn new_alias(edit rng: random.Rng, listed: [Entry]) -> Text {
  match rng.below(6) {
    0 | 1 => "spring~{1 + rng.below(9)}.plt"
    2 => "Elm{rng.below(4)}.plt"
    3 => "job{rng.below(40)}"
    4 => known_name(edit rng, listed)
    else => new_name(edit rng)
  }
}

// Changes a few bytes, or writes a file as another system might, over whatever was there.
pub fn damage(edit disk: List<u8>, edit rng: random.Rng, listed: [Entry]) {
  if listed.is_empty() { return }
  entry = listed[rng.below(listed.size)]
  at = (entry.first_slot + rng.below(entry.slot_count)) * 32
  last = last_slot(entry) * 32
  byte = [u8(0), 5, 8, 0x0f, ' ', '.', '/', 'a', 0x41, 0x82, 0x90, 0xd8, 0xe4, 0xe5][rng.below(14)]
  match rng.below(5) {
    0 => disk[at + rng.below(32)] = byte
    1 => disk[at + rng.below(32)] = u8(rng.below(256))
    2 => {
      disk[last + rng.below(13)] = byte
      for slot in entry.first_slot * 32..last by 32 {
        disk[slot + 13] = checksum(disk[last..][..11])
      }
    }
    else => {
      other = listed[rng.below(listed.size)]
      var short = disk[last_slot(other) * 32..][..11].list()
      if rng.below(2) == 0 { short = short.lower_ascii() }
      name = known_name(edit rng, listed)
      bytes = match rng.below(3) {
        0 => short_entry(short)
        1 => file(name, short)
        else => file(name, "OTHER{rng.below(10)}     ")
      }

      if at + bytes.size <= disk.size { disk[at..at + bytes.size].copy_from(bytes) }
    }
  }
}

// Gives a short entry another name, and maybe another size. Its chain may be ignored, or be tied to
// the new name, or still fit, as happens by chance once in 256 times.
pub fn replace_short_entry(edit disk: List<u8>, edit rng: random.Rng, listed: [Entry]) {
  if listed.is_empty() { return }
  entry = listed[rng.below(listed.size)]
  last = last_slot(entry) * 32
  short = ["JOB{rng.below(30)}".pad_end(11), "ELM{rng.below(4)}    PLT"][rng.below(2)]
  old_sum = checksum(disk[last..last + 11])
  disk[last..last + 11].copy_from(short)
  if rng.below(3) == 0 { disk[last + 28] ^= 1 }
  match rng.below(4) {
    0 | 1 => {}
    2 => {
      for slot in entry.first_slot * 32..last by 32 { disk[slot + 13] = checksum(short) }
    }
    // A name's last byte is just added to its checksum.
    else => disk[last + 10] = disk[last + 10] +% old_sum -% checksum(short)
  }
}

// Returns just this many slots. Most are deleted, since the plain version's tidy reads them all for
// each file. The files are crowded around the joins between parts, and at the ends.
pub fn sparse_disk(edit rng: random.Rng, slot_count: Size) -> List<u8> {
  var disk = List<u8>(), number = 0
  while disk.size < slot_count * 32 {
    at = disk.size / 32
    is_crowded = (at + 40) % parts.part_slots < 80 or at + 20 >= slot_count
    if is_crowded or rng.below(400) == 0 {
      number += 1
      disk.extend(
        file(new_name(edit rng) + "x", "{"SPRING".first_bytes(7 - "{number}".size)}~{number}PLT")
      )
    } else {
      disk.extend(short_entry(concat([[0xe5], "ONE       "])))
    }
  }

  disk.truncate(slot_count * 32)
  disk
}

// Bytes that read as one letter in two cases, such as æ and Æ, or as the same character, as do the
// ones that no name may hold.
const twin_bytes: [u8] = ['a', 'A', 0x91, 0x92, 0x05, 0xe4, '?', '*']

// Returns a disk whose files have few names between them, in many spellings. Each file's cluster is
// its own. The files are `gap` deleted slots apart.
pub fn disk_of_twins(edit rng: random.Rng, gap: Size) -> List<u8> {
  var disk = List<u8>()
  for cluster in u16(0)..12 {
    short =
      concat([[twin_bytes[rng.below(twin_bytes.size)]], "       ", ["PLT", "plt"][rng.below(2)]])
    name = ["Kırık Yolu", "Kirik Yolu", "KIRIK YOLU", "a.plt", "Æ.plt"][rng.below(5)]
    disk.extend(if rng.below(2) == 0 { file(name, short) } else { short_entry(short) })
    disk.store_le16(disk.size - 32 + 26, cluster)
    disk[disk.size - 32 + 12] = [u8(0), 0x08, 0x18][rng.below(3)]
    disk.extend(short_entry(concat([[0xe5], "ONE       "])).repeat(gap))
  }

  disk + unused(1)
}
