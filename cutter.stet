// A simulated vinyl cutter, which was built before there were long names.
//
// It works on a directory's raw bytes, and sees only the short entries. It takes a long name's
// slots for volume labels, so it leaves them behind when it renames or deletes a file.

pub module

must not panic

import ./layout { deleted_mark, end_mark, slot_size }
import ./parts { seems_large }
import ./short_names { Key, as_short_name, short_name_size, short_text }

const attributes_at = 11
const volume_label: u8 = 0x08
const archive: u8 = 0x20

pub type Refusal = not_a_short_name | name_taken | no_room | missing

Refusal is Shown {
  fn text(self) -> Text {
    match self {
      :not_a_short_name => "the cutter only understands names such as SPRING~1.PLT"
      :name_taken => "the cutter already has a file of that name"
      :no_room => "the cutter found no free slot"
      :missing => "the cutter has no file of that name"
    }
  }
}

// Returns the names that the cutter would show on its panel.
pub fn list(disk: [u8]) -> List<Text> {
  var shown = List<Text>()
  for at in 0..=disk.size - slot_size by slot_size {
    if disk[at] == end_mark { break }
    if is_file(disk[at..at + slot_size]) { shown.push(short_text(disk[at..])) }
  }

  shown
}

// Overwrites the short name where it stands.
pub fn rename(edit disk: [u8], name: Str, new_name: Str) fails Refusal {
  key = key_of(name) else fail :missing
  short = as_short_name(new_name.to_utf16())
  found = search(disk, name, key, if short is some(wanted) { Key.of(wanted) } else { none })
  at = found.best() else fail :missing
  new_short = short else fail :not_a_short_name
  if found.has_rival { fail :name_taken }
  disk[at..at + short_name_size].copy_from(new_short)
}

// Marks the short entry as deleted, and nothing else.
pub fn delete(edit disk: [u8], name: Str) fails Refusal {
  key = key_of(name) else fail :missing
  at = search(disk, name, key, none).best() else fail :missing
  disk[at] = deleted_mark
}

// Makes an empty file in the first free slot. The cutter can't see long names, so it may well pick
// one that's in use.
pub fn create(edit disk: [u8], name: Str) fails Refusal {
  short = as_short_name(name.to_utf16()) else fail :not_a_short_name
  if search(disk, name, Key.of(short), none).first is not none { fail :name_taken }
  for at in 0..=disk.size - slot_size by slot_size {
    if disk[at] != deleted_mark and disk[at] != end_mark { continue }
    if disk[at] == end_mark and at + slot_size < disk.size { disk[at + slot_size] = end_mark }
    disk[at..at + slot_size].fill(0)
    disk[at..at + short_name_size].copy_from(short)
    disk[at + attributes_at] = archive
    return
  }

  fail :no_room
}

fn key_of(name: Str) -> Key? { Key.of_name(name.to_utf16()) }

fn is_file(slot: [u8]) -> Bool {
  require slot.size == slot_size

  slot[attributes_at] & volume_label == 0 and slot[0] != deleted_mark and slot[0] != '.'
}

// `first` is the offset of the first file that has the name in any case, and `exact` is that of the
// first that's listed just as the name was spelled.
type Found {
  first: Size? = none,
  exact: Size? = none,
  has_rival: Bool = false,
  has_end: Bool = false,
}

fn Found.best(self) -> Size? { @exact else @first }

// Looks for a file by its name and that name's key, and in the same pass for any that has the
// rival's.
fn search(disk: [u8], name: Str, key: Key, rival: Key?) -> Found {
  claim if result.best() is some(at) { at + slot_size <= disk.size }

  if not seems_large(disk) { return search_part(disk, 0, name, key, rival) }

  var found = Found {}
  for part in parts.map(
    disk.size / slot_size,
    (from, to) => search_part(disk[..to * slot_size], from * slot_size, name, key, rival),
  ) {
    found.first = found.first else part.first
    found.exact = found.exact else part.exact
    if part.has_rival { found.has_rival = true }
    if part.has_end { break }
  }

  found
}

fn search_part(disk: [u8], from: Size, name: Str, key: Key, rival: Key?) -> Found {
  claim if result.best() is some(at) { at + slot_size <= disk.size }

  var found = Found {}, start = from
  while start < disk.size {
    sought = if found.exact is none { key } else { rival else break }
    start += skip_blocks(disk[start..], sought, rival else sought)
    end = min(start + block_size, disk.size)
    for at in start..=end - slot_size by slot_size {
      slot = disk[at..at + slot_size]
      if slot[0] == end_mark { return Found { ..found, has_end: true } }
      if not is_file(slot) { continue }
      own = Key.of(slot)
      if own == key and found.exact is none {
        found.first = found.first else at
        if short_text(slot) == name { found.exact = at }
      }

      if own == rival { found.has_rival = true }
    }

    start = end
  }

  found
}

const lanes = 8
const block_slots = 64
const block_size = block_slots * slot_size

// Returns the size of the leading blocks that can't hold either key or the end mark. The cutter
// keeps nothing between calls, so this is where it spends its time.
simd fn skip_blocks(disk: [u8], one: Key, other: Key) -> Size {
  claim result <= disk.size

  first = Filter.of(one)
  second = Filter.of(other)
  end = Filter { mask: 0xff, bits: end_mark }
  var start: Size = 0
  while start + block_size <= disk.size {
    block = disk[start..start + block_size]
    var signs = [u64(0); lanes]
    for row in 0..block_slots / lanes {
      for lane in 0..lanes {
        base = block.load_le64((row * lanes + lane) * slot_size)
        signs[lane] |= first.sign(base) | second.sign(base) | end.sign(base)
      }
    }

    var any_sign: u64 = 0
    for sign in signs { any_sign |= sign }
    if any_sign >> 63 != 0 { break }
    start += block_size
  }

  start
}

// A test of the first eight bytes of a slot. The mask never has the top bit.
type Filter { mask: u64, bits: u64 }

inline fn Filter.of(key: Key) -> Filter {
  mask = key.fixed_bits() & (u64.max_value() >> 1)
  Filter { mask, bits: key.base & mask }
}

// The result's top bit says whether the bytes pass. In vectors, that's faster than a comparison.
inline fn Filter.sign(self, base: u64) -> u64 { ((base & @mask) ^ @bits) -% 1 }
