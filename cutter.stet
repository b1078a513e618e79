// A simulated vinyl cutter, which was built before there were long names.
//
// It works on a directory's raw bytes, and sees only the short entries. It takes a long name's
// slots for volume labels, so it leaves them behind when it renames or deletes a file.

pub module

must not panic

import ./layout { deleted_mark, end_mark, slot_size }
import ./names { Name }
import ./short_names { ShortName, as_short_name, short_name_matches, short_name_size, short_text }

const attributes_at = 11
const volume_label: u8 = 0x08
const archive: u8 = 0x20

pub type Refusal = not_a_short_name | name_taken | no_room | missing

Refusal is Shown {
  fn text(self) -> Text {
    match self {
      :not_a_short_name => "the cutter only understands names such as SPRING~1.PLT"
      :name_taken => "the cutter already has a file of that name"
      :no_room => "the cutter found no free slot"
      :missing => "the cutter has no file of that name"
    }
  }
}

// Returns the names that the cutter would show on its panel.
pub fn list(disk: [u8]) -> List<Text> {
  var shown = List<Text>()
  for at in 0..used_size(disk) by slot_size {
    if file_at(disk, at) is some(short) { shown.push(short_text(short)) }
  }

  shown
}

// Overwrites the short name where it stands.
pub fn rename(edit disk: [u8], name: Str, new_name: Str) fails Refusal {
  at = find(disk, name) else fail :missing
  short = unused_name(disk, new_name)
  disk[at..at + short_name_size].copy_from(short)
}

// Marks the short entry as deleted, and nothing else.
pub fn delete(edit disk: [u8], name: Str) fails Refusal {
  at = find(disk, name) else fail :missing
  disk[at] = deleted_mark
}

// Makes an empty file in the first free slot.
pub fn create(edit disk: [u8], name: Str) fails Refusal {
  short = unused_name(disk, name)
  for at in 0..=disk.size - slot_size by slot_size {
    if disk[at] != deleted_mark and disk[at] != end_mark { continue }
    if disk[at] == end_mark and at + slot_size < disk.size { disk[at + slot_size] = end_mark }
    disk[at..at + slot_size].fill(0)
    disk[at..at + short_name_size].copy_from(short)
    disk[at + attributes_at] = archive
    return
  }

  fail :no_room
}

// The cutter can't see long names, so it may well pick one that's in use.
fn unused_name(disk: [u8], name: Str) -> ShortName fails Refusal {
  short = as_short_name(name.to_utf16()) else fail :not_a_short_name
  if find(disk, name) is not none { fail :name_taken }
  short
}

// Returns the offset of a file's short entry.
fn find(disk: [u8], text: Str) -> Size? {
  claim if result is some(at) { at + slot_size <= disk.size }

  name = Name.parse(text) catch _ { return none }
  for at in 0..used_size(disk) by slot_size {
    if file_at(disk, at) is some(short) and short_name_matches(short, name) { return at }
  }

  none
}

fn file_at(disk: [u8], at: Size) -> ShortName? {
  require at + slot_size <= disk.size

  is_label = disk[at + attributes_at] & volume_label != 0
  if is_label or disk[at] == deleted_mark or disk[at] == '.' { return none }
  var short: ShortName = [0; short_name_size]
  short.copy_from(disk[at..at + short_name_size])
  short
}

// Returns the size of the whole slots that come before the end mark.
fn used_size(disk: [u8]) -> Size {
  claim result <= disk.size and result % slot_size == 0

  var count: Size = 0
  while count < disk.size / slot_size and disk[count * slot_size] != end_mark { count += 1 }
  count * slot_size
}
