// What the tests share: the office's folders, what others do to their disks, and ways to read them.

import ./cutter
import ./longnames { Details, Directory, Entry, SlotCount }

// Adds these files in order. If they have contents, those are 100 bytes each, from cluster 2 on.
pub fn with_files(capacity: SlotCount, names: [Str], have_contents: Bool = false) -> Directory {
  var folder = Directory.new(capacity)
  for i, name in names {
    details = if have_contents {
      Details { first_cluster: u32(i + 2), size: 100 }
    } else {
      Details {}
    }

    _ = folder.add(name, details)
  }

  folder
}

// The short entries are in slots 1, 4, 7, 9 and 10 of 16, and the clusters are 2 to 6.
pub fn five_jobs() -> Directory {
  names = [
    "Oak Road.plt",
    "Springfield Township.plt",
    "Springfield Road.plt",
    "Elm.plt",
    "MILL.PLT",
  ]
  with_files(16, names, have_contents: true)
}

// The short entries are in slots 2, 5, 7 and 8, and the clusters are 2 to 5.
pub fn county_jobs(capacity: SlotCount = 16) -> Directory {
  names = ["County Road 12.plt", "County Road 21.plt", "Elm.plt", "MILL.PLT"]
  with_files(capacity, names, have_contents: true)
}

// Each step is a line such as "rename ELM.PLT DONE1.PLT", "delete ELM.PLT" or "create TEST.PLT".
pub fn after_cutter(folder: Directory, steps: [Str]) -> Directory {
  var disk = folder.to_bytes()
  for step in steps {
    match step.words().list() {
      ["rename", name, new_name] => cutter.rename(edit disk, name, new_name)
      ["delete", name] => cutter.delete(edit disk, name)
      ["create", name] => cutter.create(edit disk, name)
      else => panic("the cutter can't {step}")
    }
  }

  Directory.from_bytes(disk)
}

// Returns the folder as it reads once one byte of a slot has been changed.
pub fn with_byte(folder: Directory, slot: Size, offset: Size, byte: u8) -> Directory {
  var disk = folder.to_bytes()
  disk[slot * 32 + offset] = byte
  Directory.from_bytes(disk)
}

pub fn listed_as(folder: Directory, name: Str) -> Entry {
  folder.entries().first_where(entry => entry.name == name) else panic("{name} isn't listed")
}

pub fn names_in(entries: [Entry]) -> List<Text> { entries.map(entry => entry.name) }

// The slot that has a file's short entry.
pub fn last_slot(entry: Entry) -> Size { entry.first_slot + entry.slot_count - 1 }

// A call's answer or its refusal.
pub fn outcome<T: Shown, E: Shown>(call: fn() -> T fails E) -> Text {
  answer = call() catch refusal { return "refused: {refusal}" }
  "{answer}"
}

pub fn refusal_of<E: Shown>(call: fn() fails E) -> Text? {
  call() catch refusal { return "{refusal}" }
  none
}
