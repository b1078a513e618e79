// Makes the index, in one pass over the slots.

part of index

import parallel
import ./parts
import ./sweeps { are_files_before }

// Indexes the slots, with room for at least `capacity` of them. That's rounded up, so that a
// directory that grows a little at a time is seldom indexed again.
pub fn Index.of(slots: [Slot], capacity: Size) -> Index {
  require slots.size <= capacity <= max_slots
  claim result.slots == slots and result.limit >= capacity

  limit = min(1 << max(capacity - 1, 0).bit_width(), max_slots)
  positions = sweeps.file_positions(slots)
  files = sweeps.filled_by(positions.size, slots.size, i => file_at(slots, positions[i]))

  prove are_files(slots, files) by { finds_the_files(slots, positions, files) }

  // These are allocated first, since another thread's heap would go on holding the memory.
  var names = Buckets.new(limit), numbers = Numbers.new(files.size)
  ((runs, orphans), may_clash) = if parts.is_large(slots.size) {
    parallel.both_complete(
      () => add_numbers_and_slots(slots, files, limit, edit numbers),
      () => add_names(slots, files, edit names),
    )
  } else {
    (add_numbers_and_slots(slots, files, limit, edit numbers), add_names(slots, files, edit names))
  }

  Index { names, numbers, runs, orphans, limit, may_clash, slots: proof_only(slots) }
}

fn file_at(slots: [Slot], at: Position) -> File {
  proved require spec_has_file(slots, at)
  claim result.at == at and is_file_in(slots, result)

  File.of(slots, first_slot_of(slots, at), at)
}

// Returns whether two of the names may be the same.
fn add_names(slots: [Slot], files: [File], edit names: Buckets) -> Bool {
  proved require are_files(slots, files) and slots.size <= names.size()
  proved require are_listed_before(slots, names, 0)
  claim names.size() == (old names).size() and are_listed_before(slots, names, names.size())
  claim result or differ_before(slots, names.size())

  var may_clash = false
  for i, file in files {
    invariant names.size() == (old names).size()
      and are_listed_before(slots, names, after(files, i))
    invariant may_clash or differ_before(slots, after(files, i))

    proof comes_next(slots, files, i)
    proof visits_its_names(slots, file)
    each_name(slots, file, (position, hash, _) => {
      if not may_clash and might_have(names, slots, hash) { may_clash = true }
      names.add(position, hash)
    })
  }

  may_clash
}

// No bucket is this long by chance. Giving up on one keeps a hostile disk from being slow to read.
const longest_search = 32

// Whether a name with this hash may have been added.
inline fn might_have(names: Buckets, slots: [Slot], hash: u64) -> Bool {
  proved require are_some_listed(slots, names)
  claim result or every at in 0..names.size() { names.hash_at(at) != hash }

  for i, position in names.walk(hash) {
    invariant every at in _rest.remaining() { names.hash_at(at) is not none }
    invariant every at in 0..names.size() {
      if names.hash_at(at) == hash { _rest.remaining().has(at) }
    }

    decreases _rest.remaining().size

    if i == longest_search or hash_at(slots, position) == hash { return true }
  }

  false
}

fn hash_at(slots: [Slot], position: Position) -> u64 {
  proved require name_at(slots, position) is not none
  claim result == hash_for(name_at(slots, position))

  key = key_at(slots, position) else return hash_of_chain(chain_at(slots, position))
  hash_of_key(key)
}

fn key_at(slots: [Slot], position: Position) -> Key? {
  proved require name_at(slots, position) is not none
  claim result == key_in_name(name_at(slots, position))

  if kind_of(slots[position]) == :file { return Key.of(slots[position]) }
  key_in(chain_at(slots, position))
}

// Notes the numbers that are taken, and returns the free runs and the orphans.
fn add_numbers_and_slots(
  slots: [Slot],
  files: [File],
  limit: Size,
  edit numbers: Numbers,
) -> (FreeRuns, List<u16>) {
  require slots.size <= limit <= max_slots
  proved require are_files(slots, files) and every key: Key { not numbers.has(key) }
  claim are_counted_before(slots, numbers, limit)
    and has_orphans_before(slots, result.1, slots.size)
  claim limit <= room_in(result.0.used)
    and every at: Int { is_set(result.0.used, at) == is_in_use(slots, at) }

  var used = free_runs.blank_bits(limit), orphans = List<u16>(), end: Size = 0
  for i, file in files {
    invariant end == after(files, i) and end <= slots.size and limit <= room_in(used)
    invariant are_marked_before(slots, used, end) and has_orphans_before(slots, orphans, end)
    invariant are_counted_before(slots, numbers, end)

    proof comes_next(slots, files, i)
    proof visits_its_names(slots, file)
    if end < file.first { note_gap(slots, end, file.first, edit used, edit orphans) }
    end = Int(file.at) + 1
    free_runs.flip(edit used, file.first, end - file.first)
    each_name(slots, file, (_, _, key) => {
      if key is some(short) { numbers.add(short) }
    })
  }

  note_gap(slots, end, slots.size, edit used, edit orphans)
  (FreeRuns.of(used), orphans)
}

// Notes some slots that belong to no file. An ignored long name takes no room.
fn note_gap(slots: [Slot], start: Size, end: Size, edit used: [u64], edit orphans: List<u16>) {
  require start <= end <= slots.size <= max_slots
  proved require is_gap(slots, start, end) and end <= room_in(used)
  proved require are_marked_before(slots, used, start) and has_orphans_before(slots, orphans, start)
  claim are_marked_before(slots, used, end) and has_orphans_before(slots, orphans, end)

  for at in start..end {
    match kind_of(slots[at]) {
      :reserved => free_runs.flip(edit used, at, 1)
      :long_name => orphans.push(u16(at))
      :free | :file => {}
    }
  }
}
