// Why a Directory's calls keep the rules.

part of longnames

proof fn writes_its_names(before: [Slot], after: [Slot], name: Name, start: Int, at: Int) {
  spec alias = after[at][..short_name_size]

  require 0 <= start <= before.size,
    at == start or at == start + name.pieces.size,
    after.size == max(before.size, at + 1)
  require is_first_room(before, start, at + 1 - start),
    every i in 0..before.size { start <= i <= at or after[i] == before[i] }
  require short_names.is_plain(alias), layout.has_file_attributes(after[at])
  require every i in start..at {
    layout.is_written(after[i], at - i, i == start, name, short_names.spec_checksum(alias))
  }

  claim differ_by_file(before, after, start, at)
    and alias_capitals_at(after, at) == spec_folded(spelling_of(alias))
  claim long_capitals_at(after, at) == if start == at { none } else { spec_folded(name.units) }
  claim start == at or layout.spec_units_in(after[start..at]) == name.units

  prove start == 0 or not rules.is_free(before, start - 1, at + 1 - start)
  files.stores_one_file(before, after, start, at)
  if start < at {
    layout.chain_reads_back(
      after[start..at],
      name,
      short_names.spec_checksum(after[at][..short_name_size]),
    )
  }
}

proof fn keeps_the_rest(slots: [Slot], at: Int) {
  require spec_has_file(slots, at)
  claim keeps_others(slots, without_file(slots, at), at)
  claim if aliases_are_unique(slots) { aliases_are_unique(without_file(slots, at)) }

  deletes_one_file(slots, at)
}

proof fn fits_if_any_does(slots: [Slot], capacity: Int, name: [u8], start: Int) {
  require is_allowed(name),
    not is_taken(slots, capitals_of(name)),
    is_first_room(slots, start, slots_for(name))
  claim can_hold(slots, capacity, name) == (start + slots_for(name) <= capacity)
}

proof fn frees_its_names(slots: [Slot], at: Int, name: List<u16>) {
  require spec_has_file(slots, at)
  claim is_taken(without_file(slots, at), name) == is_taken_by_other(slots, name, at)

  keeps_other_files(slots, at)
}

proof fn keeps_other_files(slots: [Slot], at: Int) {
  require spec_has_file(slots, at)
  claim are_the_others(slots, without_file(slots, at), at)

  deletes_one_file(slots, at)
}

// Whether `fewer` has all of these files but the one at `at`, and no more.
spec fn are_the_others(slots: [Slot], fewer: [Slot], at: Int) -> Bool {
  not spec_has_file(fewer, at) and every other in 0..max(slots.size, fewer.size) {
    other == at
      or files.keeps_names(slots, fewer, other)
      or not (spec_has_file(slots, other) or spec_has_file(fewer, other))
  }
}

proof fn differs_in_one(fewer: [Slot], more: [Slot], first: Int, at: Int) {
  require differ_by_file(fewer, more, first, at)
  claim are_the_others(more, fewer, at)
}

proof fn keeps_the_others(before: [Slot], after: [Slot], changed: Int, first: Int, at: Int) {
  require spec_has_file(before, changed),
    differ_by_file(without_file(before, changed), after, first, at)
  require after.size >= before.size
  claim keeps_others(before, after, changed)

  deletes_one_file(before, changed)
}

proof fn is_listed_by_its_names(slots: [Slot], entry: Entry) {
  require entry.is_in(slots)
  claim has_name(slots, entry.at(), capitals_of(entry.name))
  claim capitals_of(entry.alias) == alias_capitals_at(slots, entry.at())
}

proof fn shares_no_name(slots: [Slot], rest: [Slot], except: Int, added: Entry) {
  require rest == slots or (spec_has_file(slots, except) and rest == without_file(slots, except))
  require not is_taken(rest, capitals_of(added.name)), not is_taken(rest, capitals_of(added.alias))
  claim every other: Entry {
    if other.is_in(slots) and other.at() != except { not other.shares_a_name(added) }
  } by {
    if rest != slots { keeps_other_files(slots, except) }
  }
}

proof fn reads_back(slots: [Slot], entry: Entry) {
  spec at = entry.at()
  spec short = slots[at][..short_name_size]
  spec units = utf16_of_utf8(entry.name)

  require spec_has_file(slots, at),
    entry.first_slot == spec_first_slot_of(slots, at),
    is_allowed(entry.name)
  require layout.has_details(slots[at], entry.details), not layout.has_case_flags(slots[at])
  require short_names.is_plain(short), utf16_of_utf8(entry.alias) == spelling_of(short)
  require if entry.first_slot == at {
    units == spec_folded(spelling_of(short))
  } else {
    units == layout.spec_units_in(slots[entry.first_slot..at])
  }

  claim entry.is_in(slots)
    and is_allowed(entry.alias)
    and fits_short_name(utf16_of_utf8(entry.alias))

  short_names.plain_is_allowed(slots[entry.at()][..short_name_size], entry.alias)
  utf16_round_trip(entry.name)
}

// No device has a ~ in its name.
proof fn numbered_is_no_device(slots: [Slot], basis: Basis, short: [u8]) {
  require short_names.is_plain(short)
  claim if is_lowest_unused(slots, basis, short) { not is_device(spec_folded(spelling_of(short))) }

  short_names.has_its_base(short)
  prove if is_lowest_unused(slots, basis, short) {
    any at in 0..8 { short[at] == '~' }
  }
}

proof fn stays_unique(before: [Slot], after: [Slot], first: Int, at: Int) {
  require differ_by_file(before, after, first, at),
    not is_taken(before, alias_capitals_at(after, at))
  require if long_capitals_at(after, at) is some(name) { not is_taken(before, name) }
  claim if aliases_are_unique(before) { aliases_are_unique(after) }
}

proof fn is_one_entry(slots: [Slot], a: Entry, b: Entry) {
  require a.is_in(slots), b.is_in(slots), a.at() == b.at(), not layout.has_case_flags(slots[a.at()])
  claim a == b

  utf16_round_trip(a.name)
  utf16_round_trip(b.name)
  utf16_round_trip(a.alias)
  utf16_round_trip(b.alias)
}

// Any alias that's listed can be asked for.
proof fn can_be_asked_for(slots: [Slot], name: Str) {
  claim every at in 0..slots.size {
    if alias_spelling_at(slots, at) == utf16_of_utf8(name) {
      is_allowed(name) and alias_capitals_at(slots, at) == capitals_of(name)
    }
  } by {
    short_names.listed_is_allowed(slots[at][..short_name_size], name)
  }
}

proof fn is_found_again(before: [Slot], directory: Directory, entry: Entry) {
  require entry.is_in(directory.slots),
    differ_by_file(before, directory.slots, entry.first_slot, entry.at())
  require is_allowed(entry.name), not is_taken(before, capitals_of(entry.name))
  require is_allowed(entry.alias), not is_taken(before, capitals_of(entry.alias))
  require not layout.has_case_flags(directory.slots[entry.at()])
  claim directory.find(entry.name) == entry and directory.find(entry.alias) == entry

  is_listed_by_its_names(directory.slots, entry)
  differs_in_one(before, directory.slots, entry.first_slot, entry.at())
  if directory.find(entry.name) is some(found) {
    prove found.at() == entry.at() or has_name(before, found.at(), capitals_of(entry.name))
    is_one_entry(directory.slots, found, entry)
  }

  if directory.find(entry.alias) is some(found) {
    prove found.at() == entry.at() or has_name(before, found.at(), capitals_of(entry.alias))
  }
}

spec fn deletes_only_long_names(before: [Slot], after: [Slot]) -> Bool {
  after.size == before.size and every i, slot in before {
    after[i] == slot or (kind_of(slot) == :long_name and kind_of(after[i]) == :free)
  }
}

proof fn only_loses_names(before: [Slot], after: [Slot]) {
  require deletes_only_long_names(before, after)
  claim if aliases_are_unique(before) { aliases_are_unique(after) }
  claim every at in 0..after.size {
    if spec_has_file(after, at) {
      spec_has_file(before, at)
        and alias_capitals_at(after, at) == alias_capitals_at(before, at)
        and (long_capitals_at(after, at) is none
          or long_capitals_at(after, at) == long_capitals_at(before, at))
    }
  } by {
    if layout.spec_chain_size(after, at) > 0 {
      files.has_one_chain(before, at, layout.spec_chain_size(after, at))
      files.file_is_kept(before, after, at)
    }
  }
}

proof fn are_same_slots(a: [Slot], b: [Slot], bytes: [u8]) {
  require are_slots_in(a, bytes), are_slots_in(b, bytes)
  require every slot in a { slot[0] != end_mark }, every slot in b { slot[0] != end_mark }
  claim a == b

  if a.size < b.size { prove b[a.size][0] == bytes[a.size * slot_size] }
  if b.size < a.size { prove a[b.size][0] == bytes[b.size * slot_size] }
}

proof fn is_written_back(slots: [Slot], bytes: [u8], written: [u8], at: Int) {
  require written.size == bytes.size, are_slots_in(slots, bytes), are_slots_in(slots, written)
  require every i in slots.size * slot_size..written.size { written[i] == 0 }
  require 0 <= at < bytes.size / slot_size, not is_hidden(bytes, at)
  claim bytes[at * slot_size] == 0xe5
    or written[at * slot_size..(at + 1) * slot_size] == bytes[at * slot_size..(at + 1) * slot_size]
}

proof fn lists_every_file(slots: [Slot], positions: [u16], listed: [Entry]) {
  require sweeps.are_files_before(slots, positions, slots.size), listed.size == positions.size
  require every i, entry in listed { entry.at() == positions[i] }
  claim every at in 0..slots.size {
    if spec_has_file(slots, at) {
      any entry in listed { entry.at() == at }
    }
  }

  claim every i in 1..listed.size { listed[i - 1].at() < listed[i].at() }

  sweeps.has_every_file(slots, positions, positions.size)
}
