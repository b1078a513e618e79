// Makes the entries that the calls return, and says what claims mean by one and by a report of
// them.

part of longnames

fn entry_at(slots: [Slot], at: Size) -> Entry {
  proved require spec_has_file(slots, at)

  // Without a whole chain that has its checksum, a file is only its short entry.
  claim (any size in 1..=at { layout.is_chain(slots, at, size) })
    or (result.slot_count == 1 and result.name == layout.name_without_chain(slots[at]))

  claim result.is_in(slots) and result.at() == at

  entry_from(slots, first_slot_of(slots, at), at)
}

inline fn entry_from(slots: [Slot], first_slot: Size, at: Size) -> Entry {
  proved require spec_has_file(slots, at) and first_slot == spec_first_slot_of(slots, at)
  claim result.is_in(slots) and result.at() == at
  claim first_slot < at or result.name == layout.name_without_chain(slots[at])

  entry = Entry {
    name: layout.name_in(slots[first_slot..at]) else layout.name_without_chain(slots[at]),
    alias: short_text(slots[at]),
    details: details_of(slots[at]),
    first_slot,
    slot_count: at + 1 - first_slot,
  }

  proof utf16_round_trip(entry.name)
  entry
}

fn entries_at(slots: [Slot], positions: [u16]) -> List<Entry> {
  proved require every at in positions { spec_has_file(slots, at) }
  claim result.size == positions.size
  claim every i, entry in result { entry.at() == positions[i] and entry.is_in(slots) }

  sweeps.filled_by(positions.size, slots.size, i => entry_at(slots, positions[i]))
}

fn versions_at(saved: [Slot], slots: [Slot], at: Size) -> Versions {
  proved require spec_has_file(saved, at) and spec_has_file(slots, at)
  claim result.are_in(saved, slots) and result.before.at() == at

  Versions { before: entry_at(saved, at), after: entry_at(slots, at) }
}

// The rest is for claims.

// The position of its short entry.
spec fn Entry.at(self) -> Int { @first_slot + @slot_count - 1 }

// Whether this is one of the files in these slots, with its names spelled as they're stored.
spec fn Entry.is_in(self, slots: [Slot]) -> Bool {
  opaque

  claim if result {
    spec_has_file(slots, @at()) and @first_slot == spec_first_slot_of(slots, @at())
  }

  if not spec_has_file(slots, @at()) or @first_slot != spec_first_slot_of(slots, @at()) {
    return false
  }

  entry = slots[@at()]
  short = spelling_of(entry[..short_name_size])
  layout.has_details(entry, @details)
    and utf16_of_utf8(@alias) == short
    and if shown_spelling_at(slots, @at()) is some(spelling) {
      utf16_of_utf8(@name) == spelling
    } else {
      capitals_of(@name) == spec_folded(short) and (layout.has_case_flags(entry) or @name == @alias)
    }
}

// Whether this is the one file that was added, in the right place and with the right alias. That's
// one that the cutter can read: 8.3, in capitals, with no character that a short name can't
// hold, and not a device's name.
spec fn Entry.is_added(self, before: [Slot], after: [Slot], name: Str) -> Bool {
  @is_in(after)
    and @name == name
    and differ_by_file(before, after, @first_slot, @at())
    and @slot_count == slots_for(name)
    and is_first_room(before, @first_slot, @slot_count)
    and fits_short_name(utf16_of_utf8(@alias))
    and not is_device(capitals_of(@alias))
    and not is_taken(before, capitals_of(@alias))
    and if can_be_alias(capitals_of(name)) {
      capitals_of(@alias) == capitals_of(name)
    } else {
      is_lowest_unused(before, Basis.of(name), after[@at()][..short_name_size])
    }
}

spec fn Entry.shares_a_name(self, other: Entry) -> Bool {
  (name, alias) = (capitals_of(other.name), capitals_of(other.alias))
  capitals_of(@name) == name
    or capitals_of(@name) == alias
    or capitals_of(@alias) == name
    or capitals_of(@alias) == alias
}

spec fn has_entry_at(entries: [Entry], at: Int) -> Bool {
  any entry in entries { entry.at() == at }
}

spec fn is_in_a_chain_of(entries: [Entry], i: Int) -> Bool {
  any entry in entries { entry.first_slot <= i < entry.at() }
}

spec fn Versions.are_in(self, saved: [Slot], slots: [Slot]) -> Bool {
  @before.is_in(saved) and @after.is_in(slots) and @before.at() == @after.at()
}

// Whether this is what has happened to a file.
spec fn Change.is_between(self, saved: [Slot], slots: [Slot]) -> Bool {
  match self {
    :deleted(file) => file.is_in(saved) and spec_likeness_at(saved, slots, file.at()) == :unrelated
    :new(file) => file.is_in(slots) and spec_likeness_at(saved, slots, file.at()) == :unrelated
    :changed(job) => job.are_in(saved, slots) and spec_has_changed(saved, slots, job.before.at())
    :renamed(job) =>
      job.are_in(saved, slots) and spec_likeness_at(saved, slots, job.before.at()) == :renamed
  }
}

// Each slot has two places in a report. The first is for the copy's file, and the second is for a
// new one.
spec fn Change.place(self) -> Int {
  match self {
    :deleted(file) => 2 * file.at()
    :changed(job) | :renamed(job) => 2 * job.before.at()
    :new(file) => 2 * file.at() + 1
  }
}

// Whether a report has all that has happened in this slot.
spec fn is_reported(saved: [Slot], slots: [Slot], changes: [Change], at: Int) -> Bool {
  likeness = spec_likeness_at(saved, slots, at)
  (if spec_has_file(saved, at)
      and (likeness != :same_short_name or spec_has_changed(saved, slots, at)) {
    any change in changes { change.place() == 2 * at }
  })
    and if spec_has_file(slots, at) and likeness == :unrelated {
      any change in changes { change.place() == 2 * at + 1 }
    }
}
