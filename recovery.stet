// The first and last of the three steps of `catch_up`, which put long names right with the help of
// a saved copy. The step between them is `tidy`. Each is followed by the words that its claims use.

part of longnames

import ./jobs { compare_long_names, likeness_at }
import ./layout { copy_chain, spec_kind_of, units_in }
import ./owners { Owners }
import ./reading { shown_text }
import ./short_names { checksum }

// Step 1: new files lose the long names that they've inherited.

// Returns the files that lost their names, as they were before.
fn Directory.drop_inherited_names(edit self, saved: [Slot]) -> List<Entry> {
  claim @capacity == old @capacity and are_the_heirs(saved, old @slots, result)
  claim has_lost_names(old @slots, @slots, result)
  claim if is_caught_up(saved, old @slots) { @slots == old @slots }

  heirs = files_with_inherited_names(saved, @slots).map(at => entry_at(@slots, at))
  prove heirs.size == 0 or is_heir(saved, @slots, heirs[0].at())
  if not heirs.is_empty() { @drop_long_names(heirs) }
  proof loses_just_those(old @slots, @slots, heirs)
  heirs
}

// Returns the short entry of each new file whose long name is spelled just like the one that the
// copy shows in its slot, and has the same checksum. With another, it was tied to that file on
// purpose, as when the office chooses an alias.
fn files_with_inherited_names(saved: [Slot], slots: [Slot]) -> List<Size> {
  claim every at in result { spec_has_file(slots, at) }
  claim every at in 0..slots.size { result.has(at) == is_heir(saved, slots, at) }

  var heirs = List<Size>()
  for at in 0..slots.size {
    invariant every other in heirs { other < at and spec_has_file(slots, other) }
    invariant every other in 0..at { heirs.has(other) == is_heir(saved, slots, other) }

    if likeness_at(saved, slots, at) != :unrelated { continue }
    if compare_long_names(saved, slots, at) != :same { continue }
    if checksum(short_name_of(slots[at])) == checksum(short_name_of(saved[at])) { heirs.push(at) }
  }

  heirs
}

// Whether there's a new file here, with just the long name and the checksum that the copy has in
// its slot.
spec fn is_heir(saved: [Slot], slots: [Slot], at: Int) -> Bool {
  spec_likeness_at(saved, slots, at) == :unrelated
    and shown_spelling_at(slots, at) is not none
    and shown_spelling_at(slots, at) == shown_spelling_at(saved, at)
    and short_names.spec_checksum(slots[at][..11]) == short_names.spec_checksum(saved[at][..11])
}

// Whether these are just the new files that have inherited a long name.
spec fn are_the_heirs(saved: [Slot], slots: [Slot], entries: [Entry]) -> Bool {
  (every entry in entries { entry.is_in(slots) and is_heir(saved, slots, entry.at()) })
    and every at in 0..slots.size {
      if is_heir(saved, slots, at) { has_entry_at(entries, at) }
    }
}

// Whether the file here shows a long name that was tied to it after the copy was saved. Byte 13 of
// a long name's slot is its checksum, which the cutter never writes.
spec fn is_tied_anew(saved: [Slot], slots: [Slot], at: Int) -> Bool {
  shown_spelling_at(slots, at) is not none
    and 1 <= at < slots.size
    and (at > saved.size or slots[at - 1][13] != saved[at - 1][13])
}

// Step 3: jobs get back the long names that they've lost.

// Returns the jobs that got their names, and those that didn't.
fn Directory.restore_names(edit self, saved: [Slot]) -> (List<Entry>, List<NotRestored>) {
  claim @capacity == old @capacity
  claim has_given_back(saved, old @slots, @slots, result.0.map(job => job.at()))
  claim are_restored(saved, @slots, result.0) and are_not_restored(saved, @slots, result.1)
  claim if is_caught_up(saved, old @slots) { @slots == old @slots }

  (given, blocked) = give_names_back(saved, edit @slots)
  @index = Index.of(@slots, @capacity)
  restored = given.map(at => entry_at(@slots, at))
  not_restored = blocked.map(job => NotRestored {
    job: entry_at(@slots, job.at),
    name: entry_at(saved, job.at).name,
    reason: job.reason,
  })

  (restored, not_restored)
}

data Blocked { at: Size, reason: Obstacle }

// Gives each job that has lost its long name the chain that it has in the copy, if nothing is in
// the way. Returns the short entries of those that got it, and of those that didn't.
fn give_names_back(saved: [Slot], edit slots: [Slot]) -> (List<Size>, List<Blocked>) {
  claim has_given_back(saved, old slots, slots, result.0)
  claim are_blocked_before(saved, slots, result.1, slots.size)
  claim if is_caught_up(saved, old slots) { slots == old slots }

  var owners = Owners.of(slots), restored = List<Size>(), blocked = List<Blocked>()
  for at in 0..slots.size {
    invariant owners.describe(slots) and slots.size == (old slots).size

    // A name that's given back only fills free slots, so it undoes no earlier answer.
    invariant has_given_back(saved, old slots, slots, restored)
      and are_blocked_before(saved, slots, blocked, at)

    if not lacks_its_name(saved, slots, at) { continue }
    first = first_slot_of(saved, at)
    name = units_in(saved[first..at])
    prove long_capitals_at(saved, at) == pieces.spec_folded(name)
    if owners.has_other(name, at) {
      blocked.push(Blocked { at, reason: :taken })
    } else if slots[first..at].any(slot => kind_of(slot) != :free) {
      blocked.push(Blocked { at, reason: :no_room })
    } else {
      spec before = slots
      short = short_name_of(slots[at])
      copy_chain(edit slots[first..at], saved[first..at], short)
      proof ties_one_name(saved, before, slots, at)
      proof gives_one_more(saved, old slots, before, slots, restored, at)
      proof stay_blocked(saved, before, slots, blocked, at)
      _ = owners.add(name, at)
      restored.push(at)
    }
  }

  (restored, blocked)
}

fn lacks_its_name(saved: [Slot], slots: [Slot], at: Size) -> Bool {
  claim result == spec_lacks_its_name(saved, slots, at)

  likeness_at(saved, slots, at) != :unrelated
    and shown_text(slots, at) is none
    and shown_text(saved, at) is not none
}

spec fn spec_lacks_its_name(saved: [Slot], slots: [Slot], at: Int) -> Bool {
  had_long_name(saved, slots, at) and shown_spelling_at(slots, at) is none
}

// Whether there's a job here that shows a long name in the copy.
spec fn had_long_name(saved: [Slot], slots: [Slot], at: Int) -> Bool {
  spec_likeness_at(saved, slots, at) != :unrelated and shown_spelling_at(saved, at) is not none
}

// Whether such a job has that name, spelled as it was and in the same slots, and no other file has
// it in any case.
spec fn has_its_name_back(saved: [Slot], slots: [Slot], at: Int) -> Bool {
  had_long_name(saved, slots, at)
    and shown_spelling_at(slots, at) == shown_spelling_at(saved, at)
    and spec_first_slot_of(slots, at) == spec_first_slot_of(saved, at)
    and not is_in_the_way(saved, slots, at, :taken)
}

// Whether the job here can't have the name that it has in the copy, for this reason.
spec fn is_in_the_way(saved: [Slot], slots: [Slot], at: Int, obstacle: Obstacle) -> Bool {
  match obstacle {
    :taken => long_capitals_at(saved, at) is some(name) and is_taken_by_other(slots, name, at)
    :no_room => any i in spec_first_slot_of(saved, at)..at {
      0 <= i < slots.size and spec_kind_of(slots[i]) != :free
    }
  }
}

spec fn can_have_its_name_back(saved: [Slot], slots: [Slot], at: Int) -> Bool {
  spec_lacks_its_name(saved, slots, at)
    and not is_in_the_way(saved, slots, at, :taken)
    and not is_in_the_way(saved, slots, at, :no_room)
}

spec fn are_restored(saved: [Slot], slots: [Slot], entries: [Entry]) -> Bool {
  every job in entries {
    job.is_in(slots) and has_its_name_back(saved, slots, job.at())
  }
}

// Whether these are just the jobs that lack their long names, each with that name and a true
// reason.
spec fn are_not_restored(saved: [Slot], slots: [Slot], items: [NotRestored]) -> Bool {
  (every item in items {
    item.job.is_in(slots)
      and spec_lacks_its_name(saved, slots, item.job.at())
      and shown_spelling_at(saved, item.job.at()) == utf16_of_utf8(item.name)
      and is_in_the_way(saved, slots, item.job.at(), item.reason)
  })
    and every at in 0..slots.size {
      if spec_lacks_its_name(saved, slots, at) {
        any item in items { item.job.at() == at }
      }
    }
}

// All three steps.

// Whether none of the three steps of catching up has anything to do.
spec fn is_caught_up(saved: [Slot], slots: [Slot]) -> Bool {
  is_tidy(slots) and every at in 0..slots.size {
    not is_heir(saved, slots, at) and not can_have_its_name_back(saved, slots, at)
  }
}
