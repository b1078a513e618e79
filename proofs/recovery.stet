// Why giving one job its name back harms no other, and takes away no obstacle.

part of longnames

// Whether the only change is that some free slots now hold long names.
spec fn only_fills(before: [Slot], after: [Slot]) -> Bool {
  after.size == before.size and every i, slot in before {
    after[i] == slot or (spec_kind_of(slot) == :free and spec_kind_of(after[i]) == :long_name)
  }
}

// Whether just these jobs have got their names back, and no rule has been broken.
spec fn has_given_back(saved: [Slot], before: [Slot], after: [Slot], restored: [Int]) -> Bool {
  opaque

  only_fills(before, after)
    and (every at in restored {
      spec_lacks_its_name(saved, before, at) and has_its_name_back(saved, after, at)
    })
    and (every at in 0..before.size {
      if spec_has_file(before, at) { restored.has(at) or keeps_spelling(before, after, at) }
    })
    and (if is_tidy(before) { is_tidy(after) })
    and if aliases_are_unique(before) { aliases_are_unique(after) }
}

// Whether these are the jobs before `end` that still lack their names, each with a true reason.
spec fn are_blocked_before(saved: [Slot], slots: [Slot], blocked: [Blocked], end: Int) -> Bool {
  (every job in blocked {
    job.at < end
      and spec_lacks_its_name(saved, slots, job.at)
      and is_in_the_way(saved, slots, job.at, job.reason)
  })
    and every at in 0..end {
      if spec_lacks_its_name(saved, slots, at) {
        any job in blocked { job.at == at }
      }
    }
}

proof fn jobs_are_kept(saved: [Slot], before: [Slot], after: [Slot]) {
  require keeps_short_entries(before, after)
  claim every at: Int { spec_has_file(after, at) == spec_has_file(before, at) }
  claim every at: Int {
    spec_likeness_at(saved, after, at) == spec_likeness_at(saved, before, at)
  }
}

// Whether the job at `at` has got its name back, and nothing else has changed.
spec fn has_tied_one(saved: [Slot], before: [Slot], after: [Slot], at: Int) -> Bool {
  only_fills(before, after)
    and can_have_its_name_back(saved, before, at)
    and shown_spelling_at(after, at) == shown_spelling_at(saved, at)
    and spec_first_slot_of(after, at) == spec_first_slot_of(saved, at)
    and (every i in 0..before.size {
      spec_first_slot_of(after, at) <= i < at or after[i] == before[i]
    })
    and (every other in 0..before.size {
      if other != at and spec_has_file(before, other) { keeps_spelling(before, after, other) }
    })
    and every name: List<u16> {
      every other in 0..before.size {
        has_name(after, other, name)
          == (has_name(before, other, name)
            or (other == at and long_capitals_at(saved, at) == name))
      }
    }
}

proof fn ties_one_name(saved: [Slot], before: [Slot], after: [Slot], at: Int) {
  spec first = spec_first_slot_of(saved, at)

  require can_have_its_name_back(saved, before, at), after.size == before.size
  require every i in 0..before.size {
    if first <= i < at {
      layout.is_tied_copy(after[i], saved[i], short_names.spec_checksum(before[at][..11]))
    } else {
      after[i] == before[i]
    }
  }

  claim has_tied_one(saved, before, after, at)

  start = spec_first_slot_of(saved, at)
  prove layout.is_chain(saved, at, at - start)
  prove every i in start..at {
    spec_kind_of(before[i]) == :free and spec_kind_of(after[i]) == :long_name
  }

  prove layout.is_chain(after, at, at - start)
  files.has_one_chain(after, at, at - start)
  layout.copy_reads_back(
    after[start..at],
    saved[start..at],
    short_names.spec_checksum(before[at][..11]),
  )
  prove shown_spelling_at(after, at) == shown_spelling_at(saved, at)
  prove layout.spec_chain_size(before, at) == 0
  prove alias_capitals_at(after, at) == alias_capitals_at(before, at)
  prove every other in 0..before.size {
    if other != at and spec_has_file(before, other) { keeps_spelling(before, after, other) }
  } by {
    files.spelling_is_kept(before, after, other)
  }
}

proof fn stays_tidy(saved: [Slot], before: [Slot], after: [Slot], at: Int) {
  require has_tied_one(saved, before, after, at), is_tidy(before)
  claim is_tidy(after)

  prove every i in 0..after.size { not files.is_orphan(after, i) } by {
    files.says_why_in_use(before, i)
    files.says_why_in_use(after, i)
  }

  prove every other in 0..after.size { not must_yield(after, other) } by {
    unfold must_yield(after, other)
    unfold must_yield(before, other)
  }
}

proof fn gives_one_more(
  saved: [Slot],
  start: [Slot],
  before: [Slot],
  after: [Slot],
  restored: [Int],
  at: Int,
) {
  require has_given_back(saved, start, before, restored), has_tied_one(saved, before, after, at)
  claim has_given_back(saved, start, after, restored + [at])

  unfold has_given_back(saved, start, before, restored)
  jobs_are_kept(saved, start, before)
  jobs_are_kept(saved, before, after)
  prove not restored.has(at)
  prove spec_lacks_its_name(saved, start, at) and has_its_name_back(saved, after, at)
  prove every other in restored { has_its_name_back(saved, after, other) }
  if is_tidy(before) { stays_tidy(saved, before, after, at) }
  prove if aliases_are_unique(before) { aliases_are_unique(after) }
}

proof fn stay_blocked(saved: [Slot], before: [Slot], after: [Slot], blocked: [Blocked], at: Int) {
  require are_blocked_before(saved, before, blocked, at), has_tied_one(saved, before, after, at)
  claim are_blocked_before(saved, after, blocked, at + 1)

  jobs_are_kept(saved, before, after)
}
