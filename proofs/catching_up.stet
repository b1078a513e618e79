// Why the three steps of catching up keep its rules, and leave nothing for a second call to do.

part of longnames

// Whether just these files have lost their chains.
spec fn has_lost_names(before: [Slot], after: [Slot], lost: [Entry]) -> Bool {
  opaque

  deletes_only_long_names(before, after) and every at in 0..before.size {
    if spec_has_file(before, at) {
      if has_entry_at(lost, at) {
        layout.spec_chain_size(after, at) == 0
      } else {
        keeps_spelling(before, after, at)
      }
    }
  }
}

spec fn frees_the_chains(before: [Slot], after: [Slot], lost: [Entry]) -> Bool {
  after.size == before.size
    and (every entry in lost { entry.is_in(before) })
    and every i, slot in before {
      after[i] == if is_in_a_chain_of(lost, i) { files.deleted(slot) } else { slot }
    }
}

proof fn loses_just_those(before: [Slot], after: [Slot], lost: [Entry]) {
  require frees_the_chains(before, after, lost)
  claim has_lost_names(before, after, lost)

  prove deletes_only_long_names(before, after)
  prove every at in 0..before.size {
    if spec_has_file(before, at) {
      if has_entry_at(lost, at) {
        layout.spec_chain_size(after, at) == 0
      } else {
        keeps_spelling(before, after, at)
      }
    }
  } by {
    if layout.spec_chain_size(after, at) > 0 {
      files.has_one_chain(before, at, layout.spec_chain_size(after, at))
    }

    if not has_entry_at(lost, at) {
      prove every i in spec_first_slot_of(before, at)..at { not is_in_a_chain_of(lost, i) }
      files.spelling_is_kept(before, after, at)
    }
  }
}

proof fn sweeps_up(slots: [Slot]) {
  claim deletes_only_long_names(slots, without_orphans(slots))
  claim every at in 0..slots.size {
    if spec_has_file(slots, at) { keeps_spelling(slots, without_orphans(slots), at) }
  } by {
    files.spelling_is_kept(slots, without_orphans(slots), at)
  }
}

proof fn ends_tidy(before: [Slot], after: [Slot], lost: [Entry]) {
  require frees_the_chains(without_orphans(before), after, lost)
  require every at in 0..before.size {
    has_entry_at(lost, at) == must_yield(without_orphans(before), at)
  }

  claim has_lost_names(before, after, lost) and is_tidy(after)
  claim if is_tidy(before) { after == before }

  swept = without_orphans(before)
  sweeps_up(before)
  files.frees_the_orphans(before)
  loses_just_those(swept, after, lost)
  unfold has_lost_names(swept, after, lost)
  prove every i in 0..after.size { not files.is_orphan(after, i) } by {
    files.says_why_in_use(swept, i)
    files.says_why_in_use(after, i)
  }

  prove every at in 0..after.size { not must_yield(after, at) } by {
    unfold must_yield(after, at)
    unfold must_yield(swept, at)
  }

  if is_tidy(before) { prove swept == before }
}

proof fn had_clashed(before: [Slot], untidy: [Slot], heirs: [Entry], lost: [Entry]) {
  require has_lost_names(before, untidy, heirs)
  require every entry in lost { must_yield(without_orphans(untidy), entry.at()) }
  claim every entry in lost { shares_its_long_name(before, entry.at()) } by {
    had_to_share(before, without_orphans(untidy), entry.at())
  }
}

proof fn had_to_share(before: [Slot], after: [Slot], at: Int) {
  require deletes_only_long_names(before, after), must_yield(after, at)
  claim shares_its_long_name(before, at)

  only_loses_names(before, after)
  prove shares_its_long_name(after, at)
}

proof fn catches_up(
  saved: [Slot],
  before: [Slot],
  untidy: [Slot],
  tidy: [Slot],
  after: [Slot],
  report: CaughtUp,
) {
  spec heirs = report.lost_inherited_names
  spec lost = report.tidied.lost_long_names

  require are_the_heirs(saved, before, heirs), has_lost_names(before, untidy, heirs)
  require has_lost_names(untidy, tidy, lost), is_tidy(tidy)
  require has_given_back(saved, tidy, after, report.restored.map(job => job.at()))
  require are_not_restored(saved, after, report.not_restored)

  claim keeps_short_entries(before, after) and is_caught_up(saved, after)
  claim if aliases_are_unique(before) { aliases_are_unique(after) }
  claim every job in report.restored {
    shown_spelling_at(before, job.at()) is none or has_entry_at(lost, job.at())
  }

  claim every at in 0..after.size {
    if spec_has_file(after, at) and not has_entry_at(report.restored, at) {
      if has_entry_at(heirs, at) or has_entry_at(lost, at) {
        layout.spec_chain_size(after, at) == 0
      } else {
        keeps_spelling(before, after, at)
      }
    }
  }

  unfold has_lost_names(before, untidy, report.lost_inherited_names)
  unfold has_lost_names(untidy, tidy, report.tidied.lost_long_names)
  unfold has_given_back(saved, tidy, after, report.restored.map(job => job.at()))
  only_loses_names(before, tidy)
  jobs_are_kept(saved, before, tidy)
  jobs_are_kept(saved, before, after)
}

proof fn finds_its_job(saved: [Slot], directory: Directory, job: Entry) {
  require job.is_in(directory.slots), has_its_name_back(saved, directory.slots, job.at())
  claim directory.find(job.name) is some(found) and found.at() == job.at()

  utf16_round_trip(job.name)
  is_listed_by_its_names(directory.slots, job)
}
