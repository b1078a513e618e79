// Why choosing one file's alias changes no long name, and harms no other file.

part of longnames

// Whether the file here has been given this short name and its chain the new checksum, and nothing
// else has changed.
spec fn is_retied(before: [Slot], tied: [Slot], at: Int, short: [u8]) -> Bool {
  spec_has_file(before, at)
    and short.size == short_name_size
    and short[0] is not (0x00 | 0xe5 | '.')
    and tied.size == before.size
    and is_renamed(before[at], tied[at], short)
    and every i in 0..before.size {
      if spec_first_slot_of(before, at) <= i < at {
        layout.is_tied_copy(tied[i], before[i], short_names.spec_checksum(short))
      } else {
        i == at or tied[i] == before[i]
      }
    }
}

spec fn is_renamed(before: Slot, after: Slot, short: [u8]) -> Bool {
  after[..short_name_size] == short
    and after[11] == before[11]
    and not layout.has_case_flags(after)
    and after[13..] == before[13..]
}

// A file that had no chain may have gained one, but only of slots that weren't in use.
proof fn keeps_its_chain(before: [Slot], tied: [Slot], at: Int, short: [u8]) {
  require is_retied(before, tied, at, short)

  spec first = spec_first_slot_of(before, at)
  claim spec_has_file(tied, at) and 0 <= spec_first_slot_of(tied, at) <= first
  claim first == at or spec_first_slot_of(tied, at) == first
  claim every i in spec_first_slot_of(tied, at)..first { files.is_orphan(before, i) }

  start = spec_first_slot_of(before, at)
  if start < at {
    prove layout.is_chain(tied, at, at - start)
    files.has_one_chain(tied, at, at - start)
  }
}

// Whether the file here has this short name, and any other slot that has changed is in its chain or
// was an orphan.
spec fn has_new_alias(before: [Slot], after: [Slot], at: Int, short: [u8]) -> Bool {
  spec_has_file(before, at)
    and keeps_all_but_an_alias(before, after, at)
    and is_renamed(before[at], after[at], short)
    and alias_capitals_at(after, at) == spec_folded(spelling_of(short))
    and every i in 0..before.size {
      spec_first_slot_of(before, at) <= i <= at
        or after[i] == before[i]
        or (files.is_orphan(before, i) and layout.spec_kind_of(after[i]) == :free)
    }
}

proof fn changes_one_alias(before: [Slot], tied: [Slot], after: [Slot], at: Int, short: [u8]) {
  require is_retied(before, tied, at, short), after.size == tied.size
  require every i in 0..tied.size {
    after[i]
      == if spec_first_slot_of(tied, at) <= i < spec_first_slot_of(before, at) {
        files.deleted(tied[i])
      } else {
        tied[i]
      }
  }

  claim has_new_alias(before, after, at, short)

  keeps_its_chain(before, tied, at, short)
  first = spec_first_slot_of(before, at)
  if first < at {
    layout.copy_reads_back(after[first..at], before[first..at], short_names.spec_checksum(short))
  } else if spec_first_slot_of(tied, at) < at {
    // Freeing the slot before the short entry is what keeps an ignored name from coming back.
    prove layout.spec_kind_of(after[at - 1]) == :free
  }

  prove spec_first_slot_of(after, at) == first
  prove long_capitals_at(after, at) == long_capitals_at(before, at)
  prove shown_spelling_at(after, at) == shown_spelling_at(before, at)
  prove alias_capitals_at(after, at) == spec_folded(spelling_of(short))
  files.uses_its_slots(before, at)
  prove every i in 0..before.size { spec_has_file(after, i) == spec_has_file(before, i) }
  prove every other in 0..before.size {
    if other != at and spec_has_file(before, other) { keeps_spelling(before, after, other) }
  } by {
    files.spelling_is_kept(before, after, other)
  }
}

// What the index needs, to take the file out and put it back.
proof fn leaves_the_rest(before: [Slot], after: [Slot], at: Int, short: [u8]) {
  require has_new_alias(before, after, at, short)
  require not is_taken_by_other(before, spec_folded(spelling_of(short)), at)

  spec rest = without_file(after, at)
  claim differ_by_file(rest, after, spec_first_slot_of(before, at), at)
  claim is_same_outside(without_file(before, at), rest, 0, 0)
  claim every i in 0..rest.size {
    layout.spec_kind_of(rest[i]) == layout.spec_kind_of(without_file(before, at)[i])
      or layout.spec_kind_of(rest[i]) == :free
  }

  claim not is_taken(rest, alias_capitals_at(after, at))
  claim if long_capitals_at(after, at) is some(name) {
    shares_its_long_name(before, at) or not is_taken(rest, name)
  }

  claim if aliases_are_unique(before) { aliases_are_unique(after) }

  deletes_one_file(after, at)
  files.changes_no_file(without_file(before, at), without_file(after, at))
  keeps_other_names(before, after, at)
  frees_its_names(after, at, alias_capitals_at(after, at))
  if long_capitals_at(after, at) is some(name) { frees_its_names(after, at, name) }
}

proof fn keeps_other_names(before: [Slot], after: [Slot], at: Int) {
  require spec_has_file(before, at), keeps_all_but_an_alias(before, after, at)
  claim every other in 0..before.size {
    if other != at and spec_has_file(before, other) { files.keeps_names(before, after, other) }
  }
}

proof fn is_listed_anew(before: [Slot], after: [Slot], file: Entry, chosen: Entry, short: [u8]) {
  spec at = file.at()
  spec alias = spec_folded(spelling_of(short))

  require short_names.is_plain(short), has_new_alias(before, after, at, short)
  require not is_taken_by_other(before, alias, at)
  require file.is_in(before), chosen.is_in(after), chosen.at() == at

  claim utf16_of_utf8(chosen.alias) == alias and not is_taken_by_other(after, alias, at)
  claim chosen.name == if shown_spelling_at(before, at) is none { chosen.alias } else { file.name }

  short_names.plain_is_allowed(short, chosen.alias)
  keeps_other_names(before, after, file.at())
  utf16_round_trip(file.name)
  utf16_round_trip(chosen.name)
}

proof fn finds_by_alias(before: [Slot], directory: Directory, alias: Str, job: Entry, short: [u8]) {
  spec wanted = capitals_of(alias)
  spec at = job.at()

  require is_allowed(alias), spec_has_file(before, at), not is_alias_taken(before, wanted, at)
  require short.size == short_name_size, spec_folded(spelling_of(short)) == wanted
  require job.is_in(directory.slots), alias.size <= Size.max_items()
  require if alias_capitals_at(before, at) == wanted {
    directory.slots == before
  } else {
    has_new_alias(before, directory.slots, at, short)
  }

  claim is_only_alias_spelled(directory.slots, at, utf16_of_utf8(job.alias))
  claim directory.find(alias) is some(found)
    and (found.at() == at or long_spelling_at(directory.slots, found.at()) == utf16_of_utf8(alias))

  if alias_capitals_at(before, job.at()) != capitals_of(alias) {
    keeps_other_names(before, directory.slots, job.at())
  }

  prove has_name(directory.slots, job.at(), capitals_of(alias))
}
