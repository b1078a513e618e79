// The private steps that a Directory's calls are made of. Each one that changes the slots brings
// the index up to date too.

part of longnames

// Returns the position of a file's short entry.
fn Directory.locate(self, text: Str) -> Size? {
  claim kind_of.calls.size <= 2 * @index.crowd()
  claim if is_allowed(text) {
    is_found(@slots, utf16_of_utf8(text), result, -1)
  } else {
    result is none
  }

  name = Name.parse(text) catch _ { return none }
  try @index.find(@slots, text, name)
}

// Gives a short entry its alias, and writes it after the name's chain. The caller has seen that the
// name isn't taken, and that there's room from `start` on.
fn Directory.store(
  edit self,
  text: Str,
  name: Name,
  take entry: Slot,
  start: Size,
  at: Size,
) -> Entry {
  require layout.has_file_attributes(entry)
  proved require is_allowed(text)
    and name.units == utf16_of_utf8(text)
    and at + 1 - start == slots_for(text)
  proved require not is_taken(@slots, capitals_of(text))
    and is_first_room(@slots, start, at + 1 - start)
  proved require start <= @slots.size and at < @capacity
  claim result.is_added(old @slots, @slots, text) and layout.has_details(entry, result.details)
  claim @slots.size >= old @slots.size and @capacity == old @capacity
  claim result.at() == at and @slots[at][13..] == entry[13..]
  claim kind_of.calls.size == 0 and Numbers.bits_of.calls.size < 10
  claim @find(text) == result and @find(result.alias) == result
  claim if aliases_are_unique(old @slots) { aliases_are_unique(@slots) }

  // If a name is its own alias, that can't clash since the name didn't.
  alias = short_name_for(name) else @index.unused_alias(Basis.of(text))
  proof numbered_is_no_device(@slots, Basis.of(text), alias)
  layout.set_short_name(edit entry, alias)
  @slots.grow_to(at + 1, entry)
  layout.write_chain(edit @slots[start..at], name, alias)
  @slots[at] = entry
  proof writes_its_names(old @slots, @slots, name, start, at)
  @index.add(@slots, start, at)
  added = Entry {
    name: text,
    alias: short_text(alias),
    details: details_of(entry),
    first_slot: start,
    slot_count: at + 1 - start,
  }

  proof reads_back(@slots, added)
  proof stays_unique(old @slots, @slots, start, at)
  proof is_found_again(old @slots, self, added)
  added
}

fn Directory.delete(edit self, first: Size, at: Size) {
  proved require spec_has_file(@slots, at) and first == spec_first_slot_of(@slots, at)
  claim @slots == without_file(old @slots, at) and @capacity == old @capacity
  claim kind_of.calls.size <= 4 * (old @index).crowd()

  @index.remove(@slots, first, at)
  mark_deleted(edit @slots[first..at + 1])
}

// The caller has seen that no other file has this name.
fn Directory.replace_alias(edit self, first: Size, at: Size, short: ShortName) {
  proved require spec_has_file(@slots, at) and first == spec_first_slot_of(@slots, at)
  proved require short[0] is not (0x00 | 0xe5 | '.')
    and not is_taken_by_other(@slots, spec_folded(spelling_of(short)), at)
  claim has_new_alias(old @slots, @slots, at, short) and @capacity == old @capacity
  claim kind_of.calls.size <= 4 * (old @index).crowd() + 1
  claim if aliases_are_unique(old @slots) { aliases_are_unique(@slots) }

  proof index.shares_no_long_name(@index, at)
  @index.remove(@slots, first, at)
  layout.set_short_name(edit @slots[at], short)
  layout.tie_chain(edit @slots[first..at], short)

  // An ignored long name would come back if it had the new checksum, so it's freed.
  spec tied = @slots
  proof keeps_its_chain(old @slots, tied, at, short)
  mark_deleted(edit @slots[first_slot_of(@slots, at)..first])
  proof changes_one_alias(old @slots, tied, @slots, at, short)
  proof leaves_the_rest(old @slots, @slots, at, short)
  @index.follow(proof_only(without_file(@slots, at)))
  @index.add(@slots, first, at)
}

// Frees these files' chains, so that they go by their aliases.
fn Directory.drop_long_names(edit self, entries: [Entry]) {
  proved require every entry in entries { entry.is_in(@slots) }
  claim @capacity == old @capacity and deletes_only_long_names(old @slots, @slots)
  claim every i, slot in old @slots {
    @slots[i] == if is_in_a_chain_of(entries, i) { files.deleted(slot) } else { slot }
  }

  for entry in entries {
    mark_deleted(edit @slots[entry.first_slot..entry.first_slot + entry.slot_count - 1])
  }

  @index = Index.of(@slots, @capacity)
}

fn mark_deleted(edit slots: [Slot]) {
  claim every i in 0..slots.size { slots[i] == files.deleted((old slots)[i]) }

  for edit slot in slots { slot[0] = layout.deleted_mark }
}
