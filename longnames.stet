// A directory that gives each file a long name, and a short alias that an old reader can use.
//
// The bytes are those of a VFAT directory, and layout.stet describes them. This package doesn't
// touch a disk or the files' contents. It takes a directory's bytes, and gives them back.

pub module

// Any bytes may be on a disk, so every index and sum here and in the modules below is proved safe.
must not panic

import ./aliases { Basis }
import ./cleanup
import ./files {
  alias_capitals_at, alias_spelling_at, deletes_one_file, differ_by_file, has_name, is_same_outside,
  keeps_short_entries, keeps_spelling, long_capitals_at, long_spelling_at, shown_spelling_at,
  spec_first_slot_of, spec_has_file, without_file, without_orphans,
}
import ./index { Index }
import ./jobs { spec_has_changed, spec_likeness_at }
import ./layout { Slot, details_of, end_mark, is_in_use, kind_of, short_name_of }
import ./names { Name, capitals_of, is_allowed }
import ./numbers { Numbers }
import ./pieces { spec_folded }
import ./reading { first_slot_of, has_file }
import ./rules {
  aliases_are_unique, are_slots_in, can_hold, is_alias_taken, is_first_room, is_found, is_hidden,
  is_lowest_unused, is_only_alias_spelled, is_only_long_name_spelled, is_taken, is_taken_by_other,
  is_tidy, keeps_all_but_an_alias, keeps_others, must_yield, shares_its_long_name, slots_for,
}
import ./short_names {
  ShortName, as_short_name, can_be_alias, fits_short_name, is_device, short_name_for,
  short_name_matches, short_name_size, short_text, spelling_of,
}
import ./sweeps

part entries, recovery, steps
part proofs/catching_up, proofs/choosing, proofs/longnames, proofs/recovery

pub const slot_size = layout.slot_size
pub const max_slots = layout.max_slots

pub type SlotCount = Int where 0 <= it <= max_slots
pub type Attributes = layout.Attributes
pub type Details = layout.Details
pub type BadName = names.BadName

// A file. If it has no long name, or that's ignored, then `name` is its short name. Its slots are
// those from `first_slot` on, and the last of them is its short entry.
pub data Entry { name: Text, alias: Text, details: Details, first_slot: Size, slot_count: Size }

// What `tidy` did. `lost_long_names` has those files as they were before.
pub data Tidied { orphan_slots: Size, lost_long_names: List<Entry> }

// What has happened to a file since a copy was saved. A deleted file is as the copy lists it, and a
// new one is as the folder does.
pub type Change = deleted(Entry) | new(Entry) | changed(Versions) | renamed(Versions)

// One job, as the copy lists it and as the folder does.
pub data Versions { before: Entry, after: Entry }

// What `catch_up` did. `lost_inherited_names` has those files as they were before, and the last two
// lists have the jobs as they are now. Each list is in the order of the slots.
pub data CaughtUp {
  lost_inherited_names: List<Entry>,
  tidied: Tidied,
  restored: List<Entry>,
  not_restored: List<NotRestored>,
}

// A job that goes by its alias, and the long name that it has in the copy.
pub data NotRestored { job: Entry, name: Text, reason: Obstacle }

// Why a job can't have its long name back.
pub type Obstacle = taken | no_room

// `slots` stops at the end mark. The rest of the capacity has never been used.
pub type Directory { slots: List<Slot>, pub readonly capacity: SlotCount, index: Index }
  where slots.size <= capacity
  claim @index.slots == @slots and @capacity <= @index.limit
  // An end mark here would hide all that follows it from the next reader.
  claim every slot in @slots { slot[0] != end_mark }
  // Only a cutter or damage can give an alias to two files.
  claim every pub method {
    if aliases_are_unique(old @slots) { aliases_are_unique(@slots) }
  }
  claim every pub method except [grow_to] { @capacity == old @capacity }
  // Changing a file takes no pass. It looks only at slots whose names share a bucket with its own,
  // and at a few nodes of the tree of numbers.
  claim every pub method except [tidy, catch_up, grow_to] {
    Index.of never called
      and layout.is_file never called
      and kind_of.calls.size <= 8 * (old @index).crowd() + 2
      and Numbers.bits_of.calls.size < 10
  }

pub type BadSize = partial_slot | too_many_slots

BadSize is Shown {
  fn text(self) -> Text {
    match self {
      :partial_slot => "a directory's size has to be a multiple of {slot_size} bytes"
      :too_many_slots => "a directory can't have more than {max_slots} slots"
    }
  }
}

// Why a change wasn't made. `no_room` has the number of free slots in a row that it needed.
pub type Refusal = bad_name(BadName) | name_taken | no_room(Size) | missing

Refusal is Shown {
  fn text(self) -> Text {
    match self {
      :bad_name(problem) => "{problem}"
      :name_taken => "another file has that name or alias"
      :missing => "no file has that name or alias"
      :no_room(needed) =>
        "the directory has no run of {needed.with_noun("free slot", "free slots")}"
    }
  }
}

pub fn Directory.new(capacity: SlotCount) -> Directory {
  claim result.slots.is_empty() and result.capacity == capacity

  // The system gives this no memory until it's written, and the slots then never have to move.
  var slots = List<Slot>()
  slots.reserve_exact(capacity)
  Directory { slots, capacity, index: Index.of([], capacity) }
}

// Reads a directory. Damaged slots aren't a failure, since the files around them are still good.
pub fn Directory.from_bytes(bytes: [u8]) -> Directory fails BadSize {
  claim terminates
  claim succeeds == (bytes.size % slot_size == 0 and bytes.size <= max_slots * slot_size)
  claim if succeeds {
    result.capacity * slot_size == bytes.size and are_slots_in(result.slots, bytes)
  }

  if bytes.size % slot_size != 0 { fail :partial_slot }
  capacity = SlotCount.of(bytes.size / slot_size) else fail :too_many_slots

  // A directory that's over half full gets its whole capacity, so its slots never have to move.
  count = sweeps.count_before_end(bytes)
  var slots = sweeps.filled_by(if count > capacity / 2 { capacity } else { count }, count, at => {
    var slot: Slot = [0; slot_size]
    slot.copy_from(bytes[at * slot_size..(at + 1) * slot_size])
    slot
  })

  slots.truncate(count)
  index = Index.of(slots, capacity)
  Directory { slots, capacity, index }
}

// Returns how many whole slots are neither deleted nor all zeros, from the first end mark's own
// slot on. `from_bytes` drops those, and writing the directory back erases them, so ask this first,
// of the bytes that were read.
pub fn count_hidden_slots(bytes: [u8]) -> Size {
  claim terminates
  claim result == range_list(0, bytes.size / slot_size).count(at => is_hidden(bytes, at))

  end = sweeps.count_before_end(bytes)
  var count: Size = 0
  for at in end..bytes.size / slot_size {
    invariant count == range_list(0, at).count(earlier => is_hidden(bytes, earlier))

    slot = bytes[at * slot_size..(at + 1) * slot_size]
    if slot[0] != layout.deleted_mark and slot != [0; slot_size] { count += 1 }
  }

  count
}

// Returns the whole capacity. Everything from the end mark on is zeros.
pub fn Directory.to_bytes(self) -> List<u8> {
  claim result.size == @capacity * slot_size and are_slots_in(@slots, result)
  claim every at in @slots.size * slot_size..result.size { result[at] == 0 }

  var bytes = List<u8>()
  bytes.reserve_exact(@capacity * slot_size)
  for at, slot in @slots {
    invariant bytes.size == at * slot_size

    bytes.extend(slot)
  }

  bytes.grow_to(@capacity * slot_size, end_mark)
  bytes
}

// A directory reads back as it was written.
pub proof fn survives_the_disk(directory: Directory) {
  claim Directory.from_bytes(directory.to_bytes()).slots == directory.slots
  claim Directory.from_bytes(directory.to_bytes()).capacity == directory.capacity

  if Directory.from_bytes(directory.to_bytes()) returns reread {
    are_same_slots(reread.slots, directory.slots, directory.to_bytes())
  }
}

// If no slot is hidden, reading a folder and writing it back changes only slots that are deleted.
pub proof fn erases_nothing_uncounted(bytes: [u8], at: Int) {
  require bytes.size % slot_size == 0, bytes.size <= max_slots * slot_size
  require 0 <= at < bytes.size / slot_size
  claim if count_hidden_slots(bytes) == 0 and bytes[at * slot_size] != 0xe5 {
    Directory.from_bytes(bytes).to_bytes()[at * slot_size..(at + 1) * slot_size]
      == bytes[at * slot_size..(at + 1) * slot_size]
  }

  if count_hidden_slots(bytes) == 0 and Directory.from_bytes(bytes) returns directory {
    prove range_list(0, bytes.size / slot_size)[at] == at
    prove not is_hidden(bytes, at)
    is_written_back(directory.slots, bytes, directory.to_bytes(), at)
  }
}

// Returns the files in the order of their slots. A volume label, "." and ".." aren't files.
pub fn Directory.entries(self) -> List<Entry> {
  claim terminates
  claim every entry in result { entry.is_in(@slots) }
  claim every at in 0..@slots.size {
    if spec_has_file(@slots, at) {
      any entry in result { entry.at() == at }
    }
  }

  claim every i in 1..result.size { result[i - 1].at() < result[i].at() }

  positions = sweeps.file_positions(@slots)
  listed = entries_at(@slots, positions)
  proof lists_every_file(@slots, positions, listed)
  listed
}

// Finds a file by its long name or its alias, in any case. If several match, an exact spelling
// comes before any other, then an alias before a long name, and then the first file.
pub fn Directory.find(self, name: Str) -> Entry? {
  claim terminates
  claim layout.is_file never called and kind_of.calls.size <= 2 * @index.crowd() + 1
  claim (result is not none) == (is_allowed(name) and is_taken(@slots, capitals_of(name)))
  claim if result is some(file) {
    file.is_in(@slots) and is_found(@slots, utf16_of_utf8(name), file.at(), -1)
  }

  // A name that's listed for just one file means that file, here and in the calls that change it.
  claim every at in 0..@slots.size {
    if is_only_alias_spelled(@slots, at, utf16_of_utf8(name))
        or is_only_long_name_spelled(@slots, at, utf16_of_utf8(name)) {
      result is some(file) and file.at() == at
    }
  }

  proof can_be_asked_for(@slots, name)
  entry_at(@slots, try @locate(name))
}

// Adds a file, in the first run of free slots that's long enough.
pub fn Directory.add(edit self, name: Str, details: Details = Details {}) -> Entry fails Refusal {
  claim terminates
  claim (fails :bad_name(_)) == (not is_allowed(name))
  claim (fails :name_taken) == (is_allowed(name) and is_taken(old @slots, capitals_of(name)))
  claim succeeds == can_hold(old @slots, @capacity, name) and not fails :missing
  claim if fails :no_room(needed) { needed == slots_for(name) }
  claim if fails { identical(self, old self) }
  claim if succeeds {
    result.is_added(old @slots, @slots, name) and result.details == details
  }

  // No other file is harmed or has either of the new names, and those find this one.
  claim @slots.size >= old @slots.size
  claim every i in 0..old @slots.size {
    if is_in_use(old @slots, i) { @slots[i] == (old @slots)[i] }
  }

  claim if succeeds {
    every other in (old self).entries() { not other.shares_a_name(result) }
  }

  claim if succeeds { @find(name) == result and @find(result.alias) == result }

  parsed = Name.parse(name) catch problem { fail :bad_name(problem) }
  if @index.find(@slots, name, parsed) is not none { fail :name_taken }
  slot_count = layout.chain_size_for(parsed) + 1
  start = @index.first_fit(slot_count)

  // If the first run goes past the capacity, so does every later one.
  proof fits_if_any_does(@slots, @capacity, name, start)
  if start + slot_count > @capacity { fail :no_room(slot_count) }

  var entry: Slot = [0; slot_size]
  layout.set_details(edit entry, details)
  added = @store(name, parsed, entry, start, start + slot_count - 1)
  proof shares_no_name(old @slots, old @slots, -1, added)
  added
}

// Gives a file a new name, and the alias and the slots that it would get if it were removed and
// then added. The rest of its short entry is kept.
pub fn Directory.rename(edit self, name: Str, new_name: Str) -> Entry fails Refusal {
  claim terminates
  claim (fails :missing) == ((old self).find(name) is none)
  claim if fails :no_room(needed) { needed == slots_for(new_name) }
  claim if fails { identical(self, old self) }
  claim if (old self).find(name) is some(file) {
    rest = without_file(old @slots, file.at())
    is_rival = is_taken_by_other(old @slots, capitals_of(new_name), file.at())
    (fails :bad_name(_)) == (not is_allowed(new_name))
      and (fails :name_taken) == (is_allowed(new_name) and is_rival)
      and succeeds == can_hold(rest, @capacity, new_name)
      and if succeeds {
        result.is_added(rest, @slots, new_name)
          and result.details == file.details
          and @slots[result.at()][13..] == (old @slots)[file.at()][13..]
      }
  }

  // No other file is harmed or has either of the new names, and those find this one.
  claim if (old self).find(name) is some(file) { keeps_others(old @slots, @slots, file.at()) }
  claim if succeeds and (old self).find(name) is some(file) {
    every other in (old self).entries() {
      other.at() == file.at() or not other.shares_a_name(result)
    }
  }

  claim if succeeds { @find(new_name) == result and @find(result.alias) == result }

  at = @locate(name) else fail :missing
  spec rest = without_file(@slots, at)
  prove @find(name) is some(file) and file.at() == at
  proof frees_its_names(@slots, at, capitals_of(new_name))
  first = first_slot_of(@slots, at)
  parsed = Name.parse(new_name) catch problem { fail :bad_name(problem) }
  if @index.find(@slots, new_name, parsed, except: at) is not none { fail :name_taken }
  slot_count = layout.chain_size_for(parsed) + 1
  start = @index.first_fit_without(slot_count, first, at)
  proof fits_if_any_does(rest, @capacity, new_name, start)
  if start + slot_count > @capacity { fail :no_room(slot_count) }

  entry = @slots[at]
  proof keeps_the_rest(@slots, at)
  @delete(first, at)
  renamed = @store(new_name, parsed, entry, start, start + slot_count - 1)
  proof keeps_the_others(old @slots, @slots, at, renamed.first_slot, renamed.at())
  proof shares_no_name(old @slots, rest, at, renamed)
  renamed
}

// Gives a file the alias that the caller has chosen, in capitals, and returns it as it's then
// listed. It keeps its long name, its details and its slots. If it has that alias already, in any
// case, nothing changes.
pub fn Directory.set_alias(edit self, name: Str, alias: Str) -> Entry fails Refusal {
  spec wanted = capitals_of(alias)
  spec is_good = is_allowed(alias) and can_be_alias(wanted)

  claim terminates
  claim (fails :missing) == ((old self).find(name) is none) and not fails :no_room(_)
  claim if fails { identical(self, old self) }
  claim if (old self).find(name) is some(file) {
    (fails :bad_name(_)) == (not is_good)
      and (fails :name_taken) == (is_good and is_alias_taken(old @slots, wanted, file.at()))
  }

  claim if succeeds and (old self).find(name) is some(file) {
    if capitals_of(file.alias) == wanted {
      identical(self, old self) and result == file
    } else {
      utf16_of_utf8(result.alias) == wanted
        and not is_taken_by_other(@slots, wanted, file.at())
        and result.name
          == if shown_spelling_at(old @slots, file.at()) is none { result.alias } else { file.name }
    }
  }

  // No file gains or loses a long name or a slot, no other is harmed, and the alias finds this one.
  claim if succeeds and (old self).find(name) is some(file) {
    result.is_in(@slots)
      and result.at() == file.at()
      and result.details == file.details
      and @slots[file.at()][13..] == (old @slots)[file.at()][13..]
      and keeps_all_but_an_alias(old @slots, @slots, file.at())
  }

  claim if succeeds {
    @find(result.alias) is some(found) and found.at() == result.at()
  }

  // So does the spelling that was given, unless that's exactly another file's long name.
  claim if succeeds {
    @find(alias) is some(found)
      and (found.at() == result.at()
        or long_spelling_at(@slots, found.at()) == utf16_of_utf8(alias))
  }

  at = @locate(name) else fail :missing
  prove @find(name) is some(file) and file.at() == at
  spec listed = @find(name) else never
  parsed = Name.parse(alias) catch problem { fail :bad_name(problem) }
  short = short_name_for(parsed)
    else fail :bad_name(if as_short_name(alias.to_utf16()) is none { :not_short } else { :device })

  // Another file's long name is in the way too, unless the two clash already.
  is_new = not short_name_matches(short_name_of(@slots[at]), parsed)
  has_rival = if is_new {
    @index.find(@slots, alias, parsed, except: at) is not none
  } else {
    @index.shares_alias(@slots, at)
  }

  prove is_new == (alias_capitals_at(@slots, at) != wanted) by {
    unfold alias_capitals_at(@slots, at)
  }

  prove has_rival == is_alias_taken(@slots, wanted, at)
  if has_rival { fail :name_taken }

  first = first_slot_of(@slots, at)
  if is_new { @replace_alias(first, at, short) }
  chosen = entry_from(@slots, first, at)
  proof if is_new { is_listed_anew(old @slots, @slots, listed, chosen, short) }

  proof finds_by_alias(old @slots, self, alias, chosen, short)
  chosen
}

// Removes a file, and returns it so that the caller can free its clusters.
pub fn Directory.remove(edit self, name: Str) -> Entry fails Refusal {
  claim terminates
  claim if (old self).find(name) is some(file) {
    succeeds and result == file
  } else {
    fails :missing
  }

  claim if fails { identical(self, old self) }
  claim if succeeds {
    @slots == without_file(old @slots, result.at())
      and keeps_others(old @slots, @slots, result.at())
  }

  at = @locate(name) else fail :missing
  entry = entry_at(@slots, at)
  proof keeps_the_rest(@slots, at)
  @delete(entry.first_slot, at)
  entry
}

// Replaces a file's details, as when it has grown.
pub fn Directory.set_details(edit self, name: Str, details: Details) fails Refusal {
  claim terminates
  claim if fails { identical(self, old self) }
  claim @slots.size == old @slots.size and is_same_outside(old @slots, @slots, 0, 0)
  claim if (old self).find(name) is some(file) {
    succeeds
      and layout.has_details(@slots[file.at()], details)
      and @slots[file.at()][..short_name_size] == (old @slots)[file.at()][..short_name_size]
      and @slots[file.at()][12..20] == (old @slots)[file.at()][12..20]
      and every i in 0..@slots.size { i == file.at() or @slots[i] == (old @slots)[i] }
  } else {
    fails :missing
  }

  at = @locate(name) else fail :missing
  layout.set_details(edit @slots[at], details)
  proof files.changes_no_file(old @slots, @slots)
  @index.follow(proof_only(@slots))
}

// Cleans up after the cutter, and should be called whenever it has had the disk. This frees the
// slots of long names that are being ignored, before a new short entry can happen to fit their
// checksum. And if the cutter has given one file the long name of another, that other file goes by
// its alias from now on. No short entry is changed.
pub fn Directory.tidy(edit self) -> Tidied {
  claim terminates
  claim @slots.size == old @slots.size
  claim every i, slot in old @slots { kind_of(slot) == :long_name or @slots[i] == slot }

  // It frees the orphans, and then the long names that it returns, which are those that have to go.
  spec swept = without_orphans(old @slots)
  claim every i in 0..@slots.size {
    @slots[i]
      == if is_in_a_chain_of(result.lost_long_names, i) {
        files.deleted(swept[i])
      } else {
        swept[i]
      }
  }

  claim every entry in result.lost_long_names {
    entry.is_in(swept) and must_yield(swept, entry.at())
  }

  claim every at in 0..@slots.size {
    if must_yield(swept, at) {
      any entry in result.lost_long_names { entry.at() == at }
    }
  }

  orphan_slots = cleanup.free_orphans(edit @slots, edit @index)
  proof only_loses_names(old @slots, @slots)
  proof index.has_no_clash(@index)
  if not @index.may_clash { return Tidied { orphan_slots, lost_long_names: [] } }

  lost_long_names = cleanup.files_with_clashing_names(@slots).map(at => entry_at(@slots, at))
  @drop_long_names(lost_long_names)

  // The prover doesn't reliably find for itself that the aliases stay unique.
  proof only_loses_names(old @slots, @slots)
  Tidied { orphan_slots, lost_long_names }
}

// Returns what has happened to the files since `saved` was written, in the order of their short
// entries. In one slot, a deleted file comes before a new one. A job that has kept its short name
// is changed if its details differ, or if it shows a long name that the copy doesn't show for it.
pub fn Directory.changes_since(self, saved: Directory) -> List<Change> {
  claim terminates
  claim every change in result { change.is_between(saved.slots, @slots) }
  claim every i in 1..result.size { result[i - 1].place() < result[i].place() }
  claim every at in 0..max(saved.slots.size, @slots.size) {
    is_reported(saved.slots, @slots, result, at)
  }

  // If another long name has come back in a job's place, the report has that job as it was saved.
  claim every at in 0..saved.slots.size {
    if spec_has_file(saved.slots, at)
        and shown_spelling_at(@slots, at) is some(name)
        and shown_spelling_at(saved.slots, at) != name {
      any change in result { change.place() == 2 * at }
    }
  }

  var changes = List<Change>()
  for at in 0..max(saved.slots.size, @slots.size) {
    invariant every change in changes {
      change.is_between(saved.slots, @slots) and change.place() < 2 * at
    }

    invariant every earlier in 0..at { is_reported(saved.slots, @slots, changes, earlier) }

    match jobs.likeness_at(saved.slots, @slots, at) {
      :same_short_name => if jobs.has_changed(saved.slots, @slots, at) {
        changes.push(:changed(versions_at(saved.slots, @slots, at)))
      }
      :renamed => changes.push(:renamed(versions_at(saved.slots, @slots, at)))
      :unrelated => {
        if has_file(saved.slots, at) { changes.push(:deleted(entry_at(saved.slots, at))) }
        if has_file(@slots, at) { changes.push(:new(entry_at(@slots, at))) }
      }
    }
  }

  changes
}

// Takes the place of `tidy` for a caller who has kept a copy of the folder as it was written. It
// takes away each long name that a new file has inherited from the one that was in its slot, and
// tidies. Then each job that has lost its long name gets that back in the same slots, unless it's
// another file's name by then or those slots aren't free. No short entry is changed.
pub fn Directory.catch_up(edit self, saved: Directory) -> CaughtUp {
  claim terminates
  claim keeps_short_entries(old @slots, @slots)

  // A file's long name only changes if the report says so.
  claim every at in 0..@slots.size {
    if spec_has_file(@slots, at) and not has_entry_at(result.restored, at) {
      if has_entry_at(result.lost_inherited_names, at)
          or has_entry_at(result.tidied.lost_long_names, at) {
        layout.spec_chain_size(@slots, at) == 0
      } else {
        keeps_spelling(old @slots, @slots, at)
      }
    }
  }

  // A long name that was tied to its file on purpose is kept, unless another file has it too.
  claim every at in 0..@slots.size {
    if is_tied_anew(saved.slots, old @slots, at) and not shares_its_long_name(old @slots, at) {
      keeps_spelling(old @slots, @slots, at)
    }
  }

  claim are_the_heirs(saved.slots, old @slots, result.lost_inherited_names)
  claim every entry in result.tidied.lost_long_names {
    shares_its_long_name(old @slots, entry.at())
  }

  claim every job in result.restored {
    shown_spelling_at(old @slots, job.at()) is none
      or has_entry_at(result.tidied.lost_long_names, job.at())
  }

  claim are_restored(saved.slots, @slots, result.restored)
  claim every job in result.restored { @find(job.name) is some(found) and found.at() == job.at() }
  claim are_not_restored(saved.slots, @slots, result.not_restored)

  // These two say that catching up again changes nothing.
  claim is_caught_up(saved.slots, @slots)
  claim if is_caught_up(saved.slots, old @slots) { @slots == old @slots }

  lost_inherited_names = @drop_inherited_names(saved.slots)
  spec untidy = @slots
  tidied = @tidy()
  proof ends_tidy(untidy, @slots, tidied.lost_long_names)
  proof had_clashed(old @slots, untidy, lost_inherited_names, tidied.lost_long_names)
  spec tidy = @slots
  (restored, not_restored) = @restore_names(saved.slots)
  report = CaughtUp { lost_inherited_names, tidied, restored, not_restored }
  proof catches_up(saved.slots, old @slots, untidy, tidy, @slots, report)
  prove every job in report.restored {
    @find(job.name) is some(found) and found.at() == job.at()
  } by {
    finds_its_job(saved.slots, self, job)
  }

  report
}

// Raises the capacity to at least this, as when the caller has given the folder another cluster.
pub fn Directory.grow_to(edit self, capacity: SlotCount) {
  claim terminates
  claim @slots == old @slots and @capacity == max(old @capacity, capacity)

  @capacity = max(@capacity, capacity)
  if @capacity > @index.limit { @index = Index.of(@slots, @capacity) }
}
