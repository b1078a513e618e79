// What one pass over a directory finds out. It's kept up to date as files come and go, so that no
// later call needs a pass of its own. index_pass.stet makes it, and index_search.stet finds names.

import ./aliases { Basis, max_number }
import ./buckets { Buckets }
import ./files {
  alias_capitals_at, alias_spelling_at, deletes_one_file, differ_by_file, frees_the_orphans,
  has_name, is_orphan, is_same_outside, long_capitals_at, says_why_in_use, spec_first_slot_of,
  spec_has_file, uses_its_slots, without_file, without_orphans,
}
import ./free_runs { FreeRuns, RunSize, is_set, room_in }
import ./hashes { hash_of_chain, hash_of_key, hash_of_name, long_hash, spec_hash_of_key }
import ./layout {
  Position, Slot, chain_matches, is_in_use, kind_of, max_slots, piece_in, spec_kind_of,
  spec_units_in,
}
import ./names { Name, capitals_of, is_allowed }
import ./numbers { Numbers, alias_key, has_number, is_name }
import ./pieces { spec_folded }
import ./reading { chain_of, first_slot_of }
import ./rules { is_first_room, is_found, is_lowest_unused, is_taken, spec_precedence }
import ./short_names {
  Key, ShortName, is_plain, key_for, key_of, max_spelling_size, same_key_same_name, short_name_size,
  short_text, spelling_of,
}

part index_pass, index_search, proofs/index

// `names` has each short name at the position of its entry, and each long name at the position
// before that. A long name that's the same as its own alias is left out.
//
// `orphans` has the slots of the long names that were being ignored when the pass was made. No
// change of ours leaves another orphan, but a new file may since have been written over some.
//
// If `may_clash` is false, no two files share a name. Only a cutter or damage can make them.
//
// `slots` is only for proofs. It has the slots that all this describes, as the claims say.
pub type Index {
  names: Buckets,
  numbers: Numbers,
  runs: FreeRuns,
  orphans: List<u16>,
  pub readonly limit: Size,
  pub readonly may_clash: Bool = false,
  pub readonly slots: ProofOnly<List<Slot>>,
}
  claim @slots.size <= @limit <= room_in(@runs.used) and @limit <= max_slots
  claim @names.size() == @limit and are_listed_before(@slots, @names, @limit)
  claim are_counted_before(@slots, @numbers, @limit)
  claim every at: Int { is_set(@runs.used, at) == is_in_use(@slots, at) }
  claim has_orphans_before(@slots, @orphans, @slots.size)
  claim @may_clash or differ_before(@slots, @limit)

// How many names the fullest bucket has. That's a handful, unless they were chosen to collide.
pub spec fn Index.crowd(self) -> Int {
  claim 0 <= result <= @slots.size by { buckets.is_at_most_a_pass(@names, @slots.size) }

  @names.longest()
}

// Adds the file in the slots from `first` to `at`. No other file may have its alias, or its long
// name unless names may clash already.
pub fn Index.add(edit self, slots: [Slot], first: Position, at: Position) {
  proved require differ_by_file(@slots, slots, first, at) and @slots.size <= slots.size <= @limit
  proved require not is_taken(@slots, alias_capitals_at(slots, at))
  proved require if long_capitals_at(slots, at) is some(name) {
    @may_clash or not is_taken(@slots, name)
  }

  claim @slots == slots and @limit == old @limit

  file = File.of(slots, first, at)
  proof visits_its_names(slots, file)
  proof keeps_other_positions(@slots, slots, first, at)
  @runs.flip(first, at + 1 - first)
  each_name(slots, file, (position, hash, key) => {
    @names.add(position, hash)
    if key is some(short) { @numbers.add(short) }
  })

  proof has_new_names(old self, slots, @numbers, file)
  proof uses_its_slots(slots, at)
  @slots = proof_only(slots)
}

// Removes a file, before its slots are changed.
pub fn Index.remove(edit self, slots: [Slot], first: Position, at: Position) {
  proved require @slots == slots
    and spec_has_file(slots, at)
    and first == spec_first_slot_of(slots, at)
  claim @slots == without_file(slots, at) and @limit == old @limit and @may_clash == old @may_clash
  claim kind_of.calls.size <= 4 * (old self).crowd()

  spec rest = without_file(slots, at)
  file = File.of(slots, first, at)
  proof counts_the_listed(slots, slots, @names, @numbers)
  proof visits_its_names(slots, file)
  proof deletes_one_file(slots, at)
  proof keeps_other_positions(rest, slots, first, at)
  @runs.flip(first, at + 1 - first)
  each_name(slots, file, (position, hash, key) => {
    forget(edit @names, edit @numbers, slots, position, hash, key, @may_clash)
  })

  prove are_listed_before(rest, @names, @limit)
  proof counts_the_listed(slots, rest, @names, @numbers)
  proof uses_its_slots(slots, at)
  @slots = proof_only(rest)
}

// Follows a change to a file's details, or to slots that aren't in use. This is only for proofs,
// since the index has neither.
pub inline fn Index.follow(edit self, slots: ProofOnly<List<Slot>>) {
  proved require slots.size == @slots.size and is_same_outside(@slots, slots, 0, 0)
  proved require every at in 0..slots.size {
    spec_kind_of(slots[at]) == spec_kind_of(@slots[at]) or spec_kind_of(slots[at]) == :free
  }

  claim @slots == slots and @limit == old @limit and @may_clash == old @may_clash

  proof keeps_every_name(self, slots)
  @slots = proof_only(slots)
}

// A number stays taken if a cutter or damage has given another file the same name.
inline fn forget(
  edit names: Buckets,
  edit numbers: Numbers,
  slots: [Slot],
  position: Position,
  hash: u64,
  key: Key?,
  may_clash: Bool,
) {
  proved require are_some_listed(slots, names) and are_listed_counted(slots, names, numbers)
  proved require names.hash_at(position) == hash and key == key_in_name(name_at(slots, position))
  proved require may_clash or every other in 0..names.size() {
    other == position or name_at(slots, other) != name_at(slots, position)
  }

  claim are_some_listed(slots, names) and are_listed_counted(slots, names, numbers)
  claim kind_of.calls.size <= 2 * (old names).longest() and names.longest() <= (old names).longest()
  claim names.size() == (old names).size() and every other in 0..names.size() {
    names.hash_at(other) == if other == position { none } else { (old names).hash_at(other) }
  }

  names.remove(position, hash)
  proof unlists_key(slots, old names, names, position)
  short = key else return
  proof key_is_name(name_at(slots, position))
  if not may_clash or not has_key(names, slots, short) { numbers.remove(short) }
}

// Returns the start of the first free run that's long enough, which may go past the capacity.
//
// Since a run starts directly after a slot that's in use, a new short entry can never come after an
// old chain and be taken for its owner.
pub fn Index.first_fit(self, size: RunSize) -> Size {
  claim is_first_room(@slots, result, size) and result <= @slots.size

  start = @runs.first_fit(size)
  proof first_fit_is_first_room(@slots, @runs.used, start, size)
  start
}

// The same, if the file from `first` to `at` were removed. This leaves the index as it was.
pub fn Index.first_fit_without(edit self, size: RunSize, first: Position, at: Position) -> Size {
  proved require spec_has_file(@slots, at) and first == spec_first_slot_of(@slots, at)
  claim is_first_room(without_file(@slots, at), result, size) and result <= @slots.size
  claim identical(self, old self)

  proof deletes_one_file(@slots, at)
  @runs.flip(first, at + 1 - first)
  start = @runs.first_fit(size)
  proof first_fit_is_first_room(without_file(@slots, at), @runs.used, start, size)
  @runs.flip(first, at + 1 - first)

  // The second flip has undone the first.
  prove @runs.used == old @runs.used

  // The rest of the table follows from its bits.
  proof free_runs.same_bits_same_runs(@runs, old @runs)
  start
}

// Returns the long-name slots that aren't in a file's chain, for the caller to free. Some of those
// that it returns may be free already.
pub fn Index.take_orphans(edit self) -> List<u16> {
  claim every at in result { at < old @slots.size and not is_in_use(old @slots, at) }
  claim every at in 0..old @slots.size {
    if is_orphan(old @slots, at) { result.has(u16(at)) }
  }

  claim @slots == without_orphans(old @slots)
  claim @limit == old @limit and @may_clash == old @may_clash

  proof frees_the_orphans(@slots)
  proof keeps_every_name(self, without_orphans(@slots))
  @slots = proof_only(without_orphans(@slots))
  @orphans.take().into_filtered(at => not @runs.is_used(at))
}

// Returns the alias with the lowest number that's neither a long nor a short name of any file.
pub fn Index.unused_alias(self, basis: Basis) -> ShortName {
  claim is_lowest_unused(@slots, basis, result) and is_plain(result)
  claim not is_taken(@slots, spec_folded(spelling_of(result)))

  proof has_unused_number(self, basis)
  key = @numbers.lowest_unused(basis)
  short = key.short_name()
  prove every number in 1..=max_number {
    if @numbers.is_lowest_unused(basis, number) and key == alias_key(basis, number) {
      is_lowest_unused(@slots, basis, short)
        and is_plain(short)
        and not is_taken(@slots, spec_folded(spelling_of(short)))
    }
  } by {
    is_lowest_in_slots(self, basis, number, short)
  }

  short
}

// What the index needs to know of a file. `chain_hash` is 0 if it has no chain.
type File { alias_base: u64, chain_hash: u64, alias_extension: u32, first: u16, at: u16 }

inline fn File.of(slots: [Slot], first: Position, at: Position) -> File {
  require first <= at < slots.size
  claim result.first == first and result.at == at
  claim if spec_has_file(slots, at) and first == spec_first_slot_of(slots, at) {
    is_file_in(slots, result)
  }

  alias = Key.of(slots[at])
  File {
    alias_base: alias.base,
    chain_hash: if first == at { 0 } else { hash_of_chain(slots[first..at]) },
    alias_extension: alias.extension,
    first: u16(first),
    at: u16(at),
  }
}

// Visits each name that the index has for a file, with its position, its hash and any key.
inline fn each_name(slots: [Slot], file: File, visit: fn(Position, u64, Key?)) {
  require file.first <= file.at < slots.size

  alias = Key { base: file.alias_base, extension: file.alias_extension }
  visit(file.at, hash_of_key(alias), alias)
  if file.first == file.at { return }

  match key_in(slots[file.first..file.at]) {
    none => visit(file.at - 1, file.chain_hash, none)
    some(key) => if key != alias { visit(file.at - 1, hash_of_key(key), key) }
  }
}

// A long name that could be a short one is hashed by its key, so that one search finds both kinds.
inline fn key_in(chain: [Slot]) -> Key? {
  require chain.size > 0
  claim result == key_for(spec_folded(spec_units_in(chain)))

  [slot] = chain else return none
  piece = piece_in(slot)
  size = pieces.size_of(piece)
  prove pieces.units_of(piece)[..size] == spec_units_in(chain)
  if size > max_spelling_size { none } else { Key.of_name(pieces.units_of(piece)[..size]) }
}
