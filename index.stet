// What one pass over a directory finds out. It's kept up to date as files come and go, so that no
// later call needs a pass of its own.

import parallel
import ./aliases { Basis, max_number }
import ./buckets { Buckets }
import ./files {
  alias_capitals_at, alias_spelling_at, deletes_one_file, differ_by_file, frees_the_orphans,
  has_name, is_orphan, is_same_outside, long_capitals_at, long_spelling_at, says_why_in_use,
  spec_first_slot_of, spec_has_file, uses_its_slots, without_file, without_orphans,
}
import ./free_runs { FreeRuns, RunSize, is_set, room_in }
import ./hashes { hash_of_chain, hash_of_key, hash_of_name, long_hash, spec_hash_of_key }
import ./layout {
  Position, Slot, chain_matches, is_in_use, kind_of, max_slots, piece_in, spec_kind_of,
  spec_units_in,
}
import ./names { Name, is_allowed }
import ./numbers { Numbers, alias_key, has_number, is_name }
import ./parts
import ./pieces { spec_folded }
import ./reading { chain_of, first_slot_of }
import ./rules { is_first_room, is_found, is_lowest_unused, is_taken }
import ./short_names {
  Key, ShortName, is_plain, key_for, key_of, max_spelling_size, same_key_same_name, short_name_size,
  short_text, spelling_of,
}
import ./sweeps { are_files_before }

part proofs/index

// `names` has each short name at the position of its entry, and each long name at the position
// before that. A long name that's the same as its own alias is left out.
//
// `strays` has the slots of the long names that were being ignored when the pass was made. No
// change of ours leaves another, but a new file may have been written over some.
//
// If `may_clash` is false, no two files share a name. Only a cutter or damage can make them.
//
// `slots` is only for proofs. It has the slots that all this describes, as the claims say.
pub type Index {
  names: Buckets,
  numbers: Numbers,
  runs: FreeRuns,
  strays: List<u16>,
  pub readonly limit: Size,
  pub readonly may_clash: Bool = false,
  pub readonly slots: ProofOnly<List<Slot>>,
}
  claim @slots.size <= @limit <= room_in(@runs.used) and @limit <= max_slots
  claim @names.size() == @limit and are_listed_before(@slots, @names, @limit)
  claim are_counted_before(@slots, @numbers, @limit)
  claim every at: Int { is_set(@runs.used, at) == is_in_use(@slots, at) }
  claim are_strays(@slots, @strays, @slots.size)
  claim @may_clash or differ_before(@slots, @limit)

// How many names the fullest bucket has. That's a handful, unless they were chosen to collide.
pub spec fn Index.crowd(self) -> Int {
  claim 0 <= result <= @slots.size by { buckets.is_at_most_a_pass(@names, @slots.size) }

  @names.longest()
}

// Indexes the slots, with room for at least `capacity` of them. That's rounded up, so that a
// directory that grows a little at a time is seldom indexed again.
pub fn Index.of(slots: [Slot], capacity: Size) -> Index {
  require slots.size <= capacity <= max_slots
  claim result.slots == slots and result.limit >= capacity

  limit = min(1 << max(capacity - 1, 0).bit_width(), max_slots)
  positions = sweeps.file_positions(slots)
  files = sweeps.filled_by(positions.size, slots.size, i => file_at(slots, positions[i]))

  prove are_files(slots, files) by { finds_the_files(slots, positions, files) }

  // These are allocated first, since another thread's heap would go on holding the memory.
  var names = Buckets.new(limit), numbers = Numbers.new(files.size)
  ((runs, strays), may_clash) = if parts.is_large(slots.size) {
    parallel.both_complete(
      () => add_numbers_and_slots(slots, files, limit, edit numbers),
      () => add_names(slots, files, edit names),
    )
  } else {
    (add_numbers_and_slots(slots, files, limit, edit numbers), add_names(slots, files, edit names))
  }

  Index { names, numbers, runs, strays, limit, may_clash, slots: proof_only(slots) }
}

// What the index needs to know of a file. `chain_hash` is 0 if it has no chain.
type File { alias_base: u64, chain_hash: u64, alias_extension: u32, first: u16, at: u16 }

fn file_at(slots: [Slot], at: Position) -> File {
  proved require spec_has_file(slots, at)
  claim result.at == at and is_file_in(slots, result)

  File.of(slots, first_slot_of(slots, at), at)
}

inline fn File.of(slots: [Slot], first: Position, at: Position) -> File {
  require first <= at < slots.size
  claim result.first == first and result.at == at
  claim if spec_has_file(slots, at) and first == spec_first_slot_of(slots, at) {
    is_file_in(slots, result)
  }

  alias = Key.of(slots[at])
  File {
    alias_base: alias.base,
    chain_hash: if first == at { 0 } else { hash_of_chain(slots[first..at]) },
    alias_extension: alias.extension,
    first: u16(first),
    at: u16(at),
  }
}

// Returns whether two of the names may be the same.
fn add_names(slots: [Slot], files: [File], edit names: Buckets) -> Bool {
  proved require are_files(slots, files) and slots.size <= names.size()
  proved require are_listed_before(slots, names, 0)
  claim names.size() == (old names).size() and are_listed_before(slots, names, names.size())
  claim result or differ_before(slots, names.size())

  var may_clash = false
  for i, file in files {
    invariant names.size() == (old names).size()
      and are_listed_before(slots, names, after(files, i))
    invariant may_clash or differ_before(slots, after(files, i))

    proof comes_next(slots, files, i)
    proof visits_its_names(slots, file)
    each_name(slots, file, (position, hash, _) => {
      if not may_clash and might_have(names, slots, hash) { may_clash = true }
      names.add(position, hash)
    })
  }

  may_clash
}

// Notes the numbers that are taken, and returns the free runs and the strays.
fn add_numbers_and_slots(
  slots: [Slot],
  files: [File],
  limit: Size,
  edit numbers: Numbers,
) -> (FreeRuns, List<u16>) {
  require slots.size <= limit <= max_slots
  proved require are_files(slots, files) and every key: Key { not numbers.has(key) }
  claim are_counted_before(slots, numbers, limit) and are_strays(slots, result.1, slots.size)
  claim limit <= room_in(result.0.used)
    and every at: Int { is_set(result.0.used, at) == is_in_use(slots, at) }

  var used = free_runs.blank_bits(limit), strays = List<u16>(), end: Size = 0
  for i, file in files {
    invariant end == after(files, i) and end <= slots.size and limit <= room_in(used)
    invariant are_marked_before(slots, used, end) and are_strays(slots, strays, end)
    invariant are_counted_before(slots, numbers, end)

    proof comes_next(slots, files, i)
    proof visits_its_names(slots, file)
    if end < file.first { note_gap(slots, end, file.first, edit used, edit strays) }
    end = Int(file.at) + 1
    free_runs.flip(edit used, file.first, end - file.first)
    each_name(slots, file, (_, _, key) => {
      if key is some(short) { numbers.add(short) }
    })
  }

  note_gap(slots, end, slots.size, edit used, edit strays)
  (FreeRuns.of(used), strays)
}

// Notes some slots that belong to no file. An ignored long name takes no room.
fn note_gap(slots: [Slot], start: Size, end: Size, edit used: [u64], edit strays: List<u16>) {
  require start <= end <= slots.size <= max_slots
  proved require is_gap(slots, start, end) and end <= room_in(used)
  proved require are_marked_before(slots, used, start) and are_strays(slots, strays, start)
  claim are_marked_before(slots, used, end) and are_strays(slots, strays, end)

  for at in start..end {
    match kind_of(slots[at]) {
      :reserved => free_runs.flip(edit used, at, 1)
      :long_name => strays.push(u16(at))
      :free | :file => {}
    }
  }
}

// Adds the file in the slots from `first` to `at`. No other file may have its alias, or its long
// name unless names may clash already.
pub fn Index.add(edit self, slots: [Slot], first: Position, at: Position) {
  proved require differ_by_file(@slots, slots, first, at) and @slots.size <= slots.size <= @limit
  proved require not is_taken(@slots, alias_capitals_at(slots, at))
  proved require if long_capitals_at(slots, at) is some(name) {
    @may_clash or not is_taken(@slots, name)
  }

  claim @slots == slots and @limit == old @limit

  file = File.of(slots, first, at)
  proof visits_its_names(slots, file)
  proof keeps_other_positions(@slots, slots, first, at)
  @runs.flip(first, at + 1 - first)
  each_name(slots, file, (position, hash, key) => {
    @names.add(position, hash)
    if key is some(short) { @numbers.add(short) }
  })

  proof has_new_names(old self, slots, @numbers, file)
  proof uses_its_slots(slots, at)
  @slots = proof_only(slots)
}

// Removes a file, before its slots are changed.
pub fn Index.remove(edit self, slots: [Slot], first: Position, at: Position) {
  proved require @slots == slots
    and spec_has_file(slots, at)
    and first == spec_first_slot_of(slots, at)
  claim @slots == without_file(slots, at) and @limit == old @limit and @may_clash == old @may_clash
  claim kind_of.calls.size <= 4 * (old self).crowd()

  spec rest = without_file(slots, at)
  file = File.of(slots, first, at)
  proof counts_the_listed(slots, slots, @names, @numbers)
  proof visits_its_names(slots, file)
  proof deletes_one_file(slots, at)
  proof keeps_other_positions(rest, slots, first, at)
  @runs.flip(first, at + 1 - first)
  each_name(slots, file, (position, hash, key) => {
    forget(edit @names, edit @numbers, slots, position, hash, key, @may_clash)
  })

  prove are_listed_before(rest, @names, @limit)
  proof counts_the_listed(slots, rest, @names, @numbers)
  proof uses_its_slots(slots, at)
  @slots = proof_only(rest)
}

// Follows a change to a file's details, or to slots that aren't in use. This is only for proofs,
// since the index has neither.
pub inline fn Index.follow(edit self, slots: ProofOnly<List<Slot>>) {
  proved require slots.size == @slots.size and is_same_outside(@slots, slots, 0, 0)
  proved require every at in 0..slots.size {
    spec_kind_of(slots[at]) == spec_kind_of(@slots[at]) or spec_kind_of(slots[at]) == :free
  }

  claim @slots == slots and @limit == old @limit and @may_clash == old @may_clash

  proof keeps_every_name(self, slots)
  @slots = proof_only(slots)
}

// A number stays taken if a cutter or damage has given another file the same name.
inline fn forget(
  edit names: Buckets,
  edit numbers: Numbers,
  slots: [Slot],
  position: Position,
  hash: u64,
  key: Key?,
  may_clash: Bool,
) {
  proved require are_some_listed(slots, names) and are_listed_counted(slots, names, numbers)
  proved require names.hash_at(position) == hash and key == key_in_name(name_at(slots, position))
  proved require may_clash or every other in 0..names.size() {
    other == position or name_at(slots, other) != name_at(slots, position)
  }

  claim are_some_listed(slots, names) and are_listed_counted(slots, names, numbers)
  claim kind_of.calls.size <= 2 * (old names).longest() and names.longest() <= (old names).longest()
  claim names.size() == (old names).size() and every other in 0..names.size() {
    names.hash_at(other) == if other == position { none } else { (old names).hash_at(other) }
  }

  names.remove(position, hash)
  proof unlists_key(slots, old names, names, position)
  short = key else return
  proof key_is_name(name_at(slots, position))
  if not may_clash or not has_key(names, slots, short) { numbers.remove(short) }
}

// Returns the start of the first free run that's long enough, which may go past the capacity.
//
// Since a run starts directly after a slot that's in use, a new short entry can never come after an
// old chain and be taken for its owner.
pub fn Index.first_fit(self, size: RunSize) -> Size {
  claim is_first_room(@slots, result, size) and result <= @slots.size

  start = @runs.first_fit(size)
  proof first_fit_is_first_room(@slots, @runs.used, start, size)
  start
}

// The same, if the file from `first` to `at` were removed. This leaves the index as it was.
pub fn Index.first_fit_without(edit self, size: RunSize, first: Position, at: Position) -> Size {
  proved require spec_has_file(@slots, at) and first == spec_first_slot_of(@slots, at)
  claim is_first_room(without_file(@slots, at), result, size) and result <= @slots.size
  claim identical(self, old self)

  proof deletes_one_file(@slots, at)
  @runs.flip(first, at + 1 - first)
  start = @runs.first_fit(size)
  proof first_fit_is_first_room(without_file(@slots, at), @runs.used, start, size)
  @runs.flip(first, at + 1 - first)

  // The second flip has undone the first.
  prove @runs.used == old @runs.used

  // The rest of the table follows from its bits.
  proof free_runs.same_bits_same_runs(@runs, old @runs)
  start
}

// Returns the long-name slots that aren't in a file's chain, for the caller to free. Some of those
// that it returns may be free already.
pub fn Index.take_orphans(edit self) -> List<u16> {
  claim every at in result { at < old @slots.size and not is_in_use(old @slots, at) }
  claim every at in 0..old @slots.size {
    if is_orphan(old @slots, at) { result.has(u16(at)) }
  }

  claim @slots == without_orphans(old @slots)
  claim @limit == old @limit and @may_clash == old @may_clash

  proof frees_the_orphans(@slots)
  proof keeps_every_name(self, without_orphans(@slots))
  @slots = proof_only(without_orphans(@slots))
  @strays.take().into_filtered(at => not @runs.is_used(at))
}

// Returns the alias with the lowest number that's neither a long nor a short name of any file.
pub fn Index.unused_alias(self, basis: Basis) -> ShortName {
  claim is_lowest_unused(@slots, basis, result) and is_plain(result)
  claim not is_taken(@slots, spec_folded(spelling_of(result)))

  proof has_unused_number(self, basis)
  key = @numbers.lowest_unused(basis)
  short = key.short_name()
  prove every number in 1..=max_number {
    if @numbers.is_lowest_unused(basis, number) and key == alias_key(basis, number) {
      is_lowest_unused(@slots, basis, short)
        and is_plain(short)
        and not is_taken(@slots, spec_folded(spelling_of(short)))
    }
  } by {
    is_lowest_in_slots(self, basis, number, short)
  }

  short
}

// Returns the position of a file's short entry. A name that's spelled as `text` is wins over one in
// another case, then a short name over a long one, and then the first file. The file at `except` is
// passed over.
pub fn Index.find(self, slots: [Slot], text: Str, name: Name, except: Int = -1) -> Position? {
  proved require @slots == slots and is_allowed(text) and name.units == utf16_of_utf8(text)
  claim is_found(slots, name.units, result, except)
  claim kind_of.calls.size <= 2 * @crowd()

  key = key_of(name)
  var by_alias = Matches {}, by_long_name = Matches {}
  var next = @names.first(if key is some(short) { hash_of_key(short) } else { hash_of_name(name) })
  while next is some(position) {
    invariant are_best_so_far(slots, @names, name.units, except, next, by_alias, by_long_name)
    invariant if next is some(at) { @names.hash_at(at) is not none }
    invariant kind_of.calls.size <= 2 * (@crowd() - @names.left_from(next))
    decreases @names.left_from(next)

    // A file's slots are seldom in the cache, so all of them are asked for at once.
    for offset in [1, -1, -3] { slots.prefetch(Int(position) + offset) }
    if kind_of(slots[position]) == :file {
      proof has_key_of_alias(slots, position, spec_folded(name.units))
      if key is some(short) and position != except and Key.of(slots[position]) == short {
        proof is_only_match(self, position, name.units, except)
        if not @may_clash { return position }
        by_alias.add(position, is_exact: spells_alias(slots, position, text))

        // A long name that's its own alias isn't in the table, but may have the exact spelling.
        chain = chain_of(slots, position)
        if chain.size > 0 and spells_long_name(chain, text) {
          by_long_name.add(position, is_exact: true)
        }
      }
    } else {
      at = Int(position) + 1
      chain = chain_at(slots, position)
      if at != except and chain_matches(chain, name) {
        proof is_only_match(self, position, name.units, except)
        if not @may_clash { return at }
        by_long_name.add(at, is_exact: spells_long_name(chain, text))
      }
    }

    next = @names.next(position)
  }

  proof best_is_found(slots, @names, name.units, except, by_alias, by_long_name)
  best_of(by_alias, by_long_name)
}

// The first file that has a name in any case, and the first that has it exactly as it was spelled.
type Matches { first: Position? = none, exact: Position? = none }

inline fn Matches.add(edit self, at: Position, is_exact: Bool) {
  @first = min(at, @first else at)
  if is_exact { @exact = min(at, @exact else at) }
}

inline fn best_of(by_alias: Matches, by_long_name: Matches) -> Position? {
  by_alias.exact else by_long_name.exact else by_alias.first else by_long_name.first
}

fn spells_alias(slots: [Slot], at: Position, text: Str) -> Bool {
  proved require spec_has_file(slots, at)
  claim result == (alias_spelling_at(slots, at) == utf16_of_utf8(text))

  alias = short_text(slots[at])
  proof utf16_round_trip(alias)
  alias == text
}

fn spells_long_name(chain: [Slot], text: Str) -> Bool {
  require chain.size <= layout.max_chain_size
  proved require chain.size > 0 and is_allowed(text)
  claim result == (spec_units_in(chain) == utf16_of_utf8(text))

  name = layout.name_in(chain)
  proof utf16_round_trip(text)
  name == text
}

// Whether any file but the one at `at` has the same alias as that, in any case.
pub fn Index.shares_alias(self, slots: [Slot], at: Position) -> Bool {
  proved require @slots == slots and spec_has_file(slots, at)
  claim result == any other in 0..slots.size {
    other != at
      and spec_has_file(slots, other)
      and alias_capitals_at(slots, other) == alias_capitals_at(slots, at)
  }

  claim kind_of.calls.size <= @crowd()

  key = Key.of(slots[at])
  var next = @names.first(hash_of_key(key))
  while next is some(position) {
    invariant if next is some(other) { @names.hash_at(other) is not none }
    invariant every other in 0..slots.size {
      if other != at
          and spec_has_file(slots, other)
          and name_at(slots, other) == alias_capitals_at(slots, at) {
        is_ahead(@names, next, other)
      }
    }

    invariant kind_of.calls.size <= @crowd() - @names.left_from(next)
    decreases @names.left_from(next)

    if position != at and kind_of(slots[position]) == :file {
      proof has_key_of_alias(slots, position, alias_capitals_at(slots, at))
      if Key.of(slots[position]) == key { return true }
    }

    next = @names.next(position)
  }

  false
}

// Whether any name in the table has this key, be it a short name or a long one.
fn has_key(names: Buckets, slots: [Slot], key: Key) -> Bool {
  proved require are_some_listed(slots, names)
  claim result == is_listed_key(slots, names, key)
  claim kind_of.calls.size <= 2 * names.longest()

  var next = names.first(hash_of_key(key))
  while next is some(position) {
    invariant if next is some(at) { names.hash_at(at) is not none }
    invariant every at in 0..names.size() {
      if names.hash_at(at) is not none and key_in_name(name_at(slots, at)) == key {
        is_ahead(names, next, at)
      }
    }

    invariant kind_of.calls.size <= 2 * (names.longest() - names.left_from(next))
    decreases names.left_from(next)

    if key_at(slots, position) == key { return true }
    next = names.next(position)
  }

  false
}

// No bucket is this long by chance. Giving up on one keeps a hostile disk from being slow to read.
const longest_search = 32

// Whether a name with this hash may have been added.
inline fn might_have(names: Buckets, slots: [Slot], hash: u64) -> Bool {
  proved require are_some_listed(slots, names)
  claim result or every at in 0..names.size() { names.hash_at(at) != hash }

  var next = names.first(hash)
  for _ in 0..longest_search {
    invariant if next is some(at) { names.hash_at(at) is not none }
    invariant every at in 0..names.size() {
      if names.hash_at(at) == hash { is_ahead(names, next, at) }
    }

    position = next else return false
    if hash_at(slots, position) == hash { return true }
    next = names.next(position)
  }

  true
}

fn hash_at(slots: [Slot], position: Position) -> u64 {
  proved require name_at(slots, position) is not none
  claim result == hash_for(name_at(slots, position))

  key = key_at(slots, position) else return hash_of_chain(chain_at(slots, position))
  hash_of_key(key)
}

fn key_at(slots: [Slot], position: Position) -> Key? {
  proved require name_at(slots, position) is not none
  claim result == key_in_name(name_at(slots, position))

  if kind_of(slots[position]) == :file { return Key.of(slots[position]) }
  key_in(chain_at(slots, position))
}

// Returns the chain whose last slot this is.
fn chain_at(slots: [Slot], position: Position) -> [Slot] {
  proved require name_at(slots, position) is not none and not spec_has_file(slots, position)
  claim result.size > 0 and name_at(slots, position) == spec_folded(spec_units_in(result))
  claim result == slots[spec_first_slot_of(slots, position + 1)..position + 1]

  proof unfold long_capitals_at(slots, position + 1)
  chain_of(slots, position + 1)
}

// Visits each name that the index has for a file, with its position, its hash and any key.
inline fn each_name(slots: [Slot], file: File, visit: fn(Position, u64, Key?)) {
  require file.first <= file.at < slots.size

  alias = Key { base: file.alias_base, extension: file.alias_extension }
  visit(file.at, hash_of_key(alias), alias)
  if file.first == file.at { return }

  match key_in(slots[file.first..file.at]) {
    none => visit(file.at - 1, file.chain_hash, none)
    some(key) => if key != alias { visit(file.at - 1, hash_of_key(key), key) }
  }
}

// A long name that could be a short one is hashed by its key, so that one search finds both kinds.
inline fn key_in(chain: [Slot]) -> Key? {
  require chain.size > 0
  claim result == key_for(spec_folded(spec_units_in(chain)))

  [slot] = chain else return none
  piece = piece_in(slot)
  size = pieces.size_of(piece)
  prove pieces.units_of(piece)[..size] == spec_units_in(chain)
  if size > max_spelling_size { none } else { Key.of_name(pieces.units_of(piece)[..size]) }
}
