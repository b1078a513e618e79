// What one pass over a directory finds out. It's kept up to date as files come and go, so that no
// later call needs a pass of its own.

import parallel
import ./aliases { Basis }
import ./buckets { Buckets }
import ./files { alias_at, first_slot_of, is_file_at, long_name_at }
import ./free_runs { FreeRuns, RunSize }
import ./layout {
  Position, Slot, chain_matches, chain_size, kind_of, max_slots, piece_in, units_in,
}
import ./names { Name }
import ./numbers { Numbers }
import ./parts
import ./pieces { Piece, folded, is_upper_of, piece_at, piece_size }
import ./short_names { Key, key_for, key_of, max_spelling_size, same_key_same_name }
import ./sweeps

part proofs/hashes

// `names` has each short name at the position of its entry, and each long name at the position
// before that. A long name that's the same as its own alias is left out.
//
// `strays` has the slots of the long names that were being ignored when the pass was made. No
// change of ours leaves another, but a new file may have been written over some.
//
// If `may_clash` is false, no two files share a name. Only a cutter or damage can make them.
pub type Index {
  names: Buckets,
  numbers: Numbers,
  runs: FreeRuns,
  strays: List<u16>,
  pub readonly limit: Size,
  pub readonly may_clash: Bool = false,
}

// Indexes the slots, with room for at least `capacity` of them. That's rounded up, so that a
// directory that grows a little at a time is seldom indexed again.
pub fn Index.of(slots: [Slot], capacity: Size) -> Index {
  require slots.size <= capacity <= max_slots

  limit = min(1 << max(capacity - 1, 0).bit_width(), max_slots)
  positions = sweeps.file_positions(slots)
  files = sweeps.filled_by(positions.size, slots.size, i => {
    at = Int(positions[i])
    File.of(slots, at - chain_size(slots, at), at)
  })

  // These are allocated first, since another thread's heap would go on holding the memory.
  var names = Buckets.new(limit), numbers = Numbers.new(files.size)
  ((runs, strays), may_clash) = if parts.is_large(slots.size) {
    parallel.both_complete(
      () => add_numbers_and_slots(slots, files, limit, edit numbers),
      () => add_names(slots, files, edit names),
    )
  } else {
    (add_numbers_and_slots(slots, files, limit, edit numbers), add_names(slots, files, edit names))
  }

  Index { names, numbers, runs, strays, limit, may_clash }
}

// What the index needs to know of a file. `chain_hash` is 0 if it has no chain.
type File { alias_base: u64, chain_hash: u64, alias_extension: u32, first: u16, at: u16 }

inline fn File.of(slots: [Slot], first: Position, at: Position) -> File {
  alias = Key.of(slots[at])
  File {
    alias_base: alias.base,
    chain_hash: if first == at { 0 } else { hash_of_chain(slots[first..at]) },
    alias_extension: alias.extension,
    first: u16(first),
    at: u16(at),
  }
}

// Returns whether two of the names may be the same.
fn add_names(slots: [Slot], files: [File], edit names: Buckets) -> Bool {
  var may_clash = false
  for file in files {
    each_name(slots, file, (position, hash, _) => {
      if not may_clash and might_have(names, slots, hash) { may_clash = true }
      names.add(position, hash)
    })
  }

  may_clash
}

// Notes the numbers that are taken, and returns the free runs and the strays.
fn add_numbers_and_slots(
  slots: [Slot],
  files: [File],
  limit: Size,
  edit numbers: Numbers,
) -> (FreeRuns, List<u16>) {
  var used = free_runs.blank_bits(limit), strays = List<u16>(), end: Size = 0
  for file in files {
    if end < file.first { note_gap(slots[..file.first], end, edit used, edit strays) }
    end = Int(file.at) + 1
    free_runs.flip(edit used, file.first, end - file.first)
    each_name(slots, file, (_, _, key) => {
      if key is some(short) { numbers.add(short) }
    })
  }

  note_gap(slots, end, edit used, edit strays)
  (FreeRuns.of(used), strays)
}

// Notes the slots from `start` on, which belong to no file. An ignored long name takes no room.
fn note_gap(slots: [Slot], start: Size, edit used: [u64], edit strays: List<u16>) {
  for at in start..slots.size {
    match kind_of(slots[at]) {
      :reserved => free_runs.flip(edit used, at, 1)
      :long_name => strays.push(u16(at))
      :free | :file => {}
    }
  }
}

// Whether this says what a new pass over the slots would.
pub spec fn Index.describes(self, slots: [Slot], capacity: Size) -> Bool {
  if not slots.size <= capacity <= max_slots { return false }
  fresh = Index.of(slots, capacity)
  @limit == fresh.limit
    and @runs == fresh.runs
    and @numbers == fresh.numbers
    and @names.contents() == fresh.names.contents()
    and fresh.strays.all(at => @strays.has(at))
    and (@may_clash or not fresh.may_clash)
}

// Adds the file in the slots from `first` to `at`. No other file may have either of its names.
pub fn Index.add(edit self, slots: [Slot], first: Position, at: Position) {
  @runs.flip(first, at + 1 - first)
  each_name(slots, File.of(slots, first, at), (position, hash, key) => {
    @names.add(position, hash)
    if key is some(short) { @numbers.add(short) }
  })
}

// Removes a file, before its slots are changed.
pub fn Index.remove(edit self, slots: [Slot], first: Position, at: Position) {
  @runs.flip(first, at + 1 - first)
  each_name(slots, File.of(slots, first, at), (position, hash, key) => {
    @names.remove(position, hash)
    short = key else return
    if not @may_clash or not @has_key(slots, short) { @numbers.remove(short) }
  })
}

// Returns the start of the first free run that's long enough, which may go past the capacity.
//
// Since a run starts directly after a slot that's in use, a new short entry can never come after an
// old chain and be taken for its owner.
pub fn Index.first_fit(self, size: RunSize) -> Size { @runs.first_fit(size) }

// The same, if the file from `first` to `at` were removed. This leaves the index as it was.
pub fn Index.first_fit_without(edit self, size: RunSize, first: Position, at: Position) -> Size {
  @runs.flip(first, at + 1 - first)
  start = @runs.first_fit(size)
  @runs.flip(first, at + 1 - first)
  start
}

// Returns the long-name slots that aren't in a file's chain, and forgets them.
pub fn Index.take_orphans(edit self) -> List<u16> {
  @strays.take().into_filtered(at => not @runs.is_used(at))
}

// Returns the alias with the lowest number that's neither a long nor a short name of any file.
pub fn Index.unused_alias(self, basis: Basis) -> Key { @numbers.lowest_unused(basis) }

// Returns the position of a file's short entry. A short name wins over another file's long name,
// so that an alias means the same file to us as it does to an old reader. Otherwise the first wins.
// The file at `except` is passed over.
pub fn Index.find(self, slots: [Slot], name: Name, except: Int = -1) -> Position? {
  key = key_of(name)
  var by_alias: Position? = none, by_long_name: Position? = none
  var next = @names.first(if key is some(short) { hash_of_key(short) } else { hash_of_name(name) })
  while next is some(position) {
    // A file's slots are seldom in the cache, so all of them are asked for at once.
    for offset in [1, -1, -3] { slots.prefetch(Int(position) + offset) }
    if kind_of(slots[position]) == :file {
      if key is some(short) and position != except and Key.of(slots[position]) == short {
        if not @may_clash { return position }
        by_alias = min(Int(position), by_alias else position)
      }
    } else {
      at = Int(position) + 1
      if at != except and chain_matches(chain_at(slots, position), name) {
        if not @may_clash { return at }
        by_long_name = min(at, by_long_name else at)
      }
    }

    next = @names.next(position)
  }

  by_alias else by_long_name
}

// Whether any file has this key, for its short name or its long one.
fn Index.has_key(self, slots: [Slot], key: Key) -> Bool {
  var next = @names.first(hash_of_key(key))
  while next is some(position) {
    if key_at(slots, position) == key { return true }
    next = @names.next(position)
  }

  false
}

// No bucket is this long by chance. Giving up on one keeps a hostile disk from being slow to read.
const longest_search = 32

// Whether a name with this hash may have been added.
inline fn might_have(names: Buckets, slots: [Slot], hash: u64) -> Bool {
  var next = names.first(hash)
  for _ in 0..longest_search {
    position = next else return false
    if hash_at(slots, position) == hash { return true }
    next = names.next(position)
  }

  true
}

fn hash_at(slots: [Slot], position: Position) -> u64 {
  proved require name_at(slots, position) is not none
  claim result == hash_for(name_at(slots, position))

  key = key_at(slots, position) else return hash_of_chain(chain_at(slots, position))
  hash_of_key(key)
}

fn key_at(slots: [Slot], position: Position) -> Key? {
  proved require name_at(slots, position) is not none
  claim result == key_in_name(name_at(slots, position))

  proof unfold alias_at(slots, position)
  if kind_of(slots[position]) == :file { return Key.of(slots[position]) }
  key_in(chain_at(slots, position))
}

// Returns the chain whose last slot this is.
fn chain_at(slots: [Slot], position: Position) -> [Slot] {
  proved require name_at(slots, position) is not none and not is_file_at(slots, position)
  claim result.size > 0 and name_at(slots, position) == folded(units_in(result))

  proof unfold long_name_at(slots, position + 1)
  slots[position + 1 - chain_size(slots, position + 1)..position + 1]
}

// Visits each name that the index has for a file, with its position, its hash and any key.
inline fn each_name(slots: [Slot], file: File, visit: fn(Position, u64, Key?)) {
  alias = Key { base: file.alias_base, extension: file.alias_extension }
  visit(file.at, hash_of_key(alias), alias)
  if file.first == file.at { return }

  match key_in(slots[file.first..file.at]) {
    none => visit(file.at - 1, file.chain_hash, none)
    some(key) => if key != alias { visit(file.at - 1, hash_of_key(key), key) }
  }
}

// A long name that could be a short one is hashed by its key, so that one search finds both kinds.
inline fn key_in(chain: [Slot]) -> Key? {
  require chain.size > 0
  claim result == key_for(folded(units_in(chain)))

  [slot] = chain else return none
  proof layout.has_piece(chain, 0)
  piece = piece_in(slot)
  size = pieces.size_of(piece)
  prove pieces.units_of(piece)[..size] == units_in(chain)
  if size > max_spelling_size { none } else { Key.of_name(pieces.units_of(piece)[..size]) }
}

inline fn hash_of_key(key: Key) -> u64 {
  claim result == key_hash(key)

  finish(mix(0, key.base, key.extension))
}

inline fn hash_of_name(name: Name) -> u64 {
  claim result == long_hash(folded(name.units))

  var state: u64 = 0
  for i, piece in reverse name.pieces {
    invariant state == state_from(folded(name.units), i * piece_size)

    proof mixes_piece(name.units, i * piece_size)
    state = mix_piece(state, piece)
  }

  finish(state)
}

// An empty piece leaves the starting state alone, so a slot with only a terminator doesn't count.
inline fn hash_of_chain(chain: [Slot]) -> u64 {
  require chain.size > 0
  claim result == long_hash(folded(units_in(chain)))

  proof layout.has_piece(chain, 0)
  proof mixes_piece(units_in(chain), (chain.size - 1) * piece_size)
  var state = mix_piece(0, pieces.without_padding(piece_in(chain[0])))
  for i, slot in chain[1..] {
    invariant state == state_from(folded(units_in(chain)), (chain.size - 1 - i) * piece_size)

    proof layout.has_piece(chain, i + 1)
    proof mixes_piece(units_in(chain), (chain.size - 2 - i) * piece_size)
    state = mix_piece(state, piece_in(slot))
  }

  finish(state)
}

inline fn mix_piece(state: u64, piece: Piece) -> u64 {
  (low, high) = pieces.without_case(piece)
  mix(state, low, high)
}

inline fn mix(state: u64, low: u64, high: u64) -> u64 {
  fold(state ^ low, 0x9e37_79b9_7f4a_7c15) ^ fold(high, 0xd6e8_feb8_6659_fd93)
}

inline fn fold(a: u64, b: u64) -> u64 { (a *% b) ^ a.mul_high(b) }
inline fn finish(state: u64) -> u64 { state *% 0x9e37_79b9_7f4a_7c15 }
