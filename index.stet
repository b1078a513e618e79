// What one pass over a directory finds out. It's kept up to date as files come and go, so that no
// later call needs a pass of its own.

import ./buckets { Buckets }
import ./layout { Position, Slot, chain_matches, chain_size, kind_of, max_slots, piece_in }
import ./names { Name }
import ./pieces { Piece }
import ./short_names { Key, key_of, max_spelling_size }

// `names` has each short name at the position of its entry, and each long name at the position
// before that. A long name that's the same as its own alias is left out.
//
// If `may_clash` is false, no two files share a name. Only a cutter or damage can make them.
pub type Index { names: Buckets, pub readonly limit: Size, pub readonly may_clash: Bool = false }

// Indexes the slots, with room for at least `capacity` of them. That's rounded up, so that a
// directory that grows a little at a time is seldom indexed again.
pub fn Index.of(slots: [Slot], capacity: Size) -> Index {
  require slots.size <= capacity <= max_slots

  limit = min(1 << max(capacity - 1, 0).bit_width(), max_slots)
  var index = Index { names: Buckets.new(limit), limit }

  // Going backward, a short entry comes before its chain.
  var end = slots.size
  while end > 0 {
    at = end - 1
    if kind_of(slots[at]) != :file {
      end = at
      continue
    }

    end = at - chain_size(slots, at)
    each_name(slots, end, at, (position, hash) => {
      if index.might_have(slots, hash) { index.may_clash = true }
      index.names.add(position, hash)
    })
  }

  index
}

// Adds the file in the slots from `first` to `at`. No other file may have either of its names.
pub fn Index.add(edit self, slots: [Slot], first: Position, at: Position) {
  each_name(slots, first, at, (position, hash) => @names.add(position, hash))
}

// Removes a file, before its slots are changed.
pub fn Index.remove(edit self, slots: [Slot], first: Position, at: Position) {
  each_name(slots, first, at, (position, hash) => @names.remove(position, hash))
}

// Returns the position of a file's short entry. A short name wins over another file's long name,
// so that an alias means the same file to us as it does to an old reader. Otherwise the first wins.
pub fn Index.find(self, slots: [Slot], name: Name) -> Position? {
  key = key_of(name)
  var by_alias: Position? = none, by_long_name: Position? = none
  var next = @names.first(if key is some(short) { hash_of_key(short) } else { hash_of_name(name) })
  while next is some(position) {
    if kind_of(slots[position]) == :file {
      if key is some(short) and Key.of(slots[position]) == short {
        if not @may_clash { return position }
        by_alias = min(Int(position), by_alias else position)
      }
    } else {
      at = Int(position) + 1
      if chain_matches(slots[at - chain_size(slots, at)..at], name) {
        if not @may_clash { return at }
        by_long_name = min(at, by_long_name else at)
      }
    }

    next = @names.next(position)
  }

  by_alias else by_long_name
}

// No bucket is this long by chance. Giving up on one keeps a hostile disk from being slow to read.
const longest_search = 32

// Whether a name with this hash may have been added.
inline fn Index.might_have(self, slots: [Slot], hash: u32) -> Bool {
  var next = @names.first(hash)
  for _ in 0..longest_search {
    position = next else return false
    if @may_clash or hash_at(slots, position) == hash { return true }
    next = @names.next(position)
  }

  true
}

fn hash_at(slots: [Slot], position: Position) -> u32 {
  if kind_of(slots[position]) == :file { return hash_of_key(Key.of(slots[position])) }
  chain = slots[position + 1 - chain_size(slots, position + 1)..position + 1]
  if key_in(chain) is some(key) { hash_of_key(key) } else { hash_of_chain(chain) }
}

// Visits each name that the index has for a file, with its position and its hash.
inline fn each_name(slots: [Slot], first: Position, at: Position, visit: fn(Position, u32)) {
  alias = Key.of(slots[at])
  visit(at, hash_of_key(alias))
  if first == at { return }

  chain = slots[first..at]
  key = key_in(chain)
  if key == alias { return }
  visit(at - 1, if key is some(short) { hash_of_key(short) } else { hash_of_chain(chain) })
}

// A long name that could be a short one is hashed by its key, so that one search finds both kinds.
inline fn key_in(chain: [Slot]) -> Key? {
  [slot] = chain else return none
  piece = piece_in(slot)
  size = pieces.size_of(piece)
  if size > max_spelling_size { none } else { Key.of_name(pieces.units_of(piece)[..size]) }
}

inline fn hash_of_key(key: Key) -> u32 { finish(mix(0, key.base, key.extension)) }

inline fn hash_of_name(name: Name) -> u32 {
  var state: u64 = 0
  for piece in reverse name.pieces { state = mix_piece(state, piece) }
  finish(state)
}

// An empty piece leaves the starting state alone, so a slot with only a terminator doesn't count.
inline fn hash_of_chain(chain: [Slot]) -> u32 {
  var state = mix_piece(0, pieces.without_padding(piece_in(chain[0])))
  for slot in chain[1..] { state = mix_piece(state, piece_in(slot)) }
  finish(state)
}

inline fn mix_piece(state: u64, piece: Piece) -> u64 {
  (low, high) = pieces.without_case(piece)
  mix(state, low, high)
}

inline fn mix(state: u64, low: u64, high: u64) -> u64 {
  fold(state ^ low, 0x9e37_79b9_7f4a_7c15) ^ fold(high, 0xd6e8_feb8_6659_fd93)
}

inline fn fold(a: u64, b: u64) -> u64 { (a *% b) ^ a.mul_high(b) }
inline fn finish(state: u64) -> u32 { u32((state *% 0x9e37_79b9_7f4a_7c15) >> 32) }
