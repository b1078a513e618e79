// Asks the index who has a name. Its table has only positions, so names are read from the slots.

part of index

// What a search is for: an alias that has this key, a long or short name that has it, or this name,
// which comes with its key if it has one.
type Sought = alias(Key) | key(Key) | name(read Name, Key?)

inline fn Sought.hash(self) -> u64 {
  match self {
    :alias(key) | :key(key) | :name(_, some(key)) => hash_of_key(key)
    :name(name, none) => hash_of_name(name)
  }
}

// A file that has what's sought. If that's its long name, `chain` has the slots that were read.
type Holder { at: Size, chain: [Slot]? }

// Returns the file whose name the table has at this position, if that name is what's sought and the
// file isn't the one at `except`.
inline fn holder_at(slots: [Slot], position: Position, sought: Sought, except: Int) -> Holder? {
  proved require name_at(slots, position) is not none and sought.has_its_key()
  claim (result is not none)
    == (sought.is_at(slots, position) and file_of(slots, position) != except)
  claim if result is some(holder) { holder.is_at(slots, position) }
  claim kind_of.calls.size
    <= if spec_has_file(slots, position) or sought is :alias(_) { 1 } else { 2 }

  if kind_of(slots[position]) == :file {
    proof if sought is :name(name, _) { has_key_of_alias(slots, position, spec_folded(name.units)) }
    (:alias(key) | :key(key) | :name(_, some(key))) = sought else return none
    is_match = position != except and Key.of(slots[position]) == key
    return if is_match { Holder { at: position, chain: none } } else { none }
  }

  if sought is :alias(_) or position + 1 == except { return none }
  chain = chain_at(slots, position)
  is_match = match sought {
    :alias(key) | :key(key) => key_in(chain) == key
    :name(name, _) => chain_matches(chain, name)
  }

  if is_match { Holder { at: position + 1, chain } } else { none }
}

// Whether any file but the one at `except` has what's sought.
inline fn is_held(names: Buckets, slots: [Slot], sought: Sought, except: Int = -1) -> Bool {
  proved require are_some_listed(slots, names) and sought.has_its_key()
  claim result == any at in 0..names.size() { is_hit(names, slots, sought, except, at) }

  spec looks = if sought is :alias(_) { 1 } else { 2 }
  claim kind_of.calls.size <= looks * names.longest()

  for position in names.walk(sought.hash()) {
    invariant every at in _rest.remaining() { names.hash_at(at) is not none }
    invariant every at in 0..names.size() {
      if is_hit(names, slots, sought, except, at) { _rest.remaining().has(at) }
    }

    invariant kind_of.calls.size <= looks * (names.longest() - _rest.remaining().size)
    decreases _rest.remaining().size

    if holder_at(slots, position, sought, except) is not none { return true }
  }

  false
}

// Whether any file but the one at `at` has the same alias as that, in any case.
pub fn Index.shares_alias(self, slots: [Slot], at: Position) -> Bool {
  proved require @slots == slots and spec_has_file(slots, at)
  claim result == any other in 0..slots.size {
    other != at
      and spec_has_file(slots, other)
      and alias_capitals_at(slots, other) == alias_capitals_at(slots, at)
  }

  claim kind_of.calls.size <= @crowd()

  prove every other in 0..slots.size {
    if spec_has_file(slots, other) {
      (key_in_name(name_at(slots, other)) == Key.of(slots[at]))
        == (alias_capitals_at(slots, other) == alias_capitals_at(slots, at))
    }
  } by {
    has_key_of_alias(slots, other, alias_capitals_at(slots, at))
  }

  is_held(@names, slots, :alias(Key.of(slots[at])), except: at)
}

// Whether any name in the table has this key, be it a short name or a long one.
fn has_key(names: Buckets, slots: [Slot], key: Key) -> Bool {
  proved require are_some_listed(slots, names)
  claim result == is_listed_key(slots, names, key)
  claim kind_of.calls.size <= 2 * names.longest()

  is_held(names, slots, :key(key))
}

// Returns the position of a file's short entry. A name that's spelled as `text` is wins over one in
// another case, then a short name over a long one, and then the first file. The file at `except` is
// passed over.
pub fn Index.find(self, slots: [Slot], text: Str, name: Name, except: Int = -1) -> Position? {
  proved require @slots == slots and is_allowed(text) and name.units == utf16_of_utf8(text)
  claim is_found(slots, name.units, result, except)
  claim kind_of.calls.size <= 2 * @crowd()

  sought = Sought.name(name, key_of(name))
  var best: Position? = none, lowest = 0
  for position in @names.walk(sought.hash()) {
    invariant every at in _rest.remaining() { @names.hash_at(at) is not none }
    invariant is_best_so_far(slots, name.units, except, _rest.remaining(), best)
    invariant if best is some(at) { lowest == spec_precedence(slots, at, name.units) }
    invariant kind_of.calls.size <= 2 * (@crowd() - _rest.remaining().size)
    decreases _rest.remaining().size

    prefetch_file(slots, position)
    holder = holder_at(slots, position, sought, except) else continue
    proof is_only_match(self, position, name.units, except)
    if not @may_clash { return holder.at }

    rank = precedence(slots, holder, text)
    if best is none or rank < lowest { (best, lowest) = (holder.at, rank) }
  }

  proof best_is_found(slots, name.units, except, best)
  best
}

// A file's slots are seldom in the cache, so they're asked for together and not one after another.
// Its short entry is at `position` or the next slot, and its chain comes before that. A cache line
// holds two slots, so every other one will do, and these reach the whole chain of most names.
inline fn prefetch_file(slots: [Slot], position: Position) {
  for offset in [1, -1, -3] { slots.prefetch(position + offset) }
}

// The lowest wins. This judges a file by both of its names, since a long name that differs from its
// own alias only in case isn't in the table.
inline fn precedence(slots: [Slot], holder: Holder, text: Str) -> Int {
  proved require is_allowed(text) and slots.size <= max_slots
  proved require holder.is_at(slots, position_of(slots, holder.at, capitals_of(text)))
  proved require has_name(slots, holder.at, capitals_of(text))
  claim result == spec_precedence(slots, holder.at, utf16_of_utf8(text))
  claim kind_of.calls.size <= if holder.chain is none { 1 } else { 0 }

  has_alias = holder.chain is none
  if has_alias and spells_alias(slots, holder.at, text) {
    holder.at
  } else if spells_long_name(holder.chain else chain_of(slots, holder.at), text) {
    slots.size + holder.at
  } else {
    (if has_alias { 2 } else { 3 }) * slots.size + holder.at
  }
}

fn spells_alias(slots: [Slot], at: Position, text: Str) -> Bool {
  proved require spec_has_file(slots, at)
  claim result == (alias_spelling_at(slots, at) == utf16_of_utf8(text))

  alias = short_text(slots[at])
  proof utf16_round_trip(alias)
  alias == text
}

fn spells_long_name(chain: [Slot], text: Str) -> Bool {
  require chain.size <= layout.max_chain_size
  proved require is_allowed(text)
  claim result == (chain.size > 0 and spec_units_in(chain) == utf16_of_utf8(text))

  if chain.is_empty() { return false }
  name = layout.name_in(chain)
  proof utf16_round_trip(text)
  name == text
}

// Returns the chain whose last slot this is.
fn chain_at(slots: [Slot], position: Position) -> [Slot] {
  proved require name_at(slots, position) is not none and not spec_has_file(slots, position)
  claim result.size > 0 and name_at(slots, position) == spec_folded(spec_units_in(result))
  claim result == slots[spec_first_slot_of(slots, position + 1)..position + 1]

  proof unfold long_capitals_at(slots, position + 1)
  chain_of(slots, position + 1)
}
