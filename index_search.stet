// Asks the index who has a name. Its table has only positions, so the names are read from the
// slots.

part of index

// Returns the position of a file's short entry. A name that's spelled as `text` is wins over one in
// another case, then a short name over a long one, and then the first file. The file at `except` is
// passed over.
pub fn Index.find(self, slots: [Slot], text: Str, name: Name, except: Int = -1) -> Position? {
  proved require @slots == slots and is_allowed(text) and name.units == utf16_of_utf8(text)
  claim is_found(slots, name.units, result, except)
  claim kind_of.calls.size <= 2 * @crowd()

  key = key_of(name)
  var by_alias = Matches {}, by_long_name = Matches {}
  var next = @names.first(if key is some(short) { hash_of_key(short) } else { hash_of_name(name) })
  while next is some(position) {
    invariant are_best_so_far(slots, @names, name.units, except, next, by_alias, by_long_name)
    invariant if next is some(at) { @names.hash_at(at) is not none }
    invariant kind_of.calls.size <= 2 * (@crowd() - @names.left_from(next))
    decreases @names.left_from(next)

    // A file's slots are seldom in the cache, so all of them are asked for at once.
    for offset in [1, -1, -3] { slots.prefetch(Int(position) + offset) }
    if kind_of(slots[position]) == :file {
      proof has_key_of_alias(slots, position, spec_folded(name.units))
      if key is some(short) and position != except and Key.of(slots[position]) == short {
        proof is_only_match(self, position, name.units, except)
        if not @may_clash { return position }
        by_alias.add(position, is_exact: spells_alias(slots, position, text))

        // A long name that's its own alias isn't in the table, but may have the exact spelling.
        chain = chain_of(slots, position)
        if chain.size > 0 and spells_long_name(chain, text) {
          by_long_name.add(position, is_exact: true)
        }
      }
    } else {
      at = Int(position) + 1
      chain = chain_at(slots, position)
      if at != except and chain_matches(chain, name) {
        proof is_only_match(self, position, name.units, except)
        if not @may_clash { return at }
        by_long_name.add(at, is_exact: spells_long_name(chain, text))
      }
    }

    next = @names.next(position)
  }

  proof best_is_found(slots, @names, name.units, except, by_alias, by_long_name)
  best_of(by_alias, by_long_name)
}

// The first file that has a name in any case, and the first that has it exactly as it was spelled.
type Matches { first: Position? = none, exact: Position? = none }

inline fn Matches.add(edit self, at: Position, is_exact: Bool) {
  @first = min(at, @first else at)
  if is_exact { @exact = min(at, @exact else at) }
}

inline fn best_of(by_alias: Matches, by_long_name: Matches) -> Position? {
  by_alias.exact else by_long_name.exact else by_alias.first else by_long_name.first
}

fn spells_alias(slots: [Slot], at: Position, text: Str) -> Bool {
  proved require spec_has_file(slots, at)
  claim result == (alias_spelling_at(slots, at) == utf16_of_utf8(text))

  alias = short_text(slots[at])
  proof utf16_round_trip(alias)
  alias == text
}

fn spells_long_name(chain: [Slot], text: Str) -> Bool {
  require chain.size <= layout.max_chain_size
  proved require chain.size > 0 and is_allowed(text)
  claim result == (spec_units_in(chain) == utf16_of_utf8(text))

  name = layout.name_in(chain)
  proof utf16_round_trip(text)
  name == text
}

// Whether any file but the one at `at` has the same alias as that, in any case.
pub fn Index.shares_alias(self, slots: [Slot], at: Position) -> Bool {
  proved require @slots == slots and spec_has_file(slots, at)
  claim result == any other in 0..slots.size {
    other != at
      and spec_has_file(slots, other)
      and alias_capitals_at(slots, other) == alias_capitals_at(slots, at)
  }

  claim kind_of.calls.size <= @crowd()

  key = Key.of(slots[at])
  var next = @names.first(hash_of_key(key))
  while next is some(position) {
    invariant if next is some(other) { @names.hash_at(other) is not none }
    invariant every other in 0..slots.size {
      if other != at
          and spec_has_file(slots, other)
          and name_at(slots, other) == alias_capitals_at(slots, at) {
        is_ahead(@names, next, other)
      }
    }

    invariant kind_of.calls.size <= @crowd() - @names.left_from(next)
    decreases @names.left_from(next)

    if position != at and kind_of(slots[position]) == :file {
      proof has_key_of_alias(slots, position, alias_capitals_at(slots, at))
      if Key.of(slots[position]) == key { return true }
    }

    next = @names.next(position)
  }

  false
}

// Whether any name in the table has this key, be it a short name or a long one.
fn has_key(names: Buckets, slots: [Slot], key: Key) -> Bool {
  proved require are_some_listed(slots, names)
  claim result == is_listed_key(slots, names, key)
  claim kind_of.calls.size <= 2 * names.longest()

  var next = names.first(hash_of_key(key))
  while next is some(position) {
    invariant if next is some(at) { names.hash_at(at) is not none }
    invariant every at in 0..names.size() {
      if names.hash_at(at) is not none and key_in_name(name_at(slots, at)) == key {
        is_ahead(names, next, at)
      }
    }

    invariant kind_of.calls.size <= 2 * (names.longest() - names.left_from(next))
    decreases names.left_from(next)

    if key_at(slots, position) == key { return true }
    next = names.next(position)
  }

  false
}

fn key_at(slots: [Slot], position: Position) -> Key? {
  proved require name_at(slots, position) is not none
  claim result == key_in_name(name_at(slots, position))

  if kind_of(slots[position]) == :file { return Key.of(slots[position]) }
  key_in(chain_at(slots, position))
}

// Returns the chain whose last slot this is.
fn chain_at(slots: [Slot], position: Position) -> [Slot] {
  proved require name_at(slots, position) is not none and not spec_has_file(slots, position)
  claim result.size > 0 and name_at(slots, position) == spec_folded(spec_units_in(result))
  claim result == slots[spec_first_slot_of(slots, position + 1)..position + 1]

  proof unfold long_capitals_at(slots, position + 1)
  chain_of(slots, position + 1)
}
