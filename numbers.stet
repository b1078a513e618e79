// The numbers that aliases have taken, kept so that the lowest unused one is found in a few steps.
//
// They form a tree by their digits. The node SPRI~12* has a bit for each of SPRI~120 to SPRI~129
// that's taken, and SPRI~1** has a bit for each of SPRI~10* to SPRI~19* that's full. Names with
// different stems share nodes once the stems are cut short, just as their aliases clash.

import ./aliases { Basis, digits_of, max_digits, max_number }
import ./layout { max_slots }
import ./short_names { Key, base_size, same_bytes_same_key, short_name_size, spaces }

part proofs/numbers

// No key has this byte, so a node's can't be confused with a name's.
const wild: u8 = '*'

const all_digits: u16 = 0x3ff

// A node with no bits isn't stored.
pub type Numbers { nodes: Map<Key, u16> = Map() }
  claim every key: Key { is_sound(@nodes, key) }

// Whether a key could be a file's.
pub spec fn is_name(key: Key) -> Bool {
  every at in 0..base_size { key.byte(at) != wild }
}

// Whether a name has been added and not removed. Only those that end in a number are kept.
pub spec fn Numbers.has(self, name: Key) -> Bool {
  opaque

  is_marked(@nodes, name)
}

pub spec fn alias_key(basis: Basis, number: Int) -> Key { Key.of_bytes(basis.with_number(number)) }

pub spec fn Numbers.is_lowest_unused(self, basis: Basis, number: Int) -> Bool {
  1 <= number <= max_number
    and not @has(alias_key(basis, number))
    and every lower in 1..number { @has(alias_key(basis, lower)) }
}

// Ten numbers in a row share a node, so this many files seldom need more room.
pub fn Numbers.new(file_count: Size = 0) -> Numbers {
  require file_count <= max_slots
  claim every name: Key { not result.has(name) }

  var numbers = Numbers {}
  numbers.nodes.reserve(file_count / 8)
  numbers
}

// Notes that a file has this name, if it ends in a number.
pub inline fn Numbers.add(edit self, name: Key) {
  proved require is_name(name)
  claim every other: Key {
    if is_name(other) {
      @has(other) == ((old self).has(other) or (other == name and has_number(name)))
    }
  }

  proof name_is_leaf(name)
  var node = name, place = last_place(name) else return
  while place > 0 and digit_at(node, place) is some(digit) {
    invariant place < base_size and place == place_of(node)
    invariant is_changing(old @nodes, @nodes, name, node, true)
    decreases place

    spec before = @nodes
    spec child = node
    proof steps_up(child)
    node = with_byte(node, place, wild)
    prove node == parent_of(child) and digit == digit_of(child)
    edit digits = @nodes.get_or_insert(node, 0)
    digits |= u16(1) << digit
    is_full = digits == all_digits
    proof changes_one_bit(old @nodes, before, @nodes, name, child, true)
    if not is_full { return }
    place -= 1
  }
}

// Notes that no file has this name any more.
pub fn Numbers.remove(edit self, name: Key) {
  proved require is_name(name)
  claim every other: Key {
    if is_name(other) { @has(other) == ((old self).has(other) and other != name) }
  }

  proof name_is_leaf(name)
  var node = name, place = last_place(name) else return
  while place > 0 and digit_at(node, place) is some(digit) {
    invariant place < base_size and place == place_of(node)
    invariant is_changing(old @nodes, @nodes, name, node, false)
    decreases place

    spec before = @nodes
    spec child = node
    proof steps_up(child)
    node = with_byte(node, place, wild)
    prove node == parent_of(child) and digit == digit_of(child)
    edit digits = @nodes.get(node) else return
    was_full = digits == all_digits
    digits &= ~(u16(1) << digit)
    if digits == 0 { @nodes.swap_remove(node) }
    proof changes_one_bit(old @nodes, before, @nodes, name, child, false)
    if not was_full { return }
    place -= 1
  }
}

// Returns a basis's alias with the lowest number that isn't taken.
pub fn Numbers.lowest_unused(self, basis: Basis) -> Key {
  proved require any number in 1..=max_number { not @has(alias_key(basis, number)) }
  claim any number in 1..=max_number {
    @is_lowest_unused(basis, number) and result == alias_key(basis, number)
  }

  // It looks at a root for each size of number, and then at a node for each further digit.
  claim Numbers.bits_of.calls.size < 2 * max_digits

  for digits in 1..max_digits + 1 {
    invariant Numbers.bits_of.calls.size == digits - 1
    invariant are_taken(@nodes, basis, digits - 1)

    (root, first_place) = basis.with_blank_number(digits, wild)
    proof same_bytes_same_key(root, node_for(basis, 0, digits))

    // A number can't start with 0.
    first_digit = (~(@bits_of(root) | 1)).trailing_zeros()
    proof takes_first_digit(@nodes, basis, digits, first_digit)
    if first_digit > 9 { continue }

    var node = with_byte(root, first_place, '0' + u8(first_digit))
    spec var number = first_digit
    for place in first_place + 1..first_place + digits {
      invariant node == node_for(basis, number, first_place + digits - place)
      invariant is_first_unmarked(@nodes, basis, number, first_place + digits - place)
      invariant digits_of(number).size == place - first_place
      invariant Numbers.bits_of.calls.size == digits + place - first_place - 1

      digit = (~@bits_of(node)).trailing_zeros()
      proof takes_next_digit(@nodes, basis, number, first_place + digits - place, digit)
      node = with_byte(node, place, '0' + u8(digit))
      spec number = 10 * number + digit
    }

    proof first_is_lowest(self, basis, number)
    return node
  }

  prove every number in 1..=max_number { @has(alias_key(basis, number)) } by { five_digits(number) }
  never
}

inline fn Numbers.bits_of(self, node: Key) -> u16 { @nodes.get(node) else 0 }

// Returns where the last character of a base is, if it has a tilde.
inline fn last_place(name: Key) -> Int? {
  claim if result is some(place) { -1 <= place < base_size }

  others = name.base ^ 0x7e7e_7e7e_7e7e_7e7e
  if (others -% 0x0101_0101_0101_0101) & ~others & 0x8080_8080_8080_8080 == 0 { return none }
  base_size - 1 - (name.base ^ spaces).leading_zeros() / 8
}

inline fn digit_at(key: Key, place: Int) -> Int? {
  require 0 <= place < base_size

  claim result == if '0' <= key.byte(place) <= '9' { key.byte(place) - '0' } else { none }

  byte = u8.wrap(key.base >> (8 * place))
  if byte.is_digit() { Int(byte - '0') } else { none }
}

inline fn with_byte(key: Key, place: Int, byte: u8) -> Key {
  require 0 <= place < base_size
  claim result == spec_with_byte(key, place, byte)

  Key { ..key, base: (key.base & ~(u64(0xff) << (8 * place))) | (u64(byte) << (8 * place)) }
}
