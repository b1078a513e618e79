// The numbers that aliases have taken, kept so that the lowest unused one is found in a few steps.
//
// They form a tree by their digits. The node SPRI~12* has a bit for each of SPRI~120 to SPRI~129
// that's taken, and SPRI~1** has a bit for each of SPRI~10* to SPRI~19* that's full. Names with
// different stems share nodes once the stems are cut short, just as their aliases clash.

import ./aliases { Basis, max_digits }
import ./short_names { Key, base_size, spaces }

// No key has this byte, so a node's can't be confused with a name's.
const wild: u8 = '*'

const all_digits: u16 = 0x3ff

// A node with no bits isn't stored.
pub type Numbers { nodes: Map<Key, u16> = Map() }

// Ten numbers in a row share a node, so this many files seldom need more room.
pub fn Numbers.new(file_count: Size = 0) -> Numbers {
  var numbers = Numbers {}
  numbers.nodes.reserve(file_count / 8)
  numbers
}

// Notes that a file has this name, if it ends in a number.
pub inline fn Numbers.add(edit self, name: Key) {
  var node = name, place = last_place(name) else return
  while place > 0 and digit_at(node, place) is some(digit) {
    node = with_byte(node, place, wild)
    edit digits = @nodes.get_or_insert(node, 0)
    digits |= u16(1) << digit
    if digits != all_digits { return }
    place -= 1
  }
}

// Notes that no file has this name any more.
pub fn Numbers.remove(edit self, name: Key) {
  var node = name, place = last_place(name) else return
  while place > 0 and digit_at(node, place) is some(digit) {
    node = with_byte(node, place, wild)
    edit digits = @nodes.get(node) else return
    was_full = digits == all_digits
    digits &= ~(u16(1) << digit)
    if digits == 0 { @nodes.swap_remove(node) }
    if not was_full { return }
    place -= 1
  }
}

// Returns a basis's alias with the lowest number that isn't taken.
pub fn Numbers.lowest_unused(self, basis: Basis) -> Key {
  for digits in 1..=max_digits {
    (root, first_place) = basis.with_blank_number(digits, wild)

    // A number can't start with 0.
    first_digit = (~(@digits_of(root) | 1)).trailing_zeros()
    if first_digit > 9 { continue }

    var node = with_byte(root, first_place, '0' + u8(first_digit))
    for place in first_place + 1..first_place + digits {
      node = with_byte(node, place, '0' + u8((~@digits_of(node)).trailing_zeros()))
    }

    return node
  }

  panic("there are more numbers than slots")
}

inline fn Numbers.digits_of(self, node: Key) -> u16 { @nodes.get(node) else 0 }

// Returns where the last character of a base is, if it has a tilde.
inline fn last_place(name: Key) -> Int? {
  claim if result is some(place) { place < base_size }

  others = name.base ^ 0x7e7e_7e7e_7e7e_7e7e
  if (others -% 0x0101_0101_0101_0101) & ~others & 0x8080_8080_8080_8080 == 0 { return none }
  base_size - 1 - (name.base ^ spaces).leading_zeros() / 8
}

inline fn digit_at(key: Key, place: Int) -> Int? {
  require 0 <= place < base_size

  byte = u8.wrap(key.base >> (8 * place))
  if byte.is_digit() { Int(byte - '0') } else { none }
}

inline fn with_byte(key: Key, place: Int, byte: u8) -> Key {
  require 0 <= place < base_size

  Key { ..key, base: (key.base & ~(u64(0xff) << (8 * place))) | (u64(byte) << (8 * place)) }
}
