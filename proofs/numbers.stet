// Why the tree in numbers.stet leads to the lowest unused number.

part of numbers

// Where a key's first wild byte is, or `base_size` if it's a name.
spec fn first_wild(key: Key) -> Int {
  opaque

  claim 0 <= result <= base_size and (result == base_size or key.byte(result) == wild)
  claim every at in 0..result { key.byte(at) != wild }

  for at in 0..base_size {
    invariant every earlier in 0..at { key.byte(earlier) != wild }

    if key.byte(at) == wild { return at }
  }

  base_size
}

// Where the last character of a base is, if it has a tilde, or else -1.
spec fn end_of_base(key: Key) -> Int {
  others = key.base ^ 0x7e7e_7e7e_7e7e_7e7e
  has_tilde = (others -% 0x0101_0101_0101_0101) & ~others & 0x8080_8080_8080_8080 != 0
  if has_tilde { base_size - 1 - (key.base ^ spaces).leading_zeros() / 8 } else { -1 }
}

spec fn spec_with_byte(key: Key, place: Int, byte: u8) -> Key {
  opaque

  require 0 <= place < base_size
  claim every at in 0..=short_name_size {
    result.byte(at) == if at == place { byte } else { key.byte(at) }
  }

  Key { ..key, base: (key.base & ~(u64(0xff) <<% (8 * place))) | (u64(byte) <<% (8 * place)) }
}

// Where the digit is that says which of its parent's bits a key has.
spec fn place_of(key: Key) -> Int {
  opaque

  claim -1 <= result < first_wild(key)
  claim first_wild(key) == base_size or result == first_wild(key) - 1

  if first_wild(key) < base_size { first_wild(key) - 1 } else { end_of_base(key) }
}

spec fn digit_of(key: Key) -> Int { key.byte(place_of(key)) - '0' }

// Whether a key has a parent.
pub spec fn has_number(key: Key) -> Bool { place_of(key) > 0 and 0 <= digit_of(key) <= 9 }

spec fn parent_of(key: Key) -> Key {
  opaque

  spec_with_byte(key, max(place_of(key), 0), wild)
}

spec fn bits_in(nodes: Map<Key, u16>, node: Key) -> u16 { nodes.get(node) else 0 }

spec fn is_marked(nodes: Map<Key, u16>, key: Key) -> Bool {
  has_number(key) and has_bit(bits_in(nodes, parent_of(key)), digit_of(key))
}

// A node is marked in its parent just if it's full.
spec fn is_sound(nodes: Map<Key, u16>, key: Key) -> Bool {
  bits_in(nodes, key) <= all_digits
    and if first_wild(key) < base_size and has_number(key) {
      is_marked(nodes, key) == (bits_in(nodes, key) == all_digits)
    }
}

// Whether a name's mark is being changed, and all that's left is to give `node` the same one.
spec fn is_changing(
  first: Map<Key, u16>,
  nodes: Map<Key, u16>,
  name: Key,
  node: Key,
  mark: Bool,
) -> Bool {
  (every key: Key { key == node or is_sound(nodes, key) })
    and bits_in(nodes, node) <= all_digits
    and first_wild(name) == base_size
    and (node == name
      or (has_number(name)
        and first_wild(node) < base_size
        and (bits_in(nodes, node) == all_digits) == mark))
    and every other: Key {
      if first_wild(other) == base_size {
        is_marked(nodes, other)
          == if other == name and node != name { mark } else { is_marked(first, other) }
      }
    }
}

proof fn name_is_leaf(name: Key) {
  require is_name(name)
  claim first_wild(name) == base_size and place_of(name) == (last_place(name) else -1)
}

proof fn steps_up(key: Key) {
  require has_number(key)
  claim parent_of(key) == spec_with_byte(key, place_of(key), wild)
  claim first_wild(parent_of(key)) == place_of(key)
}

proof fn has_its_own_bit(a: Key, b: Key) {
  require has_number(a), has_number(b), parent_of(a) == parent_of(b), digit_of(a) == digit_of(b)
  claim a == b

  steps_up(a)
  steps_up(b)
  prove every at in 0..=short_name_size { a.byte(at) == b.byte(at) }
}

spec fn with_bit(bits: u16, digit: Int, mark: Bool) -> u16 {
  require 0 <= digit <= 9

  if mark { bits | (u16(1) <<% digit) } else { bits & ~(u16(1) <<% digit) }
}

proof fn sets_its_bit(bits: u16, digit: Int, mark: Bool) {
  require 0 <= digit <= 9, bits <= all_digits

  spec after = with_bit(bits, digit, mark)
  claim after <= all_digits
    and if mark { bits != all_digits or after == bits } else { after != all_digits }
  claim every other in 0..10 {
    has_bit(after, other) == if other == digit { mark } else { has_bit(bits, other) }
  }
}

proof fn changes_one_bit(
  first: Map<Key, u16>,
  before: Map<Key, u16>,
  after: Map<Key, u16>,
  name: Key,
  child: Key,
  mark: Bool,
) {
  spec parent = parent_of(child)

  require has_number(child), is_changing(first, before, name, child, mark)
  require bits_in(after, parent) == with_bit(bits_in(before, parent), digit_of(child), mark)
  require every key: Key { key == parent or bits_in(after, key) == bits_in(before, key) }

  claim every key: Key { key == parent or is_sound(after, key) }
  claim if (bits_in(after, parent) == all_digits) == mark {
    is_changing(first, after, name, parent, mark)
  }

  claim if (bits_in(after, parent) == all_digits) == (bits_in(before, parent) == all_digits) {
    is_sound(after, parent)
  }

  claim has_number(name) and every other: Key {
    if first_wild(other) == base_size {
      is_marked(after, other) == if other == name { mark } else { is_marked(first, other) }
    }
  }

  sets_its_bit(bits_in(before, parent), digit_of(child), mark)
  prove every key: Key {
    is_marked(after, key) == if key == child { mark } else { is_marked(before, key) }
  } by {
    if has_number(key) and parent_of(key) == parent and digit_of(key) == digit_of(child) {
      has_its_own_bit(key, child)
    }
  }
}

// The node for the numbers that start with these digits, and have `wilds` more.
spec fn node_for(basis: Basis, prefix: Int, wilds: Int) -> Key {
  Key.of_bytes(basis.with_tail(digits_of(prefix) + repeated_byte(wild, max(wilds, 0))))
}

proof fn is_child(basis: Basis, prefix: Int, wilds: Int) {
  spec size = digits_of(prefix).size
  spec node = node_for(basis, prefix, wilds)
  spec parent = node_for(basis, prefix / 10, wilds + 1)
  spec place = basis.tilde_at(size + wilds) + size

  require prefix >= 1, wilds >= 0, size + wilds <= max_digits

  claim has_number(node) and digit_of(node) == prefix % 10 and parent_of(node) == parent
  claim (first_wild(node) < base_size) == (wilds > 0)
  claim 2 <= place < base_size and node == spec_with_byte(parent, place, u8('0' + prefix % 10))

  digit = u8('0' + prefix % 10)
  tail = digits_of(prefix) + repeated_byte(wild, wilds)
  above = digits_of(prefix / 10) + repeated_byte(wild, wilds + 1)
  tails_differ(basis, tail, above, size - 1)
  wilds_follow(basis, digits_of(prefix), wilds)
  if wilds == 0 { ends_at(node, basis.tilde_at(size), place) }

  prove place_of(node) == place
  same_bytes_same_key(parent_of(node), parent)
  same_bytes_same_key(node, spec_with_byte(parent, place, digit))
}

proof fn tails_differ(basis: Basis, a: [u8], b: [u8], at: Int) {
  spec first = Key.of_bytes(basis.with_tail(a))
  spec second = Key.of_bytes(basis.with_tail(b))
  spec place = basis.tilde_at(a.size) + 1 + at

  require 0 <= at < a.size <= max_digits,
    b.size == a.size,
    every i in 0..a.size { i == at or a[i] == b[i] }

  claim first.byte(place) == a[at] and second.byte(place) == b[at]
  claim every i in 0..=short_name_size { i == place or first.byte(i) == second.byte(i) }
}

proof fn wilds_follow(basis: Basis, digits: [u8], wilds: Int) {
  spec node = Key.of_bytes(basis.with_tail(digits + repeated_byte(wild, max(wilds, 0))))
  spec tilde = basis.tilde_at(digits.size + wilds)

  require wilds >= 0,
    digits.size + wilds <= max_digits,
    every digit in digits { '0' <= digit <= '9' }

  claim first_wild(node) == if wilds == 0 { base_size } else { tilde + digits.size + 1 }
  claim node.byte(tilde) == '~'
    and every at in tilde + digits.size + wilds + 1..base_size { node.byte(at) == ' ' }
}

proof fn ends_at(key: Key, tilde: Int, place: Int) {
  require 0 <= tilde < place < base_size, key.byte(tilde) == '~', key.byte(place) != ' '
  require every at in place + 1..base_size { key.byte(at) == ' ' }
  claim end_of_base(key) == place

  others = key.base ^ 0x7e7e_7e7e_7e7e_7e7e
  prove (others -% 0x0101_0101_0101_0101) & ~others & 0x8080_8080_8080_8080 != 0
  prove place >= 2 or key.byte(2) == ' '
  prove place >= 3 or key.byte(3) == ' '
  prove place >= 4 or key.byte(4) == ' '
  prove place >= 5 or key.byte(5) == ' '
  prove place >= 6 or key.byte(6) == ' '
  prove place >= 7 or key.byte(7) == ' '
  prove (key.base ^ spaces) >> (8 * place) is 1..=255
}

// Whether every number of up to this many digits is taken.
spec fn are_taken(nodes: Map<Key, u16>, basis: Basis, digits: Int) -> Bool {
  opaque

  claim if digits <= 0 { result }

  every number in 1..=max_number {
    if digits_of(number).size <= digits { is_marked(nodes, alias_key(basis, number)) }
  }
}

spec fn is_first_unmarked(nodes: Map<Key, u16>, basis: Basis, prefix: Int, wilds: Int) -> Bool {
  opaque

  prefix >= 1
    and not is_marked(nodes, node_for(basis, prefix, wilds))
    and every lower in 1..prefix {
      if digits_of(lower).size == digits_of(prefix).size {
        is_marked(nodes, node_for(basis, lower, wilds))
      }
    }
}

proof fn five_digits(number: Int) {
  claim (digits_of(number).size <= max_digits) == (number <= max_number)
}

proof fn lower_is_no_longer(lower: Int, number: Int) {
  require lower <= number
  decreases number
  claim digits_of(lower).size <= digits_of(number).size

  if lower > 0 { lower_is_no_longer(lower / 10, number / 10) }
}

// A child of a marked node is marked too.
proof fn inherits_mark(nodes: Map<Key, u16>, basis: Basis, prefix: Int, wilds: Int) {
  require every key: Key { is_sound(nodes, key) }
  require prefix >= 10, wilds >= 0, digits_of(prefix).size + wilds <= max_digits
  require is_marked(nodes, node_for(basis, prefix / 10, wilds + 1))
  claim is_marked(nodes, node_for(basis, prefix, wilds))

  is_child(basis, prefix, wilds)
  prove every digit in 0..10 { has_bit(all_digits, digit) }
}

proof fn is_under_full_root(nodes: Map<Key, u16>, basis: Basis, prefix: Int, wilds: Int) {
  spec digits = digits_of(prefix).size + wilds

  require every key: Key { is_sound(nodes, key) }
  require prefix >= 1, wilds >= 0, digits <= max_digits
  require every digit in 1..10 { has_bit(bits_in(nodes, node_for(basis, 0, digits)), digit) }
  decreases prefix

  claim is_marked(nodes, node_for(basis, prefix, wilds))

  if prefix < 10 {
    prove digits_of(prefix).size == 1
    is_child(basis, prefix, wilds)
  } else {
    is_under_full_root(nodes, basis, prefix / 10, wilds + 1)
    inherits_mark(nodes, basis, prefix, wilds)
  }
}

proof fn is_first_gap(bits: u16, digit: Int) {
  require bits <= all_digits, digit == (~bits).trailing_zeros()
  claim (digit <= 9) == (bits != all_digits) and not has_bit(bits, digit) and digit <= 10
  claim every lower in 0..digit { has_bit(bits, lower) }
}

proof fn takes_first_digit(nodes: Map<Key, u16>, basis: Basis, digits: Int, digit: Int) {
  spec root = node_for(basis, 0, digits)

  require every key: Key { is_sound(nodes, key) }
  require 1 <= digits <= max_digits, are_taken(nodes, basis, digits - 1)
  require digit == (~(bits_in(nodes, root) | 1)).trailing_zeros()

  claim if digit > 9 {
    are_taken(nodes, basis, digits)
  } else {
    digits_of(digit).size == 1
      and is_first_unmarked(nodes, basis, digit, digits - 1)
      and node_for(basis, digit, digits - 1)
        == spec_with_byte(root, basis.tilde_at(digits) + 1, u8('0' + digit))
  }

  bits = bits_in(nodes, root)
  is_first_gap(bits | 1, digit)
  prove has_bit(bits | 1, 0)
    and every other in 1..11 { has_bit(bits | 1, other) == has_bit(bits, other) }
  if digit > 9 {
    prove every number in 1..=max_number {
      if digits_of(number).size == digits { is_marked(nodes, alias_key(basis, number)) }
    } by {
      is_under_full_root(nodes, basis, number, 0)
    }
  } else {
    is_child(basis, digit, digits - 1)
    prove every lower in 1..digit { is_marked(nodes, node_for(basis, lower, digits - 1)) } by {
      is_child(basis, lower, digits - 1)
    }
  }
}

proof fn takes_next_digit(nodes: Map<Key, u16>, basis: Basis, prefix: Int, wilds: Int, digit: Int) {
  spec size = digits_of(prefix).size
  spec node = node_for(basis, prefix, wilds)
  spec longer = 10 * prefix + digit

  require every key: Key { is_sound(nodes, key) }
  require wilds >= 1, size + wilds <= max_digits, is_first_unmarked(nodes, basis, prefix, wilds)
  require digit == (~bits_in(nodes, node)).trailing_zeros()

  claim digit <= 9 and digits_of(longer).size == size + 1
  claim is_first_unmarked(nodes, basis, longer, wilds - 1)
  claim node_for(basis, longer, wilds - 1)
    == spec_with_byte(node, basis.tilde_at(size + wilds) + size + 1, u8('0' + digit))

  is_child(basis, prefix, wilds)
  is_first_gap(bits_in(nodes, node), digit)
  prove digit <= 9 and longer / 10 == prefix and longer % 10 == digit
  is_child(basis, longer, wilds - 1)
  prove every lower in 1..longer {
    if digits_of(lower).size == size + 1 { is_marked(nodes, node_for(basis, lower, wilds - 1)) }
  } by {
    if lower / 10 < prefix {
      inherits_mark(nodes, basis, lower, wilds - 1)
    } else {
      is_child(basis, lower, wilds - 1)
    }
  }
}

proof fn first_is_lowest(numbers: Numbers, basis: Basis, number: Int) {
  spec digits = digits_of(number).size

  require digits <= max_digits, are_taken(numbers.nodes, basis, digits - 1)
  require is_first_unmarked(numbers.nodes, basis, number, 0)

  claim numbers.is_lowest_unused(basis, number)
    and node_for(basis, number, 0) == alias_key(basis, number)

  five_digits(number)
  prove every lower in 1..number { numbers.has(alias_key(basis, lower)) } by {
    lower_is_no_longer(lower, number)
  }
}

// Every alias is one of the names that are kept.
pub proof fn alias_has_number(basis: Basis, number: Int) {
  require 1 <= number <= max_number
  claim is_name(alias_key(basis, number)) and has_number(alias_key(basis, number))
  claim short_names.is_plain(basis.with_number(number))

  is_child(basis, number, 0)
}

pub proof fn aliases_differ(basis: Basis, a: Int, b: Int) {
  require 10_000 <= a <= max_number,
    10_000 <= b <= max_number,
    alias_key(basis, a) == alias_key(basis, b)
  claim a == b

  unfold digits_of(a) 6
  unfold digits_of(b) 6
  nodes_differ(basis, a, b, 0)
}

proof fn nodes_differ(basis: Basis, a: Int, b: Int, wilds: Int) {
  require a >= 0, b >= 0, wilds >= 0, digits_of(a).size == digits_of(b).size <= max_digits - wilds
  require node_for(basis, a, wilds) == node_for(basis, b, wilds)
  decreases a
  claim a == b

  if a > 0 {
    is_child(basis, a, wilds)
    is_child(basis, b, wilds)
    nodes_differ(basis, a / 10, b / 10, wilds + 1)
  }
}
