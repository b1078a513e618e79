// The one pass over a directory that finds all that's needed to store a name: whether it's taken,
// which alias it gets, and where there's room for it.

import ./aliases { Basis, Family, max_number }
import ./layout {
  Slot, chain_as_alias, chain_matches, chain_size, is_in_use, kind_of, max_slots, short_name_of,
}
import ./names { Name }
import ./short_names {
  ShortName, is_short_char, short_name_for, short_name_matches, short_name_size,
}

// `start` is the first slot of the first free run that's long enough. If there's no such run, it's
// the slot after the last one in use.
pub data Survey { alias: ShortName, start: Size }

// Returns none if a file already has this name. `basis` is the name's own.
//
// A slot is free unless it's reserved or belongs to a file, so a long name that's ignored doesn't
// take up room. Since a run starts directly after a slot that's in use, a new short entry can never
// come after an old chain and be taken for its owner.
pub fn survey(slots: [Slot], name: Name, basis: Basis, slot_count: Size) -> Survey? {
  require slots.size <= max_slots

  // One pass: each file's chain is read once, and a number is looked for once in each of its names.
  claim chain_size.calls.size <= slots.size and Family.number_in.calls.size <= 2 * slots.size

  // The alias can't be taken for a mark, and the run holds nothing that's in use.
  claim if result is some(found) { is_short_char(found.alias[0]) and found.start <= slots.size }
  claim if result is some(found) {
    every i in found.start..found.start + slot_count { not is_in_use(slots, i) }
  }

  // A name is refused just when it's taken, and otherwise it gets the lowest unused number.
  claim (result is none) == any at in 0..slots.size { has_name(slots, at, name) }
  claim if result is some(found) {
    if short_name_for(name) is some(short) {
      found.alias == short
    } else {
      is_lowest_unused(slots, basis, found.alias)
    }
  }

  family = basis.family()

  // Each slot holds at most one name that could be an alias, so one of these numbers stays unused.
  var is_used = List.filled(slots.size + 2, false)
  var run_start: Size = 0, has_run = false
  spec var marked_to = 0  // Where the last file ended.
  for at, slot in slots {
    invariant is_used.size == slots.size + 2 and run_start <= at
    invariant marked_to <= at and is_used.count(used => used) <= marked_to
    invariant marked_to == 0 or kind_of(slots[marked_to - 1]) == :file

    // Until a run is long enough, `run_start` follows the last slot in use.
    invariant if has_run { run_start + slot_count <= at }
    invariant if has_run {
      every i in run_start..run_start + slot_count { not is_in_use(slots, i) }
    }

    invariant if not has_run {
      every i in run_start..at { kind_of(slots[i]) is :free | :long_name }
    }

    // No file so far has the name, and the marks are just the numbers that they have.
    invariant every earlier in 0..at { not has_name(slots, earlier, name) }
    invariant every number in 1..is_used.size {
      is_used[number] == any earlier in 0..at { has_number(slots, earlier, family, number) }
    }

    invariant chain_size.calls.size <= at and Family.number_in.calls.size <= 2 * at

    kind = kind_of(slot)
    if kind is :free | :long_name { continue }

    first = if kind == :file { at - chain_size(slots, at) } else { at }
    if not has_run {
      if first - run_start >= slot_count { has_run = true } else { run_start = at + 1 }
    }

    if kind != :file { continue }
    chain = slots[first..at]
    if short_name_matches(short_name_of(slot), name) or chain_matches(chain, name) { return none }
    mark_used(edit is_used, family, slot[..short_name_size])
    if chain_as_alias(chain) is some(long) { mark_used(edit is_used, family, long) }
    spec marked_to = at + 1
  }

  // A name that fits is its own alias, and that can't clash since the name didn't.
  alias = short_name_for(name) else {
    prove is_used[1..].count(used => used) <= slots.size
    unused = is_used[1..].find(false) else panic("there are more numbers than slots")
    prove is_lowest_unused_number(slots, family, unused + 1)
    basis.numbered(unused + 1)
  }

  Survey { alias, start: run_start }
}

fn mark_used(edit is_used: [Bool], family: Family, short: [u8]) {
  require short.size == short_name_size
  claim is_used.count(used => used) <= (old is_used).count(used => used) + 1
  claim every number in 0..is_used.size {
    is_used[number] == ((old is_used)[number] or family.number_in(short) == number)
  }

  if family.number_in(short) is some(number) and number < is_used.size { is_used[number] = true }
}

// Whether this slot is the short entry of a file whose long or short name is this name.
spec fn has_name(slots: [Slot], at: Int, name: Name) -> Bool {
  0 <= at < slots.size <= max_slots
    and kind_of(slots[at]) == :file
    and (short_name_matches(short_name_of(slots[at]), name)
      or chain_matches(slots[at - chain_size(slots, at)..at], name))
}

// Whether this slot is the short entry of a file whose long or short name has this number.
spec fn has_number(slots: [Slot], at: Int, family: Family, number: Int) -> Bool {
  0 <= at < slots.size <= max_slots
    and kind_of(slots[at]) == :file
    and (family.number_in(slots[at][..short_name_size]) == number
      or (chain_as_alias(slots[at - chain_size(slots, at)..at]) is some(long)
        and family.number_in(long) == number))
}

spec fn is_lowest_unused_number(slots: [Slot], family: Family, number: Int) -> Bool {
  (every at in 0..slots.size { not has_number(slots, at, family, number) })
    and every lower in 1..number {
      any at in 0..slots.size { has_number(slots, at, family, lower) }
    }
}

spec fn is_lowest_unused(slots: [Slot], basis: Basis, alias: ShortName) -> Bool {
  any number in 1..=max_number {
    is_lowest_unused_number(slots, basis.family(), number) and alias == basis.numbered(number)
  }
}
