// Why the index says what the slots do, when it's made and after each change.

part of index

// The name that the index keeps at a position.
spec fn name_at(slots: [Slot], at: Int) -> List<u16>? {
  opaque

  claim if result is not none { 0 <= at < slots.size }

  if spec_has_file(slots, at) { return alias_capitals_at(slots, at) }
  has_own_name = spec_has_file(slots, at + 1)
    and long_capitals_at(slots, at + 1) != alias_capitals_at(slots, at + 1)
  if has_own_name { long_capitals_at(slots, at + 1) } else { none }
}

spec fn key_in_name(name: List<u16>?) -> Key? { key_for(try name) }

spec fn hash_for(name: List<u16>?) -> u64? {
  opaque

  claim (result is none) == (name is none)
  claim if key_in_name(name) is some(key) { result == spec_hash_of_key(key) }

  capitals = try name
  if key_for(capitals) is some(key) { spec_hash_of_key(key) } else { long_hash(capitals) }
}

// Whether the list has every orphan before `end`. It may have other slots too.
spec fn has_orphans_before(slots: [Slot], orphans: [u16], end: Int) -> Bool {
  (every at in orphans { at < slots.size }) and every at in 0..min(end, max_slots) {
    if is_orphan(slots, at) { orphans.has(u16(at)) }
  }
}

proof fn key_is_name(name: List<u16>?) {
  claim if key_in_name(name) is some(key) { is_name(key) }

  if name is some(capitals) { short_names.key_has_no_star(capitals) }
}

spec fn is_file_in(slots: [Slot], file: File) -> Bool {
  opaque

  claim if result {
    spec_has_file(slots, file.at) and file.first == spec_first_slot_of(slots, file.at)
  }

  spec_has_file(slots, file.at)
    and file.first == spec_first_slot_of(slots, file.at)
    and key_for(alias_capitals_at(slots, file.at))
      == Key { base: file.alias_base, extension: file.alias_extension }
    and if long_capitals_at(slots, file.at) is some(name) { file.chain_hash == long_hash(name) }
}

// What `each_name` visits is what `name_at` gives.
proof fn visits_its_names(slots: [Slot], file: File) {
  require is_file_in(slots, file)

  spec alias = Key { base: file.alias_base, extension: file.alias_extension }
  spec long = name_at(slots, file.at - 1)
  claim key_in_name(name_at(slots, file.at)) == alias and is_name(alias)
  claim every at in file.first..file.at - 1 { name_at(slots, at) is none }
  claim if file.first < file.at {
    key = key_for(spec_folded(spec_units_in(slots[file.first..file.at])))
    if key == alias {
      long is none
    } else {
      long is not none
        and long != name_at(slots, file.at)
        and key_in_name(long) == key
        and if key is some(short) { is_name(short) } else { hash_for(long) == file.chain_hash }
    }
  }

  uses_its_slots(slots, file.at)
  key_is_name(name_at(slots, file.at))

  if long_capitals_at(slots, file.at) is some(name)
      and key_for(name) == key_for(alias_capitals_at(slots, file.at)) {
    same_key_same_name(name, alias_capitals_at(slots, file.at))
  }
}

// Making the index.

// The slot after the first `count` files.
spec fn after(files: [File], count: Int) -> Int {
  if 1 <= count <= files.size { files[count - 1].at + 1 } else { 0 }
}

spec fn are_files(slots: [Slot], files: [File]) -> Bool {
  opaque

  after(files, files.size) <= slots.size
    and sweeps.has_no_file(slots, after(files, files.size), slots.size)
    and every i, file in files {
      is_file_in(slots, file)
        and after(files, i) <= file.at
        and sweeps.has_no_file(slots, after(files, i), file.at)
    }
}

proof fn finds_the_files(slots: [Slot], positions: [u16], files: [File]) {
  require are_files_before(slots, positions, slots.size), files.size == positions.size
  require every i, file in files { file.at == positions[i] and is_file_in(slots, file) }
  claim are_files(slots, files)
}

// Whether no file has any of these slots.
spec fn is_gap(slots: [Slot], start: Int, end: Int) -> Bool {
  every at in start..end {
    0 <= at < slots.size
      and not spec_has_file(slots, at)
      and name_at(slots, at) is none
      and is_in_use(slots, at) == (spec_kind_of(slots[at]) == :reserved)
  }
}

proof fn comes_next(slots: [Slot], files: [File], i: Int) {
  require are_files(slots, files), 0 <= i <= files.size

  spec start = if i < files.size { Int(files[i].first) } else { slots.size }
  claim after(files, i) <= start and is_gap(slots, after(files, i), start)
  claim if i < files.size { is_file_in(slots, files[i]) }

  end = if i < files.size { Int(files[i].first) } else { slots.size }
  prove every at in after(files, i)..end {
    name_at(slots, at) is none and is_in_use(slots, at) == (spec_kind_of(slots[at]) == :reserved)
  } by {
    says_why_in_use(slots, at)
  }
}

spec fn are_listed_before(slots: [Slot], names: Buckets, end: Int) -> Bool {
  every at in 0..names.size() {
    names.hash_at(at) == if at < end { hash_for(name_at(slots, at)) } else { none }
  }
}

spec fn differ_before(slots: [Slot], end: Int) -> Bool {
  every b in 0..end {
    every a in 0..b {
      name_at(slots, a) is none or name_at(slots, a) != name_at(slots, b)
    }
  }
}

spec fn has_key_in(slots: [Slot], key: Key, end: Int) -> Bool {
  any at in 0..end { key_in_name(name_at(slots, at)) == key }
}

spec fn are_counted_before(slots: [Slot], numbers: Numbers, end: Int) -> Bool {
  every key: Key {
    if is_name(key) {
      numbers.has(key) == (has_number(key) and has_key_in(slots, key, end))
    }
  }
}

spec fn are_marked_before(slots: [Slot], used: [u64], end: Int) -> Bool {
  2 <= used.size
    and room_in(used) <= max_slots
    and used[used.size - 2] == 0
    and used[used.size - 1] == 0
    and every at: Int { is_set(used, at) == (at < end and is_in_use(slots, at)) }
}

spec fn is_key_of(slots: [Slot], file: File, key: Key) -> Bool {
  key_in_name(name_at(slots, file.at)) == key
    or (file.first < file.at and key_in_name(name_at(slots, file.at - 1)) == key)
}

spec fn has_added(slots: [Slot], before: Numbers, after: Numbers, file: File) -> Bool {
  every key: Key {
    if is_name(key) {
      after.has(key) == (before.has(key) or (has_number(key) and is_key_of(slots, file, key)))
    }
  }
}

// Changing it.

proof fn keeps_other_positions(fewer: [Slot], more: [Slot], first: Int, at: Int) {
  require differ_by_file(fewer, more, first, at)
  claim every i in 0..max_slots {
    name_at(fewer, i) == if first <= i <= at { none } else { name_at(more, i) }
  }
}

proof fn keeps_every_name(index: Index, slots: [Slot]) {
  require is_same_outside(index.slots, slots, 0, 0)
  claim every at in 0..max_slots { name_at(index.slots, at) == name_at(slots, at) }
  claim are_counted_before(slots, index.numbers, index.limit)
}

proof fn taken_is_held(slots: [Slot], name: List<u16>) {
  claim is_taken(slots, name) == any at in 0..slots.size { name_at(slots, at) == name }

  prove every at in 0..slots.size {
    if has_name(slots, at, name) { name_at(slots, position_of(slots, at, name)) == name }
  }
}

// Where the index keeps one of a file's names.
spec fn position_of(slots: [Slot], at: Int, name: [u16]) -> Int {
  if alias_capitals_at(slots, at) == name { at } else { at - 1 }
}

proof fn is_at_its_position(slots: [Slot], at: Int, name: List<u16>) {
  require has_name(slots, at, name)
  claim name_at(slots, position_of(slots, at, name)) == name
  claim spec_has_file(slots, position_of(slots, at, name)) == (alias_capitals_at(slots, at) == name)
}

proof fn has_new_names(index: Index, slots: [Slot], numbers: Numbers, file: File) {
  require is_file_in(slots, file),
    differ_by_file(index.slots, slots, file.first, file.at),
    slots.size <= index.limit
  require has_added(slots, index.numbers, numbers, file),
    not is_taken(index.slots, alias_capitals_at(slots, file.at))
  require if long_capitals_at(slots, file.at) is some(name) {
    index.may_clash or not is_taken(index.slots, name)
  }

  claim are_counted_before(slots, numbers, index.limit)
  claim index.may_clash or differ_before(slots, index.limit)

  keeps_other_positions(index.slots, slots, file.first, file.at)
  prove every key: Key {
    has_key_in(slots, key, index.limit)
      == (has_key_in(index.slots, key, index.limit) or is_key_of(slots, file, key))
  }
}

// Whether all that's in the table is in the slots.
spec fn are_some_listed(slots: [Slot], names: Buckets) -> Bool {
  every at in 0..names.size() {
    names.hash_at(at) is none or names.hash_at(at) == hash_for(name_at(slots, at))
  }
}

spec fn is_listed_key(slots: [Slot], names: Buckets, key: Key) -> Bool {
  any at in 0..names.size() {
    names.hash_at(at) is not none and key_in_name(name_at(slots, at)) == key
  }
}

spec fn are_listed_counted(slots: [Slot], names: Buckets, numbers: Numbers) -> Bool {
  every key: Key {
    if is_name(key) {
      numbers.has(key) == (has_number(key) and is_listed_key(slots, names, key))
    }
  }
}

proof fn unlists_key(slots: [Slot], before: Buckets, after: Buckets, position: Int) {
  spec name = name_at(slots, position)

  require after.size() == before.size()
  require every at in 0..after.size() {
    after.hash_at(at) == if at == position { none } else { before.hash_at(at) }
  }

  claim every key: Key {
    key_in_name(name) == key
      or is_listed_key(slots, after, key) == is_listed_key(slots, before, key)
  }

  claim if key_in_name(name) is some(key) and is_listed_key(slots, after, key) {
    is_listed_key(slots, before, key)
      and any other in 0..after.size() { other != position and name_at(slots, other) == name }
  }

  if name_at(slots, position) is some(own) and key_for(own) is not none {
    prove every at in 0..after.size() {
      if key_in_name(name_at(slots, at)) == key_for(own) { name_at(slots, at) == own }
    } by {
      same_key_same_name(own, name_at(slots, at) else [])
    }
  }
}

// `rest` has some of the names in `slots`, and the table has just those.
proof fn counts_the_listed(slots: [Slot], rest: [Slot], names: Buckets, numbers: Numbers) {
  require are_listed_before(rest, names, names.size())
  require every at in 0..names.size() {
    name_at(rest, at) is none or name_at(rest, at) == name_at(slots, at)
  }

  claim are_counted_before(rest, numbers, names.size()) == are_listed_counted(slots, names, numbers)

  prove every key: Key {
    has_key_in(rest, key, names.size()) == is_listed_key(slots, names, key)
  }
}

// Asking it.

proof fn first_fit_is_first_room(slots: [Slot], used: [u64], start: Size, size: RunSize) {
  require free_runs.is_first_fit(used, start, size),
    every at: Int { is_set(used, at) == is_in_use(slots, at) }
  claim is_first_room(slots, start, size) and start <= slots.size
}

spec fn position_of_key(slots: [Slot], key: Key) -> Int {
  opaque

  claim if has_key_in(slots, key, max_slots) {
    0 <= result < max_slots and key_in_name(name_at(slots, result)) == key
  }

  for at in 0..max_slots {
    invariant not has_key_in(slots, key, at)

    if key_in_name(name_at(slots, at)) == key { return at }
  }

  -1
}

// There are more numbers of five digits than there are positions.
proof fn has_unused_number(index: Index, basis: Basis) {
  claim any number in 1..=max_number { not index.numbers.has(alias_key(basis, number)) }

  if every number in 1..=max_number { index.numbers.has(alias_key(basis, number)) } {
    prove every number in 1..=max_number {
      has_key_in(index.slots, alias_key(basis, number), max_slots)
    } by {
      numbers.alias_has_number(basis, number)
    }

    fit_in_slots(index.slots, basis, range_list(10_000, max_number + 1))
  }
}

proof fn fit_in_slots(slots: [Slot], basis: Basis, all: [Int]) {
  require every i, number in all {
    number == 10_000 + i
      and number <= max_number
      and has_key_in(slots, alias_key(basis, number), max_slots)
  }

  claim all.size <= max_slots

  prove every j in 0..all.size {
    every i in 0..j {
      position_of_key(slots, alias_key(basis, all[i]))
        != position_of_key(slots, alias_key(basis, all[j]))
    }
  } by {
    numbers.aliases_differ(basis, all[i], all[j])
  }

  pigeonhole_in_range(all, number => position_of_key(slots, alias_key(basis, number)), 0, max_slots)
}

proof fn counts_its_number(index: Index, basis: Basis, number: Int) {
  require 1 <= number <= max_number
  claim index.numbers.has(alias_key(basis, number))
    == rules.is_number_taken(index.slots, basis, number)
  claim is_plain(basis.with_number(number))

  name = spec_folded(spelling_of(basis.with_number(number)))
  key = alias_key(basis, number)
  numbers.alias_has_number(basis, number)
  short_names.plain_is_its_key(basis.with_number(number))
  taken_is_held(index.slots, name)
  prove every at in 0..index.limit {
    (key_in_name(name_at(index.slots, at)) == key) == (name_at(index.slots, at) == name)
  } by {
    if key_in_name(name_at(index.slots, at)) == key {
      same_key_same_name(name, name_at(index.slots, at) else [])
    }
  }
}

proof fn is_lowest_in_slots(index: Index, basis: Basis, number: Int, short: [u8]) {
  require index.numbers.is_lowest_unused(basis, number), short.size == short_name_size
  require every at in 0..short_name_size { short[at] == alias_key(basis, number).byte(at) }
  claim is_lowest_unused(index.slots, basis, short) and is_plain(short)
  claim not is_taken(index.slots, spec_folded(spelling_of(short)))

  counts_its_number(index, basis, number)
  prove every lower in 1..number { rules.is_number_taken(index.slots, basis, lower) } by {
    counts_its_number(index, basis, lower)
  }
}

spec fn Sought.has_its_key(self) -> Bool {
  if self is :name(name, key) { key == key_for(spec_folded(name.units)) }
}

// Whether the name that the table keeps at this position is what's sought.
spec fn Sought.is_at(self, slots: [Slot], position: Int) -> Bool {
  match self {
    :alias(key) => spec_has_file(slots, position) and key_in_name(name_at(slots, position)) == key
    :key(key) => key_in_name(name_at(slots, position)) == key
    :name(name, _) => name_at(slots, position) == spec_folded(name.units)
  }
}

// The file whose name the table keeps at this position.
spec fn file_of(slots: [Slot], position: Int) -> Int {
  if spec_has_file(slots, position) { position } else { position + 1 }
}

spec fn Holder.is_at(self, slots: [Slot], position: Int) -> Bool {
  @at == file_of(slots, position)
    and spec_has_file(slots, @at)
    and (@chain is none) == (@at == position)
    and if @chain is some(chain) { chain == slots[spec_first_slot_of(slots, @at)..@at] }
}

// Whether the table has what's sought at this position, for a file other than the one at `except`.
spec fn is_hit(names: Buckets, slots: [Slot], sought: Sought, except: Int, position: Int) -> Bool {
  names.hash_at(position) is not none
    and sought.is_at(slots, position)
    and file_of(slots, position) != except
}

// Whether no file that a search has passed comes before this one.
spec fn is_best_so_far(
  slots: [Slot],
  spelling: List<u16>,
  except: Int,
  remaining: [Int],
  best: Int?,
) -> Bool {
  name = spec_folded(spelling)
  (if best is some(at) { at != except and has_name(slots, at, name) })
    and every position in 0..slots.size {
      other = file_of(slots, position)
      if name_at(slots, position) == name and other != except and not remaining.has(position) {
        best is some(at)
          and spec_precedence(slots, at, spelling) <= spec_precedence(slots, other, spelling)
      }
    }
}

proof fn best_is_found(slots: [Slot], spelling: List<u16>, except: Int, best: Int?) {
  require is_best_so_far(slots, spelling, except, [], best)
  claim is_found(slots, spelling, best, except)

  name = spec_folded(spelling)
  prove every at in 0..slots.size {
    if has_name(slots, at, name) {
      name_at(slots, position_of(slots, at, name)) == name
        and file_of(slots, position_of(slots, at, name)) == at
    }
  }
}

proof fn has_key_of_alias(slots: [Slot], at: Int, name: List<u16>) {
  require spec_has_file(slots, at)
  claim (key_for(name) == Key.of(slots[at])) == (name_at(slots, at) == name)

  if key_for(name) == Key.of(slots[at]) { same_key_same_name(name, alias_capitals_at(slots, at)) }
}

proof fn is_only_match(index: Index, position: Int, spelling: List<u16>, except: Int) {
  spec at = file_of(index.slots, position)

  require at != except and name_at(index.slots, position) == spec_folded(spelling)

  claim index.may_clash or is_found(index.slots, spelling, at, except)

  slots = index.slots
  name = spec_folded(spelling)
  if not index.may_clash {
    prove every other in 0..slots.size {
      if has_name(slots, other, name) { other == file_of(slots, position) }
    } by {
      is_at_its_position(slots, other, name)
    }
  }
}

pub proof fn has_no_clash(index: Index) {
  claim index.may_clash or every at in 0..index.slots.size { not rules.must_yield(index.slots, at) }

  if index.may_clash { return }
  slots = index.slots
  prove every at in 0..slots.size { not rules.must_yield(slots, at) } by {
    name = long_capitals_at(slots, at) else []
    is_at_its_position(slots, at, name)
    prove every other in 0..slots.size { other == at or not has_name(slots, other, name) } by {
      is_at_its_position(slots, other, name)
    }
  }
}

pub proof fn shares_no_long_name(index: Index, at: Int) {
  require spec_has_file(index.slots, at)
  claim index.may_clash or not rules.shares_its_long_name(index.slots, at)

  if index.may_clash { return }
  slots = index.slots
  name = long_capitals_at(slots, at) else return
  is_at_its_position(slots, at, name)
  prove every other in 0..slots.size { other == at or not has_name(slots, other, name) } by {
    if has_name(slots, other, name) { is_at_its_position(slots, other, name) }
  }
}
