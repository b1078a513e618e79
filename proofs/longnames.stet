// Why a Directory's calls keep the rules.

part of longnames

proof fn writes_its_names(before: [Slot], after: [Slot], name: Name, start: Int, at: Int) {
  spec alias = after[at][..short_name_size]

  require 0 <= start <= before.size,
    at == start or at == start + name.pieces.size,
    after.size == max(before.size, at + 1)
  require is_first_room(before, start, at + 1 - start),
    every i in 0..before.size { start <= i <= at or after[i] == before[i] }
  require short_names.is_plain(alias), layout.has_file_attributes(after[at])
  require every i in start..at {
    layout.is_written(after[i], at - i, i == start, name, short_names.sum_of(alias))
  }

  claim differ_by_file(before, after, start, at)
    and alias_at(after, at) == folded(spelling_of(alias))
  claim long_name_at(after, at) == if start == at { none } else { folded(name.units) }
  claim start == at or layout.units_in(after[start..at]) == name.units

  prove start == 0 or not rules.is_free(before, start - 1, at + 1 - start)
  prove is_file_at(after, at)
  files.stores_one_file(before, after, start, at)
  if start < at {
    layout.chain_reads_back(
      after[start..at],
      name,
      short_names.sum_of(after[at][..short_name_size]),
    )
  }

  unfold alias_at(after, at)
  unfold long_name_at(after, at)
}

proof fn keeps_the_rest(slots: [Slot], at: Int) {
  require is_file_at(slots, at)
  claim keeps_others(slots, without_file(slots, at), at)

  deletes_one_file(slots, at)
}
