fn Buckets.listed(self, hash: u64) -> List<Position> { @walk(hash).list() }

// Each step adds a position, or removes it if it's there. The first and last positions are used.
test "a position is listed under its hash until it's removed" (steps: [(u8, u8)]) {
  var buckets = Buckets.new(max_slots), hashes = Map<Int, u64>()
  for (place, drawn) in steps {
    at = (max_slots - 4 + Int(place % 8)) % max_slots
    hash = (u64(drawn % 2) << 63) | (u64(drawn % 3) << 32)
    if hashes.swap_remove(at) is some(added_with) {
      buckets.remove(at, added_with)
    } else {
      buckets.add(at, hash)
      hashes[at] = hash
    }

    for position, its_hash in hashes {
      expect buckets.listed(its_hash).count(listed => listed == position) == 1
    }

    expect buckets.listed(hash).all(listed => hashes.has(listed))
  }
}
