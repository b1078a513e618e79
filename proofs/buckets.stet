// What makes the heads and links of buckets.stet into lists.

part of buckets

// `rank` is how many positions follow this one in its bucket, or -1 if it's in none.
spec data Item { hash: u64 = 0, bucket: Int = -1, rank: Int = -1 }

spec fn is_listed(items: [Item], at: Int) -> Bool { 0 <= at < items.size and items[at].rank >= 0 }

spec fn first_of(head: u32) -> Int { u16.wrap(head) }

spec fn has_hash(head: u32, hash: u64) -> Bool {
  opaque

  claim if result { head != 0 }

  head & bit_of(hash) != 0
}

// A bucket starts at its highest rank, and has a bit for each of its hashes.
spec fn are_heads(heads: [u32], items: [Item]) -> Bool {
  1 <= heads.size <= max_slots
    and (every bucket, head in heads {
      head == 0 or (is_listed(items, first_of(head)) and items[first_of(head)].bucket == bucket)
    })
    and every item in items {
      if item.rank >= 0 {
        item.bucket == bucket_of(item.hash, heads.size)
          and has_hash(heads[item.bucket], item.hash)
          and item.rank <= items[first_of(heads[item.bucket])].rank
      }
    }
}

// Each position links to the one whose rank is next below its own.
spec fn are_links(links: [u16], items: [Item]) -> Bool {
  links.size == items.size and every at, item in items {
    next = links[at]
    if item.rank == 0 {
      next == at
    } else {
      item.rank < 0
        or (next < items.size
          and items[next].bucket == item.bucket
          and items[next].rank == item.rank - 1)
    }
  }
}

spec fn are_distinct(items: [Item]) -> Bool {
  every a in 0..items.size {
    every b in 0..items.size {
      a == b
        or items[a].rank < 0
        or items[a].bucket != items[b].bucket
        or items[a].rank != items[b].rank
    }
  }
}

// The items once one has been removed, which leaves those ahead of it a step nearer the end.
spec fn without(items: [Item], at: Int) -> List<Item> {
  opaque

  require 0 <= at < items.size
  claim result.size == items.size
  claim every i in 0..items.size {
    result[i] == if i == at { Item {} } else { moved_up(items[i], items[at]) }
  }

  items.map(item => moved_up(item, items[at])).with_item_at(at, Item {})
}

spec fn moved_up(item: Item, gone: Item) -> Item {
  is_ahead = item.bucket == gone.bucket and item.rank > gone.rank
  Item { ..item, rank: if is_ahead { item.rank - 1 } else { item.rank } }
}

proof fn added_head(head: u32, hash: u64, at: u16) {
  spec added = (head & 0xffff_0000) | bit_of(hash) | u32(at)
  claim first_of(added) == at and has_hash(added, hash)
  claim every other: u64 {
    if has_hash(head, other) { has_hash(added, other) }
  }
}

proof fn moved_head(head: u32, next: u16) {
  spec moved = (head & 0xffff_0000) | next
  claim first_of(moved) == next
  claim every hash: u64 {
    if has_hash(head, hash) { has_hash(moved, hash) }
  }
}

spec fn longest_in(items: [Item]) -> Int {
  opaque

  decreases items.size
  claim result >= 0 and every item in items { item.rank < result }
  claim result == 0 or any item in items { item.rank + 1 == result }

  last = items.last() else return 0
  max(longest_in(items[..items.size - 1]), last.rank + 1)
}

// The positions that a search visits from this one on, which are those of each lower rank.
spec fn trail(buckets: Buckets, at: Int) -> List<Int> {
  opaque

  require is_listed(buckets.items, at)
  decreases buckets.items[at].rank

  spec first = buckets.items[at]
  claim result.size == first.rank + 1
  claim every i, place in result {
    is_listed(buckets.items, place)
      and buckets.items[place].bucket == first.bucket
      and buckets.items[place].rank == first.rank - i
  }

  claim every place, item in buckets.items {
    if item.bucket == first.bucket and 0 <= item.rank <= first.rank { result.has(place) }
  }

  if buckets.items[at].rank == 0 { [at] } else { [at] + trail(buckets, buckets.links[at]) }
}

// No search visits a position twice.
pub proof fn is_at_most_a_pass(buckets: Buckets, count: Int) {
  require count >= 0, every at in 0..buckets.size() { at < count or buckets.hash_at(at) is none }
  claim buckets.longest() <= count

  prove every at in 0..buckets.size() { buckets.items[at].rank < count } by {
    pigeonhole_in_range(trail(buckets, at), place => place, 0, count)
  }
}
