// A hash table of slot positions. It holds no names, since those are in the slots.
//
// Each bucket is a linked list. So even on a disk that was made for all of its names to collide,
// adding takes one step and a search takes no more than a pass.

import ./layout { Position, max_slots }

part proofs/buckets

// A head's lower half is its bucket's first position, and the last position links to itself. Its
// upper half has a bit for each hash that has been added since the bucket was empty, so that most
// searches for an absent name end there.
//
// `items` is only for proofs, and has what was added at each position.
pub type Buckets { heads: List<u32>, links: List<u16>, items: ProofOnly<List<Item>> }
  where 1 <= heads.size <= max_slots, links.size <= max_slots
  claim @items.size == @links.size
  claim are_heads(@heads, @items) and are_links(@links, @items) and are_distinct(@items)

// Makes a table for the positions below `slot_count`.
pub fn Buckets.new(slot_count: Size) -> Buckets {
  require slot_count <= max_slots
  claim result.size() == slot_count
  claim every at in 0..slot_count { result.hash_at(at) is none }

  Buckets {
    heads: List.filled(slot_count / 2 + 1, 0),
    links: List.filled(slot_count, 0),
    items: proof_only(range_list(0, slot_count).map(_ => Item {})),
  }
}

pub spec fn Buckets.size(self) -> Int { @links.size }

// The hash that a position was added with, if it's in the table.
pub spec fn Buckets.hash_at(self, at: Int) -> u64? {
  opaque

  claim if result is not none { 0 <= at < @size() }

  if is_listed(@items, at) { @items[at].hash } else { none }
}

// How many positions the fullest bucket has, which is as many as any search visits.
pub spec fn Buckets.longest(self) -> Int {
  opaque

  claim result >= 0 and every item in @items { item.rank < result }

  longest_in(@items)
}

inline fn bucket_of(hash: u64, count: Size) -> Size {
  require 1 <= count <= max_slots
  claim result < count

  (Int(hash >> 32) * count) >> 32
}

inline fn bit_of(hash: u64) -> u32 { u32(0x1_0000) << Int((hash >> 32) & 15) }

pub inline fn Buckets.add(edit self, at: Position, hash: u64) {
  proved require at < @size() and @hash_at(at) is none
  claim @size() == (old self).size()
  claim every other in 0..@size() {
    @hash_at(other) == if other == at { hash } else { (old self).hash_at(other) }
  }

  bucket = bucket_of(hash, @heads.size)
  head = @heads[bucket]
  @links[at] = if head == 0 { u16(at) } else { u16.wrap(head) }
  @heads[bucket] = (head & 0xffff_0000) | bit_of(hash) | u32(at)
  proof added_head(head, hash, u16(at))
  spec rank = if head == 0 { 0 } else { @items[first_of(head)].rank + 1 }
  @items = proof_only(@items.with_item_at(at, Item { hash, bucket, rank }))
}

// Removes a position that was added with this hash.
pub fn Buckets.remove(edit self, at: Position, hash: u64) {
  proved require @hash_at(at) == hash
  claim @longest() <= (old self).longest()
  claim @size() == (old self).size()
  claim every other in 0..@size() {
    @hash_at(other) == if other == at { none } else { (old self).hash_at(other) }
  }

  bucket = bucket_of(hash, @heads.size)
  head = @heads[bucket]
  next = @links[at]
  var before = u16.wrap(head)
  if before == at {
    @heads[bucket] = if next == at { 0 } else { (head & 0xffff_0000) | next }
    proof moved_head(head, next)
  } else {
    while @links[before] != at {
      invariant is_listed(@items, before) and @items[before].bucket == bucket
      invariant @items[before].rank > @items[at].rank
      decreases @items[before].rank

      before = @links[before]
    }

    @links[before] = if next == at { before } else { next }
  }

  @items = proof_only(without(@items, at))
}

// Goes through every position that was added with this hash, and maybe others in its bucket.
pub inline fn Buckets.walk(self, hash: u64) -> Walk {
  spec positions = result.remaining()
  claim positions.size <= @longest()
  claim every at in positions { @hash_at(at) is not none }
  claim every at in 0..@size() {
    if @hash_at(at) == hash { positions.has(at) }
  }

  head = @heads[bucket_of(hash, @heads.size)]
  Walk { buckets: self, ahead: if head & bit_of(hash) == 0 { none } else { u16.wrap(head) } }
}

pub type Walk { buckets: read Buckets, ahead: u16? }
  claim if @ahead is some(at) { is_listed(@buckets.items, at) }

pub spec fn Walk.remaining(self) -> List<Int> {
  if @ahead is some(at) { trail(@buckets, at) } else { [] }
}

pub Walk is Iterator {
  inline fn next(edit self) -> Position? {
    claim (old self).remaining() == if result is some(at) { [at] + @remaining() } else { [] }

    at = try @ahead
    next = @buckets.links[at]
    @ahead = if next == at { none } else { next }
    at
  }
}
