// A hash table of slot positions. It holds no names, since those are in the slots.
//
// Each bucket is a linked list. So even on a disk that was made for all of its names to collide,
// adding takes one step and a search takes no more than a pass.

import ./layout { Position, max_slots }

// A head's lower half is its bucket's first position, and the last position links to itself. Its
// upper half has a bit for each hash that has been added since the bucket was empty, so that most
// searches for an absent name end there.
pub type Buckets { heads: List<u32>, links: List<u16> }
  where 1 <= heads.size <= max_slots, links.size <= max_slots

// Makes a table for the positions below `slot_count`.
pub fn Buckets.new(slot_count: Size) -> Buckets {
  require slot_count <= max_slots

  Buckets { heads: List.filled(slot_count / 2 + 1, 0), links: List.filled(slot_count, 0) }
}

inline fn Buckets.bucket_of(self, hash: u64) -> Size { (Int(hash >> 32) * @heads.size) >> 32 }
inline fn bit_of(hash: u64) -> u32 { u32(0x1_0000) << Int((hash >> 32) & 15) }

pub inline fn Buckets.add(edit self, at: Position, hash: u64) {
  edit head = @heads[@bucket_of(hash)]
  @links[at] = if head == 0 { u16(at) } else { u16.wrap(head) }
  head = (head & 0xffff_0000) | bit_of(hash) | u32(at)
}

// Removes a position that was added with this hash.
pub fn Buckets.remove(edit self, at: Position, hash: u64) {
  edit head = @heads[@bucket_of(hash)]
  next = @links[at]
  var before = u16.wrap(head)
  if before == at {
    head = if next == at { 0 } else { (head & 0xffff_0000) | next }
    return
  }

  while @links[before] != at {
    before = @next(before) else panic("the position is in its bucket")
  }

  @links[before] = if next == at { before } else { next }
}

// Starts a list that has every position that was added with this hash, and maybe others.
pub inline fn Buckets.first(self, hash: u64) -> u16? {
  head = @heads[@bucket_of(hash)]
  if head & bit_of(hash) == 0 { none } else { u16.wrap(head) }
}

// Returns each bucket's positions in order, so that two tables can be compared.
pub fn Buckets.contents(self) -> List<List<u16>> {
  @heads.map(head => {
    var positions = List<u16>(), next: u16? = if head == 0 { none } else { u16.wrap(head) }
    while next is some(at) and at < @links.size and positions.size <= @links.size {
      positions.push(at)
      next = @next(at)
    }

    positions.sorted()
  })
}

pub inline fn Buckets.next(self, at: Position) -> u16? {
  next = @links[at]
  if next == at { none } else { next }
}
