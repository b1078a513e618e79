import ./longnames { Directory }
import ./samples { short_entry, unused }

// These names' hashes differ, but agree in the bits that choose a bucket among 33, and a bit in it.
fn colliding_names(count: Size) -> List<Text> {
  var found = List<Text>(), number = 0
  while found.size < count {
    name = "N{number}"
    hash = hash_of_key(Key.of(name.pad_end(11))) >> 32
    if hash < (1 << 32) / 33 and hash % 16 == 0 { found.push(name) }
    number += 1
  }

  found
}

test "files whose names were chosen to collide are all found, and all kept" {
  colliding = colliding_names(longest_search + 8)
  disk = colliding.flat_map(name => short_entry(name.pad_end(11))) + unused(64 - colliding.size)
  var directory = Directory.from_bytes(disk)
  expect directory.tidy().lost_long_names.is_empty() and directory.to_bytes() == disk
  for at, name in colliding {
    expect directory.add(name) fails :name_taken
    expect directory.remove(name).first_slot == at and directory.find(name) is none
  }
}

fn Index.fullest_bucket(self, slots: [Slot]) -> Size {
  var most: Size = 0
  for at, slot in slots {
    if kind_of(slot) != :file { continue }
    each_name(slots, file_at(slots, at), (_, hash, _) => {
      most = max(most, @names.walk(hash).count())
    })
  }

  most
}

// The claims limit a call's work by the fullest bucket. This shows that the hash keeps that small.
test "thousands of similar names are spread among the buckets" {
  set_time_limit(120s)
  pattern = each("Springfield Township Road #.plt", "# Springfield Township", "Улица #", "JOB#.PLT")
  var directory = Directory.new(32_768)
  for number in 1..=5000 { _ = directory.add(pattern.replace("#", "{number}")) }

  var slots = List<Slot>.filled(directory.capacity, [0; 32])
  for at, byte in directory.to_bytes() { slots[at / 32][at % 32] = byte }
  expect Index.of(slots, slots.size).fullest_bucket(slots) <= 12
}
