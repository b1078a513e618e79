import ./longnames { Directory }
import ./samples { short_entry, unused }

// These names' hashes differ, but agree in the bits that choose a bucket among 33, and a bit in it.
fn colliding_names(count: Size) -> List<Text> {
  var found = List<Text>(), number = 0
  while found.size < count {
    name = "N{number}"
    hash = hash_of_key(Key.of(name.pad_end(11))) >> 32
    if hash < (1 << 32) / 33 and hash % 16 == 0 { found.push(name) }
    number += 1
  }

  found
}

test "files whose names were chosen to collide are all found, and all kept" {
  colliding = colliding_names(longest_search + 8)
  disk = colliding.flat_map(name => short_entry(name.pad_end(11))) + unused(64 - colliding.size)
  var directory = Directory.from_bytes(disk)
  expect directory.tidy().lost_long_names.is_empty() and directory.to_bytes() == disk
  for at, name in colliding {
    expect directory.add(name) fails :name_taken
    expect directory.remove(name).first_slot == at and directory.find(name) is none
  }
}
