// Why two names have the same key just when they differ in nothing but case.

part of short_names

pub proof fn packs(bytes: [u8]) {
  require bytes.size == short_name_size
  claim Key { base: bytes.load_le64(0), extension: bytes.load_le32(base_size - 1) >> 8 }.has_bytes(
    bytes
  )

  key = Key { base: bytes.load_le64(0), extension: bytes.load_le32(base_size - 1) >> 8 }
  prove key.byte(short_name_size) == 0
  prove every at in 0..short_name_size { key.byte(at) == bytes[at] } by { cases at }
}

pub proof fn same_bytes_same_key(a: Key, b: Key) {
  require every at in 0..=short_name_size { a.byte(at) == b.byte(at) }
  claim a == b

  prove a.byte(0) == b.byte(0)
    and a.byte(1) == b.byte(1)
    and a.byte(2) == b.byte(2)
    and a.byte(3) == b.byte(3)
  prove a.byte(4) == b.byte(4)
    and a.byte(5) == b.byte(5)
    and a.byte(6) == b.byte(6)
    and a.byte(7) == b.byte(7)
  prove a.byte(8) == b.byte(8)
    and a.byte(9) == b.byte(9)
    and a.byte(10) == b.byte(10)
    and a.byte(11) == b.byte(11)
  prove a.base == b.base by bits
  prove a.extension == b.extension by bits
}
