// Slots as another system would write them, built from the format's description without any of the
// package's code.

// `short` is the eleven bytes as they're stored.
pub fn short_entry(short: [u8], attributes: u8 = 0x20) -> List<u8> {
  var slot = concat([short, [attributes]])
  slot.grow_to(32, 0)
  slot
}

pub fn checksum(short: [u8]) -> u8 {
  var sum = 0
  for byte in short { sum = (sum % 2 * 128 + sum / 2 + byte) % 256 }
  u8(sum)
}

pub fn chain(name: Str, short: [u8]) -> List<u8> {
  var units = name.to_utf16()
  if units.size % 13 != 0 { units.push(0) }
  while units.size % 13 != 0 { units.push(0xffff) }

  var bytes = List<u8>()
  count = units.size / 13
  for number in reverse 1..=count {
    part = units[(number - 1) * 13..number * 13]
    bytes.push(u8(if number == count { number + 0x40 } else { number }))
    for unit in part[..5] { bytes.put_le16(unit) }
    bytes.extend([0x0f, 0, checksum(short)])
    for unit in part[5..11] { bytes.put_le16(unit) }
    bytes.put_le16(0)
    for unit in part[11..] { bytes.put_le16(unit) }
  }

  bytes
}

pub fn file(name: Str, short: [u8]) -> List<u8> { chain(name, short) + short_entry(short) }

pub fn unused(slot_count: Size) -> List<u8> { List.filled(slot_count * 32, u8(0)) }

// СОК.PLT and ТОК.PLT, which code page 437 shows as æÄè.PLT and ÆÄè.PLT, in clusters 2 and 3.
pub fn russian_disk() -> List<u8> {
  var bytes = concat([
    short_entry(concat([[0x91, 0x8e, 0x8a], "     PLT"])),
    short_entry(concat([[0x92, 0x8e, 0x8a], "     PLT"])),
    unused(14),
  ])

  bytes.store_le16(26, 2)
  bytes.store_le16(32 + 26, 3)
  bytes
}

// The names that DOS keeps for its devices.
pub fn devices() -> List<Text> {
  var all: List<Text> = ["CON", "PRN", "AUX", "NUL", "CLOCK$"]
  for number in 1..=9 { all.extend(["COM{number}", "LPT{number}"]) }
  all
}
