import codec
import ./short_names { as_short_name }

fn short_entry(text: Str) -> Slot {
  var slot: Slot = [0; slot_size]
  slot[..short_name_size].copy_from(as_short_name(text.to_utf16()) else panic("it isn't short"))
  slot
}

fn chain_for(name: Name, short: ShortName) -> List<Slot> {
  var chain = List<Slot>.filled(chain_size_for(name), [0; slot_size])
  write_chain(edit chain, name, short)
  chain
}

fn file_slots(long: Str, short: Str) -> List<Slot> {
  entry = short_entry(short)
  var slots = chain_for(Name.parse(long), short_name_of(entry))
  slots.push(entry)
  slots
}

fn last_chain_size(slots: [Slot]) -> Size { chain_size(slots, slots.size - 1) }

test "the format, worked by hand" {
  expect file_slots("The quick brown.fox", "THEQUI~1.FOX")[..2].map(slot => codec.hex(slot)) == [
    "42" + "77006e002e0066006f00" + "0f0007" + "78000000ffffffffffffffff" + "0000" + "ffffffff",
    "01" + "54006800650020007100" + "0f0007" + "7500690063006b0020006200" + "0000" + "72006f00",
  ]
}

test "a name of any size reads back" {
  for size in 1..=255 {
    text = "Côte 0123456789".repeat(20).first_chars(size - 1) + "z"
    slots = file_slots(text, "COTE~1")
    expect last_chain_size(slots) == (size + 12) / 13
    expect name_in(slots[..slots.size - 1]) == text
  }
}

test "a surrogate pair may span two slots" {
  expect name_in(file_slots("twelve units🚧", "A")[..2]) == "twelve units🚧"
}

test "a chain with a slot that's missing, deleted, moved or from another file is ignored" {
  var slots = file_slots("Springfield Township Line Road.plt", "SPRING~1.PLT")
  expect last_chain_size(slots) == 3

  at = each(0..3)
  match each("missing", "deleted", "moved", "checksum") {
    "missing" => _ = slots.remove(at)
    "deleted" => slots[at][0] = deleted_mark
    "moved" => slots.swap(at, (at + 1) % 3)
    else => slots[at][checksum_at] ^= 1
  }

  expect last_chain_size(slots) == 0
}

test "a chain is ignored once its short entry has been renamed" {
  var slots = file_slots("Oak Road.plt", "OAKROA~1.PLT")
  slots[1] = short_entry("OAK.PLT")
  expect last_chain_size(slots) == 0
}

test "a stray slot before a chain isn't part of it" {
  slots = file_slots("Oak Road.plt", "OAKROA~1.PLT")
  expect last_chain_size(slots[..1] + slots) == 1
}

test "a name that no file may have isn't read" {
  var slots = file_slots("Oak Road and Elm Street", "OAKROA~1")
  slots[1].store_le16(3, each(u16('/'), 0, 0xd800))
  expect name_in(slots[..2]) is none
}

test "a chain matches its own name in any case, and no longer or shorter one" {
  for size in 1..=40 {
    chain = chain_for(Name.parse("é".repeat(size)), [0; short_name_size])
    for other in 1..=41 {
      expect chain_matches(chain, Name.parse("É".repeat(other))) == (other == size)
    }
  }
}

test "a name that fills its slots may have one more, for its terminator" {
  var chain = file_slots("Thirteen long!", "A")[..2].list()
  chain[0].store_le16(1, 0)
  expect name_in(chain) == "Thirteen long"
  expect chain_matches(chain, Name.parse("thirteen long"))
}
