// The layout of a directory's 32-byte slots, which is VFAT's. Numbers are little-endian.
//
//   A short entry                        A long-name slot
//    0  the short name (11)               0  its number from 1, plus 0x40 if it ends the name
//   11  attributes                        1  five UTF-16 units of the name
//   12  lower-case flags                 11  0x0f, which no file has as its attributes
//   13  other times (7)                  13  the short name's checksum
//   20  first cluster, upper half        14  six more units
//   22  time and date of last change     26  a first cluster of 0
//   26  first cluster, lower half        28  two more units
//   28  size in bytes (4)
//
// A long name's slots are its chain. They come directly before the short entry, with the end of
// the name first. An old reader takes them for volume labels, and skips them.

// Any bytes may be on a disk, so every index and sum here and in the imports is proved safe.
must not panic

import masks
import ./names { Name, as_ascii_name, capitals_of, check_spelling, is_allowed, max_name_size }
import ./pieces {
  Piece, piece_at, piece_size, same_units_same_piece, spec_folded, spec_upper_unit, unit_of,
}
import ./short_names {
  ShortName, can_be_alias, checksum, short_name_for, short_name_size, short_text, spec_checksum,
  spelling_of,
}

part proofs/layout

pub const slot_size = 32
pub type Slot = [u8; slot_size]

// FAT numbers a directory's slots with 16 bits.
pub const max_slots = 65_536
pub type Position = Int where 0 <= it < max_slots

// What a slot's first byte is if it and all after it are unused, and if it has been deleted.
pub const end_mark: u8 = 0x00
pub const deleted_mark: u8 = 0xe5

const attributes_at = 11
const case_flags_at = 12
const checksum_at = 13
const cluster_high_at = 20
const time_at = 22
const date_at = 24
const cluster_low_at = 26
const size_at = 28

const lower_case_base: u8 = 0x08
const lower_case_extension: u8 = 0x10

const volume_label: u8 = 0x08
const archive: u8 = 0x20
const disguise: u8 = 0x0f
const defined_attributes: u8 = 0x3f
const ends_name: u8 = 0x40

pub const max_chain_size = (max_name_size + piece_size - 1) / piece_size

// A reserved slot is a volume label, or a subfolder's "." or "..".
pub type Kind = free | long_name | file | reserved

pub spec fn spec_kind_of(slot: Slot) -> Kind {
  if slot[0] is 0x00 | 0xe5 { return :free }
  if slot[11] & 0x3f == 0x0f { return :long_name }
  if slot[11] & 0x08 != 0 or slot[0] == '.' { :reserved } else { :file }
}

pub inline fn kind_of(slot: Slot) -> Kind {
  claim result == spec_kind_of(slot)

  if slot[0] == deleted_mark or slot[0] == end_mark { return :free }
  if slot[attributes_at] & defined_attributes == disguise { return :long_name }
  if slot[attributes_at] & volume_label != 0 or slot[0] == '.' { :reserved } else { :file }
}

// This is the same as asking for its kind, but has no branches.
pub inline fn is_file(slot: Slot) -> Bool {
  claim result == (kind_of(slot) == :file)

  (slot[attributes_at] & volume_label == 0)
    & (slot[0] != deleted_mark)
    & (slot[0] != end_mark)
    & (slot[0] != '.')
}

pub fn has_file_attributes(entry: Slot) -> Bool { entry[attributes_at] & volume_label == 0 }

pub inline fn short_name_of(slot: Slot) -> ShortName {
  claim result == slot[..short_name_size]

  var short: ShortName = [0; short_name_size]
  short.copy_from(slot[..short_name_size])
  short
}

// Windows gives a name such as "main.plt" no chain, and sets flags in its short entry instead.
pub fn name_without_chain(entry: Slot) -> Text {
  claim capitals_of(result) == spec_folded(spelling_of(entry[..short_name_size]))
  claim has_case_flags(entry) or utf16_of_utf8(result) == spelling_of(entry[..short_name_size])

  text = short_text(entry)
  flags = entry[case_flags_at]
  if flags & (lower_case_base | lower_case_extension) == 0 { return text }

  dot = text.find_or_end('.')
  base = text[..dot]
  extension = text[dot..]
  var name: Text = if flags & lower_case_base != 0 { base.lower_ascii() } else { base }
  name.add(if flags & lower_case_extension != 0 { extension.lower_ascii() } else { extension })
  proof names.has_same_capitals(text, name)
  name
}

pub spec fn has_case_flags(entry: Slot) -> Bool { entry[12] & 0x18 != 0 }

// FAT's attribute bits. With the bit for a volume label, an entry would no longer be a file.
pub type Attributes = u8 where it & volume_label == 0

// What a short entry says about its file. The date and time of its last change are in FAT's packed
// form, and default to the earliest, which is the start of 1980.
pub data Details {
  attributes: Attributes = archive,
  first_cluster: u32 = 0,
  size: u32 = 0,
  date: u16 = 0x0021,
  time: u16 = 0,
}

pub spec fn has_details(entry: Slot, details: Details) -> Bool {
  details.attributes == entry[11]
    and details.first_cluster == 0x1_0000 * entry.load_le16(20) + entry.load_le16(26)
    and details.time == entry.load_le16(22)
    and details.date == entry.load_le16(24)
    and details.size == entry.load_le32(28)
}

pub inline fn details_of(entry: Slot) -> Details {
  require has_file_attributes(entry)
  claim has_details(entry, result)

  cluster_high = u32(entry.load_le16(cluster_high_at))
  Details {
    attributes: entry[attributes_at],
    first_cluster: (cluster_high << 16) | entry.load_le16(cluster_low_at),
    size: entry.load_le32(size_at),
    date: entry.load_le16(date_at),
    time: entry.load_le16(time_at),
  }
}

pub fn set_details(edit entry: Slot, details: Details) {
  claim entry[..short_name_size] == (old entry)[..short_name_size] and has_file_attributes(entry)
  claim has_details(entry, details)
  claim entry[case_flags_at..cluster_high_at] == (old entry)[case_flags_at..cluster_high_at]

  entry[attributes_at] = details.attributes
  entry.store_le16(cluster_high_at, u16(details.first_cluster >> 16))
  entry.store_le16(cluster_low_at, u16(details.first_cluster & 0xffff))
  entry.store_le32(size_at, details.size)
  entry.store_le16(date_at, details.date)
  entry.store_le16(time_at, details.time)
}

// The lower-case flags described the old name, so they're cleared.
pub fn set_short_name(edit entry: Slot, short: ShortName) {
  claim entry[..short_name_size] == short and entry[attributes_at] == (old entry)[attributes_at]
  claim not has_case_flags(entry)
  claim entry[case_flags_at + 1..] == (old entry)[case_flags_at + 1..]

  entry[..short_name_size].copy_from(short)
  entry[case_flags_at] &= ~(lower_case_base | lower_case_extension)
}

// Returns how many of the slots before a short entry hold its long name. That's 0 if they're
// incomplete or any of them has another checksum.
pub inline fn chain_size(slots: [Slot], at: Size) -> Size {
  require at < slots.size
  claim result <= at and result <= max_chain_size

  // The last of these implies the other two, but an importer's prover can't reach it without them.
  claim result == 0 or is_chain(slots, at, result)
  claim every size in 1..=max_chain_size {
    if is_chain(slots, at, size) { result == size }
  }

  claim result == spec_chain_size(slots, at)

  // The checksum is the slowest part, and many files have no chain.
  if at == 0 or kind_of(slots[at - 1]) != :long_name { return 0 }

  sum = checksum(short_name_of(slots[at]))
  for number in 1..=min(at, max_chain_size) {
    slot = slots[at - number]
    if slot[attributes_at] & defined_attributes != disguise or slot[checksum_at] != sum { break }
    if slot[0] == number + ends_name { return number }
    if slot[0] != number { break }
  }

  0
}

// Whether the `size` slots before a short entry count down to 1, the first of them is marked as the
// end of the name, and all have the entry's checksum.
pub spec fn is_chain(slots: [Slot], at: Int, size: Int) -> Bool {
  1 <= size <= at < slots.size and every i in at - size..at {
    spec_kind_of(slots[i]) == :long_name
      and slots[i][0] == at - i + (if i == at - size { 0x40 } else { 0 })
      and slots[i][13] == spec_checksum(slots[at][..short_name_size])
  }
}

// How many slots a short entry's chain has, or 0 if it has none that's whole.
pub spec fn spec_chain_size(slots: [Slot], at: Int) -> Int {
  opaque

  claim 0 <= result <= max_chain_size and (result == 0 or is_chain(slots, at, result))
  claim if result == 0 {
    every size in 1..=max_chain_size { not is_chain(slots, at, size) }
  }

  for size in 1..max_chain_size + 1 {
    invariant every shorter in 1..size { not is_chain(slots, at, shorter) }

    if is_chain(slots, at, size) { return size }
  }

  0
}

// A long name's UTF-16 units. It ends at the first 0 in the chain's first slot, if that has one.
pub spec fn spec_units_in(chain: [Slot]) -> List<u16> {
  opaque

  require chain.size > 0
  claim result.size == (chain.size - 1) * piece_size + size_in(chain[0])
  claim every at in 0..result.size {
    result[at] == unit_in(chain[chain.size - 1 - at / piece_size], at % piece_size)
  }

  range_list(0, (chain.size - 1) * piece_size + size_in(chain[0]))
    .map(at => unit_in(chain.get(chain.size - 1 - at / piece_size) else chain[0], at % piece_size))
}

pub spec fn unit_in(slot: Slot, at: Int) -> u16 {
  opaque

  if not 0 <= at < piece_size { return 0 }
  slot.load_le16(2 * at + if at < 5 { 1 } else if at < 11 { 4 } else { 6 })
}

pub spec fn size_in(slot: Slot) -> Int {
  opaque

  claim 0 <= result <= piece_size and (result == piece_size or unit_in(slot, result) == 0)
  claim every at in 0..result { unit_in(slot, at) != 0 }

  for at in 0..piece_size {
    invariant every earlier in 0..at { unit_in(slot, earlier) != 0 }

    if unit_in(slot, at) == 0 { return at }
  }

  piece_size
}

// Whether a slot is reserved, or is a file's short entry or part of its chain.
pub spec fn is_in_use(slots: [Slot], i: Int) -> Bool {
  opaque

  claim if result { 0 <= i < slots.size }

  0 <= i < slots.size
    and (spec_kind_of(slots[i]) is :file | :reserved or any at in i + 1..slots.size {
      spec_kind_of(slots[at]) == :file
        and any size in at - i..=max_chain_size { is_chain(slots, at, size) }
    })
}

pub spec fn is_its_own_alias(units: [u16]) -> Bool {
  can_be_alias(spec_folded(units)) and spec_folded(units) == units
}

// A name that's exactly its own alias, such as "MAIN.PLT", needs no chain.
pub fn chain_size_for(name: Name) -> Size {
  claim result <= max_chain_size
  claim result == if is_its_own_alias(name.units) { 0 } else { name.pieces.size }

  is_plain = short_name_for(name) is not none
    and pieces.units_of(name.pieces[0]).all(unit => pieces.upper_unit(unit) == unit)
  prove if name.size <= piece_size {
    every at in 0..name.size { pieces.units_of(name.pieces[0])[at] == name.units[at] }
  }

  if is_plain { 0 } else { name.pieces.size }
}

// Fills a chain, which has a slot for each of the name's pieces or else is empty.
pub fn write_chain(edit chain: [Slot], name: Name, short: ShortName) {
  require chain.size <= name.pieces.size
  claim every i in 0..chain.size {
    is_written(chain[i], chain.size - i, i == 0, name, spec_checksum(short))
  }

  sum = checksum(short)
  for i, edit slot in chain {
    number = chain.size - i
    piece = name.pieces[number - 1]
    if i == 0 {
      write_piece(edit slot, u8(number) + ends_name, pieces.with_padding(piece), sum)
    } else {
      write_piece(edit slot, u8(number), piece, sum)
    }
  }
}

// Whether a slot has this checksum, and is otherwise the same as `source`.
pub spec fn is_tied_copy(slot: Slot, source: Slot, sum: Int) -> Bool {
  slot[13] == sum and every at in 0..slot_size { at == 13 or slot[at] == source[at] }
}

// Fills a chain from another, and ties it to this short name.
pub fn copy_chain(edit chain: [Slot], source: [Slot], short: ShortName) {
  require chain.size == source.size
  claim every i in 0..chain.size { is_tied_copy(chain[i], source[i], spec_checksum(short)) }

  sum = checksum(short)
  for i, edit slot in chain {
    slot = source[i]
    slot[checksum_at] = sum
  }
}

// Ties a chain to another short name.
pub fn tie_chain(edit chain: [Slot], short: ShortName) {
  claim every i in 0..chain.size { is_tied_copy(chain[i], (old chain)[i], spec_checksum(short)) }

  sum = checksum(short)
  for edit slot in chain { slot[checksum_at] = sum }
}

inline fn write_piece(edit slot: Slot, mark: u8, piece: Piece, sum: u8) {
  claim slot[0] == mark and slot[attributes_at] == disguise and slot[checksum_at] == sum
  claim every at in 0..piece_size { unit_in(slot, at) == unit_of(piece, at) }

  fixed = (u64(disguise) << 24) | (u64(sum) << 40)
  slot.store_le64(0, u64(mark) | (piece[0] <<% 8))
  slot.store_le64(
    8,
    (piece[0] >> 56) | ((piece[1] & 0xffff) << 8) | fixed | ((piece[1] >> 16) <<% 48),
  )
  slot.store_le64(16, (piece[1] >> 32) | (piece[2] <<% 32))
  slot.store_le64(24, ((piece[2] >> 32) & 0xffff) | ((piece[2] >> 48) << 32) | (piece[3] <<% 48))
}

// Returns the units in a slot, with any padding.
pub inline fn piece_in(slot: Slot) -> Piece {
  claim every at in 0..16 { unit_of(result, at) == unit_in(slot, at) }

  [
    slot.load_le64(1),
    u64(slot.load_le16(9)) | (slot.load_le64(14) <<% 16),
    (slot.load_le64(18) >> 16) | (u64(slot.load_le16(28)) << 48),
    u64(slot.load_le16(30)),
  ]
}

// Returns the units in a chain, even if no file may have that name.
pub fn units_in(chain: [Slot]) -> List<u16> {
  require 1 <= chain.size <= max_chain_size
  claim result == spec_units_in(chain)

  size = (chain.size - 1) * piece_size + pieces.size_of(piece_in(chain[0]))
  List.filled_by(
    size,
    at => pieces.units_of(piece_in(chain[chain.size - 1 - at / piece_size]))[at % piece_size],
  )
}

// Whether this is the allowed name that has these units, or else there's no such name.
pub spec fn is_name_for(name: [u8]?, units: [u16]) -> Bool {
  if name is some(text) {
    is_allowed(text) and utf16_of_utf8(text) == units
  } else {
    not (is_allowed(utf8_of_utf16(units)) and utf16_of_utf8(utf8_of_utf16(units)) == units)
  }
}

// Returns the name in a chain. It's none if no file may have that name, so that a damaged or
// hostile disk can't hand the caller one such as "../passwords".
pub simd fn name_in(chain: [Slot]) -> Text? {
  require chain.size <= max_chain_size
  claim if chain.size == 0 { result is none } else { is_name_for(result, spec_units_in(chain)) }

  // Nearly every name is ASCII, and so is just the low bytes of its units.
  (last, last_high) = halves_in(try chain.first())
  zeros = masks.bitmask_x16(lane => last[lane] | last_high[lane] == 0)
  last_size = (zeros | (1 << piece_size)).trailing_zeros()
  proof ends_at_zero(chain[0], last, last_high, zeros)
  var is_wide = masks.bitmask_x16(lane => last_high[lane] != 0) & ((1 << last_size) - 1)
  var bytes = [u8(0); max_chain_size * piece_size + 3], start: Size = 0
  spec units = spec_units_in(chain)
  prove (is_wide == 0) == every lane in 0..last_size { last_high[lane] == 0 }
  spec is_last_wide = is_wide != 0
  for i, slot in reverse chain[1..] {
    invariant start == (chain.size - 1 - i) * piece_size
    invariant if is_wide == 0 {
      not is_last_wide and every at in 0..start { bytes[at] == units[at] }
    }

    (low, high) = halves_in(slot)
    proof has_units(chain, i + 1)
    is_wide |= masks.bitmask_x16(lane => high[lane] != 0)
    bytes[start..start + 16].copy_from(low)
    start += piece_size
  }

  bytes[start..start + 16].copy_from(last)
  size = start + last_size
  if not 1 <= size <= max_name_size { return none }
  if is_wide == 0 and as_ascii_name(bytes[..size]) is some(name) {
    proof names.ascii_in_utf16(name)
    return name
  }

  foreign_name_in(chain, size)
}

// Where each unit is in a slot. The last lanes only fill out a vector.
const unit_offsets: [u8; 16] = [1, 3, 5, 7, 9, 14, 16, 18, 20, 22, 24, 28, 30, 1, 1, 1]

// Returns the low bytes of a slot's units, and their high bytes.
inline fn halves_in(slot: Slot) -> ([u8; 16], [u8; 16]) {
  claim every lane in 0..piece_size {
    result.0[lane] + 0x100 * result.1[lane] == unit_in(slot, lane)
  }

  var low = [u8(0); 16], high = [u8(0); 16]
  for lane in 0..16 { low[lane] = slot[unit_offsets[lane]] }
  for lane in 0..16 { high[lane] = slot[unit_offsets[lane] + 1] }
  (low, high)
}

fn foreign_name_in(chain: [Slot], size: Size) -> Text? {
  require chain.size <= max_chain_size, size <= max_name_size
  proved require chain.size > 0 and size >= 1 and size == spec_units_in(chain).size
  claim is_name_for(result, spec_units_in(chain))

  var units = [u16(0); max_chain_size * piece_size]
  for i, slot in chain {
    invariant every at in (chain.size - i) * piece_size..size {
      units[at] == spec_units_in(chain)[at]
    }

    start = (chain.size - 1 - i) * piece_size
    units[start..start + piece_size].copy_from(pieces.units_of(piece_in(slot)))
  }

  text = Text.from_utf16(units[..size])
  proof if not text.bytes.has(0xef) { names.units_round_trip(spec_units_in(chain)) }
  check_spelling(text) catch _ { return none }

  // An unpaired surrogate has become U+FFFD, whose first byte is 0xef.
  if text.has(0xef) and text.to_utf16() != units[..size] { none } else { text }
}

// Whether a chain holds this name, in any case. A name that fills its slots may have one more, for
// its terminator.
pub inline fn chain_matches(chain: [Slot], name: Name) -> Bool {
  claim result == (chain.size > 0 and spec_folded(spec_units_in(chain)) == spec_folded(name.units))

  if not (chain.size - 1) * piece_size <= name.size <= chain.size * piece_size { return false }

  spec units = spec_units_in(chain)
  proof has_piece(chain, 0)
  proof compares_piece(units, name, chain.size - 1)
  last = pieces.without_padding(piece_in(chain[0]))
  if not pieces.is_same(last, name.pieces.get(chain.size - 1) else [0; 4]) { return false }
  for i in 1..chain.size {
    invariant are_same_from(units, name.units, (chain.size - i) * piece_size)

    proof has_piece(chain, i)
    proof compares_piece(units, name, chain.size - 1 - i)
    if not pieces.is_same(piece_in(chain[i]), name.pieces[chain.size - 1 - i]) { return false }
  }

  proof ends_with_name(chain, name)
  true
}
