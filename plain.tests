// The package as it would be written with no thought for speed. It keeps only the slots, and each
// call reads them all. It takes any bytes and any names, and shares only types with the package.

import unicode
import ./cutter
import ./longnames { CaughtUp, Change, Details, Entry, NotRestored, Refusal, Tidied, Versions }
import ./names { BadName }
import ./samples { chain, checksum, devices, short_entry }

fn upper_unit(unit: u16) -> u16 {
  c = Char.of(unit) else return unit
  u16.of(Int(unicode.upper_char(c))) else unit
}

// Two names are the same if these are.
pub fn folded(name: Str) -> List<u16> { name.to_utf16().map(upper_unit) }

fn is_forbidden(c: Char) -> Bool { c < ' ' or `"*/:<>?\|`.char_list().has(c) }

pub fn problem_with(name: Str) -> BadName? {
  for c in name.chars {
    if is_forbidden(c) { return :forbidden(c) }
  }

  if name.ends_with(".") or name.ends_with(" ") { return :ends_in_dot_or_space }
  if name.is_empty() { :empty } else if name.utf16_size() > 255 { :too_long } else { none }
}

const upper_half: List<Char> = (
  "ÇüéâäàåçêëèïîìÄÅÉæÆôöòûùÿÖÜ¢£¥₧ƒáíóúñÑªº¿⌐¬½¼¡«»░▒▓│┤╡╢╖╕╣║╗╝╜╛┐"
    + "└┴┬├─┼╞╟╚╔╩╦╠═╬╧╨╤╥╙╘╒╓╫╪┘┌█▄▌▐▀αßΓπΣσµτΦΘΩδ∞φε∩≡±≥≤⌠⌡÷≈°∙·√ⁿ²■\u{a0}"
).char_list()

fn spell(field: [u8]) -> Text {
  Text.from_chars(field.trim_end_chars(" ").map(byte => {
    if byte >= 0x80 { return upper_half[byte - 0x80] }
    if byte == '.' or is_forbidden(Char(byte)) { '\u{fffd}' } else { Char(byte) }
  }))
}

pub fn alias_in(slot: [u8]) -> Text {
  first: u8 = if slot[0] == 0x05 { 0xe5 } else if slot[0] == ' ' { '?' } else { slot[0] }
  base = spell(concat([[first], slot[1..8]]))
  extension = spell(slot[8..11])
  if extension == "" { base } else { "{base}.{extension}" }
}

fn is_short_char(unit: Int) -> Bool {
  unit is 'A'..='Z' | '0'..='9' or (unit < 0x80 and "!#$%&'()-@^_`\{}~".has(u8(unit)))
}

// Returns the eleven bytes that differ from a name only in case.
fn stored(name: Str) -> Text? {
  upper = Text.from_utf16(folded(name))
  (base, rest) = upper.cut('.')
  extension = rest else ""
  if not 1 <= base.size <= 8 or extension.size > 3 or rest == "" { return none }
  if not (base + extension).bytes.all(byte => is_short_char(byte)) { return none }
  base.pad_end(8) + extension.pad_end(3)
}

fn is_device(name: Str) -> Bool {
  base = folded(name.cut('.').0)
  devices().any(device => device.to_utf16() == base)
}

fn abbreviate(text: Str) -> Text {
  var plain = ""
  for c in unicode.upper(unicode.nfkd(text)).chars {
    plain.add(match c {
      'Æ' => "AE"
      'Œ' => "OE"
      'ẞ' => "SS"
      'Þ' => "TH"
      'Ð' | 'Đ' => "D"
      'Ħ' => "H"
      'Ł' => "L"
      'Ø' => "O"
      _ if is_short_char(Int(c)) => "{c}"
      else => if unicode.is_letter(c) or unicode.is_digit(c) { "_" } else { "" }
    })
  }

  plain
}

pub fn numbered_alias(name: Str, number: Int) -> Text {
  (before, after) = name.cut_last('.')
  has_extension = after is some(rest) and not rest.has(' ') and before.trim_chars(".") != ""
  stem = abbreviate(if has_extension { before } else { name })
  extension = if has_extension { abbreviate(after else "").first_bytes(3).repeat(1) } else { "" }
  tail = "~{number}"
  base = (if stem == "" { "_" } else { stem[..] }).first_bytes(8 - tail.size) + tail
  if extension == "" { base } else { "{base}.{extension}" }
}

fn slot_at(disk: [u8], at: Int) -> [u8] { disk[at * 32..(at + 1) * 32] }

fn used_slots(disk: [u8]) -> Int {
  var count = 0
  while count < disk.size / 32 and disk[count * 32] != 0 { count += 1 }
  count
}

fn is_long(slot: [u8]) -> Bool { slot[0] != 0xe5 and slot[11] & 0x3f == 0x0f }
fn is_file(slot: [u8]) -> Bool { slot[0] != 0xe5 and slot[0] != '.' and slot[11] & 0x08 == 0 }

fn chain_size(disk: [u8], at: Int) -> Int {
  for number in 1..=min(at, 20) {
    slot = slot_at(disk, at - number)
    if not is_long(slot) or slot[13] != checksum(slot_at(disk, at)[..11]) { break }
    if slot[0] == number + 0x40 { return number }
    if slot[0] != number { break }
  }

  0
}

fn long_name(disk: [u8], at: Int) -> Text? {
  size = chain_size(disk, at)
  var units = List<u16>()
  for number in 1..=size {
    slot = slot_at(disk, at - number)
    part = concat([slot[1..11], slot[14..26], slot[28..]]).load_le16s(unit => unit)
    units.extend(if number == size { part[..part.find(0) else 13] } else { part[..] })
  }

  name = Text.from_utf16(units)
  if problem_with(name) is none and name.to_utf16() == units { name } else { none }
}

fn entry_at(disk: [u8], at: Int) -> Entry {
  slot = slot_at(disk, at)
  alias = alias_in(slot)
  base = alias[..alias.find_or_end('.')]
  extension = alias[base.size..]
  flagged = (if slot[12] & 0x08 != 0 { base.lower_ascii() } else { base.repeat(1) })
    + (if slot[12] & 0x10 != 0 { extension.lower_ascii() } else { extension.repeat(1) })
  details = Details {
    attributes: slot[11],
    first_cluster: u32(slot.load_le16(20)) * 65_536 + slot.load_le16(26),
    size: slot.load_le32(28),
    date: slot.load_le16(24),
    time: slot.load_le16(22),
  }

  size = chain_size(disk, at)
  name = long_name(disk, at) else flagged
  Entry { name, alias, details, first_slot: at - size, slot_count: size + 1 }
}

fn Entry.last_slot(self) -> Int { @first_slot + @slot_count - 1 }

fn files(disk: [u8]) -> List<Int> {
  List.filled_by(used_slots(disk), at => at).filter(at => is_file(slot_at(disk, at)))
}

pub fn entries(disk: [u8]) -> List<Entry> { files(disk).map(at => entry_at(disk, at)) }

// Returns the bytes as a directory would write them back.
pub fn reread(take disk: List<u8>) -> List<u8> {
  used = used_slots(disk)
  disk[used * 32..].fill(0)
  disk
}

// Of the files that have this name in any case, the first that's spelled so, or else the first.
fn pick(disk: [u8], name: Str, name_of: fn(Int) -> Text?) -> Int? {
  wanted = folded(name)
  matches = files(disk).filter(at => name_of(at) is some(own) and folded(own) == wanted)
  matches.get(matches.find_where(at => name_of(at) == name) else 0)
}

fn by_alias(disk: [u8], name: Str) -> Int? { pick(disk, name, at => alias_in(slot_at(disk, at))) }

pub fn find(disk: [u8], name: Str) -> Entry? {
  all = files(disk)
  at = all.first_where(at => alias_in(slot_at(disk, at)) == name)
    else all.first_where(at => long_name(disk, at) == name)
    else by_alias(disk, name)
    else pick(disk, name, at => long_name(disk, at))
  entry_at(disk, try at)
}

fn slots_in_use(disk: [u8]) -> List<Bool> {
  var in_use = List.filled(disk.size / 32, false)
  for at in 0..used_slots(disk) {
    slot = slot_at(disk, at)
    in_use[at] = slot[0] != 0xe5 and not is_long(slot)
    if is_file(slot) { in_use[at - chain_size(disk, at)..at].fill(true) }
  }

  in_use
}

fn store(edit disk: List<u8>, name: Str, take entry: List<u8>) -> Entry fails Refusal {
  if problem_with(name) is some(problem) { fail :bad_name(problem) }
  taken = Set.of(entries(disk).flat_map(file => [folded(file.name), folded(file.alias)]))
  if taken.has(folded(name)) { fail :name_taken }

  var number = 1
  while taken.has(folded(numbered_alias(name, number))) { number += 1 }
  own = if is_device(name) { none } else { stored(name) }
  short = own else stored(numbered_alias(name, number)) else panic("it isn't short")
  entry[..11].copy_from(short)
  entry[12] &= ~0x18
  bytes = if alias_in(entry) == name { entry } else { chain(name, short) + entry }

  size = bytes.size / 32
  in_use = slots_in_use(disk)
  for start in 0..=in_use.size - size {
    if in_use[start..start + size].has(true) { continue }
    disk[start * 32..(start + size) * 32].copy_from(bytes)
    return entry_at(disk, start + size - 1)
  }

  fail :no_room(size)
}

fn write_details(edit slot: [u8], details: Details) {
  slot[11] = details.attributes
  slot.store_le16(20, u16(details.first_cluster / 65_536))
  slot.store_le16(22, details.time)
  slot.store_le16(24, details.date)
  slot.store_le16(26, u16(details.first_cluster % 65_536))
  slot.store_le32(28, details.size)
}

pub fn add(edit disk: List<u8>, name: Str, details: Details) -> Entry fails Refusal {
  var entry = List.filled(32, u8(0))
  write_details(edit entry, details)
  store(edit disk, name, entry)
}

pub fn remove(edit disk: List<u8>, name: Str) -> Entry fails Refusal {
  entry = find(disk, name) else fail :missing
  for at in entry.first_slot..=entry.last_slot() { disk[at * 32] = 0xe5 }
  entry
}

pub fn rename(edit disk: List<u8>, name: Str, new_name: Str) -> Entry fails Refusal {
  var changed = copy disk
  removed = remove(edit changed, name)
  entry = store(edit changed, new_name, slot_at(disk, removed.last_slot()).list())
  disk = changed
  entry
}

pub fn set_alias(edit disk: List<u8>, name: Str, alias: Str) -> Entry fails Refusal {
  job = find(disk, name) else fail :missing
  if problem_with(alias) is some(problem) { fail :bad_name(problem) }
  short = stored(alias) else fail :bad_name(:not_short)
  if is_device(alias) { fail :bad_name(:device) }

  others = entries(disk).filter(other => other != job)
  if others.any(other => folded(other.alias) == folded(alias)) { fail :name_taken }
  if folded(job.alias) == folded(alias) { return job }
  if others.any(other => folded(other.name) == folded(alias)) { fail :name_taken }

  at = job.last_slot()
  disk[at * 32..at * 32 + 11].copy_from(short)
  disk[at * 32 + 12] &= ~0x18
  for slot in job.first_slot..at { disk[slot * 32 + 13] = checksum(short) }
  for slot in entry_at(disk, at).first_slot..job.first_slot { disk[slot * 32] = 0xe5 }
  entry_at(disk, at)
}

pub fn set_details(edit disk: List<u8>, name: Str, details: Details) fails Refusal {
  entry = find(disk, name) else fail :missing
  write_details(edit disk[entry.last_slot() * 32..], details)
}

pub fn tidy(edit disk: List<u8>) -> Tidied {
  var orphan_slots = 0
  for at, is_in_use in slots_in_use(disk) {
    if is_in_use or disk[at * 32] is 0 | 0xe5 { continue }
    disk[at * 32] = 0xe5
    orphan_slots += 1
  }

  listed = entries(disk)
  lost_long_names = listed.filter(entry => {
    name = folded(entry.name)
    name != folded(entry.alias) and listed.any(other => {
      folded(other.alias) == name
        or (other.first_slot < entry.first_slot and folded(other.name) == name)
    })
  })

  for entry in lost_long_names {
    for at in entry.first_slot..entry.last_slot() { disk[at * 32] = 0xe5 }
  }

  Tidied { orphan_slots, lost_long_names }
}

fn file_in_slot(disk: [u8], used: Int, at: Int) -> Entry? {
  if at < used and is_file(slot_at(disk, at)) { entry_at(disk, at) } else { none }
}

pub fn changes(disk: [u8], saved: [u8]) -> List<Change> {
  (used, saved_used) = (used_slots(disk), used_slots(saved))
  var found = List<Change>()
  for at in 0..max(used, saved_used) {
    (then, now) = (file_in_slot(saved, saved_used, at), file_in_slot(disk, used, at))
    if then is some(before) and now is some(after) {
      if slot_at(saved, at)[..11] == slot_at(disk, at)[..11] {
        has_another_name = long_name(disk, at) is some(name) and long_name(saved, at) != name
        if before.details != after.details or has_another_name {
          found.push(:changed(Versions { before, after }))
        }

        continue
      }

      if after.details.first_cluster != 0
          and after.details == Details { ..before.details, attributes: after.details.attributes } {
        found.push(:renamed(Versions { before, after }))
        continue
      }
    }

    if then is some(before) { found.push(:deleted(before)) }
    if now is some(after) { found.push(:new(after)) }
  }

  found
}

pub fn catch_up(edit disk: List<u8>, saved: [u8]) -> CaughtUp {
  report = changes(disk, saved)
  var lost_inherited_names = List<Entry>()
  for entry in entries(disk) {
    at = entry.last_slot()
    name = long_name(disk, at) else continue
    if report.has(:new(entry))
        and files(saved).has(at)
        and long_name(saved, at) == name
        and checksum(slot_at(saved, at)[..11]) == checksum(slot_at(disk, at)[..11]) {
      for slot in entry.first_slot..at { disk[slot * 32] = 0xe5 }
      lost_inherited_names.push(entry)
    }
  }

  tidied = tidy(edit disk)
  var restored = List<Entry>(), not_restored = List<NotRestored>()
  for before in entries(saved) {
    at = before.last_slot()
    name = long_name(saved, at) else continue
    if report.has(:deleted(before)) or long_name(disk, at) is not none { continue }

    job = entry_at(disk, at)
    others = entries(disk).filter(other => other != job)
    if others.any(
      other => folded(other.name) == folded(name) or folded(other.alias) == folded(name)
    ) {
      not_restored.push(NotRestored { job, name, reason: :taken })
    } else if slots_in_use(disk)[before.first_slot..at].has(true) {
      not_restored.push(NotRestored { job, name, reason: :no_room })
    } else {
      for slot in before.first_slot..at {
        disk[slot * 32..(slot + 1) * 32].copy_from(slot_at(saved, slot))
        disk[slot * 32 + 13] = checksum(slot_at(disk, at)[..11])
      }

      restored.push(entry_at(disk, at))
    }
  }

  CaughtUp { lost_inherited_names, tidied, restored, not_restored }
}

fn unused_name(disk: [u8], name: Str) -> Text fails cutter.Refusal {
  short = stored(name) else fail :not_a_short_name
  if by_alias(disk, name) is not none { fail :name_taken }
  short
}

pub fn cutter_list(disk: [u8]) -> List<Text> { files(disk).map(at => alias_in(slot_at(disk, at))) }

pub fn cutter_delete(edit disk: List<u8>, name: Str) fails cutter.Refusal {
  at = by_alias(disk, name) else fail :missing
  disk[at * 32] = 0xe5
}

pub fn cutter_rename(edit disk: List<u8>, name: Str, new_name: Str) fails cutter.Refusal {
  at = by_alias(disk, name) else fail :missing
  short = unused_name(disk, new_name)
  disk[at * 32..at * 32 + 11].copy_from(short)
}

pub fn cutter_create(edit disk: List<u8>, name: Str) fails cutter.Refusal {
  short = unused_name(disk, name)
  for at in 0..disk.size / 32 {
    if disk[at * 32] is not (0 | 0xe5) { continue }
    if disk[at * 32] == 0 and (at + 1) * 32 < disk.size { disk[(at + 1) * 32] = 0 }
    disk[at * 32..(at + 1) * 32].copy_from(short_entry(short))
    return
  }

  fail :no_room
}
