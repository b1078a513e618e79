// Puts long names right with the help of a saved copy, which knows whose each one was.

import ./files { is_file_at }
import ./jobs { has_file, likeness_at }
import ./layout { Slot, chain_size, name_in }

// Returns the short entry of each new file whose long name is spelled just like the one that the
// copy shows in its slot.
pub fn files_with_inherited_names(saved: [Slot], slots: [Slot]) -> List<Size> {
  claim every at in result { is_file_at(slots, at) }

  var heirs = List<Size>()
  for at in 0..slots.size {
    if likeness_at(saved, slots, at) != :unrelated { continue }
    name = shown_name(slots, at) else continue
    if shown_name(saved, at) == name { heirs.push(at) }
  }

  heirs
}

// Returns the long name that's shown for the file here, if there's a file and it has one.
fn shown_name(slots: [Slot], at: Size) -> Text? {
  if has_file(slots, at) { name_in(slots[at - chain_size(slots, at)..at]) } else { none }
}
