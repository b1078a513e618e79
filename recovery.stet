// Puts long names right with the help of a saved copy, which knows whose each one was.

import ./files { is_file_at }
import ./jobs { has_file, likeness_at }
import ./layout { Slot, chain_size, copy_chain, kind_of, name_in, short_name_of, units_of_chain }
import ./owners { Owners }

// Returns the short entry of each new file whose long name is spelled just like the one that the
// copy shows in its slot.
pub fn files_with_inherited_names(saved: [Slot], slots: [Slot]) -> List<Size> {
  claim every at in result { is_file_at(slots, at) }

  var heirs = List<Size>()
  for at in 0..slots.size {
    if likeness_at(saved, slots, at) != :unrelated { continue }
    name = shown_name(slots, at) else continue
    if shown_name(saved, at) == name { heirs.push(at) }
  }

  heirs
}

// Why a job can't have its long name back.
pub type Obstacle = taken | no_room

pub data Blocked { at: Size, reason: Obstacle }

// Gives each job that has lost its long name the chain that it has in the copy, if nothing is in
// the way. Returns the short entries of those that got it, and of those that didn't.
pub fn give_names_back(saved: [Slot], edit slots: [Slot]) -> (List<Size>, List<Blocked>) {
  var owners = Owners.of(slots), restored = List<Size>(), blocked = List<Blocked>()
  for at in 0..slots.size {
    if not has_lost_its_name(saved, slots, at) { continue }
    first = at - chain_size(saved, at)
    name = units_of_chain(saved[first..at])
    if owners.has_other(name, at) {
      blocked.push(Blocked { at, reason: :taken })
    } else if slots[first..at].any(slot => kind_of(slot) != :free) {
      blocked.push(Blocked { at, reason: :no_room })
    } else {
      short = short_name_of(slots[at])
      copy_chain(edit slots[first..at], saved[first..at], short)
      owners.add(name, at)
      restored.push(at)
    }
  }

  (restored, blocked)
}

fn has_lost_its_name(saved: [Slot], slots: [Slot], at: Size) -> Bool {
  likeness_at(saved, slots, at) != :unrelated
    and shown_name(slots, at) is none
    and shown_name(saved, at) is not none
}

// Returns the long name that's shown for the file here, if there's a file and it has one.
fn shown_name(slots: [Slot], at: Size) -> Text? {
  if has_file(slots, at) { name_in(slots[at - chain_size(slots, at)..at]) } else { none }
}
