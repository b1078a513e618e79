// Checks of the harm that the calls must never do. These don't compare with the plain version,
// which could share a mistake in the rules, and borrow only its way of putting a name in capitals.
// comparison.tests makes its calls through the helpers here, so that its inputs get both checks.

import random
import ./cutter
import ./generators { known_name, new_alias, new_name }
import ./longnames { CaughtUp, Details, Directory, Entry, Refusal }
import ./plain { folded }
import ./shop { county_jobs, last_slot, outcome, refusal_of, with_byte }

// Chooses an alias, and checks the harm that it must never do.
pub fn set_alias_harmlessly(edit directory: Directory, name: Str, alias: Str) -> Entry
    fails Refusal {
  (before, listed) = (directory.to_bytes(), directory.entries())
  found = directory.find(name)
  chosen = directory.set_alias(name, alias) catch refusal {
    expect directory.to_bytes() == before
    fail refusal
  }

  job = found else panic("it was missing")
  expect chosen == Entry { ..job, name: chosen.name, alias: chosen.alias }
  expect chosen.name == job.name
    or (chosen.name == chosen.alias and folded(job.name) == folded(job.alias))
  expect directory.find(chosen.alias) == chosen
  namesake = listed.first_where(entry => entry.slot_count > 1 and entry.name == alias)
  expect directory.find(alias)
    == if alias == chosen.alias or chosen != job { chosen } else { namesake else chosen }
  expect Directory.from_bytes(directory.to_bytes()).entries()
    == listed.map(entry => if entry == job { chosen } else { entry })
  if chosen != job {
    var rest = copy directory
    expect rest.remove(alias) == chosen and rest.find(alias) is none
  }

  chosen
}

// Returns the folder as each of the office's calls leaves it, when it's given this name.
fn after_each_call(directory: Directory, name: Str) -> List<Directory> {
  var removed = copy directory, renamed = copy directory, resized = copy directory
  _ = removed.remove(name)
  _ = renamed.rename(name, "NEW")
  resized.set_details(name, Details { size: 1 })
  var chosen = copy directory
  _ = chosen.set_alias(name, "NEW")
  [removed, renamed, resized, chosen]
}

// Gives each call every name that's listed just once.
pub fn expect_names_to_mean_their_files(disk: [u8]) {
  directory = Directory.from_bytes(disk)
  listed = directory.entries()
  for entry in listed {
    others = listed.filter(other => other != entry)
    var outcomes = List<Directory>()
    if others.all(other => other.alias != entry.alias) {
      expect directory.find(entry.alias) == entry
      var cut = copy disk, recut = copy disk
      cutter.delete(edit cut, entry.alias)
      cutter.rename(edit recut, entry.alias, "NEW")
      outcomes += after_each_call(directory, entry.alias)
      outcomes += [Directory.from_bytes(cut), Directory.from_bytes(recut)]
    }

    has_namesake = others.any(other => {
      other.alias == entry.name or (other.slot_count > 1 and other.name == entry.name)
    })

    if entry.slot_count > 1 and not has_namesake {
      expect directory.find(entry.name) == entry
      outcomes += after_each_call(directory, entry.name)
    }

    for changed in outcomes {
      expect changed.entries().filter(other => listed.has(other)) == others
    }
  }
}

// Catches up, and checks the harm that it must never do.
pub fn catch_up_harmlessly(edit directory: Directory, saved: Directory) -> CaughtUp {
  (before, listed) = (directory.to_bytes(), directory.entries())
  report = directory.catch_up(saved)
  after = directory.to_bytes()
  expect cutter.list(after) == cutter.list(before)
  for i, entry in directory.entries() {
    last = last_slot(entry) * 32
    expect after[last..last + 32] == before[last..last + 32]
    expect entry == listed[i] or entry.slot_count == 1 or report.restored.has(entry)
  }

  for job in report.restored {
    owner = saved.entries().first_where(entry => entry.first_slot == job.first_slot)
      else panic("it's new")
    expect owner.name == job.name and owner.slot_count == job.slot_count
    expect owner.alias == job.alias or owner.details.first_cluster == job.details.first_cluster
    expect directory.find(job.name) == job
    var rest = copy directory
    expect rest.remove(job.name) == job and rest.find(job.name) is none
  }

  var again = Directory.from_bytes(after)
  expect again.catch_up(saved).restored.is_empty() and again.to_bytes() == after
  report
}

// Checks that no file shows a long name that neither the copy nor the report has for it.
pub fn expect_new_names_to_be_reported(directory: Directory, saved: Directory) {
  reported = directory.changes_since(saved).filter_map(change => match change {
    :deleted(_) => none
    :new(file) => file
    :changed(job) | :renamed(job) => job.after
  })

  known = saved.entries().map(job => (job.name, last_slot(job)))
  for job in directory.entries() {
    if job.slot_count == 1 or folded(job.name) == folded(job.alias) { continue }
    expect known.has((job.name, last_slot(job))) or reported.has(job)
  }
}

test "no one damaged byte gives a job another long name without a report" {
  set_time_limit(120s)
  saved = county_jobs()
  slot = each(0..9)
  for offset in 0..32 {
    for byte in u8(0)..=255 {
      expect_new_names_to_be_reported(with_byte(saved, slot, offset, byte), saved)
    }
  }
}

test "after my own changes, catching up takes no long name that has a new checksum" (seed: u32) {
  set_time_limit(120s)
  var rng = random.new(seed), saved = Directory.new(40)
  for _ in 0..10 {
    _ = outcome(() => saved.add(new_name(edit rng), Details { first_cluster: u32(rng.below(3)) }))
  }

  var folder = copy saved
  for _ in 0..rng.below(12) {
    listed = folder.entries()
    name = known_name(edit rng, listed)
    other = known_name(edit rng, saved.entries())
    details = Details { first_cluster: u32(rng.below(3)), size: u32(rng.below(2)) }
    match rng.below(7) {
      0..=2 => _ = outcome(() => folder.set_alias(name, new_alias(edit rng, listed)))
      3 => _ = refusal_of(() => folder.set_details(name, details))
      4 => _ = outcome(() => folder.rename(name, other))
      5 => _ = outcome(() => folder.remove(name))
      else => _ = outcome(() => folder.add(other, details))
    }
  }

  (kept, disk) = (saved.to_bytes(), folder.to_bytes())
  tied_anew = folder.entries().filter(job => {
    checksum_at = job.first_slot * 32 + 13
    job.slot_count > 1 and disk[checksum_at] != kept[checksum_at]
  })

  _ = catch_up_harmlessly(edit folder, saved)
  for job in tied_anew { expect folder.find(job.name) == job }
}
