// Renames every job in the largest directory, and times the two calls that take a saved copy. It
// also times a report that finds nothing, which has to compare every long name.
import longnames { Directory, slot_size }
import ./filling { fill }

fn measure(title: Str, name_of: fn(Int) -> Text) {
  (saved, _) = fill(name_of)
  var disk = saved.to_bytes()
  for i, entry in saved.entries() {
    at = entry.first_slot + entry.slot_count - 1
    disk[at * slot_size..][..8].copy_from("D{i}".pad_end(8))
  }

  var folder = Directory.from_bytes(disk)
  start = Clock.monotonic()
  changes = folder.changes_since(saved)
  compared = Clock.monotonic()
  report = folder.catch_up(saved)
  end = Clock.monotonic()
  Console.print("{title}: {changes.size} changes in {(compared - start).ms()} ms")
  Console.print("  {report.restored.size} names given back in {(end - compared).ms()} ms")

  untouched = Directory.from_bytes(saved.to_bytes())
  restart = Clock.monotonic()
  change_count = untouched.changes_since(saved).size
  micros = (Clock.monotonic() - restart).micros()
  Console.print("  {change_count} changes in {micros} µs if no job is touched")
}

fn main() {
  measure("Similar names", n => "Springfield Township Road {n}.plt")
  measure("The longest names", n => "Spring{n.zero_pad(5)}{" Township Road".repeat(17)}.plt")
  measure("Names of one slot", n => "Spring {n}")
  measure("Cyrillic names", n => "Шоссе {n}")
  measure("Short names", n => "J{n}.PLT")
}
