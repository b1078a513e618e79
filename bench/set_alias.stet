// Chooses an alias for every job in the largest directory, and times renaming them all to compare.
import ./filling { fill }

fn measure(title: Str, name_of: fn(Int) -> Text) {
  var (folder, count) = fill(name_of)
  names = List.filled_by(count, name_of)
  aliases = List.filled_by(names.size, i => "S{i}.PLT")
  var renamed = copy folder
  start = Clock.monotonic()
  for i, name in names { _ = folder.set_alias(name, aliases[i]) }
  chosen = Clock.monotonic()
  for name in names { _ = renamed.rename(name, name) }
  end = Clock.monotonic()
  Console.print("{title}: {names.size} aliases chosen in {(chosen - start).ms()} ms")
  Console.print("  as many renames in {(end - chosen).ms()} ms")
}

fn main() {
  measure("Similar names", n => "Springfield Township Road {n}.plt")
  measure("The longest names", n => "Spring{n.zero_pad(5)}{" Township Road".repeat(17)}.plt")
  measure("Names of one slot", n => "Spring {n}")
  measure("Cyrillic names", n => "Шоссе {n}")
  measure("Short names", n => "J{n}.PLT")
}
