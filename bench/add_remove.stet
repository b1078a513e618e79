// Times filling the largest directory with similar names, and then adding and removing one file,
// tidying and listing.
import ./filling { fill }

const repeats = 10_000

// Times the last file to go in, since that has the most names to avoid.
fn measure(title: Str, name_of: fn(Int) -> Text) {
  start = Clock.monotonic()
  var (directory, count) = fill(name_of)
  filling = Clock.monotonic() - start
  last = name_of(count - 1)
  var adding = 0s, removing = 0s
  for _ in 0..repeats {
    removing += time_of(() => {
      _ = directory.remove(last) catch e { panic("{e}") }
    })

    adding += time_of(() => {
      _ = directory.add(last) catch e { panic("{e}") }
    })
  }

  tidying = time_of(() => { _ = directory.tidy() })
  listing = time_of(() => { _ = directory.entries() })
  Console.print("{title}: {count} files fill it in {filling.ms()} ms")
  Console.print("  add {nanos(adding)} ns, remove {nanos(removing)} ns")
  Console.print("  tidy {tidying.micros()} us, entries {listing.micros()} us")
}

fn nanos(total: Duration) -> Int { total.micros() * 1000 / repeats }

fn time_of(work: fn()) -> Duration {
  start = Clock.monotonic()
  work()
  Clock.monotonic() - start
}

fn main() {
  measure("Similar names", n => "Springfield Township Road {n}.plt")
  measure("Names that differ early", n => "Spring{n.zero_pad(5)}{" Township Road".repeat(17)}.plt")
  measure("Names of one slot", n => "Spring {n}")
  measure("Short names", n => "J{n}.PLT")
}
