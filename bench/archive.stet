// A sign shop's archive folder. 12,000 jobs go in, and then the office and the cutter take turns
// with it for ten rounds. The argument says how many times to do all that.
//
// It prints a digest of the answers, so that two builds can be compared, and logs the times.
import longnames { Details, Directory, Entry, max_slots }
import random
import longnames/cutter

const townships = [
  "Springfield", "Springfield Center", "Spring Valley", "Spring Lake", "Springdale", "Springwater",
  "Washington", "Washington Heights", "Washburn", "Franklin", "Franklin Grove", "Frankfort",
  "Greenfield", "Greenwood", "Green Valley", "Greenville", "Jefferson", "Jackson", "Madison",
  "Monroe", "Liberty", "Union", "Clay", "Perry", "Harrison", "Lincoln", "Fairfield", "Fairview",
  "Oak Grove", "Cedar Creek", "Pleasant Hill", "St. Marys", "Mount Vernon", "Côte-Nord",
  "Saint-Rémi", "Cañon City",
]

const roads = [
  "Rte",
  "Highway",
  "County Road",
  "State Route",
  "Township Line Road",
  "Farm to Market Road",
  "Old Mill Pond Access Road",
]

type Part = filling | writing | cutting | reading | tidying | listing | finding | changing

// `jobs` is what the office believes is in the folder. Each new name has its own serial number.
type Shop {
  rng: random.Rng,
  folder: Directory = Directory.new(max_slots),
  jobs: List<Entry> = [],
  serial: Int = 0,
  digest: u64 = 0,
}

fn Shop.note(edit self, number: Int) { @digest = (@digest ^ u64.wrap(number)) *% 0x100_0000_01b3 }

fn Shop.note_entry(edit self, entry: Entry) {
  @note(entry.first_slot + entry.name.size + entry.details.size)
  @note(Int.wrap(entry.alias.bytes.load_le64_padded()))
}

fn Shop.new_short_name(edit self) -> Text {
  @serial += 1
  "JOB{@serial}.PLT"
}

fn Shop.new_name(edit self) -> Text {
  if @rng.below(20) == 0 { return @new_short_name() }

  @serial += 1
  loop {
    township = townships[@rng.below(townships.size)]
    name = "{township} Township - {roads[@rng.below(roads.size)]} {@serial}.plt"
    if 25 <= name.size <= 60 { return name }
  }
}

fn Shop.new_details(edit self) -> Details {
  Details { first_cluster: u32(@serial), size: u32(@rng.below(1_000_000)) }
}

fn Shop.take_job(edit self) -> Entry { @jobs.swap_remove(@rng.below(@jobs.size)) }

fn Shop.add_jobs(edit self, count: Int) {
  for _ in 0..count {
    name = @new_name()
    details = @new_details()
    job = @folder.add(name, details)
    @note_entry(job)
    @jobs.push(job)
  }
}

fn Shop.run_cutter(edit self, edit disk: [u8]) {
  for _ in 0..100 { cutter.delete(edit disk, @take_job().alias) }
  for _ in 0..100 {
    job = @take_job()
    cutter.rename(edit disk, job.alias, @new_short_name())
  }

  for _ in 0..20 { cutter.create(edit disk, @new_short_name()) }
}

fn Shop.find_jobs(edit self) {
  for _ in 0..1000 {
    at = @rng.below(@jobs.size)
    found = match @rng.below(10) {
      0..=5 => @folder.find(@jobs[at].name)
      6..=8 => @folder.find(@jobs[at].alias)
      else => {
        absent = @new_name()
        @folder.find(absent)
      }
    }

    if found is some(job) { @note_entry(job) } else { @note(-1) }
  }
}

fn Shop.change_jobs(edit self) {
  for _ in 0..200 {
    at = @rng.below(@jobs.size)
    details = @new_details()
    @folder.set_details(@jobs[at].name, details)
  }

  for _ in 0..200 {
    job = @take_job()
    name = @new_name()
    renamed = @folder.rename(job.name, name)
    @note_entry(renamed)
    @jobs.push(renamed)
  }

  for _ in 0..200 {
    job = @take_job()
    removed = @folder.remove(job.name)
    @note_entry(removed)
  }

  @add_jobs(300)
}

type Stopwatch { last: MonotonicTime, totals: List<Duration> }

// Charges a part with the time since the last lap.
fn Stopwatch.lap(edit self, part: Part) {
  now = Clock.monotonic()
  @totals[Int(part)] += now - @last
  @last = now
}

fn run(seed: Int, edit watch: Stopwatch) -> u64 {
  var shop = Shop { rng: random.new(seed) }
  shop.add_jobs(12_000)
  watch.lap(:filling)
  for _ in 0..10 {
    var disk = shop.folder.to_bytes()
    watch.lap(:writing)
    shop.run_cutter(edit disk)
    watch.lap(:cutting)
    shop.folder = Directory.from_bytes(disk)
    watch.lap(:reading)
    tidied = shop.folder.tidy()
    shop.note(tidied.orphan_slots + tidied.lost_long_names.size)
    watch.lap(:tidying)
    shop.jobs = shop.folder.entries()
    watch.lap(:listing)
    shop.find_jobs()
    watch.lap(:finding)
    shop.change_jobs()
    watch.lap(:changing)
  }

  disk = shop.folder.to_bytes()
  for at in 0..disk.size by 8 { shop.note(Int.wrap(disk.load_le64(at))) }
  watch.lap(:writing)
  shop.digest
}

fn main() {
  repeats = Env.args().first()?.to_int() else 100
  var watch = Stopwatch { last: Clock.monotonic(), totals: List.filled(Part.all.size, 0s) }
  var digest: u64 = 0
  for seed in 0..repeats { digest ^= run(seed, edit watch) }
  Console.print(digest.hex(16))

  var total = 0s
  for part in Part.all {
    total += watch.totals[Int(part)]
    Log.line("{part}: {(watch.totals[Int(part)] / repeats).micros()} us")
  }

  Log.line("in all: {(total / repeats).micros()} us each time")
}
