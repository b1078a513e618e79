// Times what the archive load leaves out: tiny folders, other alphabets, growth and damage.
import longnames { Directory, max_slots, slot_size }
import longnames/cutter

fn measure<E>(title: Str, repeats: Int, work: fn() -> Int fails E) {
  var answer = 0
  start = Clock.monotonic()
  for _ in 0..repeats { answer += work() }
  nanos = (Clock.monotonic() - start).micros() * 1000 / repeats
  Console.print("{title}: {nanos.with_commas()} ns ({answer / repeats})")
}

fn a_few_jobs(capacity: longnames.SlotCount) -> Int {
  var folder = Directory.new(capacity)
  for name in ["Springfield Township.plt", "Springfield Road.plt", "ELM.PLT"] {
    _ = folder.add(name)
  }

  var disk = folder.to_bytes()
  cutter.delete(edit disk, "SPRING~1.PLT")
  folder = Directory.from_bytes(disk)
  folder.tidy().orphan_slots + folder.entries().size
}

// Adds jobs and then finds them, in a folder that grows by one cluster at a time.
fn many_jobs(name_of: fn(Int) -> Text) -> Int {
  var folder = Directory.new(0), total = 0
  for n in 0..3000 {
    folder.grow_to(n * 5 / 16 * 16 + 32)
    _ = folder.add(name_of(n))
  }

  for n in 0..3000 {
    total += folder.find(name_of(n).lower_ascii())?.first_slot else 0
  }

  total + folder.entries().size
}

fn main() {
  measure("Three jobs in 16 slots", 100_000, () => a_few_jobs(16))
  measure("Three jobs in {max_slots} slots", 1000, () => a_few_jobs(max_slots))
  measure("Cyrillic names", 3, () => many_jobs(n => "Ярославское шоссе, поворот {n}.plt"))
  measure("Japanese names", 3, () => many_jobs(n => "東京都道{n}号.plt"))
  measure("Aliases that never clash", 3, () => many_jobs(n => "{n} Township Road.plt"))

  same = concat(["SPRING~1PLT", [0x20], [0; slot_size - 12]]).repeat(max_slots)
  measure("{max_slots} files of one name", 10, () => {
    var folder = Directory.from_bytes(same)
    folder.tidy().orphan_slots + folder.remove("SPRING~1.PLT").slot_count
  })
}
