// Each step frees a file, or puts one in the first run that fits.
test "the first run that fits is found" (steps: [(u8, u8, u8)]) {
  slot_count = 320
  var runs = FreeRuns.of(blank_bits(slot_count)), files = List<(Size, RunSize)>()
  var is_used = List.filled(slot_count + max_run, false)
  for (kind, pick, drawn) in steps.repeat(3) {
    size = Int(drawn) % max_run + 1
    start = runs.first_fit(size)
    expect not is_used[start..start + size].has(true)
    for earlier in 0..start { expect is_used[earlier..earlier + size].has(true) }

    if kind % 3 == 0 and not files.is_empty() {
      (first, count) = files.swap_remove(Int(pick) % files.size)
      runs.flip(first, count)
      is_used[first..first + count].fill(false)
    } else if start + size <= slot_count {
      runs.flip(start, size)
      is_used[start..start + size].fill(true)
      files.push((start, size))
    }

    expect runs == FreeRuns.of(runs.used) and runs.is_used(pick) == is_used[pick]
  }
}

test "a run may start at the end of one word, and go on in the next" {
  gap = each(44..64)
  var runs = FreeRuns.of(blank_bits(128))
  for at in 0..128 { runs.flip(at, 1) }
  expect runs.first_fit(1) == 128

  for at in gap..gap + max_run { runs.flip(at, 1) }
  expect runs.first_fit(max_run) == gap
  runs.flip(gap + max_run - 1, 1)
  expect runs.first_fit(max_run) == 128 and runs.first_fit(max_run - 1) == gap
}
