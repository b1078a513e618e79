import system { FakeLog, FakeStdout }

test "the demo ends with the deleted job's number in use again" {
  var stdout = FakeStdout.new()
  code = with Console = edit stdout, Log = FakeLog.new() { main() }
  expect code == 0
  expect stdout.out.utf8_lossy().lines().last_items(7) == [
    "Tidying frees 4 slots.",
    "A new job takes the lowest unused number:",
    "  SPRING~1.PLT  Springfield Township.plt",
    "  SPRING~2.PLT  Springfield Fair.plt",
    "  SPRING~3.PLT  Springfield Road South.plt",
    "  DONE.PLT      DONE.PLT",
    "  ELM.PLT       Elm.plt",
  ]
}
