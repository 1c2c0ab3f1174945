import system { FakeLog, FakeStdout }

test "the demo prints its plan, and why a late pour fails" {
  var stdout = FakeStdout.new()
  code = with Console = edit stdout, Log = FakeLog.new() { main() }
  expect code == 0
  expect stdout.out.utf8_lossy().lines() == [
    "action      start  slack",
    "pack mold       0     23  |###############.......................",
    "melt           11      7  |           ####################.......",
    "hold valve     29      7  |                             #########.......",
    "pour           32      7  |                                #####.......",
    "Done at tick 38.",
    `If only the pour is put off: at tick 38, "pour" loses "valve open".`,
  ]
}
