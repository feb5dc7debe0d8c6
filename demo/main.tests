import system { FakeLog, FakeStdout }

test "the first test misses a free line, and the improved one misses nothing" {
  var stdout = FakeStdout.new()
  code = with Console = edit stdout, Log = FakeLog.new() { main() }
  printed = stdout.out.utf8_lossy()
  expect code == 0
  expect printed.contains("$.lines has 2 items\n    catches: drop $.lines[1]\n")
  expect printed.contains("With those assertions added:\nCaught 31 of 31 wrong answers (100%).")
}
