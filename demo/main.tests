import system { FakeLog, FakeStdout }

test "the galaxy has a trillion stars until some are mined" {
  var stdout = FakeStdout.new()
  code = with Console = edit stdout, Log = FakeLog.new() { main() }
  expect code == 0

  printed = stdout.out.utf8_lossy()
  expect printed.contains("@@@+    +@@@")
  expect printed.contains("Stars in all: 1,000,000,000,000\n")
  expect printed.contains("In the black hole: 0\n")
  expect printed.ends_with("leaving 999,999,999,998\n")
}
