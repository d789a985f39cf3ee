import system { FakeLog, FakeStdout }

test "the database keeps its minimum, and only the build is killed" {
  var stdout = FakeStdout.new()
  code = with Console = edit stdout, Log = FakeLog.new() { main() }
  printed = stdout.out.utf8_lossy()
  expect code == 0
  expect printed.count("is killed") == 1 and printed.contains("build is killed, to free 500 pages")
  expect printed.ends_with("in use: storage 300, front 250, batch 0\n\n")
}
