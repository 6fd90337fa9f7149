import system { FakeLog, FakeStdout }

test "the demo ends with the slower path's rate" {
  var stdout = FakeStdout.new()
  code = with Console = edit stdout, Log = FakeLog.new() { main() }
  expect code == 0
  lines = stdout.out.utf8_lossy().lines().map(line => Text(line))
  expect lines.size == 22 and lines[21].words().get(1) == "20.0"
}
