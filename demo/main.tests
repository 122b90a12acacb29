import system { FakeLog, FakeStdout }

test "the lights are sent early, and the drone ends with the set" {
  var stdout = FakeStdout.new()
  code = with Console = edit stdout, Log = FakeLog.new() { main() }
  expect code == 0

  lines = stdout.out.utf8_lossy()
  expect lines.contains("send at 2.850, heard at 3.000: start flash\n")
  expect lines.contains("send at 2.990, heard at 3.000: start kick\n")
  expect lines.ends_with("send at 3.740, heard at 3.750: end drone\n")
}
