import system { FakeLog, FakeStdout }

test "the cursor follows the sound, and a hit before the turn belongs to the loop's start" {
  var stdout = FakeStdout.new()
  code = with Console = edit stdout, Log = FakeLog.new() { main() }
  expect code == 0

  lines = stdout.out.utf8_lossy()
  expect lines.contains("  hit: 20ms late for beat 1\n")
  expect lines.contains("2.2s: bar 1, beat 3\n  beat 3 comes in 1.55s\n")
  expect lines.contains("  hit: 30ms early for beat 0\n")
}
