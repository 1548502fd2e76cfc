import system { FakeLog, FakeStdout }

test "calibrating mends the heading and the tilt" {
  var stdout = FakeStdout.new()
  code = with Console = edit stdout, Log = FakeLog.new() { main() }
  printed = stdout.out.utf8_lossy()
  expect code == 0
  expect printed.contains("uncalibrated:\n  Heading 116.3°, tilt 12.2°")
  expect printed.contains("again:\n  Heading 89.9°, tilt 10.0°")
  expect printed.contains("No samples for 1153 ms: overflow")
}
