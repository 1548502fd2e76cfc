import system { FakeLog, FakeStdout }

test "calibrating mends the heading and the tilt" {
  var stdout = FakeStdout.new()
  code = with Console = edit stdout, Log = FakeLog.new() { main() }
  printed = stdout.out.utf8_lossy()
  expect code == 0
  expect printed.contains("uncalibrated:\n  Heading 118.3°, pitch 12.4°, roll -2.0°")
  expect printed.contains("again:\n  Heading 90.1°, pitch 10.1°, roll 0.0°\nThe program")
  expect printed.contains("No samples for 1153 ms: overflow")
  expect printed.count("no bias measured") == 1
  expect printed.ends_with("There was a gap in the samples. Set the heading again.\n")
}
