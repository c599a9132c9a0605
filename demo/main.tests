import system { FakeLog, FakeStdout }

test "the lesson waits for the finger, finishes both graphs and warns of the jammed pin" {
  var stdout = FakeStdout.new()
  code = with Console = edit stdout, Log = FakeLog.new() { main() }
  expect code == 0
  printed = stdout.out.utf8_lossy()
  expect printed.lines().filter(line => line.ends_with(":") or line.starts_with("The pin")) == [
    "Starting beside the finger, after 5 pulses:",
    "Waiting for 3 pins under the finger, after 18 pulses:",
    "Complete, after 19 pulses:",
    "The pin at row 4, column 39 is stuck down. Don't trust it.",
    "Complete, after 50 pulses:",
    "The pin at row 4, column 39 is stuck down. It happens to be right.",
  ]
}
