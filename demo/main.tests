import system { FakeStdout }

test "the truck locks, bridges the plate with each bar, and stops after the break" {
  var stdout = FakeStdout.new()
  with Console = edit stdout { main() }
  printed = stdout.out.utf8_lossy()
  expect printed.contains("O   :  locked")
  expect printed.contains("bridging, front distorted")
  expect printed.contains("bridging, rear distorted")
  expect printed.ends_with("O   :  stopped(signal_lost), front weak, rear weak\n")
}
