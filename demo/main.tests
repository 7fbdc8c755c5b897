import system { FakeLog, FakeStdout }

test "the demo finds both faults, and nothing else" {
  var stdout = FakeStdout.new()
  code = with Console = edit stdout, Log = FakeLog.new() { main() }
  expect code == 0
  printed = stdout.out.utf8_lossy()
  expect printed.lines().filter(line => not line.starts_with(" ")) == [
    "115 records with 65 <= speed <= 77 and 83 <= oil_temp <= 93 and 28 <= vibration <= 39.9",
    "139 records with 10 <= fuel_flow <= 19 and 41.8 <= voltage <= 49",
    "23 runs are in more than one group.",
  ]
}
