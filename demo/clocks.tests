import system { FakeLog, FakeStdout }

// The true offsets at the three votes are 25,120, 29,920 and 30,240.
test "the clocks give an offset while it's known well enough, and outvote one that jumps" {
  var stdout = FakeStdout.new()
  code = with Console = edit stdout, Log = FakeLog.new() { main() }
  expect code == 0
  expect stdout.out.utf8_lossy()
      .lines()
      .filter(line => line.contains("(row ") or line.contains("outvoted"))
    == [
      "24000 by median, full (row 0: 3 healthy, 3 independent, bounds 21900 to 26100)",
      "no answer, unavailable (row 1: 3 healthy, 3 independent, bounds 15900 to 32100)",
      "30625 by median, degraded (row 0: 2 healthy, 2 independent, bounds 29000 to 33000)",
      "  office: read 1030000, outvoted by gps, internet",
    ]
}
