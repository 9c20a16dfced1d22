import system { FakeLog, FakeStdout }

test "the demo goes through every row of its table" {
  var stdout = FakeStdout.new()
  code = with Console = edit stdout, Log = FakeLog.new() { main() }
  expect code == 0
  expect stdout.out.utf8_lossy().lines().filter(line => line.contains("(row ")) == [
    "801 by median, full (row 0: 4 healthy, 3 independent, bounds 795 to 807)",
    "850 by average, degraded (row 1: 2 healthy, 2 independent, bounds 844 to 856)",
    "850 by average, degraded (row 1: 2 healthy, 2 independent, bounds 844 to 856)",
    "851 by average, degraded (row 1: 2 healthy, 2 independent, bounds 844 to 858)",
    "852 by average, degraded (row 1: 3 healthy, 2 independent, bounds 845 to 858)",
    "900 by highest, disputed (row 2: 3 healthy, 2 independent, bounds 845 to 905)",
    "no answer, unavailable (row 3: 2 healthy, 1 independent, bounds 845 to 857)",
  ]
}
