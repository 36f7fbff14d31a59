import system { FakeLog, FakeStdout }

test "each row of turbines is one branch, and the stray one is reported" {
  var stdout = FakeStdout.new()
  code = with Console = edit stdout, Log = FakeLog.new() { main() }
  expect code == 0

  var expected = ""
  for row in ["A", "B", "C"] {
    expected.add("{row}1 to substation  40 MW on 240 mm2\n")
    expected.add("{row}2 to {row}1          30 MW on 95 mm2\n")
    expected.add("{row}3 to {row}2          20 MW on 95 mm2\n")
    expected.add("{row}4 to {row}3          10 MW on 95 mm2\n")
  }

  expected.add("D1 wasn't attached\nCost: 2,817,440 (lower bound: 2,240,000)\n")
  expect stdout.out.utf8_lossy() == expected
}
