import system { FakeLog, FakeStdout }

test "closing the pipe changes its layout, and lets heat go both ways" {
  var stdout = FakeStdout.new()
  code = with Console = edit stdout, Log = FakeLog.new() { main() }
  expect code == 0

  output = stdout.out.utf8_lossy()
  expect output.lines().filter(line => line.contains(":")) == [
    "A pipe: stored as band (slots: band 38, diagonals 40, skyline 61)",
    "  heat after 10 steps: 34 28 19 11 5 2 1 0 0 0 0 0",
    "Refused: row 0, column 11 is outside the stored shape",
    "A ring: stored as diagonals (slots: band 278, diagonals 46, skyline 81)",
    "  heat after 10 steps: 18 16 12 7 4 2 1 2 4 7 12 16",
  ]
}
