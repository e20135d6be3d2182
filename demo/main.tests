import system { FakeLog, FakeStdout }

test "the demo prints what README.md shows" {
  var stdout = FakeStdout.new()
  code = with Console = edit stdout, Log = FakeLog.new() { main() }
  expect code == 0
  expect stdout.out.utf8_lossy().lines() == [
    "Wrote 2048 scenarios of 100 years, in 512 blocks.",
    "year  mean fund  block reads  tiles afterward",
    "   0       1000          512  4 x 128",
    "   1       1030          512  4 x 128",
    "   2       1061          512  4 x 128",
    "   3       1094         1024  512 x 1",
    "   4       1127            4  512 x 1",
    "   5       1162            4  512 x 1",
    "  99      56306            4  512 x 1",
    "Reading every year took 3344 transfers, with the reshaping.",
    "A flat file would take 40000.",
    "The worst 102 scenarios end with 1000 to 1340.",
    "Fetching them in one call took 100 transfers.",
  ]
}
