import system { FakeLog, FakeStdout }

test "the demo finds the known approximations of e" {
  var stdout = FakeStdout.new()
  code = with Console = edit stdout, Log = FakeLog.new() { main() }
  expect code == 0
  expect stdout.out.utf8_lossy().lines() == [
    "30 terms add up to 2403440095914245030058787948979/884176199373970195454361600000",
    "The closest with a denominator up to 10 is 19/7, just below it",
    "The closest with a denominator up to 1000 is 1457/536, just above it",
    "The closest with a denominator up to 1000000 is 1084483/398959, just below it",
  ]
}
