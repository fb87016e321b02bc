import system { FakeLog, FakeStdout }

test "the agent is told what's safe, and the questions that could tell too much are declined" {
  var stdout = FakeStdout.new()
  code = with Console = edit stdout, Log = FakeLog.new() { main() }
  expect code == 0
  expect stdout.out.utf8_lossy().lines() == [
    "studio: accepted, as every check was passed (the full reason)",
    "  income may be: very low, low, middle, high",
    "  record may be: clean, arrears, bankrupt",
    "  in arrears or bankrupt: still open, and true of 8 of 12 combinations",
    "penthouse: refused, as the financial checks weren't passed (a general reason)",
    "  income may be: very low, low, middle, high",
    "  record may be: clean, arrears, bankrupt",
    "  in arrears or bankrupt: still open, and true of 6 of 8 combinations",
    "family: not answered, since it might be refused, which tells too much about: in arrears or bankrupt",
    "subsidized: not answered, since it might be accepted, which tells too much about: income",
  ]
}
