import system { FakeLog, FakeStdout }

test "the agent is told what's safe, and the last question is declined" {
  var stdout = FakeStdout.new()
  code = with Console = edit stdout, Log = FakeLog.new() { main() }
  expect code == 0
  expect stdout.out.utf8_lossy().lines() == [
    "studio: accepted, as every check was passed (the full reason)",
    "  income may be: very low, low, middle, high",
    "  record may be: clean, arrears, bankrupt",
    "penthouse: refused, as the financial checks weren't passed (a general reason)",
    "  income may be: very low, low, middle, high",
    "  record may be: clean, arrears, bankrupt",
    "family: refused, as a lower income needs a clean record (the full reason)",
    "  income may be: very low, low",
    "  record may be: arrears, bankrupt",
    "subsidized: not answered, since it might be refused, which tells too much about income",
  ]
}
