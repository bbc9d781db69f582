import system { FakeLog, FakeStdout }

test "the pedigree stays small, and the specimen survives" {
  set_time_limit(120s)
  var stdout = FakeStdout.new()
  code = with Console = edit stdout, Log = FakeLog.new() { main() }
  printed = stdout.out.utf8_lossy()
  expect code == 0
  expect printed.contains("Year 2000: 4344 trees collected to 330\n  and 4636 mutations to 629\n")
  expect printed.contains("The living carry 629 variants, and 130 have spread to them all\n")
  expect printed.contains("One tree carries 228, and the oldest arose in year 2\n")
  expect printed.ends_with(
    "The specimen from year 0 is still recorded\nIts catalog number is 90001\n"
  )
}
