import system { FakeLog, FakeStdout }

test "the pedigree stays small, and the specimen survives" {
  set_time_limit(120s)
  var stdout = FakeStdout.new()
  code = with Console = edit stdout, Log = FakeLog.new() { main() }
  printed = stdout.out.utf8_lossy()
  expect code == 0
  expect printed.contains("Year 2000: 4344 trees collected to 330\n")
  expect printed.ends_with("The specimen from year 0 is still recorded\n")
}
