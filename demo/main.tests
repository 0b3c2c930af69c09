import system { FakeLog, FakeStdout }

test "the bridge leads, and the minutes wait for the next issue" {
  set_time_limit(120s)
  var stdout = FakeStdout.new()
  code = with Console = edit stdout, Log = FakeLog.new() { main() }
  output = stdout.out.utf8_lossy()
  expect code == 0
  expect output.lines()[4].starts_with("BRIDGE TO REOPEN BY EASTER")
  expect output.contains("PARISH COUNCIL MINUTES: 3 held over\n") and output.count("held over") == 1
}
