import system { FakeLog, FakeStdout }

test "the demo sheds, refuses, merges, and ends by stopping its helper" {
  var stdout = FakeStdout.new()
  code = with Console = edit stdout, Log = FakeLog.new() { main() }
  expect code == 0

  printed = stdout.out.utf8_lossy()
  expect printed.starts_with("00s request: start web\n00s   leaving out backup\n")
  expect printed.contains(
    "01s   refused, since the request needs web and upgrade, which conflict\n"
  )
  expect printed.contains("08s   no longer going to start web\n")
  expect printed.ends_with("17s   stop db\n19s stop db succeeded\n")
}
