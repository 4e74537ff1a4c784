import system { FakeLog, FakeStdout }

test "the demo finds two direct paths and a relayed one, and uses each" {
  var stdout = FakeStdout.new()
  code = with Console = edit stdout, Log = FakeLog.new() { main() }
  expect code == 0
  printed = stdout.out.utf8_lossy()
  expect printed.count("direct path to 203.0.113.2:") == 2
  expect printed.count("relayed path to 198.51.100.5:3478") == 1
  expect printed.count("the customer received: May I see your screen?") == 3
}
