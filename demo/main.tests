import system { FakeLog, FakeStdout }

test "the demo finds two direct paths and a relayed one, and uses each" {
  var stdout = FakeStdout.new()
  code = with Console = edit stdout, Log = FakeLog.new() { main() }
  expect code == 0
  printed = stdout.out.utf8_lossy()
  expect printed.count("direct path to 203.0.113.2:") == 2
  expect printed.count("relayed path to 198.51.100.5:3478") == 1
  expect printed.count("the customer received: May I see your screen?") == 3
}

test "the demo's last call survives a restart, and ends when the technician hangs up" {
  var stdout = FakeStdout.new()
  _ = with Console = edit stdout, Log = FakeLog.new() { main() }
  printed = stdout.out.utf8_lossy()
  all = printed.lines()
  lines = all.last_items(7)
  expect lines[0] == "A call that survives a restart"
  expect lines[1].starts_with("  path 1 goes to 203.0.113.2:")
  expect lines[3].starts_with("  reconnecting at 30.")
  expect lines[4].starts_with("  path 2 goes to 203.0.113.2:")
  expect lines[5] == "  the customer received: That has fixed it."
  expect lines[6] == "  the customer's call ended: the peer hung up"
}
