import system { FakeLog, FakeStdout }

test "the server only ever sees one whole version" {
  var stdout = FakeStdout.new()
  code = with Console = edit stdout, Log = FakeLog.new() { main() }
  expect code == 0
  expect stdout.out.utf8_lossy().lines() == [
    "During the upgrade: the server sees 1.0 and 1.0, and has no signal",
    "After the hotfix: the server sees 1.1 and 1.1, and has a signal",
    "The installer lost, and its level rose to 1",
    "After the abort: the server sees 1.1 and 1.1, and has no signal",
    "After the second try: the server sees 2.0 and 2.0, and has a signal",
  ]
}
