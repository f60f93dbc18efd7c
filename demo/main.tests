import system { FakeLog, FakeStdout }

test "the demo assigns everyone, and its audit catches the switch" {
  var stdout = FakeStdout.new()
  code = with Console = edit stdout, Log = FakeLog.new() { main() }
  expect code == 0
  printed = stdout.out.utf8_lossy()
  lines = printed.lines()
  expect lines.count(line => line.contains(" -> ")) == 10
  expect lines[0].ends_with("video 50% (score 4), tutor 50% (score 4)")
  expect lines.last_items(2) == [
    "All 12 entries of the saved log check out.",
    "With Cleo's group switched, entry 2 doesn't have the odds and the group that the method gives Cleo.",
  ]
}
