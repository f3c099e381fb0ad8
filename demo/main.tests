import system { FakeLog, FakeStdout }

test "the demo shows what its captions say" {
  var stdout = FakeStdout.new()
  code = with Console = edit stdout, Log = FakeLog.new() { main() }
  expect code == 0

  printed = stdout.out.utf8_lossy()
  lines = printed.lines()
  expect lines[2] == ".aaaaaaaaaa..cccccc..dddddddddddd..ffffffff....."
  expect lines[19] == ".aaaaaaaaaa..hhhhhhhhhhhhhhhhhhhh..ffffffff....."
  expect lines[36] == ".IIIIIIIIIIIIIIIIIIIIIIII......................."
}
