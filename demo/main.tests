import system { FakeLog, FakeStdout }

test "the crew crosses healthy trees to join two sick areas, but doesn't cross the bog" {
  var stdout = FakeStdout.new()
  code = with Console = edit stdout, Log = FakeLog.new() { main() }
  printed = stdout.out.utf8_lossy()
  expect code == 0
  expect printed.contains("A scores 28, and none is better\nB scores 21, and none is better\n")
  expect printed.contains(".36..54.......#...6...   .AAAAAA...........B...\n")
  expect printed.contains("A scores 11, and none is better\nB scores 28, and none is better\n")
}
