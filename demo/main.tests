import system { FakeLog, FakeStdout }

test "the demo adds its vectors, and explores all of the maze but its sealed room" {
  var stdout = FakeStdout.new()
  code = with Console = edit stdout, Log = FakeLog.new() { main() }
  printed = stdout.out.utf8_lossy()
  expect code == 0
  expect printed.contains("sum [100, 101, 102, 103, 104, 105, 106, 107, 108, 109]")
  expect printed.contains("longest thread  5 instructions")
  expect printed.contains("unit 2  ..2222222222266666666666..............")

  sealed_cells = 10
  expect printed.contains("{maze.count("S") + maze.count(" ") - sealed_cells} in 1 launch")
  expect printed.count("█     █") == 2
}
