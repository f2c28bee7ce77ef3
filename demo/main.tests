import system { FakeLog, FakeStdout }

test "the demo draws each step of its session" {
  var stdout = FakeStdout.new()
  code = with Console = edit stdout, Log = FakeLog.new() { main() }
  expect code == 0

  // The drag covers 100 of 276 pixels. Then come 3 lines, and 34 pages.
  picture = stdout.out.utf8_lossy()
  expect picture.contains(each("line 362,318,822", "line 362,318,825", "line 362,320,525"))
  expect picture.count("<g ") == 7

  // The view of the error, before and after 500 million earlier lines are dropped.
  expect picture.contains(each("line 960,170,237", "line 460,170,237"))

  // Only markers are as wide as the lane, and each is 4 pixels long.
  markers = picture.count("width='12'")
  expect markers > 0 and picture.count("width='12' height='4'") == markers
}
