import system { FakeStdout }

test "the demo finds the slant that the fish was drawn at, to within half a degree" {
  var stdout = FakeStdout.new()
  with Console = edit stdout { main() }
  expect stdout.out.contains("30 points peeled, 25 corners, 471 by 179, tilted 16.7 degrees")
}
