import system { FakeStdout }

test "the demo finds the slant that the fish was drawn at, to within half a degree" {
  var stdout = FakeStdout.new()
  with Console = edit stdout { main() }
  expect stdout.out.contains("15 points of dust, 20 corners, 475 by 180, tilted 16.9 degrees")
}

test "without its mark, the pupil's four dots would go with the dust" {
  var points = artwork.trace_logo()
  expect outline.clean(edit points, gap, speck_size).specks == 15 + 4
}
