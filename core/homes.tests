import random

test "each point goes to its home" (wanted: List<Point>, seed: Int) {
  var notes = List.filled_by(wanted.size, home => Tagged { x: 0, y: i32(home), tag: 0 })
  var rng = random.new(seed)
  rng.shuffle(edit notes)

  var points = notes.map(note => wanted[note.y])
  send(edit points, edit notes, proof_only(wanted))
  expect points == wanted
}
