import random

test "each point goes to its home" (wanted: List<Point>, seed: Int) {
  var moves = List.filled(wanted.size, Move.blank()), rng = random.new(seed)
  for at in 0..moves.size { moves[at].home() = i32(at) }
  rng.shuffle(edit moves)

  var points = moves.map(move => wanted[move.home()])
  send(edit points, edit moves, proof_only(wanted))
  expect points == wanted
}
