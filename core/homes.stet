// Puts points in an order that has been worked out beforehand. It only swaps them, so the array has
// all of its points wherever the call is canceled.
//
// There's a move for each position. The caller gives their homes, and their sources are worked out
// here.

import ./point { Point }
import ./slot { Move }

pub spec fn are_in_range(moves: [Move]) -> Bool {
  every move in moves {
    0 <= move.source() < moves.size and 0 <= move.home() < moves.size
  }
}

// Whether every position is some point's home, and sending them there would give the wanted list.
pub spec fn lead_to(moves: [Move], points: [Point], wanted: [Point]) -> Bool {
  moves.size == points.size
    and moves.size == wanted.size
    and (every at, move in moves {
      0 <= move.home() < moves.size and points[at] == wanted[move.home()]
    })
    and every home in 0..moves.size {
      any at in 0..moves.size { moves[at].home() == home }
    }
}

pub fn send(edit points: [Point], edit moves: [Move], wanted: ProofOnly<List<Point>>) {
  spec is_planned = lead_to(old moves, old points, wanted)
  proved require moves.size == points.size <= i32.max_value() and are_in_range(moves)
  claim is_permutation(points, old points)
  claim if is_planned { points == wanted }

  for at in 0..moves.size {
    invariant every done in 0..at {
      moves[moves[moves[done].home()].source()].home() == moves[done].home()
    }

    moves[moves[at].home()].source() = i32(at)
  }

  for at in 0..moves.size {
    // A cancel may come between any two swaps.
    invariant is_permutation(points, old points)
    invariant are_in_range(moves)
    invariant if is_planned { are_home(moves, points, wanted, at) }

    (from, home) = (moves[at].source(), moves[at].home())
    points.swap(at, from)
    moves[from].home() = home
    moves[home].source() = from
  }
}

// Whether the first few points are home, and the moves are right about the others.
spec fn are_home(moves: [Move], points: [Point], wanted: [Point], count: Int) -> Bool {
  0 <= count <= moves.size
    and moves.size == points.size
    and moves.size == wanted.size
    and (every at in 0..count { points[at] == wanted[at] })
    and (every at in count..moves.size {
      0 <= moves[at].home() < moves.size and points[at] == wanted[moves[at].home()]
    })
    and every home in count..moves.size {
      count <= moves[home].source() < moves.size and moves[moves[home].source()].home() == home
    }
}
