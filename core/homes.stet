// Puts points in an order that has been worked out beforehand. It only swaps them, so the array has
// all of its points wherever the call is canceled.
//
// There's a note for each position. Its y is the home of the point that's there, which is where
// that point has to go, and its x is room to say where the point is whose home that position is.

import ./point { Point, Tagged }

pub spec fn are_in_range(notes: [Tagged]) -> Bool {
  every note in notes { 0 <= note.x < notes.size and 0 <= note.y < notes.size }
}

// Whether every position is some point's home, and sending them there would give the wanted list.
pub spec fn lead_to(notes: [Tagged], points: [Point], wanted: [Point]) -> Bool {
  notes.size == points.size
    and notes.size == wanted.size
    and (every at, note in notes { 0 <= note.y < notes.size and points[at] == wanted[note.y] })
    and every home in 0..notes.size {
      any at in 0..notes.size { notes[at].y == home }
    }
}

pub fn send(edit points: [Point], edit notes: [Tagged], wanted: ProofOnly<List<Point>>) {
  spec is_planned = lead_to(old notes, old points, wanted)
  proved require notes.size == points.size <= i32.max_value() and are_in_range(notes)
  claim is_permutation(points, old points)
  claim if is_planned { points == wanted }

  for at in 0..notes.size {
    invariant every done in 0..at { notes[notes[notes[done].y].x].y == notes[done].y }

    notes[notes[at].y].x = i32(at)
  }

  for at in 0..notes.size {
    // A cancel may come between any two swaps.
    invariant is_permutation(points, old points)
    invariant are_in_range(notes)
    invariant if is_planned { are_home(notes, points, wanted, at) }

    (from, home) = (notes[at].x, notes[at].y)
    points.swap(at, from)
    notes[from].y = home
    notes[home].x = from
  }
}

// Whether the first few points are home, and the notes are right about the others.
spec fn are_home(notes: [Tagged], points: [Point], wanted: [Point], count: Int) -> Bool {
  0 <= count <= notes.size
    and notes.size == points.size
    and notes.size == wanted.size
    and (every at in 0..count { points[at] == wanted[at] })
    and (every at in count..notes.size {
      0 <= notes[at].y < notes.size and points[at] == wanted[notes[at].y]
    })
    and every home in count..notes.size {
      count <= notes[home].x < notes.size and notes[notes[home].x].y == home
    }
}
