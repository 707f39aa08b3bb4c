// Gathers the taken corners at the front of the array, and keeps the other points in order. It only
// swaps them, so the array has all of its points wherever the call is canceled.
//
// A ball of corners rolls from the back, and picks up each corner that it meets. To pass any other
// point, it swaps that with its own last corner. That shuffles the ball, so its corners' numbers
// are kept in a ring, which has an entry in each note.

part proofs/snowball

import masks
import ./homes
import ./point { Point }
import ./slab { slab_size }
import ./slot { Note }
import ./taken { Chart, Lists }

const prefetch_distance = 512

// The ball is `points[start..end]`, and its numbers go round the ring from `first`.
data Ball { start: Size, end: Size, first: Size }

// Moves the corners to the front, in the order of their notes. That uses the notes up.
pub fn gather(
  edit points: [Point],
  edit notes: [Note],
  lists: Lists,
  corners: ProofOnly<List<Point>>,
) {
  proved require 0 < notes.size <= i32.max_value() and points.size <= u32.max_value()
  proved require lists.are_of(notes) and are_waiting(notes, corners, points, points.size)
  claim is_permutation(points, old points)
  claim notes.size <= points.size and points[..notes.size] == corners

  spec noted = notes
  var chart = Chart.new(), ball = Ball { start: points.size, end: points.size, first: 0 }
  for index in reverse 0..points.size.ceil_div(slab_size) {
    invariant is_permutation(points, old points) and ball.holds(points, notes, noted, corners)

    // The ball has the corners of the slabs that it has crossed, and no others.
    invariant ball.is_past(noted, index * slab_size)

    start = index * slab_size
    lists.draw(edit chart, notes, u32(start))
    prove chart.is_of(noted, start)
    ball.cross_slab(edit points, edit notes, chart, start, proof_only(noted), corners)
  }

  ball.roll_to(0, edit points, edit notes, proof_only(noted), corners)

  // This lines each corner up with its number, which is its home, so the notes become moves.
  spec rolled = points
  edit front = points[..notes.size]
  front.rotate_right(ball.first)
  proof lines_up(lists, ball, front, rolled, notes, noted, corners)
  homes.send(edit front, edit notes, corners)
}

// Picks up all of a slab's corners.
inline fn Ball.cross_slab(
  edit self,
  edit points: [Point],
  edit notes: [Note],
  chart: Chart,
  start: Size,
  noted: ProofOnly<List<Note>>,
  corners: ProofOnly<List<Point>>,
) {
  proved require @holds(points, notes, noted, corners) and @is_past(noted, start + slab_size)
  proved require chart.is_of(noted, start)
  claim is_permutation(points, old points)
  claim @holds(points, notes, noted, corners) and @is_past(noted, start)

  for row in reverse 0..slab_size / 64 {
    invariant is_permutation(points, old points) and @holds(points, notes, noted, corners)
    invariant @is_past(noted, start + 64 * row)

    var left = chart.rows[row]
    spec var next = 0
    while left != 0 {
      decreases 64 - next
      invariant is_permutation(points, old points) and @holds(points, notes, noted, corners)
      invariant 0 <= next <= 64 and @is_past(noted, start + 64 * row + 64 - next)
      invariant every k in 0..64 {
        has_bit(left, k) == (k >= next and has_bit(chart.rows[row], k))
      }

      spec next = masks.first_set_bit(left) + 1
      place = 64 * row + 63 - masks.first_set_bit(left)
      prove chart.has(place)
      @roll_to(start + place + 1, edit points, edit notes, noted, corners)
      @pick_up(chart.numbers[place], edit notes, proof_only(points), noted, corners)
      left = masks.clear_first_set_bit(left)
    }
  }
}

// Takes in the corner that's just before the ball.
inline fn Ball.pick_up(
  edit self,
  number: i32,
  edit notes: [Note],
  points: ProofOnly<List<Point>>,
  noted: ProofOnly<List<Note>>,
  corners: ProofOnly<List<Point>>,
) {
  proved require @holds(points, notes, noted, corners)
  proved require 0 <= number < noted.size and noted[number].position() == @start - 1
  claim @holds(points, notes, noted, corners) and @start == old @start - 1

  if @first == 0 { @first = notes.size }
  (@start, @first) = (@start - 1, @first - 1)
  notes[@first].ring_entry() = number
  proof picks_one_up(self, old self, points, notes, old notes, noted, corners, number)
}

// Passes some points, none of which is a corner.
inline fn Ball.roll_to(
  edit self,
  to: Size,
  edit points: [Point],
  edit notes: [Note],
  noted: ProofOnly<List<Note>>,
  corners: ProofOnly<List<Point>>,
) {
  proved require @holds(points, notes, noted, corners) and to <= @start and @is_past(noted, to)
  claim is_permutation(points, old points)
  claim @holds(points, notes, noted, corners) and @start == to

  while @start > to {
    decreases @start
    invariant to <= @start <= old @start

    // Each run of steps ends where the ring wraps around, so the inner loop has no test for that.
    first = if @first == 0 { notes.size } else { @first }
    beyond = first + @end - @start
    after = if beyond > notes.size { beyond - notes.size } else { beyond }
    steps = min(@start - to, min(first, after))
    proof wraps_around(self, points, notes, noted, corners, first)
    self = Ball { start: @start - steps, end: @end - steps, first: first - steps }
    for k in reverse 0..steps {
      // A cancel may come between any two swaps.
      invariant is_permutation(points, old points)
      invariant @back(k).holds(points, notes, noted, corners)

      spec (earlier, ring) = (points, notes)
      points.prefetch(@start + k - prefetch_distance)
      points.swap(@start + k, @end + k)
      notes[@first + k].ring_entry() = notes[after - steps + k].ring_entry()
      proof passes_one(@back(k), points, earlier, notes, ring, noted, corners)
    }
  }
}
