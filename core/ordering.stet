// Judges whether points are in an order that thins well, and arranges them if they aren't.

import ./circle
import ./point { Point }
import ./slab { slab_size }
import ./slot { Slot }
import ./thin { Bench, Shortlist }

pub fn improve(edit points: [Point], center: Point, edit bench: Bench, edit room: [Slot]) {
  require not room.is_empty(), room.size <= i32.max_value()
  claim is_permutation(points, old points)

  if seems_in_order(points, center, edit bench) { return }

  // Each roomful is arranged by itself.
  for at in 0..points.size by room.size {
    end = min(at + room.size, points.size)
    circle.arrange(edit points[at..end], center, edit room)
  }
}

// Whether most of a few slabs have few survivors. A wobbly outline only thins well from a
// shortlist.
fn seems_in_order(points: [Point], center: Point, edit bench: Bench) -> Bool {
  var list = Shortlist.new(), votes = 0
  for at in 0..points.size by (points.size / 8 + 1).round_up(slab_size) {
    slab = points[at..].first_items(slab_size)
    tried = if slab.size == slab_size and bench.make_list(slab, center, edit list) {
      bench.thin_listed(list)
      slab_size
    } else {
      bench.thin_some(slab, center)
    }

    votes += if bench.survivors().size * 24 <= tried { 1 } else { -1 }
  }

  votes > 0
}
