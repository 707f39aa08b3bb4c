// Chooses how much working space peeling gets.

import ./budget { Budget }
import ./point { Point }
import ./pool
import ./slab { Slab }
import ./slot { Slot }
import ./proofs/layering { starts_with_layers }

// Does what `pool.peel` does, with a pool and slabs that suit the number of points.
pub fn peel(edit points: [Point], center: Point, edit sizes: [Int], point_budget: Budget) -> Size {
  claim is_permutation(points, old points)
  claim result <= sizes.size
  claim starts_with_layers(points, sizes[..result])

  // The room is on the stack, and clearing more than is needed would take a while. The largest is
  // just under the 4 MB that README.md promises, and most of it goes to the slabs.
  if points.size <= 16_384 {
    peel_in<16_384, 8>(edit points, center, edit sizes, point_budget)
  } else if points.size <= 131_072 {
    peel_in<98_304, 64>(edit points, center, edit sizes, point_budget)
  } else {
    peel_in<72_000, 992>(edit points, center, edit sizes, point_budget)
  }
}

fn peel_in<pool_size, slab_count>(
  edit points: [Point],
  center: Point,
  edit sizes: [Int],
  point_budget: Budget,
) -> Size {
  claim is_permutation(points, old points)
  claim result <= sizes.size
  claim starts_with_layers(points, sizes[..result])

  var slots = [Slot.blank(); pool_size], slabs = [Slab.new(); slab_count]
  pool.peel(edit slots, edit slabs, edit points, center, edit sizes, point_budget)
}
