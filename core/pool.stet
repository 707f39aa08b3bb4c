// Peels layers off points that are roughly in order, without spoiling that order.
//
// For each layer, the points that survive thinning are copied to a pool, and the hull is found
// there. Its corners wait where they are in the array, and are only moved to the front when the
// pool is full of notes about them.

part proofs/pool

import ./budget { Budget, Peeled }
import ./finish
import ./ordering
import ./partition
import ./point { Point, points_of }
import ./slab {
  Slab, Thinner, are_pooled, describe, forget_all, is_filled, shows, slab_size, stretch,
}
import ./slot { Note, Slot, Survivor }
import ./taken { are_noted }
import ./waiting { Waiting, starts_afresh }
import ./proofs/cover { covers, is_within }
import ./proofs/layering { starts_with_layers }
import ./proofs/polygon

// The layers that were moved together, and whether their notes left no room for the next one.
data Poolful { peeled: Peeled, is_full: Bool }

// Moves layers to the front, at most one for each of `sizes`, says there how many points each has,
// and counts them. It stops once their points are over the budget, or short of a layer that's too
// large for the pool, or that doesn't enclose the center.
//
// Nothing is remembered about the slabs that there's no room for.
pub fn peel(
  edit pool: [Slot],
  edit slabs: [Slab],
  edit points: [Point],
  center: Point,
  edit sizes: [Int],
  point_budget: Budget,
) -> Size {
  require pool.size <= i32.max_value()
  proved require every slab in slabs { slab.is_fresh() }
  claim is_permutation(points, old points)
  claim result <= sizes.size
  claim starts_with_layers(points, sizes[..result])

  if points.size > u32.max_value() or pool.is_empty() { return 0 }

  var thinner = Thinner { center }

  // Arranging costs more than it saves on just one layer.
  if sizes.size > 1 {
    ordering.improve(edit points, center, edit thinner.bench, edit pool)
  }

  var done = Peeled {}
  loop {
    decreases sizes.size - done.layers
    invariant point_budget.allows(done.points) and is_permutation(points, old points)
    invariant done.points == sizes[..done.layers].sum()
      and starts_with_layers(points, sizes[..done.layers])

    spec (before, earlier) = (points, sizes[..done.layers])
    Poolful { peeled, is_full } = peel_poolful(
      edit thinner,
      edit pool,
      edit slabs,
      edit points[done.points..],
      edit sizes[done.layers..],
      point_budget.after(done.points),
    )
    proof layering.follow_in_place(points, before, earlier, sizes[done.layers..][..peeled.layers])
    done = Peeled { layers: done.layers + peeled.layers, points: done.points + peeled.points }
    if not is_full { return done.layers }

    // The points have moved, so the slabs start over.
    forget_all(edit slabs)
  }
}

// Peels layers until it has to stop, and only then moves their corners to the front.
fn peel_poolful(
  edit thinner: Thinner,
  edit pool: [Slot],
  edit slabs: [Slab],
  edit points: [Point],
  edit sizes: [Int],
  point_budget: Budget,
) -> Poolful {
  proved require pool.size <= i32.max_value() and points.size <= u32.max_value()
  proved require every slab in slabs { slab.is_fresh() }
  claim is_permutation(points, old points)
  claim result.peeled.layers <= sizes.size and result.peeled.points <= points.size
  claim result.peeled.points == sizes[..result.peeled.layers].sum()
    and starts_with_layers(points, sizes[..result.peeled.layers])
  claim if result.is_full {
    result.peeled.layers > 0 and point_budget.allows(result.peeled.points)
  }

  center = thinner.center
  var waiting = Waiting.new(proof_only(points))
  var done: Size = 0, last_pooled: Size = 0, is_full = false
  proof starts_afresh(slabs, waiting, pool, points, center)
  while done < sizes.size and point_budget.allows(waiting.size) {
    decreases sizes.size - done

    // The array has all of its points while each layer is being found.
    invariant points == old points
    invariant waiting.is_in(pool, points, center) and describe(slabs, waiting.holed, center)
    invariant has_peeled(waiting, sizes[..done])

    spec (earlier, notes, found) = (waiting, pool[..waiting.size], sizes[..done])
    has_room = waiting.size + last_pooled + last_pooled / 16 <= pool.size
    pooled = if has_room {
      fill(
        edit thinner,
        edit pool[waiting.size..],
        edit slabs,
        points,
        waiting,
        pool[..waiting.size],
      )
    } else {
      none
    }

    prove pool[..waiting.size] == notes
    size = pooled else {
      // If even an empty pool is too small, there's no use in starting over.
      is_full = done > 0
      break
    }

    corners = take_layer(edit waiting, edit pool, size, edit slabs, center, proof_only(points))
    if corners == 0 { break }

    proof adds_a_layer(waiting, earlier, corners, found)
    sizes[done] = corners
    (done, last_pooled) = (done + 1, size)
  }

  waiting.move_to_front(edit pool, edit points, proof_only(center))
  proof moving_keeps_layers(points, waiting, sizes[..done])
  Poolful { peeled: Peeled { layers: done, points: waiting.size }, is_full }
}

// Finds the hull of what was pooled, adds its corners to those that are waiting, and counts them.
// It takes none if they don't enclose the center.
fn take_layer(
  edit waiting: Waiting,
  edit pool: [Slot],
  size: Size,
  edit slabs: [Slab],
  center: Point,
  points: ProofOnly<List<Point>>,
) -> Size {
  spec before = old waiting
  require waiting.size + size <= pool.size <= i32.max_value()
  proved require waiting.is_in(pool, points, center) and points.size <= u32.max_value()
  proved require describe(slabs, waiting.holed, center)
    and is_filled(pool[waiting.size..][..size], slabs, waiting.holed, center, points.size)
  claim waiting.is_in(pool, points, center) and describe(slabs, waiting.holed, center)
  claim if result == 0 { waiting == before } else { has_layer_after(waiting, before, result) }

  from = waiting.size
  spec filled = pool[from..from + size]
  corners = partition.hull(edit pool[from..from + size])
  spec pooled = pool[from..from + size]
  prove pool[..from] == (old pool)[..from]
  prove points_of(pool[from..from + corners]) == points_of(pooled)[..corners]
  if not finish.encloses(pool[from..from + corners], center) { return 0 }

  proof corners_are_pooled(pooled, filled, corners, slabs, waiting.holed, center)
  waiting.add(edit pool[..from + corners], edit slabs, points, proof_only(center))
  proof layer_is_right(pooled, filled, corners, old slabs, waiting.holed, before.holed, center)
  corners
}

// Copies the survivors of every slab to the pool and counts them, or returns none if they don't
// fit.
fn fill(
  edit thinner: Thinner,
  edit pool: [Survivor],
  edit slabs: [Slab],
  points: [Point],
  waiting: Waiting,
  notes: [Note],
) -> Size? {
  spec holed = waiting.holed
  require points.size <= u32.max_value()
  proved require waiting.lists.are_of(notes)
    and are_noted(notes, waiting.corners, points, holed, thinner.center)
  proved require describe(slabs, holed, thinner.center)
  claim describe(slabs, holed, thinner.center)
  claim if result is some(size) {
    size <= pool.size and is_filled(pool[..size], slabs, holed, thinner.center, points.size)
  }

  var size: Size = 0, room = [thinner.center; slab_size]
  for start in 0..points.size by slab_size {
    invariant size <= pool.size and describe(slabs, holed, thinner.center)
    invariant is_filled(pool[..size], slabs, holed, thinner.center, min(start, points.size))

    index = start / slab_size
    if slabs.get(index + 1) is some(next) { next.prefetch_list() }

    length = min(slab_size, points.size - start)
    is_copied = (index >= slabs.size or slabs[index].reads_all())
      and waiting.lists.copy_with_holes(
        notes,
        points,
        u32(start),
        thinner.center,
        edit room[..length],
        waiting.corners,
        waiting.holed,
      )
    in_slab = if is_copied { room[..length] } else { points[start..start + length] }

    spec (earlier, before) = (pool[..size], slabs)
    prove start == index * slab_size and stretch(holed, index) == holed[start..start + length]
    prove shows(in_slab, stretch(holed, index), thinner.center)
    added = if index < slabs.size {
      thinner.fill_from_slab(
        edit pool[size..],
        edit slabs[index],
        in_slab,
        start,
        proof_only(stretch(holed, index)),
      )
    } else {
      thinner.fill_by_thinning(edit pool[size..], in_slab, start)
    }

    count = try added
    proof slab.fills_one_more(
      earlier,
      pool[size..][..count],
      slabs,
      before,
      holed,
      thinner.center,
      index,
    )
    size += count
  }

  size
}
