// The corners that peeling has taken wait where they are in the array, until many can be moved at
// once. Until then the array is only read, and later layers see holes in their places.

part proofs/waiting

import ./point { Point, points_of }
import ./slab { Slab, are_pooled, describe, shows, slab_size }
import ./slot { Note, Slot }
import ./snowball
import ./taken { Lists, are_noted }

const corners_ahead = 24

// The corners that are waiting to be moved. The pool starts with a note for each.
pub type Waiting {
  pub readonly size: Size = 0,
  pub readonly lists: Lists = Lists.new(),
  pub readonly corners: ProofOnly<List<Point>> = proof_only([]),

  // The points as the next layer sees them.
  pub readonly holed: ProofOnly<List<Point>>,
}

pub inline fn Waiting.new(points: ProofOnly<List<Point>>) -> Waiting { Waiting { holed: points } }

// The survivors that follow the notes are a layer's corners. This takes each out of its slab, and
// puts a note in its slot.
pub fn Waiting.add(
  edit self,
  edit pool: [Slot],
  edit slabs: [Slab],
  points: ProofOnly<List<Point>>,
  center: ProofOnly<Point>,
) {
  spec before = old self
  spec items = old pool
  require @size <= pool.size <= i32.max_value()
  proved require @is_in(pool, points, center) and points.size <= u32.max_value()
  proved require describe(slabs, @holed, center)
    and are_pooled(pool[@size..], slabs, @holed, center)
  claim @is_in(pool, points, center) and describe(slabs, @holed, center)
  claim @size == pool.size and @corners == before.corners + points_of(items[before.size..])
  claim shows(before.holed, @holed, center)

  from = @size
  spec var corners = before.corners
  spec var holed = before.holed
  for k in from..pool.size {
    invariant pool[..from] == items[..from] and pool[k..] == items[k..]
    invariant corners == before.corners + points_of(items[from..k])
    invariant describe(slabs, holed, center) and are_pooled(items[k..], slabs, holed, center)
    invariant has_holes(holed, corners, points, center) and shows(before.holed, holed, center)
    invariant are_noted(pool[..k], corners, points, holed, center)

    if pool.get(k + corners_ahead) is some(ahead)
        and slabs.get(ahead.origin() / slab_size) is some(later) {
      later.prefetch_point(ahead.origin() % slab_size)
    }

    spec (earlier, notes) = (slabs, pool[..k])
    proof slab.pooled_is_there(items[k..], slabs, holed, center)
    (index, number) = (Int(pool[k].origin()) / slab_size, Int(pool[k].origin()) % slab_size)
    at = index * slab_size + if index < slabs.size { slabs[index].take_out(number) } else { number }
    proof slab.takes_one_out(items[k..], slabs, earlier, holed, center)

    pool[k] = Slot.note(u32(at))
    proof notes_one_more(pool[..k + 1], notes, corners, points, holed, center, at)
    spec corners = corners + [holed[at]]
    spec holed = holed.with_item_at(at, center)
  }

  @lists.add(edit pool, from)
  @size = pool.size
  @corners = proof_only(corners)
  @holed = proof_only(holed)
}

// Moves the corners to the front of the array, and keeps the other points in order.
pub fn Waiting.move_to_front(
  self,
  edit pool: [Slot],
  edit points: [Point],
  center: ProofOnly<Point>,
) {
  require @size <= pool.size <= i32.max_value()
  proved require @is_in(pool, points, center) and points.size <= u32.max_value()
  claim is_permutation(points, old points)
  claim @size <= points.size and points[..@size] == @corners
  claim every point in points[@size..] { @holed.has(point) }
  claim never panics
  claim terminates

  if @size > 0 {
    snowball.gather(edit points, edit pool[..@size], @lists, @corners)
  }

  proof rest_was_seen(points, @holed, @corners, old points, center)
}
