import random
import ./slot { Slot }

fn expect_gathered(original: [Point], positions: [Int]) {
  var points = copy original, lists = Lists.new()
  var notes = positions.map(at => Slot.note(u32(at)))
  lists.add(edit notes, 0)
  gather(edit points, edit notes, lists, proof_only([]))

  is_taken = Set.of(positions)
  var expected = positions.map(at => original[at])
  for at, point in original {
    if not is_taken.has(at) { expected.push(point) }
  }

  expect points == expected
}

fn numbered(size: Size) -> List<Point> { List.filled_by(size, at => Point { x: i32(at), y: 7 }) }

test "the corners come first, and the other points keep their order" (gaps: List<u8>, seed: Int) {
  var positions: List<Int> = [seed.floor_mod(2)], size: Size = 2, rng = random.new(seed)
  for gap in gaps {
    for _ in 0..1 + gap / 70 * 9 {
      positions.push(size)
      size += 1
    }

    size += gap % 70
  }

  rng.shuffle(edit positions)
  expect_gathered(numbered(size), positions)
}

test "every point can be a corner" {
  size = each(1, 64, slab_size, slab_size + 1)
  expect_gathered(numbered(size), List.filled_by(size, k => (5 * k + 1) % size))
}

test "corners are picked up at both ends of a slab, and beyond one that has none" {
  last = 3 * slab_size
  expect_gathered(numbered(last + 5), [last + 4, slab_size - 1, last, slab_size, 0])
}
