import ../tests/plain
import ../tests/samples { Trace }

// The area of the rectangle on an edge, from every corner.
fn plain_area(corners: [Point], at: Size) -> F64 {
  (start, end) = (corners[at], corners[(at + 1) % corners.size])
  (x, y) = (Int(end.x) - start.x, Int(end.y) - start.y)
  along = corners.map(p => x * (Int(p.x) - start.x) + y * (Int(p.y) - start.y))
  across = corners.map(p => x * (Int(p.y) - start.y) - y * (Int(p.x) - start.x))
  length(along) * length(across) / F64(x * x + y * y)
}

fn length(numbers: [Int]) -> F64 { F64((numbers.max() else 0) - (numbers.min() else 0)) }

fn expect_only_the_tightest_contend(corners: [Point]) {
  contending = contenders(corners) else panic("the hull is small and narrow")

  areas = List.filled_by(corners.size, at => plain_area(corners, at))
  least = areas.min() else panic("there are corners")
  for at, area in areas {
    contends = (contending[at / lanes] >> (at % lanes)) & 1 == 1
    if area <= least * (1.0 + 1e-12) { expect contends }
    if area > least * 1.000_01 { expect not contends }
  }
}

test "the tightest edges contend, and no clearly looser one" (trace: Trace, size: u8, seed: Int) {
  radius = [5, 300, reach / 2 - 1][seed.floor_mod(3)]
  corners = plain.hull(samples.trace(trace, radius, 2 + size, seed))
  if corners.size >= 2 { expect_only_the_tightest_contend(corners) }
}

// A parabola's arc is closed by one long edge, which every marker has to jump.
fn parabola(size: Size) -> List<Point> {
  List.filled_by(size, k => Point { x: i32(k), y: i32((k - size / 2) * (k - size / 2 + 1) / 2) })
}

test "hulls around each size of room are estimated" {
  expect_only_the_tightest_contend(parabola(each(3, 15, 16, 17, 95, 96, 97, 350)))
}

test "a hull that's too wide is left alone" {
  wide = samples.points([(0, 0), (i32(each(reach, 1 << 16)), 0), (0, 1)])
  expect contenders(wide) is none
}
