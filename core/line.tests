test "a folded line has its ends in turn" {
  size = each(0..70)
  sorted = List.filled_by(size, k => Point { x: i32(k), y: i32(-2 * k) })
  var points = sorted.reversed()
  fold(edit points)
  for at, point in points {
    expect point == sorted[if at % 2 == 0 { at / 2 } else { size - 1 - at / 2 }]
  }
}
