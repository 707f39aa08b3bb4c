// Inputs that are aimed at making cleaning slow, when the speck size is 1,000.

import outline { Point }

// Each is all specks or all artwork, once it has a few thousand points.
pub table Dust | title: Str                                | gap: Int | is_artwork: Bool {
  solid        | "a solid block"                           | 1        | true
  lattice      | "points that just miss one another"       | 1        | false
  halftone     | "dots of 1,000 points"                    | 1        | false
  crowded      | "cells of 1,000 points that nearly touch" | 999      | false
  tall_lines   | "upright lines of 1,000 points"           | 1        | false
  taller_lines | "upright lines of 1,250 points"           | 1        | true
  checkers     | "dots of 1,000 points, each in a cell"    | 2        | false
  large_specks | "dots of 1,000 points, 100 apart"         | 100      | false
}

// The size is a multiple of 5,000.
pub fn Dust.points(self, size: Size) -> List<Point> {
  List.filled_by(size, at => {
    (piece, k) = (at / 1000, at % 1000)
    (x, y) = match self {
      :solid => (at % 2500, at / 2500)
      :lattice => (2 * (at % 2500), 2 * (at / 2500))
      :halftone => (41 * (piece % 70) + k % 40, 26 * (piece / 70) + k / 40)
      :crowded => (1000 * piece + k, 1000 * piece + 999 - k)
      :tall_lines => (2 * piece, k)
      :taller_lines => (2 * (at / 1250), at % 1250)
      :checkers => (90 * (piece % 70) + 2 * (k % 40), 60 * (piece / 70) + 2 * (k / 40))
      :large_specks => (100 * (42 * (piece % 100) + k % 40), 100 * (27 * (piece / 100) + k / 40))
    }

    Point { x: i32(x), y: i32(y) }
  })
}
