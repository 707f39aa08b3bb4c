// Points for the tests to work on.

import ../outline { Point }

pub const low = i32.min_value()
pub const high = i32.max_value()

pub fn points(pairs: [(i32, i32)]) -> List<Point> { pairs.map(((x, y)) => Point { x, y }) }

// With so few values, generated points are often equal or in line.
pub type Step = Int where 0 <= it <= 6

// Where a grid's lines are. The last two reach both ends of the range, and `ends` has points that
// miss a line by far less than a float could see.
pub type Grid = unit | even | ends

pub fn on_grid(grid: Grid, steps: [(Step, Step)]) -> List<Point> {
  steps.map(((x, y)) => Point { x: grid_line(grid, x), y: grid_line(grid, y) })
}

fn grid_line(grid: Grid, step: Step) -> i32 {
  match grid {
    :unit => i32(step - 3)
    :even => i32(low + step * 715_827_882)
    :ends => [low, low + 1, -1, 0, 1, high - 1, high][step]
  }
}

// One of the 512 subsets of a 3 by 3 grid.
pub fn subset(grid: Grid, bits: Int) -> List<Point> {
  var steps = List<(Step, Step)>()
  for k in 0..9 {
    if (bits >> k) & 1 == 1 { steps.push((k % 3 * 3, k / 3 * 3)) }
  }

  on_grid(grid, steps)
}
