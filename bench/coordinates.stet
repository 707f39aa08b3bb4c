// Makes points out of other numbers, for the inputs of the benchmarks and the tests.

import math { tau }
import outline { Point }

pub fn whole(number: F64) -> Int { number.round().to_int() else panic("an input is finite") }

pub fn point_at(x: Int, y: Int) -> Point { Point { x: i32(x), y: i32(y) } }

pub fn nearest(x: F64, y: F64) -> Point { point_at(whole(x), whole(y)) }

pub fn polar(radius: F64, turns: F64) -> Point {
  nearest(radius * (turns * tau).cos(), radius * (turns * tau).sin())
}
