// Claims about `peel_while` that depend on its `should_peel`, which may allocate, panic or hang.

import ./outline { Point }

// With a test that does none of those, nor does `peel_while`. The test can accept or refuse any
// layer, or fail at one.
pub fn peel_while_adds_nothing(edit points: [Point], refused: Point, fatal: Point) -> Size
    fails Stopped {
  claim is_permutation(points, old points)
  claim never allocates
  claim terminates
  claim never panics except ["deep recursion"]

  outline.peel_while(edit points, layer => {
    if layer.has(fatal) { fail Stopped {} }
    not layer.has(refused)
  })
}

pub data Stopped {}
