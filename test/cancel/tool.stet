// A logo tool's library, which lends the package its host's own array. run.sh builds it.

import outline { Point }

export fn peel(edit points: [Point], layers: Size) -> Size { outline.peel(edit points, layers) }

export fn peel_while(edit points: [Point], should_peel: fn([Point]) -> Bool) -> Size {
  outline.peel_while(edit points, should_peel)
}

export fn hull(edit points: [Point]) -> Size { outline.hull(edit points) }

export fn has_rectangle(edit points: [Point]) -> Bool {
  outline.tightest_rectangle(edit points) is not none
}

export fn count_dust(edit points: [Point]) -> Size {
  outline.clean(edit points, gap: 4, speck_size: 9).specks
}
