# Notes

## Open questions
None.

## Rules that must always hold
1. No point lies outside the reported hull, as judged by exact integer arithmetic. For cleaning, that means no point of artwork.
2. A hull's corners run counterclockwise, with no duplicates and no point in the middle of an edge.
3. The array always keeps every point that it had, as many times as it had it, even if the call is canceled. One move may carry many points through the working space only if nothing can stop it halfway, and a cancel can stop any loop.
4. Each peeled layer is the hull of the points that the layers before it left, however it's peeled.
5. The tightest rectangle holds every point, and no rectangle of smaller area does. Cropping along its whole corners cuts off no point either.
6. No copy of the points is made. Fixed working space of up to 4 MB, which doesn't grow with the array, isn't a copy, but nothing more is allowed. That size is for optimized builds.
7. No arrangement of the points makes a hull take quadratic time, and no arrangement or gap makes cleaning do so.
8. Cleaning sets aside every point of every speck, and never a point of artwork.
9. Each whole corner is less than 2 from the exact one, so one that's out of range is never wrapped around or clamped.

## Other rules
- Of rectangles with the same least area, the one nearest to level is chosen, and of two that are as near, the one that's tilted counterclockwise.
- A tilt is more than -45 degrees and at most 45. A rectangle's width is along that tilt, so it can be less than its height.
- Points that are all on one line have a rectangle with no area, and a single point has a level one.
- A whole corner is on or beyond both of its sides, but isn't always the nearest such point. The same rectangle and clear space always give the same ones.
- Cleaning a dusty scan of five million points takes a few seconds at most.
