# Notes

## Open questions
None.

## Rules that must always hold
1. No point lies outside the reported hull, as judged by exact integer arithmetic.
2. The hull's corners run counterclockwise, with no duplicates and no point in the middle of an edge.
3. The array always keeps every point that it had, as many times as it had it, even if the call is canceled. One move may carry many points through the working space only if nothing can stop it halfway, and a cancel can stop any loop.
4. Each peeled layer is the hull of the points that the layers before it left, however it's peeled.
5. The tightest rectangle holds every point, and no rectangle of smaller area does.
6. No copy of the points is made. Fixed working space of up to 4 MB, which doesn't grow with the array, isn't a copy, but nothing more is allowed. That size is for optimized builds.
7. No arrangement of the points makes a hull take quadratic time, and no arrangement or gap makes cleaning do so.
8. Cleaning sets aside every point of every speck, and never a point of artwork.
9. No point of artwork lies outside the hull that cleaning reports.
10. Each whole corner is less than 2 from the exact one.
11. A whole corner that's out of range is never wrapped around or clamped.
12. Cropping along the whole corners cuts off no point. The ticket doesn't list this, but it's what "ready to crop along" takes, given rule 5.

## Other rules
- A coordinate has 32 bits.
- A layer is only corners. A corner's duplicates, and the points in the middle of an edge, are left for the next.
- For tens of layers of a large traced outline or scan, accepting them one by one takes at most about four times as long as peeling by count. Refusing the first layer costs at most about three hulls.
- Once the points that are left are all on one line, at any tilt, in any order and with any duplicates, peeling them doesn't take quadratic time, by count or one by one. Other peels of thousands of layers may be slow.
- Tightest means least area.
- Of rectangles with the same least area, the one nearest to level is chosen, and of two that are as near, the one that's tilted counterclockwise.
- A tilt is more than -45 degrees and at most 45. A rectangle's width is along that tilt, so it can be less than its height.
- Points that are all on one line have a rectangle with no area, and a single point has a level one.
- Asking for more layers than there are peels all the points, and isn't an error.
- Clear space that's negative, infinite or NaN is a caller's mistake, and panics.
- Whole corners come in the order of the fractional ones, and needn't make right angles. The same rectangle and clear space always give the same ones.
- A whole corner is rounded outward, to a point that's on or beyond both of its sides, so the crop keeps all of the clear space too. That isn't always the nearest such point.
- With no clear space, a corner that's already whole stays where it is. So does each corner of a level rectangle whose clear space is a whole number.
- If one of the four whole corners wouldn't fit in 32 bits, there's no answer, and that isn't an error. That holds even where rounding it inward would fit.
- Two points touch when their x differ by at most the gap, and so do their y. A piece is all the points that chains of touching points join.
- A mark saves every piece that has a point touching it. It's never one of the points, so it joins no pieces and adds to no piece's size.
- A speck is a piece that no mark saves, and that has at most the speck size of different points, wherever it lies. Everything else is artwork.
- Cleaning puts the specks' points first, then the corners of the artwork's hull, then the rest of the artwork. If every piece is a speck, there are no corners, and that isn't an error.
- What cleaning finds doesn't depend on the array's order, and cleaning the artwork again removes nothing.
- A gap outside 0 to 4,294,967,295, a speck size outside 0 to 1,000 or more than 100 marks is a caller's mistake, and panics before the array changes.
- Cleaning a dusty scan of five million points takes a few seconds at most, and README.md gives the slowest case that's known, with its time. Cleaning needs no heap, and no more working space than peeling.
