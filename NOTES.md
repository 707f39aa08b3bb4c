# Notes

## Open questions
- **May one move carry many points through the working space?** Here it may, as a swap carries one through a register, provided that nothing can stop the move halfway. Peeling has two such moves: one brings its corners to the front, and one reorders a stretch. At all other times every point is in the array. Doing them by swaps alone would slow peeling, and the ticket keeps its speed.
- **Does the 4 MB hold for development builds?** Here it's for optimized builds, which are what ships. A development build's frames take about 0.8 MB more, which brings peeling to 4.7 MB and cleaning to 4.1 MB.

## Rules that must always hold
1. No point lies outside the reported hull, as judged by exact integer arithmetic.
2. The hull's corners run counterclockwise, with no duplicates and no point in the middle of an edge.
3. The array always keeps every point that it had, as many times as it had it.
4. Each peeled layer is the hull of the points that the layers before it left.
5. The tightest rectangle holds every point, and no rectangle of smaller area does.
6. No copy of the points is made. Fixed working space of up to 4 MB, which doesn't grow with the array, isn't a copy, but nothing more is allowed.
7. No arrangement of the points makes a hull take quadratic time, and no arrangement or gap makes cleaning do so.
8. Cleaning sets aside every point of every speck, and never a point of artwork.
9. No point of artwork lies outside the hull that cleaning reports.

## Other rules
- A coordinate has 32 bits.
- A layer is only corners. A corner's duplicates, and the points in the middle of an edge, are left for the next.
- Peeling thousands of layers may be slow.
- Tightest means least area.
- Of rectangles with the same least area, the one nearest to level is chosen, and of two that are as near, the one that's tilted counterclockwise.
- A tilt is more than -45 degrees and at most 45. A rectangle's width is along that tilt, so it can be less than its height.
- Points that are all on one line have a rectangle with no area, and a single point has a level one.
- Asking for more layers than there are peels all the points, and isn't an error.
- Clear space that's negative, infinite or NaN is a caller's mistake, and panics.
- Two points touch when their x differ by at most the gap, and so do their y. A piece is all the points that chains of touching points join.
- A mark saves every piece that has a point touching it. It's never one of the points, so it joins no pieces and adds to no piece's size.
- A speck is a piece that no mark saves, and that has at most the speck size of different points, wherever it lies. Everything else is artwork.
- Cleaning puts the specks' points first, then the corners of the artwork's hull, then the rest of the artwork. If every piece is a speck, there are no corners, and that isn't an error.
- What cleaning finds doesn't depend on the array's order, and cleaning the artwork again removes nothing.
- A gap outside 0 to 4,294,967,295, a speck size outside 0 to 1,000 or more than 100 marks is a caller's mistake, and panics before the array changes.
- Cleaning a dusty scan of five million points takes a few seconds at most. It needs no heap, and no more working space than peeling.
