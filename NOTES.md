# Notes

## Open questions
- **How wide is a coordinate?** The spec says only "integer points". A coordinate is an `i32`, and its whole range is allowed. That keeps a point to eight bytes.
- **Does a layer take a corner's duplicates, and the points in the middle of its edges?** The spec says that peeling repeats the hull on the remainder, so a layer is only its corners. A speck that was traced twice takes two layers to remove.
- **What makes a rectangle tightest?** Here it's the least area, at any tilt, and not the least perimeter or width.
- **Does "no copy made" allow scratch space?** Here it allows a fixed amount on the stack, whatever the array's size. Peeling uses up to 4 MB, for the points nearest the surface and the corners that it has just found. That can be more than the array itself: 150,000 points take 1.2 MB. Points that are out of order are all copied through it, a part at a time. The alternative is a plain hull for each layer, which takes 127 KB, but makes bench/batch.stet about ten times slower.
- **Does peeling thousands of layers have to be quick?** Here a layer can cost a whole hull, as the spec's "repeating on the remainder" suggests. Points that are all in line or all equal lose only one or two to each layer, so peeling all of a million would take about half an hour. The alternative is a second method for deep peeling, which keeps the remainder sorted.

## Rules that must always hold
1. No point lies outside the reported hull, as judged by exact integer arithmetic.
2. The hull's corners run counterclockwise, with no duplicates and no point in the middle of an edge.
3. Whenever a caller can see the array, it has every point that it had, as many times as it had it.
4. Each peeled layer is the hull of the points that the layers before it left.
5. The tightest rectangle holds every point, and no rectangle of smaller area does.
6. No copy of the points is made, beyond that fixed scratch space, and no arrangement of them makes a hull take quadratic time.

## Other rules
- Of rectangles with the same least area, the one nearest to level is chosen, and of two that are as near, the one that's tilted counterclockwise.
- A tilt is more than -45 degrees and at most 45. A rectangle's width is along that tilt, so it can be less than its height.
- Points that are all on one line have a rectangle with no area, and a single point has a level one.
- Asking for more layers than there are peels all the points, and isn't an error.
- Clear space that's negative, infinite or NaN is a caller's mistake, and panics.
