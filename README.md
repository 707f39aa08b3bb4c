# outline

A package that rearranges an array of integer points, in place, so that the corners of their convex hull come first. It can clean the dust off a scanned logo, peel off further layers, or find the tightest rectangle, which gives the logo's natural tilt, its clear space and the whole pixels to crop along.

Add it to a program with `stet add DIR logo/outline`, where DIR is this folder. That program's first `stet release` takes a minute or so, since it proves many of the package's claims again.

```
import logo/outline { Point }

fn main() {
  // A slanted bar of dots that are 4 apart, and some dust.
  var points = List<Point>()
  for along in 0..=20 {
    for up in 0..=10 {
      points.push(Point { x: i32(4 * along - 3 * up), y: i32(3 * along + 4 * up) })
    }
  }

  points.extend([Point { x: -900, y: 0 }, Point { x: -899, y: 1 }, Point { x: 70, y: 10 }])

  found = outline.clean(edit points, gap: 4, speck_size: 9)
  Console.print("{found.specks} points of dust, {found.corners} corners")  // 3 and 4

  edit logo = points[found.specks..]
  frame = outline.tightest_rectangle(edit logo[..found.corners]) else return
  Console.print("{frame.width()} by {frame.height()}")  // 100 by 50
  Console.print("{frame.tilt().to_degrees().to_fixed(1)} degrees")  // 36.9 degrees

  // Whole pixels to crop along. There are none if one would be out of range.
  crop = frame.whole_corners(clear_space: 2.5) else return
  for corner in crop { Console.print("{corner.x}, {corner.y}") }
}
```

| Call | What it does |
|-|-|
| `clean(edit points, gap, speck_size, marks)` | Moves the specks' points to the front, and the corners of the artwork's hull after them, and returns both counts. You can leave out the marks. |
| `hull(edit points)` | Moves the hull's corners to the front, counterclockwise from the lowest leftmost point, and returns how many there are. |
| `peel(edit points, layers)` | Moves that many hulls to the front, outermost first, and returns how many points they have in all. |
| `peel_while(edit points, should_peel)` | The same, but shows you each layer, and stops at the first that you refuse. |
| `tightest_rectangle(edit points)` | Returns the rectangle of least area, or none if there are no points. It rearranges them as `hull` does. |

A rectangle has `tilt()`, `width()`, `height()`, `area()` and `corners(clear_space)`, which are rounded to floats, and `contains(point)`, which is exact.

To crop, use `whole_corners(clear_space)`, and don't round the floats yourself, since the nearest pixels can cut into the artwork. It gives four `Point`s, counterclockwise from the bottom left, or none if one wouldn't fit in `i32`. Each is rounded outward, to less than 2 from the exact corner, so the crop keeps every point and all of the clear space, but its angles may not be quite right angles. With no clear space, a corner that's already whole stays where it is, and so do those of a level rectangle whose clear space is a whole number.

- A coordinate can be any `i32`. Directions assume that y points up, so on a screen the corners look clockwise.
- Points that are all on one line have two corners, and points that are all equal have one.
- Besides the array, a call uses a fixed amount of stack, and no heap or threads. That's up to 150 KB for a hull, 3.5 MB for cleaning and 4 MB for peeling, or about 1 MB more in a development build. A Stet program's stacks have 64 MB.
- If you clean or peel in a library for another language, the calling thread needs 8 MiB of stack, even for a call that only finds a hull, since the library keeps as much in reserve as it uses. That's usual for a main thread on Linux or macOS, but other threads often get less, and `--stack` doesn't change them.
- A program that cleans or peels in a task gets a `task-stack` warning, since that stack counts toward the task's memory limits.
- Peeling can't tell a speck from artwork. Where no speck lies beyond the artwork, a layer takes the artwork's own corners. Use `clean` for dust.

demo/main.stet cleans and frames a speckled logo, and prints a picture of it:

    stet build demo/main.stet -o tmp/demo && tmp/demo > tmp/logo.svg

## Canceling a call
In a library that's built with `--cancelable`, a host can stop any call partway. The array that it lent then has exactly the points that it had, each as many times, in no particular order. Nothing else is promised, so don't look for a hull or layers at its front. You can make the call again on the same array, and get the same answer.

- **Proved:** every call that ends by itself keeps the points. Peeling has two moves that reorder many points from notes in its working space, and the array has all of its points after each swap that those make.
- **Only tested:** what a canceled call leaves, since no claim can speak of one. The package only swaps, reverses and rotates the array, and relies on Stet never stopping one of those with a point out of it, which Stet doesn't promise. test/cancel_anywhere.sh cancels each call from C, at about 30,000 places in all. test/cancel_button.sh cancels from another thread, and slow/cancel.sh does that for two million points. Run them again when you change to another version of Stet.

## Choosing the gap and the speck size
Two points touch when their x differ by at most the gap, and so do their y. A piece is all the points that chains of touching points join. It's a speck if it has at most `speck_size` different points and no mark saves it, even if it's inside the artwork's hull. Everything else is artwork.

- **Start with a gap that's the distance between neighboring points of ink.** That's 1 for pixels, or a tracer's longest step. With less, the artwork falls apart into specks. Widen it to join small parts to large ones, such as the dot of an i to its stem, but no more than that takes, since dust within the gap of the artwork stays too.
- **Choose a speck size that's at least the points in the largest bit of dust, and less than those in the smallest piece of artwork.** Dust of 3 by 3 pixels needs 9. Leave some room for specks that land together, and remember that doubling the resolution gives each four times the pixels. A size of 0 removes nothing.
- **Where no size is between the two, add a mark,** as in `marks: [Point { x: 26, y: 2 }]` for a click on a full stop. It saves every piece that has a point within the gap of it, and never becomes a point itself.

If every piece is a speck, there are no corners, and no rectangle. That usually means that the gap is too narrow.

A gap can be from 0 to 4,294,967,295, a speck size from 0 to 1,000, and there can be 100 marks. Anything else panics before the array changes, so test settings that a person types, with `outline.Gap.of(n)` and `outline.SpeckSize.of(n)`.

## How it works, and how fast
Cleaning sorts the points into cells as wide as the gap (core/grid.stet), and follows touching cells until it has a whole speck or meets artwork (core/specks.stet). A dusty scan of five million points takes about 0.3 s. The slowest five million that we've found take about 5 s, and on a busy machine up to 8 s. They're 5,000 specks of 40 by 25 points that are 100 apart, with a gap of 100 and a speck size of 1,000. That's a measure and not a bound, so run bench/cleaning.stet on your own machine before you set a time limit. Over 12.8 million points are judged in rounds, and a speck is followed again in each round that it reaches into. A search never goes beyond the speck size, so for any gap the time is O(n log n).

A hull is found in four steps, and takes O(n log n) time at worst.
1. One vector pass sweeps aside the points that are inside the hull of a small sample (core/sweep.stet).
2. Points that their neighbors in the array cover are swept aside too, which leaves little but corners of a traced outline (core/thin.stet).
3. The rest are partitioned around extreme points (core/partition.stet).
4. A part that's already in order is scanned. One that's tiny, or that doesn't shrink fast enough, is sorted first (core/scan.stet).

Layers are peeled in batches of up to 64 (core/batch.stet). A batch sweeps once, behind a fence that it guesses from a sample and checks afterward (core/fence.stet). For each layer it then thins only the parts of the array that have lost a point (core/pool.stet), and mostly only their outermost points (core/shortlist.stet). Its corners stay where they are until many can be moved at once (core/taken.stet, core/snowball.stet). Where that doesn't apply, as for a layer of over 72,000 corners, each layer costs another hull.

`peel_while` peels ahead in smaller batches. For tens of layers of a large scan or traced outline, it takes up to about four times as long as `peel`, and 1.5 times for 40 layers of a traced circle of two million points. Refusing the first layer costs from one to about three hulls.

Once the points that are left are all on one line, or all equal, they're sorted once, and that gives every layer (core/line.stet). Peeling all of 320,000 takes under 0.1 s, by count or one by one. **Other peels of thousands of layers can take quadratic time,** such as 0.5 s for two rows of 40,000 points each, and four times that for each doubling. Limit the layers if you don't control the input.

bench/batch.stet gave about these times for a logo tool's batch, on one core of a Xeon server with AVX-512. With only AVX2, it takes about a quarter longer.

| Artwork | Work | Time |
|-|-|-:|
| Six scans, of 2.5 to 5 million points each | 40 layers, a hull and a rectangle | 50 ms |
| Six traced logos, of 2 million points each | The same | 240 ms |
| 20,000 outlines, of 50 to 2,000 points each | A hull and a rectangle | 120 ms |

bench/main.stet gave these for ten million points:

| Points | Corners | `hull` | Five layers |
|-|-:|-:|-:|
| Scattered in a square or a disc | 39 to 740 | 10 ms | 15 ms |
| A traced circle, with nothing inside | 25,032 | 25 ms | 130 ms |
| Made to partition badly | 27 | 35 ms | 150 ms |
| All on one line | 2 | 70 ms | 0.4 s |
| A ring that spans all of `i32`, in no order | 607,206 | 700 ms | 3.3 s |

## What's proved, and what's tested
These are proved in exact arithmetic, for arrays of any size and coordinates anywhere in `i32`, of the tuned code itself:
- **No point is lost.** Every call that isn't stopped leaves the array with exactly the points that it had, duplicates included. For `peel_while`, that holds whatever `should_peel` answers, and if it fails.
- **The hull is right.** No point is outside it. Its corners run counterclockwise from the lowest leftmost, with no duplicates and none in the middle of an edge.
- **Each layer is the hull of what was left.** `peel` takes as many as you ask for, unless the points run out. `peel_while` shows you each in turn, stops at the first that you refuse, and counts the points of those before it. The refused layer comes next in the array.
- **Cleaning sets aside every point of every speck, and no other.** The artwork's hull comes next, so no point of artwork is outside it. No piece is cut in two, nothing that touches a mark is set aside, and a speck size of 0 removes nothing. Which points are specks doesn't depend on their order, and cleaning the artwork again with the same settings and marks removes nothing.
- **The rectangle is the tightest.** It holds every point, each of its sides touches one, and no rectangle that holds them has less area. There's one unless there are no points, and `contains` is exact. A rectangle that's made from only the hull's corners still holds all the points. The floats that it gives you, such as its tilt, are only tested.
- **Cropping along the whole corners cuts off no point, and none of the clear space.** Each is less than 2 from the exact corner, so none is wrapped around or clamped. There's an answer whenever the exact corners are all at least 2 inside the range of `i32`.
- **A corner that's already whole stays where it is** in a crop with no clear space, and in a level one whose clear space is a whole number.
- **Partitioning and sorting each go only O(log n) levels deep,** however the points are arranged. The time that a call takes isn't proved.
- **`clean`, `hull`, `peel`, `tightest_rectangle` and `whole_corners` always end, and never allocate on the heap.** They can only panic by running out of stack, or by refusing a setting or a clear space.

The claims are in outline.stet, core/rectangle.stet and proved.stet, and the definitions that they use are in core/proofs/rules.stet. The reasoning is in the rest of core/proofs/.

Where the proofs stop:
- They don't say what the array holds after a cancel (see above), or after a panic, whether from a lack of stack or from your `should_peel`.
- The rectangle is compared with those at every tilt whose slope is a fraction. That takes in the tilt of every edge, but not an irrational slope. None of those can be tighter, since the area changes continuously with the tilt, but that step isn't proved.
- The proofs about whole corners count the clear space in 256ths. They assume that multiplying a float by 256 is exact, and that a clear space of over 2^31 can never fit.
- Where n has b binary digits, the limit is 3b + 9 levels of partitioning, and 16b + 130 of sorting. No proof counts the work that a level does, or the work of sweeping, thinning, peeling, cleaning or the rectangle.
- Your `should_peel` could hang, allocate or panic. So it's proved for just one sample closure that `peel_while` does none of those, and that it acts on the closure's own answers and failures. A program that relies on its other claims proves them again for its own closure.
- The shortcuts are proved to be right whenever they're taken, but not to be taken. A change that disabled one would only show in the tests and benchmarks.
- The proofs assume Stet's standard library, and that floats follow IEEE 754, since floats rule out some edges before the rest are measured exactly.

Checked at run time:
- The depth of the recursions in partitioning, sorting and laying out a line's layers, against the stack that's left.
- That `clear_space` is finite, and isn't negative.
- That the gap, the speck size and the number of marks are in range.

Only tested:
- That a program that imports the package can be released. slow/importer.sh tries the example above, and slow/fresh_proofs.sh tries each call with no cache. The gate doesn't run slow/, so run those after any change to the code or its proofs, including `stet prove --prune`.
- The floats that `tilt`, `width`, `height`, `area` and `corners` return. They're compared with the points themselves, at random tilts and places.
- That a level rectangle which reaches the very end of the range has whole corners. Within 2 of that end, a tilted one may have none, even if its exact corners fit.
- Which rectangle is chosen when several have the least area. It's compared with an exhaustive search in big integers.
- That a hull takes at most 150 KB of stack, cleaning 3.5 MB and peeling 4 MB. test/stack.sh measures an optimized build on up to four million points, and needs Linux. slow/host.sh cleans and peels from Python, on 8 MiB.
- That the built vector code does what its source says. Two million points of each kind in the benchmark are compared with a textbook hull, and so is every layer of 3,000 drawings, some of them large, dusty or out of order, and of the lines, duplicates and other odd inputs in bench/awkward.stet. test/optimized.sh does that with and without AVX-512.
- That no arrangement makes a hull or a rectangle take quadratic time. Two million points of each odd kind have a time limit.
- That peeling a line doesn't take quadratic time. test/timed/lines.stet has a time limit for 320,000 points, at several tilts, in and out of order, and with duplicates and specks.
- That `peel_while` keeps up with `peel`. test/timed/showing.stet compares their times on scanned and traced logos, and allows five times as long, or four hulls for a refusal, since machines get busy.
- That cleaning is quick. test/optimized/cleaning.stet has a time limit for a scan of five million points, and for a million of each odd kind, with narrow and wide gaps. It also compares the built code with a flood fill.
- That shuffling the points leaves cleaning's corners the same. They're proved to be the artwork's hull in any order, but it isn't proved that there's only one such list.

The times above are measured by hand. slow/cleaning_time.sh holds the slowest one for cleaning, and no test holds those in the tables. That a hull and cleaning take O(n log n) time rests on those measures, on those time limits and on reading the code.
