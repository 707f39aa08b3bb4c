# outline

This package finds a tight boundary around a scanned or traced logo. It rearranges an array of integer points, in place, so that the corners of their convex hull come first. The hull is the shape that a stretched band would make. The package can also clean the dust off a scan, peel off further hulls as layers, and find the tightest rectangle, which gives a logo's natural tilt, its clear space and the whole pixels to crop along.

## Clean and frame a logo
<!-- slow/importer.sh runs this example. It finds the program and its output by the comment above each, and has its own copy of the commands. -->
Make a program, and add the package to it. DIR is the full path of this folder.

```sh
stet new app tool empty
cd app
stet add DIR logo/outline
```

Put this in src/main.stet:

<!-- slow/importer.sh: program -->
```stet
import logo/outline { Point }

fn main() {
  // A slanted bar of dots that are 4 apart, and some dust.
  var points = List<Point>()
  for along in 0..=20 {
    for up in 0..=10 {
      points.push(Point { x: i32(4 * along - 3 * up), y: i32(3 * along + 4 * up) })
    }
  }

  points.extend([Point { x: -900, y: 0 }, Point { x: -899, y: 1 }, Point { x: 70, y: 10 }])

  found = outline.clean(edit points, gap: 4, speck_size: 9)
  Console.print("{found.specks} points of dust, {found.corners} corners")

  edit logo = points[found.specks..]
  frame = outline.tightest_rectangle(edit logo[..found.corners]) else return
  Console.print("{frame.width()} by {frame.height()}")
  Console.print("{frame.tilt().to_degrees().to_fixed(1)} degrees")

  // Whole pixels to crop along. There are none if one would be out of range.
  crop = frame.whole_corners(clear_space: 2.5) else return
  for corner in crop { Console.print("{corner.x}, {corner.y}") }
}
```

Then release it and run it. The first release can take a few minutes, since it proves many of the package's claims again.

```sh
stet release
out/main
```

The program prints:

<!-- slow/importer.sh: output -->
```text
3 points of dust, 4 corners
100 by 50
36.9 degrees
-1, -4
84, 59
51, 104
-34, 41
```

For a picture of a speckled logo that has been cleaned and framed, run this in the package's own folder:

```sh
stet build demo/main.stet -o tmp/demo && tmp/demo > tmp/logo.svg
```

### Choosing the gap and the speck size
Two points touch when their x differ by at most the gap, and so do their y. A piece is all the points that chains of touching points join. It's a speck if it has at most `speck_size` different points and no mark saves it, even if it's inside the artwork's hull. Everything else is artwork.

- **Start with a gap that's the distance between neighboring points of ink.** That's 1 for pixels, or a tracer's longest step. With less, the artwork falls apart into specks. Widen it to join small parts to large ones, such as the dot of an i to its stem, but no more than that takes, since dust within the gap of the artwork stays too.
- **Choose a speck size that's at least the points in the largest bit of dust, and less than those in the smallest piece of artwork.** Dust of 3 by 3 pixels needs 9. Leave some room for specks that land together, and remember that doubling the resolution gives each four times the pixels. A size of 0 removes nothing.
- **Where no size is between the two, add a mark,** as in `marks: [Point { x: 26, y: 2 }]` for a click on a full stop. It saves every piece that has a point within the gap of it, and never becomes a point itself, so it joins no pieces and adds to no piece's size.

If every piece is a speck, there are no corners, and no rectangle. That usually means that the gap is too narrow.

A gap can be from 0 to 4,294,967,295, a speck size from 0 to 1,000, and there can be 100 marks. Anything else panics before the array changes, so test settings that a person types, with `outline.Gap.of(n)` and `outline.SpeckSize.of(n)`.

### The calls
| Call | What it does |
|-|-|
| `clean(edit points, gap, speck_size, marks)` | Moves the specks' points to the front, and the corners of the artwork's hull after them, and returns both counts. You can leave out the marks. |
| `hull(edit points)` | Moves the hull's corners to the front, counterclockwise from the lowest leftmost point, and returns how many there are. |
| `peel(edit points, layers)` | Moves that many hulls to the front, outermost first, and returns how many points they have in all. |
| `peel_while(edit points, should_peel)` | The same, but shows you each layer, and stops at the first that you refuse. |
| `tightest_rectangle(edit points)` | Returns the rectangle of least area, or none if there are no points. It rearranges them as `hull` does. |

A layer is only corners. Their duplicates, and the points in the middle of an edge, are left for the next layer. Peeling can't tell a speck from artwork, and takes the artwork's own corners wherever no speck lies beyond them, so use `clean` for dust.

A rectangle has `tilt()`, `width()`, `height()`, `area()` and `corners(clear_space)`, which are rounded to floats, and `contains(point)`, which is exact.

To crop, use `whole_corners(clear_space)`, and don't round the floats yourself, since the nearest pixels can cut into the artwork. It gives four `Point`s, counterclockwise from the bottom left, or none if one wouldn't fit in `i32`. Each is rounded outward, to less than 2 from the exact corner, so the crop keeps every point and all of the clear space, but its angles may not be quite right angles.

### Limits
- A coordinate can be any `i32`. Directions assume that y points up, so on a screen the corners look clockwise.
- Points that are all on one line have two corners, and points that are all equal have one.
- A clear space that's negative, infinite or NaN panics.
- Within 2 of the end of `i32`, a tilted rectangle may have no whole corners, even if its exact ones fit.
- Besides the array, a call uses a fixed amount of stack, and no heap or threads. That's up to 150 KB for a hull, 3.5 MB for cleaning and 4 MB for peeling, or about 1 MB more in a development build. A Stet program's stacks have 64 MB.
- If you clean or peel in a library for another language, the calling thread needs 8 MiB of stack, even for a call that only finds a hull, since the library keeps as much in reserve as it uses. That's usual for a main thread on Linux or macOS, but other threads often get less, and `--stack` doesn't change them.
- A program that cleans or peels in a task gets a `task-stack` warning, since that stack counts toward the task's memory limits.
- In a library that's built with `--cancelable`, a host can cancel any call partway. The array that it lent then has exactly the points that it had, each as many times, in no particular order. Nothing else is promised, so don't look for a hull or layers at its front. You can make the call again on the same array, and get the same answer.

### How long a call takes
These times were measured on one core of a Xeon server with AVX-512. They aren't bounds, so run the programs in bench/ on your own machine before you set a time limit.

- A hull takes O(n log n) time at worst, and from 10 ms to 0.7 s for ten million points.
- Cleaning takes O(n log n) time for any gap, and about 0.3 s for a dusty scan of five million points. The slowest five million that we've found take about 5 s, and on a busy machine up to <!-- slow/cleaning_time.sh: limit -->8 s. They're 5,000 specks of 40 by 25 points that are 100 apart, with a gap of 100 and a speck size of 1,000.
- Peeling 40 layers off a traced logo of two million points, or a scan of five million, takes up to about 0.1 s. For tens of layers of a large scan or traced outline, `peel_while` takes up to about four times as long as `peel`. Refusing the first layer costs from one to about three hulls.
- Once the points that are left are all on one line, or all equal, peeling them doesn't take quadratic time. All of 320,000 take under 0.1 s, by count or one by one.
- **Other peels of thousands of layers can take quadratic time,** such as 0.5 s for two rows of 40,000 points each, and four times that for each doubling. Limit the layers if you don't control the input.

## What's proved
These are proved in exact arithmetic, for arrays of any size and coordinates anywhere in `i32`, of the tuned code itself:
- **No point is lost.** Every call that isn't stopped leaves the array with exactly the points that it had, duplicates included. For `peel_while`, that holds whatever `should_peel` answers, and if it fails. Peeling has two moves that reorder many points, and the array also has all of its points after each swap that those make.
- **The hull is right.** No point is outside it. Its corners run counterclockwise from the lowest leftmost, with no duplicates and none in the middle of an edge.
- **Each layer is the hull of what was left.** `peel` takes as many as you ask for, unless the points run out. `peel_while` shows you each in turn, stops at the first that you refuse, and counts the points of those before it. The refused layer comes next in the array.
- **Cleaning sets aside every point of every speck, and no other.** The artwork's hull comes next, so no point of artwork is outside it. No piece is cut in two, nothing that touches a mark is set aside, and a speck size of 0 removes nothing. Which points are specks doesn't depend on their order, and cleaning the artwork again with the same settings and marks removes nothing.
- **The rectangle is the tightest.** It holds every point, each of its sides touches one, and no rectangle that holds them has less area. There's one unless there are no points, and `contains` is exact. A rectangle that's made from only the hull's corners still holds all the points. The floats that it gives you, such as its tilt, are only tested.
- **Cropping along the whole corners cuts off no point, and none of the clear space.** Each is less than 2 from the exact corner, so none is wrapped around or clamped. There's an answer whenever the exact corners are all at least 2 inside the range of `i32`.
- **A corner that's already whole stays where it is** in a crop with no clear space, and in a level one whose clear space is a whole number.
- **Partitioning and sorting each go only O(log n) levels deep,** however the points are arranged. The time that a call takes isn't proved.
- **`clean`, `hull`, `peel`, `tightest_rectangle` and `whole_corners` always end, and never allocate on the heap.** They can only panic by running out of stack, or by refusing a setting or a clear space.

The claims are in outline.stet, core/rectangle.stet and proved.stet, and the definitions that they use are in core/proofs/rules.stet.

The proofs stop at these places:
- They don't say what the array holds after a cancel, or after a panic, whether from a lack of stack or from your `should_peel`.
- The rectangle is compared with those at every tilt whose slope is a fraction. That takes in the tilt of every edge, but not an irrational slope. None of those can be tighter, since the area changes continuously with the tilt, but that step isn't proved.
- The proofs about whole corners count the clear space in 256ths. They assume that multiplying a float by 256 is exact, and that a clear space of over 2^31 can never fit.
- Where n has b binary digits, the limit is 3b + 9 levels of partitioning, and 16b + 130 of sorting. No proof counts the work that a level does, or the work of sweeping, thinning, peeling, cleaning or the rectangle.
- Your `should_peel` could hang, allocate or panic. So it's proved for just one sample closure that `peel_while` does none of those, and that it acts on the closure's own answers and failures. A program that relies on its other claims proves them again for its own closure.
- The shortcuts are proved to be right whenever they're taken, but not to be taken. A change that disabled one would only show in the tests and benchmarks.
- The proofs assume Stet's standard library, and that floats follow IEEE 754, since floats rule out some edges before the rest are measured exactly.

The settings, the number of marks and the clear space are checked on every call. So is the depth of each recursion, against the stack that's left.

## What's only tested
- **A canceled call keeps the points.** The package only swaps, reverses and rotates the array, and relies on Stet never stopping one of those with a point out of it, which Stet doesn't promise. test/cancel_anywhere.sh, test/cancel_button.sh and slow/cancel.sh cancel each call from C. Run them again when you change to another version of Stet.
- **A rectangle's floats are right.** They're compared with the points themselves, at random tilts and places.
- **The right rectangle wins a tie.** The choice is compared with an exhaustive search.
- **A level rectangle that reaches the very end of the range has whole corners.**
- **Shuffling the points leaves cleaning's corners the same.** They're proved to be the artwork's hull in any order, but it isn't proved that there's only one such list.
- **The built vector code does what its source says.** Millions of points are compared with a textbook hull and a flood fill, with and without AVX-512.
- **The stack stays within its limits.** test/stack.sh measures it on Linux, and slow/host.sh cleans and peels from Python on 8 MiB.
- **The calls are quick.** Hulls, rectangles, cleaning and the peeling of lines have time limits on large and awkward inputs. `peel_while` is allowed five times as long as `peel`, or four hulls for a refusal, since machines get busy. slow/cleaning_time.sh reads the longest time for cleaning from this page, and holds the code to it. The other times are measured by hand, and O(n log n) rests on those measures and on reading the code.
- **A program that imports the package can be released.** slow/importer.sh runs the example on this page and compares its output, and slow/fresh_proofs.sh tries each call with no cache.

## Working on the package
[core/README.md](core/README.md) is a tour of the code, with more measured times.

To check a change, run `stet prove --thorough` and then `stet test --thorough --scripts`. Those don't run the scripts in slow/, so run them too after any change to the code or its proofs, including `stet prove --prune`.
