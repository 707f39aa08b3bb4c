# How the package works

The modules in this folder are the code that runs. Nothing in proofs/ runs. A file there that has a module's name is that module's own reasoning, and the others are definitions and lemmas that several modules share. proofs/rules.stet defines what the package's claims mean, so it must never call the code that it judges.

## A hull
A hull is found in four steps, and takes O(n log n) time at worst.
1. One vector pass sweeps aside the points that are inside the hull of a small sample (sweep.stet).
2. Points that their neighbors in the array cover are swept aside too, which leaves little but corners of a traced outline (thin.stet).
3. The rest are partitioned around extreme points (partition.stet).
4. A part that's already in order is scanned. One that's tiny, or that doesn't shrink fast enough, is sorted first (scan.stet).

finish.stet runs those steps.

## Cleaning
Cleaning sorts the points into cells as wide as the gap (grid.stet), and follows touching cells until it has a whole speck or meets artwork (specks.stet). Over 12.8 million points are judged in rounds, and a speck is followed again in each round that it reaches into. A search never goes beyond the speck size, so for any gap the time is O(n log n).

## Peeling
Layers are peeled in batches of up to 64, and `peel_while` peels ahead in smaller ones (batch.stet).
1. A batch sweeps once, behind a fence that it guesses from a sample and checks afterward (fence.stet).
2. It takes a fixed amount of working space (workspace.stet), whose slots have several uses (slot.stet), and arranges the points if they're out of order (ordering.stet).
3. For each layer, it thins only the slabs of the array that have lost a point (slab.stet), and mostly only their outermost points (shortlist.stet). The layer is the hull of the survivors (pool.stet).
4. The corners stay where they are (waiting.stet) until many can be moved at once (snowball.stet).

Where that doesn't apply, as for a layer of over 72,000 corners, each layer costs another hull. Once the points that are left are all on one line, or all equal, they're sorted once, and that gives every layer (line.stet).

## The rectangle
Rotating calipers try a rectangle on each edge of the hull (calipers.stet). For a small hull, floats rule out most edges first (estimate.stet). The best is held exactly (rectangle.stet), and its corners are rounded outward for a crop (crop.stet).

## Measured times
bench/batch.stet gave about these times for a logo tool's batch, on one core of a Xeon server with AVX-512. With only AVX2, it takes about a quarter longer.

| Artwork | Work | Time |
|-|-|-:|
| Six scans, of 2.5 to 5 million points each | 40 layers, a hull and a rectangle | 50 ms |
| Six traced logos, of 2 million points each | The same | 240 ms |
| 20,000 outlines, of 50 to 2,000 points each | A hull and a rectangle | 120 ms |

bench/main.stet gave these for ten million points:

| Points | Corners | `hull` | Five layers |
|-|-:|-:|-:|
| Scattered in a square or a disc | 39 to 740 | 10 ms | 15 ms |
| A traced circle, with nothing inside | 25,032 | 25 ms | 130 ms |
| Made to partition badly | 27 | 35 ms | 150 ms |
| All on one line | 2 | 70 ms | 0.4 s |
| A ring that spans all of `i32`, in no order | 607,206 | 700 ms | 3.3 s |
