# Reviews

## 2027-01-08, of 4a4492c: no bug found

### What I tried
I called optimized builds, with and without AVX-512, and compared them with plain versions of my own. The shapes were rings, polygons, spirals, lines, grids and heaps of duplicates, in order or shuffled, dusty or not, and often at the ends of the range.

- **`hull`, `peel` and `peel_while`:** 4,400 inputs of up to 300,000 points and 200 layers, and 68 of 1.5 to 3.5 million points. Every layer matched, and no point was lost.
- **`clean`:** 57,000 inputs, with gaps and marks that just touch or just miss, all matched. I also timed it on up to 35 million points, and on a comb that spans two rounds.
- **Rectangles and crops:** 60,000 inputs, 3,700 of them with tied areas, checked in big numbers, with clear spaces from the least float to 2^31. Each tie went by the rule. No crop cut off a point or was concave, and the farthest whole corner was 1.62 from the exact one.
- **Callers:** no points, settings just out of range, several tasks at once, and libraries for C, Python, JavaScript and WebAssembly. The three scripts in slow/ pass.

### For the owner to decide
README.md or NOTES.md allows each of these, but a user could be hurt by it.

1. **Peeling can take artwork along with the specks.** For the 20 by 10 block and one speck at (-50, 4), one layer takes the speck and all four of the block's corners. SPEC.md offers peeling for specks, while README.md says to use `clean`.
2. **Peeling every layer off a line takes minutes.** The points (0, 0) to (319999, 0) took 197 s, where a solid block of four million took 3 s. Equal points are slow too. A tool that lets its user choose the layers has to limit them.
3. **A library that cleans or peels refuses calls from a small thread.** From a Python thread with 2 MiB of stack, each call on 25 points raised `TooDeepStop`, even an export that only calls `hull`. With 8 MiB they all worked.
4. **Cleaning many large specks stretches "a few seconds".** Take 5,000 separate blocks of 40 by 25 points, with a speck size of 1,000. With the points 100 apart and a gap of 100, cleaning took 7.6 s, against 4.5 s with both at 2, and 0.65 s for a solid scan of as many points. Other times here were about twice README.md's, so that's still slower than the slowest case that it gives.
5. **There can be no crop though all four exact corners are in range.** With M = 2147483647, the points (M-14, M-13), (M-4, M-16), (M-4, M-2) and (M-8, M-1) have no whole corners with no clear space, since rounding outward passes M. The nearest whole points would fit. It only happens within 2 of the range's end.

## 2027-01-08, of e8cf8ad: one bug

### The bug: canceling a peel loses points
- **Input.** In a package that imports this one, write `export fn peel(edit points: [Point], layers: Size) -> Size { outline.peel(edit points, layers) }`, and release it with `--lib c --cancelable`. From C, peel 40 layers off n = 2,000,000 points, where point k is (1e6 cos(2πk/n), 1e6 sin(2πk/n)), rounded. Name a word with `lib_cancel_when`, make the call inside `lib_TRY`, and have another thread call `lib_cancel` partway through, as a tool's Cancel button would. I tried 100 evenly spaced moments in the call's 70 ms, each on a fresh array.
- **Right answer.** The call is canceled, and the array has its points in some order. SPEC.md says that it "always retains every original point". The owner allowed a move through the working space only "provided that nothing can stop it halfway" (NOTES.md, rule 3), and README.md says that's proved.
- **What it did.** After 27 of the 100 canceled calls, points were gone from the caller's array. At worst 63,616 were lost, and 61,085 places held a point that had never been in it. The status was the same `lib_CANCELED` as when the array was whole. `peel_while` lost points after 2 of 100, and it also happens with 20,000 points, and with shuffled ones. `hull`, `clean` and `tightest_rectangle` lost none in over 500 canceled calls each.
- **How far it reaches.** I saw it only from C, with `--cancelable`. Stet's guide to C says not to rely on what a stopped call was editing, but README.md excepts only a panic, and says of these moves that nothing stops them. From Python, with the points in a handle, Ctrl-C left them whole and a time limit closed the handle.

### What else I tried
None of this found a bug.

- **Other stops:** 182 calls that were left from inside `should_peel`, and 192 that ran out of stack. The array was whole after each.
- **Other builds:** a release, and builds with `--min`, `--dev` and `--no-avx512`, agreed on 3,200 calls from C, with the array against unreadable pages or aligned to only 4 bytes. On those, which included shapes meant to recurse deeply, the stack peaked at 119 KB for a hull, 3.21 MB for cleaning and 3.91 MB for peeling in the optimized builds. The tests pass with `--js` and `--wasm`.
- **Rectangles and crops:** 500 symmetric hulls, 399 with tied areas and 235 with over 496 corners, matched an exhaustive search. Of 2.85 million crops of tiny triangles and lines, none was concave, cut off a point or had a corner 2 away.
- **Size and callers:** 100 million points, a `should_peel` that itself peels and cleans, 0 and 2^56 layers, and `Gap.of` and `SpeckSize.of` at their limits.

### For the owner to decide
1. **`peel_while` can be 12 times slower than `peel`.** For 40 layers of the circle above, it took 0.95 s, where `peel` took 0.08 s and 40 calls of `hull` took 0.7 s. The layers were the same. README.md calls it "the same" as `peel`, and gives no time for it.
