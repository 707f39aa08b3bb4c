# Reviews

## 2027-01-08, of 4a4492c: no bug found

### What I tried
I called optimized builds, with and without AVX-512, and compared them with plain versions of my own. The shapes were rings, polygons, spirals, lines, grids and heaps of duplicates, in order or shuffled, dusty or not, and often at the ends of the range.

- **`hull`, `peel` and `peel_while`:** 4,400 inputs of up to 300,000 points and 200 layers, and 68 of 1.5 to 3.5 million points. Every layer matched, and no point was lost.
- **`clean`:** 57,000 inputs, with gaps and marks that just touch or just miss, all matched. I also timed it on up to 35 million points, and on a comb that spans two rounds.
- **Rectangles and crops:** 60,000 inputs, 3,700 of them with tied areas, checked in big numbers, with clear spaces from the least float to 2^31. Each tie went by the rule. No crop cut off a point or was concave, and the farthest whole corner was 1.62 from the exact one.
- **Callers:** no points, settings just out of range, several tasks at once, and libraries for C, Python, JavaScript and WebAssembly. The three scripts in slow/ pass.

### For the owner to decide
README.md or NOTES.md allows each of these, but a user could be hurt by it.

1. **Peeling can take artwork along with the specks.** For the 20 by 10 block and one speck at (-50, 4), one layer takes the speck and all four of the block's corners. SPEC.md offers peeling for specks, while README.md says to use `clean`.
2. **Peeling every layer off a line takes minutes.** The points (0, 0) to (319999, 0) took 197 s, where a solid block of four million took 3 s. Equal points are slow too. A tool that lets its user choose the layers has to limit them.
3. **A library that cleans or peels refuses calls from a small thread.** From a Python thread with 2 MiB of stack, each call on 25 points raised `TooDeepStop`, even an export that only calls `hull`. With 8 MiB they all worked.
4. **Cleaning many large specks stretches "a few seconds".** Take 5,000 separate blocks of 40 by 25 points, with a speck size of 1,000. With the points 100 apart and a gap of 100, cleaning took 7.6 s, against 4.5 s with both at 2, and 0.65 s for a solid scan of as many points. Other times here were about twice README.md's, so that's still slower than the slowest case that it gives.
5. **There can be no crop though all four exact corners are in range.** With M = 2147483647, the points (M-14, M-13), (M-4, M-16), (M-4, M-2) and (M-8, M-1) have no whole corners with no clear space, since rounding outward passes M. The nearest whole points would fit. It only happens within 2 of the range's end.
