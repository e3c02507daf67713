# Reviews

## 2027-01-06: all four calls, after single precision was added
**No bug was found.**

### What was tried
All of it went through a caller that added the package, and isn't committed.
- 285,000 small inputs in 1 to 5 dimensions, against a separate model in 400-bit arithmetic. They were grids, regular polygons, balls that touch from inside, near twins and flat sets, some moved far from the origin or rounded to F32s. Beyond the centre's rounding, the radius was off by at most 1e-14 of its size, and the centre by 5e-8 of the radius. The single-precision calls gave the same boundary and the nearest centre, and held every item.
- About 160 million inputs in 2 to 10 dimensions, with three seeds each, including parents mixed with their own children and a search that nudged inputs towards a larger error. Nothing panicked or ran long. The seeds, and the boundary alone, gave radii within 6e-14 of each other.
- Up to 100,000 items that almost tie on one sphere, in 2 to 64 dimensions. The slowest took 1.4 s, for 5,000 in 64 dimensions.
- Both ends of the F32s, ties in rounding, minus zero, the largest F64, NaNs and infinities in `contains`, and the least and greatest seeds.
- 100,000 refits of a single-precision parent with its children. None crept.

### For the owner to decide
These gaps are all deliberate or within the spec, but could hurt a user.
1. **A test in F32s can put a mesh's own vertex outside its sphere.** For 100,000 meshes of 8 random F32 vertices, comparing squared distances in F32s left a vertex outside 7.6% of the spheres, and comparing distances left one outside 1.9%. README.md says that a shader needs a margin, but not how much. Should the radius include one, or README.md give a number?
2. **A known seed lets whoever supplies the points make a call 100 times slower.** A million points in 3D, ordered against seed 42, took 4.6 s, and 48 ms with seed 43. README.md warns of this, but all its examples use 42, and callers copy examples.
3. **Balls that touch exactly don't count as held.** The balls (0, 0) 5; (3, 0) 2 give a radius of 5.00000000000001, or 5.0000005 in single precision, and not the first ball. So a caller who checks a hand-made parent with `holds` is told that a snug child has left it.
4. **A ball that isn't made of F32s changes in single precision, even alone.** The point (6378137.3, 0) gets a radius of 0.2, and the ball (0.1, 0) with the largest F32 radius is refused. Both keep every item inside. See the open question in NOTES.md.
5. **The dimension has a limit that isn't stated.** A program that calls `enclose` and `enclose_balls` runs in 2,000 dimensions, and doesn't build in 2,048 (`frame-too-large`). The spec only asks for low dimensions, but NOTES.md speaks of 9,000.

## 2027-01-06: a second look, at what the review above left out
**No bug was found.**

### What was tried
The callers aren't committed.
- 56 million sets of points or balls in 2 to 50 dimensions (about 2,000 of them in 50), each built so that the answer is the unit ball. Axes differed in scale by up to 1e200, some boundary items barely mattered, and radii ran from 1e-20 to within 1e-16 of the answer's. The radius was off by at most 3e-14 and the centre by 9e-8, and the same goes for the boundary alone. Each boundary item touched the surface to within 3e-14.
- The same kinds of set with 10,000 to a million items, in up to 24 dimensions. They were as accurate, and the slowest took 0.2 s.
- 900,000 trees of leaves, parents and a root, in both precisions. A hit on a leaf's far edge was never a miss on the root.
- The package from before single precision, beside today's. A million inputs gave the same answers to both old calls, in the same time as far as a noisy machine could tell.
- JavaScript and Wasm. All 132 tests pass in both, and a call in 512 dimensions runs. For 3,000 inputs of all sizes, the four calls gave the same bits as native code.
- Items that are borrowed slices, lines of text, optionals, variants, Maps and Frozen values, counting the calls to the caller's function. Also 64 tasks calling at once, 100,000 answers saved as JSON and read back, and README.md's three examples as they're printed.

### For the owner to decide
These are within the spec, but could hurt a user.
1. **A root may not hold a leaf, though it holds the parent that holds the leaf.** With seed 42, enclose (0, 0) 1; (1, 2) 1, and then enclose that answer with (135, 270) 1. The root's `holds` is false for (0, 0) 1, so a game that checks leaves against the root is told that an unmoved leaf has left. Refitting with the leaf changes the radius once, in its last digit. It happened in 0.9% of trees whose leaves were on one line at very different scales, and never with scattered leaves or in single precision. Hits aren't affected. Should README.md say to test a child only against its own parent?
2. **The stored F32s can change with the seed or the order of the vertices.** A box's middle is often exactly halfway between two F32s, so the F64 centre's last digit decides the rounding. The corners of the box from (7.1, 5.9, 0.3) to (8.7, 4.7, -3.9), as F32s with x changing fastest and z slowest, give a centre with y of 5.3 for seed 1, and 5.2999997 for seed 2. Of 100,000 such boxes, 11% changed with the seed, and 1% when the corners were reversed. It would show in a tool that hashes or compares its files.
