# Reviews

## 2027-01-06: all four calls, after single precision was added
**No bug was found.**

### What was tried
All of it went through a caller that added the package, and isn't committed.
- 285,000 small inputs in 1 to 5 dimensions, against a separate model in 400-bit arithmetic. They were grids, regular polygons, balls that touch from inside, near twins and flat sets, some moved far from the origin or rounded to F32s. Beyond the centre's rounding, the radius was off by at most 1e-14 of its size, and the centre by 5e-8 of the radius. The single-precision calls gave the same boundary and the nearest centre, and held every item.
- About 160 million inputs in 2 to 10 dimensions, with three seeds each, including parents mixed with their own children and a search that nudged inputs towards a larger error. Nothing panicked or ran long. The seeds, and the boundary alone, gave radii within 6e-14 of each other.
- Up to 100,000 items that almost tie on one sphere, in 2 to 64 dimensions. The slowest took 1.4 s, for 5,000 in 64 dimensions.
- Both ends of the F32s, ties in rounding, minus zero, the largest F64, NaNs and infinities in `contains`, and the least and greatest seeds.
- 100,000 refits of a single-precision parent with its children. None crept.

### For the owner to decide
These gaps are all deliberate or within the spec, but could hurt a user.
1. **A test in F32s can put a mesh's own vertex outside its sphere.** For 100,000 meshes of 8 random F32 vertices, comparing squared distances in F32s left a vertex outside 7.6% of the spheres, and comparing distances left one outside 1.9%. README.md says that a shader needs a margin, but not how much. Should the radius include one, or README.md give a number?
2. **A known seed lets whoever supplies the points make a call 100 times slower.** A million points in 3D, ordered against seed 42, took 4.6 s, and 48 ms with seed 43. README.md warns of this, but all its examples use 42, and callers copy examples.
3. **Balls that touch exactly don't count as held.** The balls (0, 0) 5; (3, 0) 2 give a radius of 5.00000000000001, or 5.0000005 in single precision, and not the first ball. So a caller who checks a hand-made parent with `holds` is told that a snug child has left it.
4. **A ball that isn't made of F32s changes in single precision, even alone.** The point (6378137.3, 0) gets a radius of 0.2, and the ball (0.1, 0) with the largest F32 radius is refused. Both keep every item inside. See the open question in NOTES.md.
5. **The dimension has a limit that isn't stated.** A program that calls `enclose` and `enclose_balls` runs in 2,000 dimensions, and doesn't build in 2,048 (`frame-too-large`). The spec only asks for low dimensions, but NOTES.md speaks of 9,000.
