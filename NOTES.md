# Notes

## Open questions about the spec
There are none.

## Rules that must always hold
- **Inside.** Every point that I gave is inside the ball, and the ball holds every ball that I gave, by the package's own tests. That goes for a single-precision answer too, once it's turned back into an ordinary ball.
- **Smallest.** No ball that holds my items is smaller, beyond rounding.
- **Repeatable.** With one version of the package, the same items in the same order with the same seed give the same bits. Reordering or repeating my items, or changing the seed, doesn't change the ball, beyond rounding.
- **Boundary.** The boundary items are my own, there's at most one more of them than the dimension, they touch the surface from inside, and they alone give the same ball.
- **Refusals.** Empty input, coordinates and radii that aren't finite, and negative radii are refused. Collinear, coplanar, coincident, overlapping, nested and touching items never are.
- **Time.** Every call ends, the expected time is linear in the number of items, and no input overflows the stack. Knowing my seed doesn't let anyone stall a call: any order of a million items in 3D costs at most about ten times what a usual one does.
- **No creep.** If one of my balls holds all the others, the answer is exactly the first such ball, and it alone is the boundary. Single precision rounds that answer like any other. So refitting a parent with its unmoved children never makes it creep.
- **Hits.** If one ball holds another, it contains every position that the other contains, with no tolerance. So a hit on a child is never a miss on its parent.
- **Single precision.** The answer has the ordinary answer's boundary or refusal, and the nearest F32s to its centre. It never has a NaN, an infinity or a negative radius, and an ordinary ball that's made of F32s is unchanged. The only other refusal is for a ball that's too large for F32s. Any single-precision ball turns back into an ordinary one with exactly the same numbers.
- **Margins.** Each margin that README.md gives is enough, wherever it says that it is.

## Other rules
- An item that's on the surface only by a tie, such as the third corner of a square, is left out of the boundary, unless rounding hides the tie. So the boundary may have an item that isn't needed, as it does for some seeds with a rectangle of 1000 by 0.3.
- If the margin in `holds` takes a radius past the largest F64, no answer could hold every item, so it's refused as an overflow.
- In single precision, a radius that needs even a little more than the largest F32 is refused. A coordinate of the centre is refused only if it rounds to an infinity, so one that's just past the largest F32 rounds down to it.
- A ball whose radius is negative or NaN contains nothing, not even its centre. Minus zero counts as 0.
