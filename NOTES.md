# Notes

## Open questions about the spec
There are none.

## Rules that must always hold
1. Every point that I gave is inside the ball, and the ball holds every ball that I gave, by the package's own tests. That goes for a single-precision answer too, once it's turned back into an ordinary ball.
2. No ball that holds my items is smaller, beyond rounding.
3. Reordering or repeating my items, or changing the seed, doesn't change the ball, beyond rounding.
4. The boundary items are my own, there's at most one more of them than the dimension, they touch the surface from inside, and they alone give the same ball.
5. Empty input, coordinates and radii that aren't finite, and negative radii are refused. Collinear, coplanar, coincident, overlapping, nested and touching items never are.
6. Every call ends, the expected time is linear in the number of items, and no input overflows the stack.
7. Knowing my seed doesn't let anyone stall a call by ordering my items. Any order of a million in 3D costs at most about ten times what a usual one does.
8. If one of my balls holds all the others, the answer is exactly the first such ball, and it alone is the boundary. In single precision, one that isn't made of F32s is rounded like any other answer, and is still the whole boundary. So refitting a parent with its unmoved children never makes it creep.
9. If one ball holds another, it contains every position that the other contains, with no tolerance. So a hit on a child is never a miss on its parent.
10. A single-precision answer never has a NaN, an infinity or a negative radius.
11. A single-precision answer has the ordinary answer's boundary or refusal, and the nearest F32s to its centre. If the ordinary ball is made of F32s, it's unchanged. The only other refusal is for a ball that's too large for F32s.
12. A single-precision ball turns back into an ordinary ball with exactly the same numbers.
13. Each margin that README.md gives is enough, wherever it says that it is. One is 1.000001 times a stored radius, for a test in F32s. Another is 1 + 1e-13 times an ancestor's radius, for it to hold a ball any number of levels down.
14. With one version of the package, the same items in the same order with the same seed give the same bits.

## Other rules
- The search is Welzl's in the form of Matoušek, Sharir and Welzl, since pinning points to the boundary by recursion goes wrong in floats. After 1,000 changes to the boundary it takes the farthest item each time, as Gärtner's does.
- The seed decides the order of the search. If that order uses up a budget of work, the items are shuffled once more, by a hash of their numbers and their order, and the 1,000 changes start again. A usual order hardly ever gets that far.
- An item that's on the surface only by a tie, such as the third corner of a square, is left out of the boundary, unless rounding hides the tie. So the boundary may have an item that isn't needed, as it does for some seeds with a rectangle of 1000 by 0.3.
- If several items are at fault, the refusal names the first. A ball that's both negative and not finite counts as not finite.
- A radius of minus zero is 0.
- A ball that touches another from inside usually isn't held by it, unless it's a point or they share a centre.
- The dimension has to be at least 1. It can be up to 2,000, or 1,400 in code that isn't optimized. The stack sets that limit, and the package doesn't check it.
- If the margin in `holds` takes a radius past the largest F64, no answer could hold every item, so it's refused as an overflow.
- That margin grows with the dimension, to 2.3e-13 of the radius at 2,000.
- For rule 1, a single-precision radius is measured from the rounded centre, and is rounded up. So a lone point that isn't made of F32s gets a radius above 0, and a radius that needs even a little more than the largest F32 is refused.
- A coordinate of the centre is too large for single precision only if it rounds to an infinity. One that's just past the largest F32 rounds down to it.
