# Notes

## Open questions about the spec
- **What if the smallest ball around some balls has a radius within rounding of the largest F64?** `holds` has to leave a margin for rule 9, of about 2e-15 of the radius. If that margin takes the radius past the largest F64, no answer could hold every item, so it's refused as an overflow.
- **What should `holds` say in thousands of dimensions?** Its margin grows with the dimension, as the rounding in `contains` does, and passes the ticket's 1e-12 at about 9,000. There rule 9 wins, and it may say no to a ball that's inside by a little more than that.

## Rules that must always hold
1. Every point that I gave is inside the ball, and the ball holds every ball that I gave, by the package's own tests.
2. No ball that holds my items is smaller, beyond rounding.
3. Reordering or repeating my items, or changing the seed, doesn't change the ball, beyond rounding.
4. The boundary items are my own, there's at most one more of them than the dimension, they touch the surface from inside, and they alone give the same ball.
5. Empty input, coordinates and radii that aren't finite, and negative radii are refused. Collinear, coplanar, coincident, overlapping, nested and touching items never are.
6. Every call ends, the expected time is linear in the number of items, and no input overflows the stack.
7. The seed decides the order of the search, so someone who doesn't know it can't choose a slow order.
8. If one of my balls holds all the others, the answer is exactly the first such ball, and it alone is the boundary. So refitting a parent with its unmoved children never makes it creep.
9. If one ball holds another, it contains every position that the other contains, with no tolerance. So a hit on a child is never a miss on its parent.

## Other rules
- The search is Welzl's in the form of Matoušek, Sharir and Welzl, since pinning points to the boundary by recursion goes wrong in floats. After 1,000 changes to the boundary it takes the farthest item each time, as Gärtner's does.
- An item that's on the surface only by a tie, such as the third corner of a square, is left out of the boundary, unless rounding hides the tie. So the boundary may have an item that isn't needed, as it does for some seeds with a rectangle of 1000 by 0.3.
- If several items are at fault, the refusal names the first. A ball that's both negative and not finite counts as not finite.
- A radius of minus zero is 0.
- A ball that touches another from inside usually isn't held by it, unless it's a point or they share a centre.
- The dimension has to be at least 1.
