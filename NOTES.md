# Notes

## Open questions about the spec
- **Which form of Welzl's algorithm?** This is the form of Matoušek, Sharir and Welzl: shuffle the points, and when one is outside, put it on the boundary and look at the earlier ones again. The first form pins points to the boundary by recursion. In floats, that sometimes gives too large a ball for nearly coincident points on one circle, even with a tolerance, and the spec says that such points are fine. After 1,000 such changes to the boundary, the search takes the farthest point each time, as Gärtner's does, since rounding adds up in a long search. A shuffled input in up to 10 dimensions hasn't been seen to need that many.
- **What if the radius is too large for an F64?** That takes coordinates near 1e308. The spec doesn't say, so it's refused, since an infinite radius isn't the smallest.
- **May the boundary have a point that isn't needed?** A rectangle of 1000 by 0.3 is fixed by two opposite corners, but some seeds return a third. The spec only limits the number to one more than the dimension, so that's allowed. A second search over just the boundary would drop most such points, at some cost to small calls.
- **How close is "up to floating-point error" for the centre?** It's taken as 1e-6 of the radius, against 1e-12 for the radius itself, since the input's last digits can move the centre by over 1e-8. Fixing it more closely would take arithmetic that's wider than F64.

## Rules that must always hold
1. Every point that I gave is inside the ball, by the package's own test.
2. No ball that holds my points is smaller, beyond rounding.
3. Reordering or repeating my points, or changing the seed, doesn't change the ball, beyond rounding.
4. The boundary points are my own, there's at most one more of them than the dimension, and they alone give the same ball.
5. Empty input and coordinates that aren't finite are refused. Collinear, coplanar and coincident points never are.
6. Every call ends, the expected time is linear in the number of points, and no input overflows the stack.
7. The seed decides the order of the search, so someone who doesn't know it can't choose a slow order.

## Other rules
- A point that's on the surface only by a tie, such as the third corner of a square, is left out of the boundary, unless the shape is so thin that rounding hides the tie.
- If several points aren't finite, the refusal names the first.
- The dimension has to be at least 1.
