# balls
Finds the smallest circle, sphere or higher-dimensional ball around a set of points, by Welzl's algorithm, and the few points that fix it. Repeated, collinear and coplanar points are fine.

Add it to a Stet project with `stet add PATH/TO/THIS/FOLDER geometry/balls`, and then:

```stet
import geometry/balls

data Town { name: Text, east: F64, north: F64 }

fn main() {
  towns = [
    Town { name: "Ashby", east: 12.0, north: 9.0 },
    Town { name: "Brill", east: 2.0, north: 4.0 },
    Town { name: "Colne", east: 10.0, north: 20.0 },
    Town { name: "Ely", east: 18.0, north: 4.0 },
  ]

  found = balls.enclose(towns, 42, town => [town.east, town.north])
  Console.print(found.ball.radius.to_fixed(1))  // 10.0
  Console.print(found.boundary.map(town => town.name).join(" "))  // Brill Colne Ely
  Console.print("{found.ball.contains([21.0, 15.0])}")  // false
}
```

demo/main.stet also bounds a 3D model. Run it with `stet run demo/main.stet`.

## Calls
`enclose(points, seed, coordinates)` takes points of any type that can be copied, a seed for its shuffle, and a function that returns a point's coordinates as an array of F64s. The array's size is the dimension, n. If that's only known at run time, pad with zeros up to the largest that you expect.

| It returns | Which is |
|-|-|
| `ball.centre`, `ball.radius` | The smallest ball. `ball.contains(position)` is true for every point, with no tolerance. |
| `boundary` | From 1 to n + 1 of your points, which alone give the same ball. |
| `boundary_indexes` | Where those are in your list, in rising order. |

It fails with `:no_points`, with `:not_finite(index)` if a point has a NaN or an infinity, or with `:radius_overflows` if the radius rounds past the largest F64, about 1.8e308.

## Accuracy and speed
The radius is the smallest to within 1e-12 of its size. The centre is usually as close, but can be off by up to 1e-6 of the radius when extra points lie almost on the surface, since the last digits of the input then move it that far. On top of both comes rounding the centre to F64s, which shows if a tiny ball is far from the origin. The seed, the order and repeats change the ball only within those limits. If several sets of points fix the ball, as a square's two diagonals do, they may change which set you get.

The expected time is linear in the number of points, and grows with the dimension. On one core, ten points in 3D took about 1 µs, a million took 40 to 100 ms, and a million in 10 dimensions took up to 0.5 s. It works on two copies of the coordinates, and doesn't recurse. Someone who knows the seed can order the points so that the search goes through them all about a thousand times, which took 8 s for a million in 3D. So if others supply the points, use a seed that they can't guess. Only its low 64 bits count.

## What's proved
The proofs cover every input and seed for these kinds of point, which are listed in proved.stet:
- arrays of 1 to 4 coordinates, and records that hold such an array beside other data
- a record with two F64 fields, as in the example above, and a vertex with three F32 fields
- ids that the function looks up in a table of 3D positions

Stet proves generic code for one type and function at a time, so that's where the proofs stop. Yours runs the same code, and only `enclose` itself sees the type. To have a rule proved for your own type, write it as a claim on your function that calls `enclose`.

- Every call ends, and it can't panic or run out of stack, apart from the one check below. That it ends soon is only tested.
- `contains` is true for every point, and the radius is finite and is exactly the distance to the farthest one. Both measure with the package's own distance, whose accuracy is only tested.
- The centre is inside the points' bounding box.
- The boundary has from 1 to n + 1 points. Each is the input point at its index, and the indexes rise, with no repeats.
- `:no_points` is the answer exactly when the input is empty, and `:not_finite` exactly when some coordinate isn't finite. It names the first such point.
- Finite points are never refused if no coordinate is larger than 1e50 in size. The prover can't follow rounding much further.

## What's checked on every call
The search's centre has to be finite, or `enclose` panics. No input is known to cause that, and the proofs about the ball and the boundary are of the calls that pass it.

`stet add` reports that panic, and one unproved guard, which is the index that fetches a boundary point. The guard stays in the code because the compiler's quick search can't remove it, but the proofs above show that it never fails.

## What's only tested
- The ball is the smallest, within the limits above, whatever the seed, order and repeats.
- The boundary lies on the surface and gives the same ball.
- `contains` measures distance correctly, to within 2e-15 of its size, or the gap between the tiniest F64s.
- Finite points beyond 1e50 get a ball unless its radius overflows.
- The expected time is linear. The tests count how often the search looks at each point, from 100 points to 10,000, and on average that stays under 8 times in 3D and 19 in 10 dimensions. test/million.stet runs a million points against a time limit.
- The seed decides the order, and an order that's slow for one seed is quick for others. Even for that seed, its time is linear.
- A cycle that's caused by rounding ends within a few dozen steps. The proof that the search ends allows far more.

tests/ checks the first four against a model in exact arithmetic, on degenerate and nearly degenerate points in up to 10 dimensions, at sizes from 1e-322 to the largest F64. welzl.tests and test/hostile_order.stet check the accuracy on up to 260,000 points that are ordered against the seed.
