# balls
Finds the smallest circle, sphere or higher-dimensional ball around a set of points, by Welzl's algorithm, and the few points that fix it. Repeated, collinear and coplanar points are fine.

Add it to a Stet project with `stet add PATH/TO/THIS/FOLDER geometry/balls`, and then:

```stet
import geometry/balls

data Town { name: Text, east: F64, north: F64 }

fn main() {
  towns = [
    Town { name: "Ashby", east: 12.0, north: 9.0 },
    Town { name: "Brill", east: 2.0, north: 4.0 },
    Town { name: "Colne", east: 10.0, north: 20.0 },
    Town { name: "Ely", east: 18.0, north: 4.0 },
  ]

  found = balls.enclose(towns, 42, town => [town.east, town.north])
  Console.print(found.ball.radius.to_fixed(1))  // 10.0
  Console.print(found.boundary.map(town => town.name).join(" "))  // Brill Colne Ely
  Console.print("{found.ball.contains([21.0, 15.0])}")  // false
}
```

demo/main.stet also bounds a 3D model. Run it with `stet run demo/main.stet`.

## Calls
`enclose(points, seed, coordinates)` takes points of any type that can be copied, a seed for its shuffle, and a function that returns a point's coordinates as an array of F64s. The array's size is the dimension, n. If that's only known at run time, pad with zeros up to the largest that you expect.

| It returns | Which is |
|-|-|
| `ball.centre`, `ball.radius` | The smallest ball. `ball.contains(position)` is true for every point, with no tolerance. |
| `boundary` | From 1 to n + 1 of your points, which alone give the same ball. |
| `boundary_indexes` | Where those are in your list, in rising order. |

It fails with `:no_points`, with `:not_finite(index)` if a point has a NaN or an infinity, or with `:radius_overflows` if the radius rounds past the largest F64, about 1.8e308.

## Accuracy and speed
The radius is the smallest to within 1e-12 of its size. The centre is usually as close, but can be off by up to 1e-6 of the radius when extra points lie almost on the surface, since the last digits of the input then move it that far. On top of both comes rounding the centre to F64s, which shows if a tiny ball is far from the origin. The seed, the order and repeats change the ball only within those limits. If several sets of points fix the ball, as a square's two diagonals do, they may change which set you get.

The expected time is linear in the number of points, and grows with the dimension. On one core, ten points in 3D took about 1 µs, a million took 40 to 100 ms, and a million in 10 dimensions took up to 0.5 s. It works on two copies of the coordinates, and doesn't recurse. If someone could order the points to slow you down, use a seed that they can't guess.

## What's proved
These are proved of every call that returns, for points that are arrays of 1 to 4 coordinates. Other point types and dimensions run the same code, and are only tested.
- The ball's radius is finite, and `contains` is true for every point. That `contains` measures distance correctly is only tested.
- The boundary has at most n + 1 points, and each is the input point at its index.
- `:no_points` is the answer exactly when the input is empty, and `:not_finite` exactly when some coordinate isn't finite.

## What's only tested
- The ball is the smallest, within the limits above, whatever the seed, order and repeats.
- The boundary isn't empty, lies on the surface and gives the same ball.
- Finite points get a ball unless its radius overflows. The search isn't proved to end, and that its centre is finite is checked on every call.

tests/ checks these against a model in exact arithmetic, on degenerate and nearly degenerate points in up to 10 dimensions, at sizes from 1e-322 to the largest F64. test/million.stet runs a million points at a time. The linear time is only measured.
