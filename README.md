# balls
This package finds the smallest circle, sphere or higher-dimensional ball around a set of points or balls, and the few of them that fix it. A game can use it for bounding spheres, and a radio planner to site a transmitter. Repeated, collinear and coplanar items are fine, and so are balls that overlap, nest or touch.

**Distances are straight lines, with one unit on every axis.** So latitude and longitude have to be projected first, for example to kilometres east and north.

## A first call
In your Stet project, run `stet add PATH/TO/THIS/FOLDER geometry/balls`. Put this in src/main.stet, and run it with `stet run`.

```stet
import geometry/balls

data Town { name: Text, east: F64, north: F64 }

fn main() {
  towns = [
    Town { name: "Ashby", east: 12.0, north: 9.0 },
    Town { name: "Brill", east: 2.0, north: 4.0 },
    Town { name: "Colne", east: 10.0, north: 20.0 },
    Town { name: "Ely", east: 18.0, north: 4.0 },
  ]

  found = balls.enclose(towns, 42, town => [town.east, town.north])
  Console.print(found.ball.radius.to_fixed(1))  // 10.0
  Console.print(found.boundary.map(town => town.name).join(" "))  // Brill Colne Ely
  Console.print("{found.ball.contains([21.0, 15.0])}")  // false
}
```

`enclose` takes your points, a seed, and a function that returns a point's coordinates as an array of F64s. The points can be of any type that can be copied. The seed shuffles them, and any number will do. The array's size is the dimension, n. If you only know that at run time, pad with zeros up to the largest that you expect.

| It returns | Which is |
|-|-|
| `ball.centre`, `ball.radius` | The smallest ball. `ball.contains(position)` is true for every point, with no tolerance. |
| `boundary` | From 1 to n + 1 of your points, which touch the surface and alone give the same ball. |
| `boundary_indexes` | Where those are in your list, in rising order. |

It fails with a `Refusal`. That's `:no_points` for an empty list, `:not_finite(index)` if a point has a NaN or an infinity, or `:radius_overflows`.

In this folder, `stet run demo/main.stet` runs a longer example.

## A ball around balls
`enclose_balls` takes a function that returns an item's `Ball`, and returns the same three things. A radius of 0 or minus zero is a point.

```stet
import geometry/balls { Ball }

data Part { name: Text, bounds: Ball<3> }

fn main() {
  parts = [
    Part { name: "tail", bounds: Ball { centre: [0.0, 0.0, 0.0], radius: 1.0 } },
    Part { name: "wing", bounds: Ball { centre: [5.0, 1.0, 0.0], radius: 2.0 } },
    Part { name: "head", bounds: Ball { centre: [10.0, 0.0, 0.0], radius: 3.0 } },
  ]

  found = balls.enclose_balls(parts, 42, part => part.bounds)
  parent = found.ball
  Console.print(parent.radius.to_fixed(1))  // 7.0
  Console.print(found.boundary.map(part => part.name).join(" "))  // tail head

  raised_wing = Ball<3> { centre: [5.0, 6.0, 0.0], radius: 2.0 }
  Console.print("{parent.holds(parts[1].bounds)} {parent.holds(raised_wing)}")  // true false
}
```

The answer `holds` every item. If an item holds all the others, the first such item is exactly the answer, and is the whole boundary. So a parent that's refitted along with its unmoved children doesn't creep.

`parent.holds(child)` says whether the child lies inside the parent, with a small [margin](#margins). If so, the parent `contains` every position that the child does. It's false if either ball would be refused as an item.

The call fails with a `BallRefusal`, which is `:no_balls`, `:not_finite(index)`, `:negative_radius(index)` or `:radius_overflows`. The index is of the first item with either fault, and one with both counts as not finite.

## Single precision
`enclose_f32` and `enclose_balls_f32` take the same arguments and return the same boundary, but their ball is a `BallF32`. Every item is still inside it, which may not be so if you convert the numbers yourself.

```stet
import geometry/balls { BallF32 }

data Vertex { x: F32, y: F32, z: F32 }

fn main() {
  mesh = [
    Vertex { x: -1.0, y: 0.0, z: 0.1 },
    Vertex { x: 1.0, y: 0.0, z: 0.1 },
    Vertex { x: 0.0, y: 2.3, z: 0.1 },
  ]

  sphere = balls.enclose_f32(mesh, 42, vertex => [F64(vertex.x), F64(vertex.y), F64(vertex.z)]).ball
  [x, y, z] = sphere.centre
  stored: [F32; 4] = [x, y, z, sphere.radius]  // These go in a file, or to the graphics card.

  loaded = BallF32 { centre: [stored[0], stored[1], stored[2]], radius: stored[3] }.to_ball()
  is_inside = mesh.all(vertex => loaded.contains([F64(vertex.x), F64(vertex.y), F64(vertex.z)]))
  Console.print("{loaded.radius.to_fixed(3)} {is_inside}")  // 1.367 true
}
```

Each coordinate is the nearest F32 to the ordinary one, with ties to even. The radius is measured from that centre and rounded up, so even a lone point gets a radius above 0 unless it's made of F32s. An ordinary answer that's all F32s is unchanged, so a refitted parent still doesn't creep.

`to_ball()` turns any `BallF32` into a `Ball` with exactly the same numbers. Use that for `contains` and `holds`, and as an item of a parent.

These calls fail just as the ordinary ones do, and otherwise only with `TooLargeForF32`.

## Margins
| When | What to do | Where that's enough |
|-|-|-|
| You test a point in F32s, as a shader does, which can find it outside its own ball. | Multiply the stored radius by **1.000001**. Subtract the centre from the point, and compare the distance or its square with `<=`. | The points are made of F32s, in up to 4 dimensions, and the radius is 0 or from 1e-18 to 1e18. |
| You ask whether an ancestor `holds` a ball several levels down, which can get a no. | Test a child against its own parent, or multiply the ancestor's radius by **1 + 1e-13** in F64s. | There are up to 500 dimensions, and the ancestor's radius is from 1e-300 to 1e308. |
| You ask whether an ancestor `contains` a position that a leaf does. | Nothing is needed. | It holds at any number of levels. |

`holds` has a margin of its own, which is (n + 16) × 1.1e-16 of the radius, plus one of the tiniest F64s. So a child that touches its parent from inside usually gets a no. There's no margin if the centres are the same, or if the child's radius is 0.

## Limits
| What | Its limit |
|-|-|
| The dimension | It can be from 1 to **2,000**, or to **1,400** under `stet run` and `stet test`, which don't optimize. The stack sets this limit, and the package doesn't check it. At 2,048 a program doesn't build (`frame-too-large`). |
| The radius | A call fails with `:radius_overflows` if it rounds past the largest F64, about **1.8e308**. |
| Single precision | A call fails with `TooLargeForF32` if the radius or a coordinate of the centre would be beyond about **3.4e38**. |
| The seed | Only its low **64 bits** count. |

## Accuracy
| What | How far it can be off |
|-|-|
| The radius | It's the smallest to within **1e-12** of its size. For balls, add 1e-323. |
| The centre | It's usually as close, but can be off by **1e-6** of the radius when extra items lie almost on the surface. |
| Both of those | Add the rounding of the centre to F64s, which shows if a tiny ball is far from the origin. |
| A single-precision radius | It's within **3e-7** of the ordinary one's size. Add three of the tiniest F32s, and the distance that rounding moved the centre. |
| `contains` | In up to 10 dimensions, it's right to within **2e-15** of the distance, or the gap between the tiniest F64s. |
| `holds` | In up to 10 dimensions, it's right to within **1e-14** of the radius, or a few of the tiniest F64s. |

With one version of the package, **the same items in the same order with the same seed give the same bits,** and the same boundary. So fix the seed and the order for files that are hashed or compared.

Another seed, another order or repeated items change the ball only within the limits above. That can still round a stored float the other way, or change many digits of a coordinate that's tiny beside the radius. If several sets of items fix the ball, as a square's two diagonals do, you may get another set.

## Speed
The expected time is linear in the number of items, and grows with the dimension. A call keeps two to four copies of the coordinates, and doesn't recurse. These times are for one core.

| Input | Points | Balls |
|-|-|-|
| Ten in 3D | 1 µs | Up to three times that |
| A million in 3D | 40 to 100 ms | 160 ms |
| A million in 10 dimensions | Up to 0.5 s | 0.7 s |
| A million in 3D, in the worst order that's known | 0.3 s | 0.5 s |

Single precision adds about 10 ms for a million in 3D.

The seed needn't be secret. Even an order that's built against it costs at most about ten times the usual in 3D, and took about 2 s for a million in 10 dimensions. From about 250 dimensions that protection ends, and only a seed that can't be guessed helps.

## What's proved
The claims in balls.stet prove that every item is inside the ball. That the ball is the smallest, and that the boundary touches it and fixes it, are only tested.

"Inside" and "distance" here go by the package's own `contains` and `holds`, whose accuracy is only tested too. One thing is checked on every call: the search's centre has to be finite, or the call panics. No known input causes that, and the proofs about answers are for calls that pass the check.

For all four calls:
- Every call ends, though only tests show that it ends soon. Nothing but the check above, or running out of memory, can make it panic.
- The ball `contains` every point, or `holds` every ball, and has no NaN, infinity or negative radius. In single precision, that's after `to_ball`.
- The boundary has from 1 to n + 1 items. Each is your item at its index, and the indexes rise.

For `enclose` and `enclose_balls`:
- The radius is exactly what `contains` or `holds` needs for the item that reaches farthest.
- The centre is inside the bounding box of the points, or of the balls' centres.
- Input is refused as empty, not finite or negative exactly when it is, and the refusal names the first item at fault.
- Other input is never refused if no number is larger in size than 1e50 for points, or 1e25 for balls.
- If the first of the largest balls holds all the others, it's exactly the answer and the whole boundary. That no other item could be the first to hold them all is only tested.

It's also proved that `holds` is false if either ball would be refused. Otherwise it compares the radii if the centres are the same, and agrees with `contains` if the second radius is 0.

A single-precision call gets an ordinary answer and rounds it. That this is the answer that you'd get yourself is only tested. The rounding is proved:
- The boundary or the refusal is unchanged. The only new refusal is `TooLargeForF32`, which takes a number larger in size than 1e24.
- Each coordinate of the centre is the nearest F32. The radius is what the farthest item needs from there, plus at most 3e-7 of that and 4e-45.
- A ball that's already all F32s is unchanged, unless it's refused, and `to_ball` keeps every number exactly.

Stet proves generic code for one type and function at a time. These proofs cover every input and seed for the kinds of item that proved.stet lists:

| Call | Kinds of item |
|-|-|
| `enclose` | Arrays of 1 to 4 coordinates, records that hold such an array, a record with two F64 fields, a vertex with three F32 fields, and ids in a table of 3D positions |
| `enclose_balls` | Balls in 1 to 4 dimensions, a record that holds a 3D ball, and a record with three F64 fields for a disc |
| `enclose_f32` | Arrays of 1 to 4 coordinates, and the vertex |
| `enclose_balls_f32` | Balls in 1 to 4 dimensions, and the record that holds a 3D ball |

Other types and dimensions run the same code. To have a rule proved for yours, write it as a claim on your function that makes the call.

`stet add` reports the one panic, and three unproved guards on indexes. The proofs show that those guards never fail for the kinds of item in the table.

## What's only tested
The files in tests/ call the package as a user would, and those at the top look inside it. `stet test` runs both. The files in test/ are whole programs, for what needs a real clock, a large input or an optimized build, and `stet test --scripts` adds them.

| What's tested | Where |
|-|-|
| The ball is the smallest, whatever the seed, order and repeats. The boundary touches it and gives the same ball. Huge finite input gets a ball unless its radius overflows. These are checked against exact arithmetic, in up to 10 dimensions. | tests/point_rules.tests, tests/ball_rules.tests, tests/awkward_points.tests, tests/awkward_balls.tests |
| A long search is as accurate, for up to 260,000 points that are ordered against the seed. | tests/no_drift.tests, test/hostile_order.stet |
| `contains` and `holds` are as accurate as is said above. | tests/contains.tests, tests/holds.tests |
| A hit on a child is a hit on any parent that holds it, and the margin for an ancestor is enough. | tests/holds.tests |
| The margin for a test in F32s is enough. | tests/shader.tests |
| A single-precision ball is as accurate as is said above, its boundary touches it up to rounding, and it doesn't creep. It's refused as too large only when no ball of F32s at the rounded centre would do. | tests/f32_rules.tests |
| The seed decides the order, and the same call gives the same bits. | tests/seed.tests |
| The expected time is linear. | welzl_linear_time.tests, test/million_points.stet, test/million_balls.stet |
| No order stalls a call, even if it's built against the seed. | welzl_no_stall.tests, test/known_seed.stet |
| For points, a cycle that rounding causes ends within a few dozen steps. | welzl.tests |
| Native code runs up to the limits on the dimension. | tests/most_dimensions.tests, test/most_dimensions.sh |
| Each call gives answers and refusals that were worked out by hand. | tests/enclose.tests, tests/enclose_balls.tests, tests/enclose_f32.tests |
