# balls
Finds the smallest circle, sphere or higher-dimensional ball around a set of points or balls, by Welzl's algorithm, and the few of them that fix it. Repeated, collinear and coplanar items are fine, and so are balls that overlap, nest or touch.

Add it to a Stet project with `stet add PATH/TO/THIS/FOLDER geometry/balls`, and then:

```stet
import geometry/balls

data Town { name: Text, east: F64, north: F64 }

fn main() {
  towns = [
    Town { name: "Ashby", east: 12.0, north: 9.0 },
    Town { name: "Brill", east: 2.0, north: 4.0 },
    Town { name: "Colne", east: 10.0, north: 20.0 },
    Town { name: "Ely", east: 18.0, north: 4.0 },
  ]

  found = balls.enclose(towns, 42, town => [town.east, town.north])
  Console.print(found.ball.radius.to_fixed(1))  // 10.0
  Console.print(found.boundary.map(town => town.name).join(" "))  // Brill Colne Ely
  Console.print("{found.ball.contains([21.0, 15.0])}")  // false
}
```

To build a parent sphere around its children, and to tell when a child has left it:

```stet
import geometry/balls { Ball }

data Part { name: Text, bounds: Ball<3> }

fn main() {
  parts = [
    Part { name: "tail", bounds: Ball { centre: [0.0, 0.0, 0.0], radius: 1.0 } },
    Part { name: "wing", bounds: Ball { centre: [5.0, 1.0, 0.0], radius: 2.0 } },
    Part { name: "head", bounds: Ball { centre: [10.0, 0.0, 0.0], radius: 3.0 } },
  ]

  found = balls.enclose_balls(parts, 42, part => part.bounds)
  parent = found.ball
  Console.print(parent.radius.to_fixed(1))  // 7.0
  Console.print(found.boundary.map(part => part.name).join(" "))  // tail head

  raised_wing = Ball<3> { centre: [5.0, 6.0, 0.0], radius: 2.0 }
  Console.print("{parent.holds(parts[1].bounds)} {parent.holds(raised_wing)}")  // true false
}
```

To store a mesh's sphere as four 32-bit floats, and use it again after loading:

```stet
import geometry/balls { BallF32 }

data Vertex { x: F32, y: F32, z: F32 }

fn main() {
  mesh = [
    Vertex { x: -1.0, y: 0.0, z: 0.1 },
    Vertex { x: 1.0, y: 0.0, z: 0.1 },
    Vertex { x: 0.0, y: 2.3, z: 0.1 },
  ]

  sphere = balls.enclose_f32(mesh, 42, vertex => [F64(vertex.x), F64(vertex.y), F64(vertex.z)]).ball
  [x, y, z] = sphere.centre
  stored: [F32; 4] = [x, y, z, sphere.radius]  // These go in a file, or to the graphics card.

  loaded = BallF32 { centre: [stored[0], stored[1], stored[2]], radius: stored[3] }.to_ball()
  is_inside = mesh.all(vertex => loaded.contains([F64(vertex.x), F64(vertex.y), F64(vertex.z)]))
  Console.print("{loaded.radius.to_fixed(3)} {is_inside}")  // 1.367 true
}
```

demo/main.stet also bounds a 3D model. Run it with `stet run demo/main.stet`.

## Calls
`enclose(points, seed, coordinates)` takes points of any type that can be copied, a seed for its shuffle, and a function that returns a point's coordinates as an array of F64s. The array's size is the dimension, n. If that's only known at run time, pad with zeros up to the largest that you expect.

**The dimension can be from 1 to 2,000,** in all four calls. The search keeps about 16 × n² bytes on the stack, which is 64 MiB by default, so at 2,048 a program doesn't build (`frame-too-large`). `stet run` and `stet test` don't optimize, and need twice as much, so there keep to 1,400.

| It returns | Which is |
|-|-|
| `ball.centre`, `ball.radius` | The smallest ball. `ball.contains(position)` is true for every point, with no tolerance. |
| `boundary` | From 1 to n + 1 of your points, which alone give the same ball. |
| `boundary_indexes` | Where those are in your list, in rising order. |

It fails with `:no_points`, with `:not_finite(index)` if a point has a NaN or an infinity, or with `:radius_overflows` if the radius rounds past the largest F64, about 1.8e308.

`enclose_balls(items, seed, ball_of)` takes a function that returns an item's `Ball`, and returns the same three things. A radius of 0 or minus zero is a point. `ball.holds` is true for every item, and the boundary items touch the surface from inside. If an item holds all the others, the first such item is exactly the answer, and is the whole boundary. So a parent that's refitted along with its unmoved children doesn't creep.

It fails with a `BallRefusal`, which is `:no_balls`, `:not_finite(index)`, `:negative_radius(index)` or `:radius_overflows`. The index is of the first item with either fault, and one with both counts as not finite.

`parent.holds(child)` says whether the distance between the centres, plus the child's radius, is at most the parent's. If it's true, the parent `contains` every position that the child does, with no tolerance. That takes a margin of (n + 16) × 1.1e-16 of the radius, and one of the tiniest F64s, so a child that only just fits may get a no. There's no margin if the centres are the same, when it compares the radii, or if the child's radius is 0, when it agrees with `contains`. It's false if either ball would be refused as an item.

In a tree, **test a child against its own parent.** A root can hold a parent that holds a leaf, and yet say no to that leaf. An ancestor any number of levels up does hold it once the ancestor's radius is multiplied by 1 + 1e-13, in F64s. That goes for up to 500 dimensions, if the ancestor's radius is from 1e-300 to 1e308. A hit needs no margin at any level: every ancestor `contains` each position that the leaf does.

`enclose_f32` and `enclose_balls_f32` take the same arguments as `enclose` and `enclose_balls`, and return the same boundary. Their `ball` is a `BallF32`, whose `centre` and `radius` are F32s. Each coordinate is the nearest F32 to the ordinary one, with ties to even. The radius is measured from that centre and rounded up, so every item is still inside, which it may not be if you convert the numbers yourself. An item that holds all the others is rounded like any other answer, and is still the whole boundary. An ordinary answer that's all F32s is unchanged, so a parent that's refitted along with its unmoved children still doesn't creep.

They fail with the same `Refusal` or `BallRefusal` as the ordinary call. If that has an answer, they fail with `TooLargeForF32` when a coordinate of the centre, or the radius, would be beyond about 3.4e38.

`ball.to_ball()` turns any `BallF32`, including one that you've made, into a `Ball` with exactly the same numbers. Use that for `contains` and `holds`, and as an item of a parent.

Those tests work in F64s. A test of your own in F32s, such as a shader's, can find a point outside its own ball, so **multiply the stored radius by 1.000001** first. That's enough for points that are made of F32s, in up to 4 dimensions, if the radius is 0 or from 1e-18 to 1e18. Subtract the centre from the point, and then compare either the distance or its square, with `<=`.

## Accuracy and speed
The radius is the smallest to within 1e-12 of its size. The centre is usually as close, but can be off by up to 1e-6 of the radius when extra points lie almost on the surface, since the last digits of the input then move it that far. On top of both comes rounding the centre to F64s, which shows if a tiny ball is far from the origin. The seed, the order and repeats change the ball only within those limits. If several sets of points fix the ball, as a square's two diagonals do, they may change which set you get. All of this goes for balls too, whose radius may be off by another 1e-323.

With one version of the package, **the same items in the same order with the same seed give the same bits,** and the same boundary. Otherwise the ordinary answer may change within the limits above, so a stored float may round the other way, as the middle of a box often does. A coordinate that's tiny beside the radius may change in more digits. So for files that are hashed or compared, fix the seed and the order.

The expected time is linear in the number of points, and grows with the dimension. On one core, ten points in 3D took about 1 µs, a million took 40 to 100 ms, and a million in 10 dimensions took up to 0.5 s. It works on two copies of the coordinates, and doesn't recurse.

Balls take up to about three times as long as points, and one more copy. A million in 3D took 160 ms, and in 10 dimensions 0.7 s.

The seed needn't be secret, and only its low 64 bits count. A search that runs longer than chance would explain shuffles the items again, by a SHA-256 hash of them all, which no order can be built against. So in 3D, the worst order costs about 25 more passes over the items, and that hash and shuffle. For a million, the worst that's known took about 0.3 s as points and 0.5 s as balls, in either precision, which is 3 to 7 times the usual. In 10 dimensions such an order took about 2 s. In n dimensions, an order can waste up to 4 × (n + 2) passes, or (n + 2)² if the items are placed for it too. The first of those is never more than a thousand, so from about 250 dimensions only a seed that can't be guessed helps.

A single-precision radius agrees with the ordinary one to within 3e-7 of its size, plus three of the tiniest F32s. On top of that comes the distance that rounding moved the centre, so even a lone point gets a radius above 0 unless it's made of F32s. These calls take one more copy and one more pass, which added about 10 ms for a million in 3D.

## What's proved
It's proved that every item is inside the ball. That the ball is the smallest, and that the boundary touches it and fixes it, are only tested.

"Inside" and "distance" here go by the package's own `contains` and `holds`, whose accuracy is only tested too. And the rules about answers are for calls that pass [one check](#whats-checked-on-every-call), which no known input fails.

For all four calls:
- Every call ends. That it ends soon is only tested.
- Nothing but that check, or running out of memory, can make a call panic.
- The ball `contains` every point, or `holds` every ball. In single precision, that's after `to_ball`.
- The ball has no NaN, infinity or negative radius.
- The boundary has from 1 to n + 1 items. Each is your item at its index, and the indexes rise, with no repeats.

For points:
- The radius is exactly the distance to the farthest point.
- The centre is inside the points' bounding box.
- `:no_points` is the answer exactly when the input is empty, and `:not_finite` exactly when some coordinate isn't finite. It names the first such point.
- Other input is never refused if no coordinate is larger than 1e50 in size.

For balls:
- The radius is just what `holds` needs for the item that reaches farthest.
- The centre is inside the bounding box of the items' centres.
- If the first of the largest items holds all the others, it's exactly the answer and the whole boundary. That no other item could be the first to hold them all is only tested.
- `:no_balls` is the answer exactly when the input is empty, and an item is refused exactly when one isn't finite or has a negative radius. The refusal names the first, for the right reason.
- Other input is never refused if no number is larger than 1e25 in size.
- `holds` is false if either ball isn't finite or has a negative radius. Otherwise it compares the radii if the centres are the same, and agrees with `contains` if the second radius is 0.

In single precision, a call gets an ordinary answer and rounds it. That this is the answer that you'd get from `enclose` or `enclose_balls` yourself is only tested. The rounding is proved:
- The boundary or the refusal is unchanged, and the only new refusal is `TooLargeForF32`.
- Each coordinate of the centre is the nearest F32.
- The radius is what the farthest item needs from that centre, plus at most 3e-7 of that and 4e-45.
- A ball that's already all F32s is unchanged, unless it's refused.
- Nothing is refused as `TooLargeForF32` if no number in the input is larger than 1e24 in size.
- `to_ball` keeps every number exactly.

Stet proves generic code for one type and function at a time. These proofs cover every input and seed for the kinds of item that proved.stet lists:

| Call | Kinds of item |
|-|-|
| `enclose` | Arrays of 1 to 4 coordinates, records that hold such an array, a record with two F64 fields, a vertex with three F32 fields, and ids in a table of 3D positions |
| `enclose_balls` | Balls in 1 to 4 dimensions, a record that holds a 3D ball, and a record with three F64 fields for a disc |
| `enclose_f32` | Arrays of 1 to 4 coordinates, and the vertex |
| `enclose_balls_f32` | Balls in 1 to 4 dimensions, and the record that holds a 3D ball |

Other types and dimensions run the same code. To have a rule proved for yours, write it as a claim on your function that makes the call.

## What's checked on every call
The search's centre has to be finite, or the call panics. No input is known to cause that.

`stet add` reports that panic, and three unproved guards, which are the indexes that fetch a boundary point, a boundary ball and a ball's radius. They stay in the code because the compiler's quick search can't remove them, but the proofs above show that they never fail for the kinds of item in the table.

## What's only tested
- The ball is the smallest, within the limits above, whatever the seed, order and repeats.
- The boundary touches the surface and gives the same ball.
- In up to 10 dimensions, `contains` measures distance correctly, to within 2e-15 of its size, or the gap between the tiniest F64s.
- Finite points beyond 1e50, and balls beyond 1e25, get a ball unless its radius overflows.
- In up to 10 dimensions, `holds` is right to within 1e-14 of the radius, or a few of the tiniest F64s.
- A hit on a child is a hit on any parent that holds it. The prover can't follow the triangle inequality through rounding, so tests/holds.tests tries the tightest parents and the farthest hits, at all sizes and in up to 40 dimensions.
- The margin of 1 + 1e-13 is enough for an ancestor. Each parent really does hold its child, so rounding doesn't add up from level to level, and the one test at the end needs at most (3n / 4 + 12) × 2.2e-16. tests/holds.tests tries the tightest chains, of 100 levels in up to 3 dimensions and 6 in 500.
- The expected time is linear. The tests count how often the search looks at each item, from 100 items to 10,000, and on average that stays under 8 times in 3D and 19 in 10 dimensions. test/million_points.stet and test/million_balls.stet run a million against a time limit.
- The seed decides the order, and no order stalls a call, even if it's built against the seed. The tests draw such orders in up to 10 dimensions, and in 3D allow 45 looks at each item. test/known_seed.stet gives each call a million items in one, and allows ten times the usual time.
- The same items, order and seed give the same bits, even if the search shuffles them again.
- For points, a cycle that's caused by rounding ends within a few dozen steps. The proof that the search ends allows far more.
- A single-precision radius is as close to the ordinary one as is said above, its boundary touches the surface up to rounding, and a parent that's refitted doesn't creep.
- The margin of 1.000001 is enough for a test in F32s. It adds about 30 roundings' worth to the squared radius, and such a test loses at most about 10. tests/shader.tests tries it over the whole range, with and without the tiniest floats being flushed to zero.
- The limits on the dimension, for native code. test/most_dimensions.sh makes each call in 2,000.
- For input beyond 1e24, `TooLargeForF32` is the answer only when no ball of F32s at the rounded centre would do.

tests/ checks the first five against models in exact arithmetic, on degenerate and nearly degenerate points and balls in up to 10 dimensions, at sizes from 1e-322 to the largest F64. welzl.tests and test/hostile_order.stet check the accuracy on up to 260,000 points, and 1,500 creeping balls, that are ordered against the seed. tests/f32_rules.tests checks single precision against the ordinary answer, on the same kinds of input, over the whole range of F32s and past both its ends.
