// A slow model for points, in whole numbers of any size, which rounds only its answer. It tries
// subsets of the points until one has a ball through it that holds every point and has its centre
// among the subset. No ball around that subset can be smaller.

import big { Integer }
import ./exact_arithmetic { ExactBall, Vector, dot, minus, ratio, solve, times, whole }

// The centre is at origin + offset / divisor.
type Sphere { origin: Vector, offset: Vector, divisor: Integer }

pub fn smallest_ball<n>(positions: [[F64; n]]) -> ExactBall {
  // In units of 2^-places, every coordinate is a whole number.
  var places = 0
  for position in positions {
    for x in position { places = max(places, 53 - x.frexp().1) }
  }

  points = positions.map(position => position.map(x => whole(x, places)))
  for subset in reverse 1..1 << points.size {
    var corners = List<Vector>()
    for i, point in points {
      if (subset >> i) % 2 == 1 { corners.push(point) }
    }

    if corners.size > n + 1 { continue }
    sphere = sphere_held_by(corners) else continue
    if points.all(point => sphere.holds(point)) { return sphere.rounded(places) }
  }

  panic("every set of points has a smallest ball")
}

// Returns the smallest sphere through the corners, unless they're dependent or its centre isn't
// among them.
fn sphere_held_by(corners: [Vector]) -> Sphere? {
  origin = corners[0]
  edges = corners[1..].map(corner => minus(corner, origin))

  // The centre is origin + the sum of x[i] * edges[i] / 2, where each edge e has
  // sum of x[i] * dot(e, edges[i]) == dot(e, e).
  var rows = edges.map(edge => edges.map(other => dot(edge, other)) + [dot(edge, edge)])
  determinant = try solve(edit rows)

  divisor = determinant.mul_int(2)
  var offset = origin.map(_ => Integer.from_int(0)), origin_weight = divisor
  for i, edge in edges {
    weight = rows[i][edges.size]
    if weight.negative { return none }
    origin_weight = origin_weight.sub(weight)
    offset = minus(offset, times(edge, weight.neg()))
  }

  if origin_weight.negative { none } else { Sphere { origin, offset, divisor } }
}

fn Sphere.holds(self, point: Vector) -> Bool {
  from_centre = minus(times(minus(point, @origin), @divisor), @offset)
  dot(from_centre, from_centre).compare(dot(@offset, @offset)) <= 0
}

fn Sphere.rounded(self, places: Int) -> ExactBall {
  unit = @divisor.shl(places)
  radius = dot(@offset, @offset).shl(128).magnitude.sqrt().to_integer()
  ExactBall {
    centre: minus(@offset, times(@origin, @divisor.neg())).map(x => ratio(x, unit)),
    radius: ratio(radius, unit.shl(64)),
  }
}

test "the model gets some known balls exactly" {
  expect smallest_ball<1>([[0.1], [0.1]]) == ExactBall { centre: [0.1], radius: 0.0 }
  expect smallest_ball<2>([[-3.0, -2.0], [1.5, 1.5], [5.0, -2.0], [1.0, 6.0]])
    == ExactBall { centre: [1.0, 1.0], radius: 5.0 }
  expect smallest_ball<2>([[0.0, 0.0], [1.0, 1.0], [10.0, 0.0]])
    == ExactBall { centre: [5.0, 0.0], radius: 5.0 }
}
