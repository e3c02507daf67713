// Finds the smallest circle, sphere or higher-dimensional ball around a set of points.

pub module

import ./frame { Frame }
import ./support { Site }
import ./vector
import ./welzl

// A ball in n dimensions, so a Ball<2> is a disc.
pub data Ball<n> { centre: [F64; n], radius: F64 }

// The smallest ball around some points, and the few of them that fix it.
pub data Enclosure<Point, n> {
  ball: Ball<n>,
  // From 1 to n + 1 of the points, in the order that they were given. They lie on the ball's
  // surface, and the smallest ball around just them is the same ball, up to rounding.
  boundary: List<Point>,
  // Where each of those is in the input.
  boundary_indexes: List<Size>,
}

pub type Refusal =
  | no_points
  | not_finite(Size)  // The index of the first point that has a NaN or an infinity.
  | radius_overflows  // This takes coordinates near the largest F64.

Refusal is Shown {
  fn text(self) -> Text {
    match self {
      :no_points => "there are no points to enclose"
      :not_finite(index) => "point {index} has a coordinate that isn't finite"
      :radius_overflows => "the ball's radius is too large for an F64"
    }
  }
}

// Whether a position is inside the ball or on its surface. There's no tolerance, and a position
// with a NaN is in no ball.
pub fn Ball.contains<n>(self, position: [F64; n]) -> Bool {
  vector.distance(@centre, position) <= @radius
}

// Returns the smallest ball around the points, which `contains` every one of them. `coordinates` is
// called once for each point, and the size of its array is the dimension.
//
//     found = balls.enclose(towns, 42, town => [town.east, town.north])
//
// The seed shuffles the points, so that the expected time is linear in their number whatever order
// they come in. Any seed gives the same ball up to rounding.
pub fn enclose<Point: Copy, n>(
  points: [Point],
  seed: i128,
  coordinates: fn(Point) -> [F64; n],
) -> Enclosure<Point, n> fails Refusal {
  require n >= 1

  claim terminates

  // Every point is inside, and not just because the radius is infinite.
  claim if succeeds {
    every point in points { result.ball.contains(coordinates(point)) }
  }

  claim if succeeds { result.ball.radius.is_finite() }

  // The boundary is a few of the caller's own points, in their order, with none taken twice.
  claim if succeeds { is_rising(result.boundary_indexes) }
  claim if succeeds {
    1 <= result.boundary.size <= n + 1 and result.boundary.size == result.boundary_indexes.size
  }

  claim if succeeds {
    every i, index in result.boundary_indexes {
      index < points.size and identical(result.boundary[i], points[index])
    }
  }

  claim (fails :no_points) == points.is_empty()
  claim (fails :not_finite(_)) == any point in points {
    any x in coordinates(point) { not x.is_finite() }
  }

  positions = points.map(point => coordinates(point))
  if positions.is_empty() { fail :no_points }
  if positions.find_where(position => not is_finite(position)) is some(index) {
    fail :not_finite(index)
  }

  (centre, boundary_indexes) = locate(positions, seed)
  ball = ball_at(centre, positions)
  Enclosure { ball, boundary: boundary_indexes.map(index => points[index]), boundary_indexes }
}

spec fn is_rising(indexes: [Size]) -> Bool {
  every i in 1..indexes.size { indexes[i - 1] < indexes[i] }
}

// Returns the smallest ball's centre, and the indexes of the positions that fix it.
fn locate<n>(positions: [[F64; n]], seed: i128) -> ([F64; n], List<Size>) {
  require not positions.is_empty()

  claim 1 <= result.1.size <= n + 1 and is_rising(result.1)
  claim every index in result.1 { index < positions.size }

  frame = Frame<n>.around(positions)
  sites = List.filled_by(positions.size, index => {
    Site { index, position: frame.to_local(positions[index]) }
  })

  prove every i, site in sites { site.index == i }
  support = welzl.search(sites, seed)
  if not is_finite(support.centre) { panic("a Support's centre is a mean of finite positions") }

  (frame.mean_from_local(support.centre), support.indexes())
}

// The final pass. It measures the radius just as `contains` does, so that neither rounding nor the
// search's tolerance can leave a position outside.
fn ball_at<n>(centre: [F64; n], positions: [[F64; n]]) -> Ball<n> fails Refusal {
  claim if succeeds { result.radius.is_finite() }
  claim if succeeds {
    every position in positions { result.contains(position) }
  }

  var radius = 0.0
  for position in positions {
    distance = vector.distance(centre, position)
    if not distance.is_finite() { fail :radius_overflows }
    if distance > radius { radius = distance }
  }

  Ball { centre, radius }
}

fn is_finite<n>(position: [F64; n]) -> Bool { position.all(x => x.is_finite()) }
