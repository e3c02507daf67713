// Finds the smallest circle, sphere or higher-dimensional ball around a set of points or balls.

pub module

import ./rounding { round_around_balls, round_around_points }
import ./safe_size
import ./single
import ./smallest { centre_was_lost }
import ./terms {
  is_ball_within, is_boundary_of, is_bounded, is_first_holder, is_in_box_of, is_rounding_of,
  is_safe_to_index, is_sound, is_tight,
}
import ./vector { is_finite }

// A ball in n dimensions, so a Ball<2> is a disc.
pub data Ball<n> { centre: [F64; n], radius: F64 }

// The smallest ball around some points or balls, and the few of them that fix it.
pub data Enclosure<Item, n> {
  ball: Ball<n>,
  // From 1 to n + 1 of the items, in the order that they were given. They touch the ball's
  // surface, and the smallest ball around just them is the same ball, up to rounding.
  boundary: List<Item>,
  // Where each of those is in the input.
  boundary_indexes: List<Size>,
}

// A ball in single precision, as a file or a graphics card keeps it.
pub data BallF32<n> { centre: [F32; n], radius: F32 }

// An Enclosure whose ball is in single precision.
pub data EnclosureF32<Item, n> {
  ball: BallF32<n>,
  boundary: List<Item>,
  boundary_indexes: List<Size>,
}

pub type Refusal =
  | no_points
  | not_finite(Size)  // The index of the first point that has a NaN or an infinity.
  | radius_overflows  // This takes coordinates near the largest F64.

Refusal is Shown {
  fn text(self) -> Text {
    match self {
      :no_points => "there are no points to enclose"
      :not_finite(index) => "point {index} has a coordinate that isn't finite"
      :radius_overflows => "the ball's radius is too large for an F64"
    }
  }
}

// This isn't part of Refusal, since a new case there would break every `match` on one.
pub type BallRefusal =
  | no_balls
  | not_finite(Size)       // The first item that's at fault has a NaN or an infinity.
  | negative_radius(Size)  // The first item that's at fault is finite, but its radius is below 0.
  | radius_overflows       // This takes numbers near the largest F64.

BallRefusal is Shown {
  fn text(self) -> Text {
    match self {
      :no_balls => "there are no balls to enclose"
      :not_finite(index) => "ball {index} has a centre or a radius that isn't finite"
      :negative_radius(index) => "ball {index} has a negative radius"
      :radius_overflows => "the enclosing ball's radius is too large for an F64"
    }
  }
}

// There's an ordinary answer, but a coordinate of its centre, or the radius that it needs in single
// precision, is beyond about 3.4e38.
pub data TooLargeForF32 {}

TooLargeForF32 is Shown {
  fn text(self) -> Text { "the ball is too large for single precision" }
}

// Whether a position is inside the ball or on its surface. There's no tolerance, and a position
// with a NaN is in no ball.
pub fn Ball.contains<n>(self, position: [F64; n]) -> Bool {
  vector.distance(@centre, position) <= @radius
}

// Whether another ball lies inside this one. If so, this one `contains` every position that the
// other does, with no tolerance. That takes a margin for rounding, so a ball that only just fits
// may get a no, unless it's a point or has the same centre.
//
// It's false if either ball has a number that isn't finite, or a negative radius.
pub fn Ball.holds<n>(self, other: Ball<n>) -> Bool {
  spec are_both_sound = is_sound(self) and is_sound(other)

  claim if result { are_both_sound }
  claim if are_both_sound and @centre == other.centre { result == (other.radius <= @radius) }
  claim if are_both_sound and other.radius == 0.0 { result == @contains(other.centre) }

  @is_valid() and other.is_valid() and vector.reach(@centre, other.centre, other.radius) <= @radius
}

// Returns an ordinary ball with exactly the same numbers, whatever they are.
pub fn BallF32.to_ball<n>(self) -> Ball<n> {
  claim identical(result.radius, F64(@radius))
  claim every axis in 0..n { identical(result.centre[axis], F64(@centre[axis])) }

  Ball { centre: single.to_f64s(@centre), radius: F64(@radius) }
}

fn Ball.is_valid<n>(self) -> Bool { @has_finite_numbers() and @radius >= 0.0 }
fn Ball.has_finite_numbers<n>(self) -> Bool { is_finite(@centre) and @radius.is_finite() }

// Returns the smallest ball around the points, which `contains` every one of them. `coordinates` is
// called once for each point, and the size of its array is the dimension.
//
//     found = balls.enclose(towns, 42, town => [town.east, town.north])
//
// The seed shuffles the points, so that the expected time is linear in their number whatever order
// they come in. Any seed gives the same ball up to rounding.
pub fn enclose<Point: Copy, n>(
  points: [Point],
  seed: i128,
  coordinates: fn(Point) -> [F64; n],
) -> Enclosure<Point, n> fails Refusal {
  require n >= 1

  claim terminates
  claim never panics except [centre_was_lost]

  // Every point is inside, and not just because the radius is infinite.
  claim if succeeds {
    every point in points { result.ball.contains(coordinates(point)) }
  }

  claim if succeeds { result.ball.radius.is_finite() }

  // The radius reaches the farthest point and no further.
  claim if succeeds {
    any point in points {
      vector.distance(result.ball.centre, coordinates(point)) == result.ball.radius
    }
  }

  claim if succeeds {
    is_in_box_of(result.ball.centre, points.map(point => coordinates(point)))
  }

  claim if succeeds {
    is_boundary_of(points, result.boundary, result.boundary_indexes, n)
  }

  claim if succeeds {
    is_safe_to_index(points.size, result.boundary.size, result.boundary_indexes)
  }

  claim (fails :no_points) == points.is_empty()
  claim (fails :not_finite(_)) == any point in points {
    any x in coordinates(point) { not x.is_finite() }
  }

  claim if fails :not_finite(first) {
    first < points.size and every i in 0..=first {
      (every x in coordinates(points[i]) { x.is_finite() }) == (i < first)
    }
  }

  // Only huge coordinates can be refused for their radius.
  claim if fails :radius_overflows {
    any point in points {
      not vector.is_within(coordinates(point), safe_size.for_points)
    }
  }

  positions = points.map(point => coordinates(point))
  if positions.is_empty() { fail :no_points }
  if positions.find_where(position => not is_finite(position)) is some(index) {
    fail :not_finite(index)
  }

  (ball, boundary_indexes) = smallest.around_points(positions, seed)
  Enclosure { ball, boundary: boundary_indexes.map(index => points[index]), boundary_indexes }
}

// Returns the smallest ball around some balls, which `holds` every one of them. `ball_of` is called
// once for each item, and the seed is as for `enclose`.
//
//     found = balls.enclose_balls(children, 42, child => child.bounds)
//
// If an item holds all the others, the first such item is the answer, exactly.
pub fn enclose_balls<Item: Copy, n>(
  items: [Item],
  seed: i128,
  ball_of: fn(Item) -> Ball<n>,
) -> Enclosure<Item, n> fails BallRefusal {
  require n >= 1

  claim terminates
  claim never panics except [centre_was_lost]

  claim if succeeds {
    every item in items { result.ball.holds(ball_of(item)) }
  }

  // The radius reaches the farthest item and no further.
  claim if succeeds { is_tight(result.ball, items.map(item => ball_of(item))) }

  claim if succeeds {
    is_in_box_of(result.ball.centre, items.map(item => ball_of(item).centre))
  }

  claim if succeeds {
    is_boundary_of(items, result.boundary, result.boundary_indexes, n)
  }

  claim if succeeds {
    is_safe_to_index(items.size, result.boundary.size, result.boundary_indexes)
  }

  // If the first of the largest items holds all the others, it's the answer and the whole boundary.
  claim every at, item in items {
    if is_first_holder(at, items.map(other => ball_of(other))) {
      succeeds and result.ball == ball_of(item) and result.boundary_indexes == [at]
    }
  }

  claim (fails :no_balls) == items.is_empty()
  claim (fails :not_finite(_) or fails :negative_radius(_))
    == any item in items { not is_sound(ball_of(item)) }

  claim if fails :not_finite(first) {
    first < items.size
      and not is_bounded(ball_of(items[first]))
      and every i in 0..first { is_sound(ball_of(items[i])) }
  }

  claim if fails :negative_radius(first) {
    first < items.size
      and is_bounded(ball_of(items[first]))
      and ball_of(items[first]).radius < 0.0
      and every i in 0..first { is_sound(ball_of(items[i])) }
  }

  // Only huge numbers can be refused for their radius.
  claim if fails :radius_overflows {
    any item in items { not is_ball_within(ball_of(item), safe_size.for_balls) }
  }

  balls = items.map(item => ball_of(item))
  if balls.is_empty() { fail :no_balls }
  if balls.find_where(ball => not ball.is_valid()) is some(index) {
    if not balls[index].has_finite_numbers() { fail :not_finite(index) }
    fail :negative_radius(index)
  }

  (ball, boundary_indexes) = smallest.around_balls(balls, seed)
  Enclosure { ball, boundary: boundary_indexes.map(index => items[index]), boundary_indexes }
}

// Returns the answer of `enclose` with its ball in single precision. Once that's turned back by
// `to_ball`, it still `contains` every point.
//
//     found = balls.enclose_f32(mesh, 42, vertex => [F64(vertex.x), F64(vertex.y), F64(vertex.z)])
pub fn enclose_f32<Point: Copy, n>(
  points: [Point],
  seed: i128,
  coordinates: fn(Point) -> [F64; n],
) -> EnclosureF32<Point, n> fails Refusal | TooLargeForF32 {
  require n >= 1

  claim terminates
  claim never panics except [centre_was_lost]

  claim if succeeds { is_sound(result.ball.to_ball()) }
  claim if succeeds {
    every point in points { result.ball.to_ball().contains(coordinates(point)) }
  }

  claim if succeeds {
    any point in points {
      single.is_barely_above(
        result.ball.radius,
        vector.distance(result.ball.to_ball().centre, coordinates(point)),
      )
    }
  }

  // The rest is the answer of `enclose`, for the same positions and seed.
  claim enclose.calls.size == 1
  claim before enclose<[F64; n], n>(given, given_seed, _) {
    identical(given, points.map(point => coordinates(point))) and given_seed == seed
  }

  claim if succeeds {
    last enclose<[F64; n], n> returned ordinary
      and is_rounding_of(result.ball, ordinary.ball)
      and result.boundary_indexes == ordinary.boundary_indexes
      and is_boundary_of(points, result.boundary, result.boundary_indexes, n)
  }

  claim (fails Refusal(_)) == enclose<[F64; n], n> failed _
  claim if fails Refusal(refusal) { enclose<[F64; n], n> failed Refusal(refusal) }

  // Only huge coordinates can be refused for their size.
  claim if fails TooLargeForF32 {} {
    any point in points { not vector.is_within(coordinates(point), safe_size.for_f32) }
  }

  positions = points.map(point => coordinates(point))
  found = enclose(positions, seed, position => position)
  EnclosureF32 {
    ball: round_around_points(found.ball, positions),
    boundary: found.boundary_indexes.map(index => points[index]),
    boundary_indexes: found.boundary_indexes,
  }
}

// Returns the answer of `enclose_balls` with its ball in single precision. Once that's turned back
// by `to_ball`, it still `holds` every item.
pub fn enclose_balls_f32<Item: Copy, n>(
  items: [Item],
  seed: i128,
  ball_of: fn(Item) -> Ball<n>,
) -> EnclosureF32<Item, n> fails BallRefusal | TooLargeForF32 {
  require n >= 1

  claim terminates
  claim never panics except [centre_was_lost]

  claim if succeeds { is_sound(result.ball.to_ball()) }
  claim if succeeds {
    every item in items { result.ball.to_ball().holds(ball_of(item)) }
  }

  claim if succeeds {
    any item in items {
      single.is_barely_above(
        result.ball.radius,
        vector.reach(result.ball.to_ball().centre, ball_of(item).centre, ball_of(item).radius),
      )
    }
  }

  // The rest is the answer of `enclose_balls`, for the same balls and seed.
  claim enclose_balls.calls.size == 1
  claim before enclose_balls<Ball<n>, n>(given, given_seed, _) {
    identical(given, items.map(item => ball_of(item))) and given_seed == seed
  }

  claim if succeeds {
    last enclose_balls<Ball<n>, n> returned ordinary
      and is_rounding_of(result.ball, ordinary.ball)
      and result.boundary_indexes == ordinary.boundary_indexes
      and is_boundary_of(items, result.boundary, result.boundary_indexes, n)
  }

  claim (fails BallRefusal(_)) == enclose_balls<Ball<n>, n> failed _
  claim if fails BallRefusal(refusal) { enclose_balls<Ball<n>, n> failed BallRefusal(refusal) }

  // Only huge numbers can be refused for their size.
  claim if fails TooLargeForF32 {} {
    any item in items { not is_ball_within(ball_of(item), safe_size.for_f32) }
  }

  balls = items.map(item => ball_of(item))
  found = enclose_balls(balls, seed, ball => ball)
  EnclosureF32 {
    ball: round_around_balls(found.ball, balls),
    boundary: found.boundary_indexes.map(index => items[index]),
    boundary_indexes: found.boundary_indexes,
  }
}
