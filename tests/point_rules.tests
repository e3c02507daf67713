// Holds `enclose` to the rules in NOTES.md, with the tolerances that README.md gives.

import balls { Ball, enclose }
import ./accuracy { distance, expect_near, radius_error }
import ./exact_points

// Checks every rule that's about one call, and returns the ball.
pub fn checked_ball<n>(points: [[F64; n]], seed: Int) -> Ball<n> {
  found = enclose(points, seed, point => point)
  ball = found.ball
  error = radius_error(:points, ball)
  expect points.all(point => ball.contains(point))
  expect points.all(point => distance(point, ball.centre) <= ball.radius + error)

  indexes = found.boundary_indexes
  expect 1 <= indexes.size <= n + 1
  expect indexes.is_sorted() and Set.of(indexes).size == indexes.size
  expect found.boundary == indexes.map(index => points[index])
  expect found.boundary.all(point => distance(point, ball.centre) >= ball.radius - error)

  // The boundary alone needs a ball this large, so none around all the points is smaller.
  least = exact_points.smallest_ball(found.boundary)
  expect_near(:points, ball, least.centre, least.radius)

  again = enclose(found.boundary, seed, point => point).ball
  expect_near(:points, ball, again.centre, again.radius)
  ball
}

fn expect_model<n>(points: [[F64; n]], seed: Int) {
  model = exact_points.smallest_ball(points)
  if model.radius.is_finite() {
    expect_near(:points, checked_ball(points, seed), model.centre, model.radius)
  } else {
    expect enclose(points, seed, point => point) fails :radius_overflows
  }
}

// With so few values, points often coincide or share a line, a plane or a sphere.
type Step = Int where -2 <= it <= 2
type GridPoints = List<[Step; 3]> where 1 <= it.size <= 7

test "points of a small grid get the model's ball" (points: GridPoints, seed: Int) {
  expect_model<3>(points.map(point => [F64(point[0]), F64(point[1]), F64(point[2])]), seed)
}

test "every subset of a 3 by 3 grid keeps the rules" {
  for subset in 1..1 << 9 {
    var points = List<[F64; 2]>()
    for i in 0..9 {
      if (subset >> i) % 2 == 1 { points.push([F64(i / 3), F64(i % 3)]) }
    }

    _ = checked_ball(points, subset)
  }
}

// Rounding can keep a third corner in the boundary here, though it's only on the surface by a tie.
test "a thin rectangle keeps the rules" {
  (width, height) = (each(999.9, 1000.0, 1e6), each(0.01, 0.3))
  for seed in 0..24 {
    expect_model<2>([[0.0, 0.0], [width, 0.0], [width, height], [0.0, height]], seed)
  }
}

type FewPoints = List<[F64; 2]> where it.size <= 4

test "any floats are either refused or get the model's ball" (points: FewPoints, seed: Int) {
  if points.is_empty() {
    expect enclose(points, seed, point => point) fails :no_points
  } else if points.all(point => point[0].is_finite() and point[1].is_finite()) {
    expect_model(points, seed)
  } else {
    expect enclose(points, seed, point => point) fails :not_finite(_)
  }
}
