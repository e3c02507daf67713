// Points that are degenerate, or just short of it, which is where rounding does its harm.

import random { Rng }
import ./accuracy { expect_near }
import ./point_rules { checked_ball }
import ./shapes { as_balls, place_among_f64s, small }

// The points are drawn in the first few axes, before they're blurred and moved.
type Shape = cloud | sphere | half_sphere | cube_corners | grid | thin_at_each_axis

fn draw<n>(edit rng: Rng, shape: Shape, rank: Int) -> [F64; n] {
  var point = [0.0; n]
  for axis in 0..rank {
    point[axis] = match shape {
      :cloud | :sphere | :half_sphere => rng.normal()
      :cube_corners => F64(rng.below(2))
      :grid => F64(rng.below(4))
      :thin_at_each_axis => rng.normal() * F64(1e-3).powi(axis)
    }
  }

  if shape is :half_sphere { point[0] = point[0].abs() * small(edit rng) }
  if shape is :sphere | :half_sphere | :thin_at_each_axis {
    length = point.sum(x => x * x).sqrt()
    for edit x in point { x /= length }
  }

  point
}

pub fn awkward_points<n>(edit rng: Rng) -> List<[F64; n]> {
  shape = Shape.all[rng.below(Shape.all.size)]
  rank = rng.between(1, n)
  count = rng.between(1, if rng.chance(0.5) { 2 * n + 2 } else { 100 })
  blur = if rng.chance(0.3) { 0.0 } else { small(edit rng) }
  has_twins = rng.chance(0.5)

  var points = List<[F64; n]>()
  for i in 0..count {
    is_twin = has_twins and i > 0 and rng.chance(0.6)
    var point = if is_twin { points[rng.below(i)] } else { draw<n>(edit rng, shape, rank) }
    spread = if is_twin and rng.chance(0.5) { small(edit rng) } else { blur }
    for edit x in point { x += spread * rng.normal() }
    points.push(point)
  }

  if rng.chance(0.6) { tilt(edit rng, edit points) }
  points
}

// Reflects the points in a random mirror, so that they're flat or round only up to rounding.
fn tilt<n>(edit rng: Rng, edit points: List<[F64; n]>) {
  normal = draw<n>(edit rng, :sphere, n)
  for edit point in points {
    var height = 0.0
    for axis in 0..n { height += point[axis] * normal[axis] }
    for axis in 0..n { point[axis] -= 2.0 * height * normal[axis] }
  }
}

fn expect_rules<n>(seed: Int, rounds: Int) {
  var rng = random.new(seed)
  for _ in 0..rounds {
    var items = as_balls(awkward_points<n>(edit rng))
    if rng.chance(0.3) { place_among_f64s(edit rng, edit items) }
    var points = items.map(item => item.centre)
    ball = checked_ball(points, rng.below(1 << 60))

    points.append(rng.sample(points, rng.between(0, points.size)))
    rng.shuffle(edit points)
    expect_near(:points, checked_ball(points, rng.below(1 << 60)), ball.centre, ball.radius)
  }
}

test "awkward points on a line keep the rules" (seed: Int) { expect_rules<1>(seed, 2) }
test "awkward points in a plane keep the rules" (seed: Int) { expect_rules<2>(seed, 10) }
test "awkward points in space keep the rules" (seed: Int) { expect_rules<3>(seed, 10) }
test "awkward points in 5 dimensions keep the rules" (seed: Int) { expect_rules<5>(seed, 4) }
test "awkward points in 10 dimensions keep the rules" (seed: Int) { expect_rules<10>(seed, 1) }
