// Checks that a long search keeps its accuracy, in an order that's built against the seed.
// test/hostile_order.stet has larger inputs.

import balls
import random
import ../test/shared/inputs { arranged_against }
import ./awkward_balls { awkward_balls }
import ./exact_balls
import ./exact_points
import ./shapes { small }

// One corner of a triangle creeps away from the opposite side, so that each position is outside the
// ball of those before it. The steps are small enough for their rounding to add up, and if that
// side is a diameter, they hardly grow the radius.
fn creeping_triangle(edit rng: random.Rng, count: Size) -> List<[F64; 2]> {
  height = if rng.chance(0.5) { 0.0 } else { 0.9 * rng.float() }
  half_side = (1.0 - height * height).sqrt()
  slope = F64(10.0).pow(-1.0 - 8.0 * rng.float())
  step = F64(10.0).pow(-8.0 - 6.0 * rng.float())

  // The third position is inside, and keeps the centre away from the middle of the frame.
  level: List<[F64; 2]> = [[-half_side, height], [half_side, height], [0.9, 0.0]]
  (level + List.filled_by(count, i => [0.0, -1.0 - F64(i) * step])).map(p => [
    p[0] - slope * p[1],
    p[1] + slope * p[0],
  ])
}

// README.md allows 1e-12 at any size, so an error that grows with the count has to be well under
// that here.
test "rounding doesn't add up, whatever order the points come in" (seed: Int) {
  var rng = random.new(seed)
  wanted = creeping_triangle(edit rng, 30_000)
  smallest = exact_points.smallest_ball(wanted[..3] + [wanted[wanted.size - 1]]).radius

  found = balls.enclose(arranged_against(seed, wanted), seed, point => point).ball.radius
  expect found.is_near(smallest, 1e-13 * smallest)
}

// The balls that fix an awkward answer take turns to creep outwards, so each admission moves the
// ball by little more than its rounding.
fn expect_no_drift<n>(seed: Int) {
  var rng = random.new(seed)
  start = balls.enclose_balls(awkward_balls<n>(edit rng), seed, item => item)
  creepers = rng.between(1, start.boundary.size)
  step = 1e-15 / small(edit rng).sqrt()

  var latest = copy start.boundary, wanted = copy start.boundary
  for i in 0..1500 {
    edit creeper = latest[i % creepers]
    for axis, edit x in creeper.centre { x += step * (x - start.ball.centre[axis]) }
    wanted.push(creeper)
  }

  // These make the budget large enough for the search to use up its admissions in this order.
  wanted.grow_by(30_000, start.boundary[0])

  found = balls.enclose_balls(arranged_against(seed, wanted), seed, item => item)
  grain = found.ball.centre.sum(x => x.abs() * F64.epsilon() + 1.5e-323)
  smallest = exact_balls.smallest_around(found.boundary).radius
  expect found.ball.radius.is_near(smallest, 5e-13 * smallest + grain)
}

test "rounding doesn't add up, whatever order the balls come in" (seed: Int) {
  expect_no_drift<2>(seed)
  expect_no_drift<4>(seed)
}
