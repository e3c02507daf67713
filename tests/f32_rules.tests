// Holds the single-precision calls to the rules in NOTES.md. The model is the ordinary answer,
// which the other tests hold to exact arithmetic.

import balls { Ball, BallF32, Enclosure, EnclosureF32, TooLargeForF32 }
import balls { enclose, enclose_balls, enclose_balls_f32, enclose_f32 }
import random { Rng }
import ./accuracy { distance, radius_error }
import ./awkward_balls { awkward_balls }
import ./awkward_points { awkward_points }
import ./shapes { as_balls, move_and_scale, small }

const largest = F64(F32.max_value())

fn is_nearest(near: F32, x: F64) -> Bool {
  error = (F64(near) - x).abs()
  [F32.infinity(), -F32.infinity()].all(toward => {
    other_error = (F64(near.nextafter(toward)) - x).abs()
    error < other_error or (error == other_error and near.bits() % 2 == 0)
  })
}

fn numbers<n>(ball: Ball<n>) -> List<F64> { ball.centre[..] + [ball.radius] }

// Checks the rules that points and balls share. A point is an item whose radius is 0.
fn expect_rounded<n>(rounded: BallF32<n>, ordinary: Ball<n>, items: [Ball<n>], boundary: [Size]) {
  ball = rounded.to_ball()
  expect numbers(ball).all(x => x.is_finite()) and ball.radius >= 0.0
  for axis, x in ordinary.centre { expect is_nearest(rounded.centre[axis], x) }
  if numbers(ordinary).all(x => F64(F32(x)) == x) {
    expect numbers(ball).map(x => x.bits()) == numbers(ordinary).map(x => x.bits())
  }

  shift = distance(ball.centre, ordinary.centre)
  error = 3e-7 * ball.radius + 4e-45 + shift
  expect (ball.radius - ordinary.radius).abs() <= error

  expect items.all(item => ball.holds(item))
  for index in boundary {
    reach = distance(ball.centre, items[index].centre) + items[index].radius
    expect ball.radius - reach <= error + shift + radius_error(:points, ordinary)
  }

  expect enclose_balls_f32(items + [ball], 1, item => item).ball == rounded
}

// No F32 radius reaches every item from the nearest centre, up to the margin in `holds`.
fn expect_too_large<n>(ordinary: Ball<n>, items: [Ball<n>]) {
  centre = ordinary.centre.map(x => F64(F32(x)))
  expect items.any(item => distance(centre, item.centre) + item.radius > largest * (1.0 - 1e-14))
}

fn expect_rules_for_points<n>(points: [[F64; n]], seed: Int) {
  ordinary = enclose(points, seed, point => point) catch refusal {
    expect enclose_f32(points, seed, point => point) fails balls.Refusal(same) and same == refusal
    return
  }

  items = as_balls(points)
  found = enclose_f32(points, seed, point => point) catch TooLargeForF32 {} {
    expect_too_large(ordinary.ball, items)
    return
  }

  expect found.boundary == ordinary.boundary and found.boundary_indexes == ordinary.boundary_indexes
  expect points.all(point => found.ball.to_ball().contains(point))
  expect_rounded(found.ball, ordinary.ball, items, found.boundary_indexes)
}

fn expect_rules_for_balls<n>(items: [Ball<n>], seed: Int) {
  ordinary = enclose_balls(items, seed, item => item) catch refusal {
    expect enclose_balls_f32(items, seed, item => item) fails balls.BallRefusal(same)
      and same == refusal
    return
  }

  found = enclose_balls_f32(items, seed, item => item) catch TooLargeForF32 {} {
    expect_too_large(ordinary.ball, items)
    return
  }

  expect found.boundary == ordinary.boundary and found.boundary_indexes == ordinary.boundary_indexes
  expect_rounded(found.ball, ordinary.ball, items, found.boundary_indexes)
}

// Moves the balls to anywhere in the range of F32s, and often to one of its ends. Some inputs are
// then rounded to F32s, as a game's would be.
fn place_among_f32s<n>(edit rng: Rng, edit items: List<Ball<n>>) {
  scale = F64(1.0).ldexp(match rng.below(4) {
    0 => rng.between(-155, -120)
    1 => rng.between(124, 128)
    else => rng.between(-126, 127)
  })

  move_and_scale(edit items, scale, () => {
    if rng.chance(0.7) { 0.0 } else { rng.normal() / small(edit rng).sqrt() }
  })

  if rng.chance(0.3) {
    for edit item in items {
      item.radius = F64(F32(item.radius))
      for edit x in item.centre { x = F64(F32(x)) }
    }
  }
}

fn expect_awkward_rules<n>(seed: Int, rounds: Int) {
  var rng = random.new(seed)
  for _ in 0..rounds {
    var points = as_balls(awkward_points<n>(edit rng))
    place_among_f32s(edit rng, edit points)
    expect_rules_for_points(points.map(point => point.centre), rng.below(1 << 60))

    var items = awkward_balls<n>(edit rng)
    place_among_f32s(edit rng, edit items)
    expect_rules_for_balls(items, rng.below(1 << 60))
  }
}

test "awkward points and balls keep the rules in single precision" (seed: Int) {
  expect_awkward_rules<1>(seed, 10)
  expect_awkward_rules<2>(seed, 10)
  expect_awkward_rules<3>(seed, 10)
  expect_awkward_rules<10>(seed, 1)
}

type FewBalls = List<Ball<2>> where it.size <= 4

test "any floats keep the rules in single precision" (items: FewBalls, seed: Int) {
  expect_rules_for_points(items.map(item => item.centre), seed)
  expect_rules_for_balls(items, seed)
}

type FewStoredBalls = List<BallF32<3>> where it.size <= 4

test "any balls from a file keep the rules as items" (stored: FewStoredBalls, seed: Int) {
  expect_rules_for_balls(stored.map(ball => ball.to_ball()), seed)
  expect_rules_for_balls(
    stored.map(ball => BallF32 { ..ball, radius: ball.radius.abs() }.to_ball()),
    seed,
  )
}
