// Checks `Ball.holds` against the distance between the centres. Also checks that a hit on a child
// is a hit on its parent, and that README.md's margin for an ancestor is enough.

import balls { Ball }
import random { Rng }
import ./exact_points
import ./shapes { disc }

test "a ball holds itself and what's inside it, and nothing that sticks out" {
  parent = disc(0.0, 0.0, 5.0)
  expect parent.holds(parent)
  expect parent.holds(disc(3.0, 0.0, 1.999)) and parent.holds(disc(3.0, 4.0, 0.0))
  expect not parent.holds(disc(3.0, 0.0, 2.001))
  expect not parent.holds(disc(0.0, 0.0, 5.000000000000001))
}

test "a ball that would be refused neither holds nor is held" {
  (nan, infinity) = (F64.nan(), F64.infinity())
  bad = each(
    disc(0.0, 0.0, -1.0),
    disc(0.0, 0.0, -5e-324),
    disc(0.0, 0.0, nan),
    disc(0.0, 0.0, infinity),
    disc(0.0, 0.0, -infinity),
    disc(nan, 0.0, 1.0),
    disc(0.0, infinity, 1.0),
  )

  other = each(bad, disc(0.0, 0.0, 5.0), disc(0.0, 0.0, 0.0), disc(0.5, 0.0, F64.max_value()))
  expect not other.holds(bad) and not bad.holds(other)
}

test "a zero's sign makes no difference" {
  expect disc(0.0, -0.0, -0.0).holds(disc(-0.0, 0.0, 0.0))
  expect disc(0.0, -0.0, 5.0).holds(disc(-0.0, 0.0, 5.0))
  expect disc(0.0, 0.0, 5.0).holds(disc(3.0, 4.0, -0.0))
}

// A ball of any size, whose radius and distance from the origin may be far smaller than `exponent`.
fn any_ball<n>(edit rng: Rng, exponent: Int) -> Ball<n> {
  var centre = [0.0; n]
  drop = any_drop(edit rng)
  for edit x in centre { x = rng.normal().ldexp(exponent - drop) }
  Ball { centre, radius: rng.float().ldexp(exponent - any_drop(edit rng)) }
}

fn any_drop(edit rng: Rng) -> Int {
  if rng.chance(0.7) { 0 } else { rng.below(70) }
}

// The sizes where `contains` changes its method, or runs out of digits, get more than their share.
fn any_exponent(edit rng: Rng) -> Int {
  match rng.below(6) {
    0 => rng.between(-1074, -1010)
    1 => rng.between(-470, -460)
    2 => rng.between(508, 515)
    else => rng.between(-1074, 1015)
  }
}

fn expect_true_fit<n>(seed: Int) {
  var rng = random.new(seed)
  for _ in 0..20 {
    exponent = any_exponent(edit rng)
    (centre, child) = (any_ball<n>(edit rng, exponent).centre, any_ball<n>(edit rng, exponent))
    needed = 2.0 * exact_points.smallest_ball([centre, child.centre]).radius + child.radius
    margin = 1e-14 * needed + 1.5e-323
    expect Ball { centre, radius: needed + margin }.holds(child)
    expect not Ball { centre, radius: needed - margin }.holds(child)
  }
}

test "a ball of any size holds what fits, up to rounding" (seed: Int) {
  expect_true_fit<1>(seed)
  expect_true_fit<3>(seed)
  expect_true_fit<10>(seed)
}

// Returns the least radius that passes. The largest F64 has to pass.
fn least_radius(passes: fn(F64) -> Bool) -> F64 {
  var low: u64 = 0, high = F64.max_value().bits()
  while low < high {
    middle = low + (high - low) / 2
    if passes(F64.from_bits(middle)) { high = middle } else { low = middle + 1 }
  }

  F64.from_bits(low)
}

// The prover can't follow the triangle inequality through rounding, so this rule is only tested.
// The position is straight past the child from the parent, and each ball is as small as its test
// allows, so only rounding decides.
fn expect_hits_carry_over<n>(seed: Int) {
  var rng = random.new(seed)
  for _ in 0..300 {
    exponent = any_exponent(edit rng)
    (from, centre) =
      (any_ball<n>(edit rng, exponent).centre, any_ball<n>(edit rng, exponent).centre)
    beyond = (2.0 * rng.float()).ldexp(-any_drop(edit rng))
    var hit = copy centre
    for axis in 0..n { hit[axis] += beyond * (centre[axis] - from[axis]) }

    child = Ball { centre, radius: least_radius(radius => Ball { centre, radius }.contains(hit)) }
    least = least_radius(radius => Ball { centre: from, radius }.holds(child))
    expect Ball { centre: from, radius: least }.contains(hit)
  }
}

test "a hit on a child is a hit on the tightest parent that holds it" (seed: Int) {
  expect_hits_carry_over<1>(seed)
  expect_hits_carry_over<2>(seed)
  expect_hits_carry_over<3>(seed)
  expect_hits_carry_over<40>(seed)
}

test "a hit on a child is a hit on its parent, all over a grid of the tiniest floats" {
  at = List.filled_by(144, i => [F64(i / 12) * 5e-324, F64(i % 12) * 5e-324])
  for centre in at {
    for hit in at {
      child = Ball { centre, radius: least_radius(radius => Ball { centre, radius }.contains(hit)) }
      least = least_radius(radius => disc(0.0, 0.0, radius).holds(child))
      expect disc(0.0, 0.0, least).contains(hit)
    }
  }
}

test "balls with one centre compare their radii, and a point is held if it's contained" (
  seed: Int,
) {
  var rng = random.new(seed)
  exponent = any_exponent(edit rng)
  (ball, position) = (any_ball<3>(edit rng, exponent), any_ball<3>(edit rng, exponent).centre)
  expect least_radius(radius => Ball { ..ball, radius }.holds(ball)) == ball.radius
  expect least_radius(radius => Ball { ..ball, radius }.holds(Ball {
    centre: position,
    radius: 0.0,
  })) == least_radius(radius => Ball { ..ball, radius }.contains(position))
}

// Each parent really does hold its child, so rounding doesn't add up from level to level. The one
// test at the end needs at most (3n / 4 + 12) * 2.2e-16, which is under 1e-13 in 500 dimensions.
fn with_margin<n>(ancestor: Ball<n>) -> Ball<n> {
  Ball { ..ancestor, radius: ancestor.radius * (1.0 + 1e-13) }
}

test "a root that doesn't hold a leaf does with the margin" {
  leaves = [disc(0.0, 0.0, 1.0), disc(1.0, 2.0, 1.0)]
  parent = balls.enclose_balls(leaves, 42, item => item).ball
  root = balls.enclose_balls([parent, disc(135.0, 270.0, 1.0)], 42, item => item).ball
  expect root.radius.is_near(151.934588, 1e-6)
  expect leaves.all(leaf => parent.holds(leaf)) and root.holds(parent)
  expect not root.holds(leaves[0])

  expect leaves.all(leaf => with_margin(root).holds(leaf))
  expect not with_margin(root).holds(disc(-0.001, 0.0, 1.0))
}

// The centres are in line, and each ball is as small as its test allows, so they all touch at the
// hit and only rounding decides. Rounding adds up fastest if the line is a diagonal.
fn expect_ancestors_hold<n>(seed: Int, levels: Int) {
  var rng = random.new(seed)
  exponent = min(any_exponent(edit rng), 1000)
  hit = any_ball<n>(edit rng, exponent).centre
  var way = [1.0; n]
  if rng.chance(0.5) {
    for edit x in way { x = rng.normal() }
  }

  var family: List<Ball<n>> = [Ball { centre: hit, radius: 0.0 }]
  for _ in 0..levels {
    child = family[family.size - 1]
    length = rng.float().ldexp(exponent - rng.below(60))
    var centre = copy child.centre
    for axis in 0..n { centre[axis] += length * way[axis] }

    parent = Ball { centre, radius: least_radius(radius => Ball { centre, radius }.holds(child)) }
    expect parent.contains(hit)
    if parent.radius >= 1e-300 { expect family.all(below => with_margin(parent).holds(below)) }
    family.push(parent)
  }
}

test "at any level, an ancestor holds a ball with the margin, and a hit needs none" (seed: Int) {
  expect_ancestors_hold<1>(seed, 100)
  expect_ancestors_hold<2>(seed, 100)
  expect_ancestors_hold<3>(seed, 100)
  expect_ancestors_hold<500>(seed, 6)
}
