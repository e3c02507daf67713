// Checks `Ball.contains` on examples, and against the exact model.

import balls { Ball }
import random
import ./exact_points

test "a ball contains its inside and its surface, and nothing beyond" {
  disc = Ball<2> { centre: [1.0, 1.0], radius: 5.0 }
  expect disc.contains([1.0, 1.0]) and disc.contains([4.0, 5.0]) and disc.contains([-4.0, 1.0])
  expect not disc.contains([4.0, 5.000000000000002]) and not disc.contains([5.0, 5.0])
}

test "containment holds up where squares overflow or underflow" {
  unit = each(1e-320, 1e-200, 1e-160, 1e160, 1e307)
  disc = Ball<2> { centre: [0.0, 0.0], radius: 5.0 * unit }
  expect disc.contains([3.0 * unit, 3.9 * unit]) and not disc.contains([3.0 * unit, 4.1 * unit])
}

test "no ball contains a position that isn't finite" {
  bad = each(F64.nan(), F64.infinity(), -F64.infinity())
  expect not Ball<2> { centre: [0.0, 0.0], radius: F64.max_value() }.contains([0.0, bad])
}

test "a ball contains its centre if its radius is minus zero, but not if it's negative or NaN" {
  (radius, is_inside) = each((-0.0, true), (-1.0, false), (F64.nan(), false))
  expect Ball<2> { centre: [0.0, 0.0], radius }.contains([0.0, 0.0]) == is_inside
}

// The claims on `enclose` measure distance as `contains` does, so a slip there would leave them all
// true.
fn expect_true_surface<n>(seed: Int) {
  var rng = random.new(seed)
  for _ in 0..20 {
    // The axes differ in size too, so that some of the squares vanish while others don't.
    exponent = rng.between(-1074, 1015)
    var centre = [0.0; n], position = [0.0; n]
    for axis in 0..n {
      drop = if rng.chance(0.7) { 0 } else { rng.below(60) }
      centre[axis] = rng.normal().ldexp(exponent - drop)
      position[axis] = rng.normal().ldexp(exponent - drop)
    }

    distance = 2.0 * exact_points.smallest_ball([centre, position]).radius
    margin = 2e-15 * distance + 1e-323
    expect Ball { centre, radius: distance + margin }.contains(position)
    expect not Ball { centre, radius: distance - margin }.contains(position)
  }
}

test "a ball of any size ends where it should, up to rounding" (seed: Int) {
  expect_true_surface<1>(seed)
  expect_true_surface<3>(seed)
  expect_true_surface<10>(seed)
}
