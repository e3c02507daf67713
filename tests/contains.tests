// The claims on `enclose` measure distance as `contains` does, so a slip there would leave them all
// true. This holds it to the exact model.

import balls { Ball }
import random
import ./exact

fn expect_true_surface<n>(seed: Int) {
  var rng = random.new(seed)
  for _ in 0..20 {
    // The axes differ in size too, so that some of the squares vanish while others don't.
    exponent = rng.between(-1074, 1015)
    var centre = [0.0; n], position = [0.0; n]
    for axis in 0..n {
      drop = if rng.chance(0.7) { 0 } else { rng.below(60) }
      centre[axis] = rng.normal().ldexp(exponent - drop)
      position[axis] = rng.normal().ldexp(exponent - drop)
    }

    distance = 2.0 * exact.smallest_ball([centre, position]).radius
    margin = 2e-15 * distance + 1e-323
    expect Ball { centre, radius: distance + margin }.contains(position)
    expect not Ball { centre, radius: distance - margin }.contains(position)
  }
}

test "a ball of any size ends where it should, up to rounding" (seed: Int) {
  expect_true_surface<1>(seed)
  expect_true_surface<3>(seed)
  expect_true_surface<10>(seed)
}
