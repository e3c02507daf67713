// Arithmetic on positions and directions in n dimensions.

import ./safe_size { for_balls, for_points }

// Below this, a sum of squares may have lost digits to underflow.
const least_exact_square = 1e-280

const tiniest = 5e-324

pub fn dot<n>(a: [F64; n], b: [F64; n]) -> F64 {
  claim if identical(a, b) { not (result < 0.0) and not identical(result, -0.0) }

  var sum = 0.0
  for axis in 0..n { sum += a[axis] * b[axis] }

  sum
}

// Returns a + factor * b.
pub fn add_scaled<n>(a: [F64; n], factor: F64, b: [F64; n]) -> [F64; n] {
  var sum = a
  for axis in 0..n { sum[axis] += factor * b[axis] }
  sum
}

pub fn subtract<n>(a: [F64; n], b: [F64; n]) -> [F64; n] { add_scaled(a, -1.0, b) }

pub fn squared_distance<n>(a: [F64; n], b: [F64; n]) -> F64 {
  claim not (result < 0.0)
  claim if identical(a, b) { not (result > 0.0) }
  claim if a == b and is_within(a, F64.max_value()) { result == 0.0 }
  claim if is_within(a, for_balls) and is_within(b, for_balls) { result <= 5e50 * F64(n) }

  var sum = 0.0
  for axis in 0..n {
    invariant not (sum < 0.0)
    invariant if identical(a, b) { not (sum > 0.0) }
    invariant if a == b and is_within(a, F64.max_value()) { sum == 0.0 }
    invariant if is_within(a, for_balls) and is_within(b, for_balls) { sum <= 5e50 * F64(axis) }

    gap = a[axis] - b[axis]
    sum += gap * gap
  }

  sum
}

// This is accurate even where the distance's square would overflow or underflow.
pub fn distance<n>(a: [F64; n], b: [F64; n]) -> F64 {
  claim not (result < 0.0)
  claim if is_within(a, for_points) and is_within(b, for_points) { result.is_finite() }
  claim if is_within(a, for_balls) and is_within(b, for_balls) { result <= 1e35 }
  claim if a == b and is_within(a, F64.max_value()) { result == 0.0 }

  squared = squared_distance(a, b)
  if squared >= least_exact_square and squared.is_finite() { return squared.sqrt() }

  // Measured in units of the widest gap, the squares are at most 1.
  var widest = 0.0
  for axis in 0..n {
    invariant not (widest < 0.0)
    invariant if a == b and is_within(a, F64.max_value()) { widest == 0.0 }
    invariant if is_within(a, for_points) and is_within(b, for_points) { 0.0 <= widest <= 3e50 }
    invariant if is_within(a, for_balls) and is_within(b, for_balls) { widest <= 3e25 }
    invariant every done in 0..axis { not ((a[done] - b[done]).abs() > widest) }

    widest = max(widest, (a[axis] - b[axis]).abs())
  }

  if widest == 0.0 or not widest.is_finite() { return widest }

  var sum = 0.0
  for axis in 0..n {
    invariant not (sum < 0.0)
    invariant if is_within(a, for_points) and is_within(b, for_points) {
      0.0 <= sum <= 2.0 * F64(axis)
    }

    share = (a[axis] - b[axis]) / widest
    prove if is_within(a, for_points) and is_within(b, for_points) { share.abs() <= 1.0 }
    sum += share * share
  }

  widest * sum.sqrt()
}

// Returns a radius around `from` that takes in every position within `radius` of `centre`, when
// both are measured by `distance`. It's the least such radius, up to rounding.
pub fn reach<n>(from: [F64; n], centre: [F64; n], radius: F64) -> F64 {
  claim if is_within(from, for_balls)
      and is_within(centre, for_balls)
      and 0.0 <= radius <= for_balls {
    result.is_finite() and result <= 1e38
  }

  if from == centre { return radius }
  if radius == 0.0 { return distance(from, centre) }

  // Rounding can break the triangle inequality. It can shrink the two short sides, and stretch the
  // long one, by (n + 8) / 4 epsilons each. The 4 more are for this sum. Among the tiniest floats,
  // it's half of one for each side, which can only add up to one whole.
  margin = F64(n + 16) / 2.0 * F64.epsilon()
  (distance(from, centre) + radius) * (1.0 + margin) + tiniest
}

pub fn is_finite<n>(position: [F64; n]) -> Bool { position.all(x => x.is_finite()) }

pub spec fn is_within<n>(position: [F64; n], limit: F64) -> Bool {
  every x in position { x.abs() <= limit }
}
