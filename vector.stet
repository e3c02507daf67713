// Arithmetic on positions and directions in n dimensions.

// Below this, a sum of squares may have lost digits to underflow.
const least_exact_square = 1e-280

pub fn dot<n>(a: [F64; n], b: [F64; n]) -> F64 {
  var sum = 0.0
  for axis in 0..n { sum += a[axis] * b[axis] }
  sum
}

// Returns a + factor * b.
pub fn add_scaled<n>(a: [F64; n], factor: F64, b: [F64; n]) -> [F64; n] {
  var sum = a
  for axis in 0..n { sum[axis] += factor * b[axis] }
  sum
}

pub fn subtract<n>(a: [F64; n], b: [F64; n]) -> [F64; n] { add_scaled(a, -1.0, b) }

pub fn squared_distance<n>(a: [F64; n], b: [F64; n]) -> F64 {
  claim not (result < 0.0)
  claim if identical(a, b) { not (result > 0.0) }

  var sum = 0.0
  for axis in 0..n {
    invariant not (sum < 0.0)
    invariant if identical(a, b) { not (sum > 0.0) }

    gap = a[axis] - b[axis]
    sum += gap * gap
  }

  sum
}

// This is accurate even where the distance's square would overflow or underflow.
pub fn distance<n>(a: [F64; n], b: [F64; n]) -> F64 {
  squared = squared_distance(a, b)
  if squared >= least_exact_square and squared.is_finite() { return squared.sqrt() }

  var length = 0.0
  for axis in 0..n { length = length.hypot(a[axis] - b[axis]) }
  length
}
