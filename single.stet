// Converts between F64s and single precision.

import ./safe_size
import ./vector

const largest = F64(F32.max_value())

pub spec fn is_exact(x: F64) -> Bool { F64(F32(x)) == x }

pub spec fn are_exact<n>(position: [F64; n]) -> Bool {
  every x in position { identical(F64(F32(x)), x) }
}

pub spec fn is_barely_above(up: F32, length: F64) -> Bool {
  length <= F64(up) <= length * 1.0000003 + 4e-45
}

// Equal floats needn't be identical, since 0 equals minus zero. So the prover doesn't carry a fact
// from one to the other unless it's asked to.
pub proof fn equals_are_exact(x: F64, y: F64) {
  claim if x == y and is_exact(x) { is_exact(y) }
}

pub fn to_f64s<n>(position: [F32; n]) -> [F64; n] {
  claim every axis in 0..n { identical(result[axis], F64(position[axis])) }

  var wide = [0.0; n]
  for axis in 0..n { wide[axis] = F64(position[axis]) }
  wide
}

// Rounds each coordinate to the nearest F32, with ties to even. Returns none if one is too large.
pub fn nearest<n>(position: [F64; n]) -> [F32; n]? {
  claim (result is none) == any x in position { not F32(x).is_finite() }
  claim if result is some(near) {
    every axis in 0..n {
      near[axis].is_finite() and identical(near[axis], F32(position[axis]))
    }
  }

  claim if result is some(near) and are_exact(position) { identical(to_f64s(near), position) }

  claim if vector.is_within(position, safe_size.for_f32) {
    result is some(near) and vector.is_within(to_f64s(near), safe_size.for_balls)
  }

  var rounded: [F32; n] = [0.0; n]
  for axis in 0..n { rounded[axis] = F32(position[axis]) }
  if rounded.all(x => x.is_finite()) { rounded } else { none }
}

// Returns an F32 that's at least the length and barely more, or none if no F32 is that large. A
// length that's already an F32 is unchanged.
pub fn rounded_up(length: F64) -> F32? {
  proved require length >= 0.0

  claim (result is none) == (length > F64(F32.max_value()))
  claim if result is some(up) { up.is_finite() and is_barely_above(up, length) }

  claim if result is some(up) and is_exact(length) { F64(up) == length }

  if length > largest { return none }

  near = F32(length)
  if F64(near) >= length { return near }

  // This outweighs the rounding that follows. `nextafter` would sometimes be one F32 closer, but
  // the prover can't follow it, and the proof that every item stays inside rests on this.
  padded = length * (1.0 + F64(F32.epsilon())) + 2e-45
  if padded < largest { F32(padded) } else { F32.max_value() }
}
