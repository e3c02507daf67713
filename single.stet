// Converts between F64s and single precision.

const largest = F64(F32.max_value())

pub fn widened<n>(position: [F32; n]) -> [F64; n] {
  var wide = [0.0; n]
  for axis in 0..n { wide[axis] = F64(position[axis]) }
  wide
}

// Rounds each coordinate to the nearest F32, with ties to even. Returns none if one is too large.
pub fn nearest<n>(position: [F64; n]) -> [F32; n]? {
  var rounded: [F32; n] = [0.0; n]
  for axis in 0..n { rounded[axis] = F32(position[axis]) }
  if rounded.all(x => x.is_finite()) { rounded } else { none }
}

// Returns an F32 that's at least the length and barely more, or none if no F32 is that large. A
// length that's already an F32 is unchanged.
pub fn rounded_up(length: F64) -> F32? {
  if length > largest { return none }

  near = F32(length)
  if F64(near) >= length { return near }

  // This outweighs the rounding that follows. `nextafter` would sometimes be one F32 closer, but
  // the prover can't follow it, and rule 1 rests on this.
  padded = length * (1.0 + F64(F32.epsilon())) + 2e-45
  if padded < largest { F32(padded) } else { F32.max_value() }
}
