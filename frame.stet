// Moves and scales positions so that they lie around the origin, at a size of about 1. Squares then
// neither overflow nor vanish, and rounding goes by the positions' spread and not by where they
// are.

pub type Frame<n> { low: [F64; n], high: [F64; n], origin: [F64; n], unit: F64 }

spec fn takes_each_axis_from<n>(corner: [F64; n], positions: [[F64; n]]) -> Bool {
  every axis in 0..n {
    any position in positions { identical(position[axis], corner[axis]) }
  }
}

pub spec fn Frame.is_spanned_by<n>(self, positions: [[F64; n]]) -> Bool {
  takes_each_axis_from(@low, positions) and takes_each_axis_from(@high, positions)
}

// The positions have to be finite. A length of `least_reach` also gets a local size of at most 2.
pub fn Frame.around<n>(positions: [[F64; n]], least_reach: F64 = 0.0) -> Frame<n> {
  require not positions.is_empty()

  claim result.is_spanned_by(positions)

  var low = positions[0], high = positions[0]
  for position in positions {
    for axis in 0..n {
      if position[axis] < low[axis] { low[axis] = position[axis] }
      if position[axis] > high[axis] { high[axis] = position[axis] }
    }
  }

  var origin = [0.0; n], reach = least_reach
  for axis in 0..n {
    origin[axis] = low[axis] / 2.0 + high[axis] / 2.0  // Their sum could overflow.
    reach = max(reach, max(high[axis] - origin[axis], origin[axis] - low[axis]))
  }

  // Scaling by a power of two doesn't round.
  (_, exponent) = reach.frexp()
  Frame { low, high, origin, unit: F64(0.5).ldexp(exponent) }
}

// The positions that the frame was made around get coordinates between -2 and 2.
pub fn Frame.to_local<n>(self, position: [F64; n]) -> [F64; n] {
  var local = position
  for axis in 0..n { local[axis] = (position[axis] - @origin[axis]) / @unit }
  local
}

// The result has no sign, even for minus zero.
pub fn Frame.length_to_local<n>(self, length: F64) -> F64 {
  claim not (result < 0.0)

  (length / @unit).abs()
}

// Converts a mean of local positions back. A mean is inside their bounding box, so the clamp only
// undoes rounding, which could otherwise carry a coordinate past the largest F64.
pub fn Frame.mean_from_local<n>(self, mean: [F64; n]) -> [F64; n] {
  claim every axis, x in result {
    if x.is_finite() and @low[axis].is_finite() and @high[axis].is_finite() {
      x == @low[axis] or @low[axis] <= x <= @high[axis]
    }
  }

  var position = mean
  for axis in 0..n {
    position[axis] = (@origin[axis] + mean[axis] * @unit).clamp(@low[axis], @high[axis])
  }

  position
}
