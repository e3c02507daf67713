// Converts between F64s and single precision.

pub fn widened<n>(position: [F32; n]) -> [F64; n] {
  var wide = [0.0; n]
  for axis in 0..n { wide[axis] = F64(position[axis]) }
  wide
}
