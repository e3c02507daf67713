// What the two exact models share. None of it may come from the package that they check.

import big { Integer }

pub data ExactBall { centre: List<F64>, radius: F64 }

pub type Vector = List<Integer>

// Bareiss's elimination, for a matrix of dot products that's followed by right-hand sides. It
// returns the determinant, unless that's 0, and leaves x[i] * determinant in their place in row i.
pub fn solve(edit rows: List<Vector>) -> Integer? {
  var determinant = Integer.from_int(1)
  for k in 0..rows.size {
    pivot_row = rows[k]
    pivot = pivot_row[k]
    if pivot.is_zero() { return none }
    for i in 0..rows.size {
      if i == k { continue }
      rows[i] = minus(times(rows[i], pivot), times(pivot_row, rows[i][k]))
        .map(x => x.div_rem_floor(determinant)?.quotient else panic("no pivot is 0"))
    }

    determinant = pivot
  }

  determinant
}

pub fn whole(x: F64, places: Int) -> Integer {
  (fraction, exponent) = x.frexp()
  Integer.from_int(Int(fraction.ldexp(53))).shl(exponent - 53 + places)
}

pub fn ratio(a: Integer, b: Integer) -> F64 { a.divide_to_float(b) else F64.infinity() }
pub fn minus(a: Vector, b: Vector) -> Vector { List.filled_by(a.size, i => a[i].sub(b[i])) }
pub fn times(a: Vector, factor: Integer) -> Vector { a.map(x => x.mul(factor)) }

pub fn dot(a: Vector, b: Vector) -> Integer {
  var sum = Integer.from_int(0)
  for i, x in a { sum = sum.add(x.mul(b[i])) }
  sum
}
