test "a coordinate goes to the nearest F32, and a tie to the even one" {
  step = F64(F32.epsilon())
  rounded = nearest<4>([1.0 + 0.5 * step, 1.0 + 1.5 * step, -1.0 - 0.501 * step, 1e-300])
  expect rounded is some(near) and to_f64s(near) == [1.0, 1.0 + 2.0 * step, -1.0 - step, 0.0]
}

test "a coordinate is too large only if it rounds to an infinity" {
  (sign, halfway) = (each(1.0, -1.0), largest + F64(1.0).ldexp(103))
  expect nearest<2>([0.0, sign * halfway]) is none
  expect nearest<2>([0.0, sign * halfway.nextafter(0.0)]) is some(near)
    and F64(near[1]) == sign * largest
}

fn expect_rounded_up(low: F32) {
  expect rounded_up(F64(low)) == low

  high = low.nextafter(F32.infinity())
  if not high.is_finite() { return }
  for length in [
    F64(low).nextafter(largest),
    (F64(low) + F64(high)) / 2.0,
    F64(high).nextafter(0.0),
  ] {
    expect rounded_up(length) is some(up) and length < F64(up) <= length * 1.0000003 + 4e-45
  }
}

test "a length is kept if it's an F32, and otherwise goes up, but barely" {
  for exponent in 0..255 {
    for fraction in [0, 1, 2, 1 << 22, (1 << 23) - 3, (1 << 23) - 2, (1 << 23) - 1] {
      expect_rounded_up(F32.from_bits(u32((exponent << 23) + fraction)))
    }
  }
}

test "a length that's at all past the largest F32 has none above it" {
  expect rounded_up(each(largest.nextafter(1e39), 1e39, F64.max_value())) is none
}
