test "a ball contains its inside and its surface, and nothing beyond" {
  disc = Ball<2> { centre: [1.0, 1.0], radius: 5.0 }
  expect disc.contains([1.0, 1.0]) and disc.contains([4.0, 5.0]) and disc.contains([-4.0, 1.0])
  expect not disc.contains([4.0, 5.000000000000002]) and not disc.contains([5.0, 5.0])
}

test "containment holds up where squares overflow or underflow" {
  unit = each(1e-320, 1e-200, 1e-160, 1e160, 1e307)
  disc = Ball<2> { centre: [0.0, 0.0], radius: 5.0 * unit }
  expect disc.contains([3.0 * unit, 3.9 * unit]) and not disc.contains([3.0 * unit, 4.1 * unit])
}

test "no ball contains a position that isn't finite" {
  bad = each(F64.nan(), F64.infinity(), -F64.infinity())
  expect not Ball<2> { centre: [0.0, 0.0], radius: F64.max_value() }.contains([0.0, bad])
}
