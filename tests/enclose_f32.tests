// Examples in single precision, with answers that were worked out by hand.

import balls { Ball, BallF32 }

fn disc(x: F64, y: F64, radius: F64) -> Ball<2> { Ball { centre: [x, y], radius } }
fn disc_f32(x: F32, y: F32, radius: F32) -> BallF32<2> { BallF32 { centre: [x, y], radius } }

test "a ball that's made from floats can be given to both tests" {
  ball = disc_f32(3.0, 4.0, 5.0).to_ball()
  expect ball.contains([6.0, 8.0]) and not ball.contains([6.0, 8.001])
  expect ball.holds(disc(3.0, 5.0, 1.0))
}

test "a ball turns back with exactly its numbers, and not their shortest decimals" {
  expect disc_f32(0.1, F32.max_value(), 1e-45).to_ball()
    == disc(0.100000001490116119384765625, 3.4028234663852886e38, F64(1.0).ldexp(-149))
}

test "a damaged ball turns back unmended, so that it's still refused as an item" {
  ball = disc_f32(F32.nan(), -0.0, -1.0).to_ball()
  expect ball.centre[0].is_nan()
    and ball.centre[1].bits() == F64(-0.0).bits()
    and ball.radius == -1.0
  expect balls.enclose_balls([ball], 1, item => item) fails :not_finite(0)
}
