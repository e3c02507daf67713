// How far README.md allows an answer to be from the smallest ball.

import balls { Ball }

// These are shares of the radius. When extra items lie almost on the surface, the last digits of
// the input can move the centre far more than the radius.
const radius_tolerance = 1e-12
const centre_tolerance = 1e-6

// What was enclosed. For balls, the margin in `holds` costs one of the tiniest floats. Another goes
// where the centre's offset from the middle of the frame is rounded to them, and then the centre is
// rounded.
pub table Items | extra_radius_error: F64 {
  points        | 0.0
  balls         | 1e-323
}

pub fn expect_near<n>(items: Items, ball: Ball<n>, centre: [F64], radius: F64) {
  expect (ball.radius - radius).abs() <= radius_error(items, ball)
  expect distance(ball.centre, centre) <= centre_tolerance * ball.radius + grain(ball)
}

pub fn radius_error<n>(items: Items, ball: Ball<n>) -> F64 {
  radius_tolerance * ball.radius + grain(ball) + items.extra_radius_error
}

// The centre has to be rounded to F64s, which matters if the ball is small for where it is. This is
// the gap between them there, for each axis.
fn grain<n>(ball: Ball<n>) -> F64 { ball.centre.sum(x => max(x.abs() * F64.epsilon(), 5e-324)) }

pub fn distance(a: [F64], b: [F64]) -> F64 {
  var length = 0.0
  for i, x in a { length = length.hypot(x - b[i]) }
  length
}
