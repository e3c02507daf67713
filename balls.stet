// Finds the smallest circle, sphere or higher-dimensional ball around a set of points.

pub module

import ./vector

// A ball in n dimensions, so a Ball<2> is a disc.
pub data Ball<n> { centre: [F64; n], radius: F64 }

// Whether a position is inside the ball or on its surface. There's no tolerance, and a position
// with a NaN is in no ball.
pub fn Ball.contains<n>(self, position: [F64; n]) -> Bool {
  vector.distance(@centre, position) <= @radius
}
