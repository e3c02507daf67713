// Someone who knows the seed can order the points so that each is outside the ball of those before
// it. That mustn't cost accuracy.

import balls
import ./shared/inputs { arranged_against }

const seed = 7

data WrongRadius { input: Text, found: F64, smallest: F64 }

// The search meets the points in the order that they're given here.
fn check<n>(input: Str, wanted: [[F64; n]], smallest: F64) {
  found = balls.enclose(arranged_against(seed, wanted), seed, point => point).ball.radius
  if not found.is_near(smallest, 1e-12 * smallest) { fail WrongRadius { input, found, smallest } }
}

// The last point is only just outside.
fn check_line() {
  count = 262_200
  last = F64(count - 1) * (1.0 + 1.7e-12)
  check<1>("a line", List.filled_by(count, i => [F64(i)]) + [[last]], last / 2.0)
}

// One corner of a triangle creeps away from the opposite side. That side is almost level, so each
// point moves the centre sideways by less than its last digit.
fn check_creeping_corner() {
  (left, right) = ([-0.45, 0.89 - 4.5e-8], [0.45, 0.89 + 4.5e-8])
  inside = [0.98, 0.0]  // This keeps the centre away from the middle of the bounding box.
  corners = List.filled_by(200_000, i => [0.0, -1.0 - F64(i) * 2.5e-10])
  corner = corners[corners.size - 1]

  // The circle through a triangle's corners has a radius of abc / (4 * area).
  sides = distance(left, right) * distance(right, corner) * distance(corner, left)
  area = 0.45 * (0.89 - corner[1])
  check<2>("a creeping corner", [left, right, inside] + corners, sides / (4.0 * area))
}

fn distance(a: [F64; 2], b: [F64; 2]) -> F64 { (a[0] - b[0]).hypot(a[1] - b[1]) }

// The points creep out from the equator between two poles. They move the centre, but they grow the
// radius by less than its last digit.
fn check_creeping_equator() {
  var points = List.filled(2, [0.0; 10]), reach = [1.0 + 1.11e-8; 10]
  (points[0][0], points[1][0]) = (-1.0, 1.0)
  for i in 0..=90_000 {
    axis = 1 + i % 9
    reach[axis] += if i < 90_000 { 5e-15 + F64(i) * 1.4e-17 } else { 1.2e-12 }
    var point = [0.0; 10]
    point[axis] = reach[axis]
    points.push(point)
  }

  check<10>("a creeping equator", points, 1.0)
}

fn main() {
  check_line()
  check_creeping_corner()
  check_creeping_equator()
}
