// Examples of `enclose`, with answers that were worked out by hand.

import balls { Ball, Enclosure, Refusal, enclose }
import ./accuracy { distance, expect_near }

fn around<n>(positions: [[F64; n]], seed: Int = 1) -> Enclosure<[F64; n], n> {
  enclose(positions, seed, position => position)
}

data Town { name: Text, east: F64, north: F64 }

test "the caller's own points come back as the boundary" (seed: Int) {
  towns = [
    Town { name: "Ash", east: 1.0, north: 1.0 },
    Town { name: "Birch", east: -4.0, north: -3.0 },
    Town { name: "Cedar", east: 0.0, north: 5.0 },
    Town { name: "Dale", east: 0.0, north: -4.0 },
    Town { name: "Elm", east: 4.0, north: -3.0 },
  ]

  found = enclose(towns, seed, town => [town.east, town.north])
  expect distance(found.ball.centre, [0.0, 0.0]) <= 1e-14
  expect found.ball.radius.is_near(5.0, 1e-14)
  expect found.boundary.map(town => town.name) == ["Birch", "Cedar", "Elm"]
  expect found.boundary_indexes == [1, 2, 4]
}

test "points that are padded with zeros get the same ball, and exact zeros" (seed: Int) {
  towns: List<[F64; 2]> = [[12.0, 9.0], [2.0, 4.0], [10.0, 20.0], [18.0, 4.0]]
  found = enclose(towns, seed, town => [town[0], town[1], 0.0, 0.0])
  expect_near(:points, found.ball, [10.0, 10.0, 0.0, 0.0], 10.0)
  expect found.ball.centre[2..] == [0.0, 0.0] and found.boundary_indexes == [1, 2, 3]
}

test "each point's coordinates are read once" {
  var read_points = List<Int>()
  _ = enclose([3, 1, 2], 1, point => {
    read_points.push(point)
    [F64(point)]
  })

  expect read_points == [3, 1, 2]
}

test "coincident points get a radius of 0" {
  position = [0.1, -1e300, 5e-324]
  found = around(List.filled(each(1, 2, 50), position))
  expect found.ball == Ball { centre: position, radius: 0.0 } and found.boundary == [position]
}

test "collinear points are fixed by the two ends" (seed: Int) {
  found = around(List.filled_by(21, i => [F64(i), 2.0 * F64(i), -2.0 * F64(i)]), seed)
  expect found.ball.radius.is_near(30.0, 1e-13) and found.boundary_indexes == [0, 20]
}

test "a square in space is fixed by one of its diagonals" (seed: Int) {
  found = around<3>([[0.0, 0.0, 0.0], [5.0, 0.0, 0.0], [5.0, 3.0, 4.0], [0.0, 3.0, 4.0]], seed)
  expect found.ball.radius.is_near(F64(12.5).sqrt(), 1e-14)
  expect found.boundary_indexes == [0, 2] or found.boundary_indexes == [1, 3]
}

test "a corner that ties only up to rounding is left out of the boundary" (seed: Int) {
  for turn in 0..20 {
    (x, y) = (F64(turn).cos(), F64(turn).sin())
    right_triangle: List<[F64; 2]> = [[3.0 * x, 3.0 * y], [0.0, 0.0], [-4.0 * y, 4.0 * x]]
    expect around(right_triangle, seed).boundary_indexes == [0, 2]
  }
}

test "a regular simplex needs all its corners" (seed: Int) {
  var corners = [[0.0; 12]; 12]
  for i in 0..12 { corners[i][i] = 1.0 }
  found = around(corners, seed)
  expect found.ball.radius.is_near(F64(11.0 / 12.0).sqrt(), 1e-14) and found.boundary.size == 12
}

test "empty input is refused" { expect around<2>([]) fails :no_points }

test "the first point that isn't finite is named" {
  bad = each(F64.nan(), F64.infinity(), -F64.infinity())
  expect around<2>([[0.0, 0.0], [1.0, bad], [bad, 1.0]]) fails :not_finite(1)
  expect around<2>([[bad, 0.0]]) fails :not_finite(0)
}

test "a radius is refused only if no F64 holds it" {
  most = F64.max_value()
  expect around<2>([[-most, most], [most, most]]).ball == Ball { centre: [0.0, most], radius: most }
  expect around<2>([[-most, -most], [most, most]]) fails :radius_overflows
}

test "a refusal says what's wrong" {
  expect "{Refusal.no_points}" == "there are no points to enclose"
  expect "{Refusal.not_finite(7)}" == "point 7 has a coordinate that isn't finite"
  expect "{Refusal.radius_overflows}" == "the ball's radius is too large for an F64"
}

test "a point may borrow its data" {
  words: List<Str> = "a line of borrowed words".words().list()
  expect enclose(words, 1, word => [F64(word.size)]).boundary == ["a", "borrowed"]
}
