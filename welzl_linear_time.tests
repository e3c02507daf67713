// Checks that the expected time is linear, by counting how often a search looks at each item.

import ./test/shared/inputs { shell }
import ./tests/shapes { balls_reaching, line, spiral }
import ./welzl { expected_looks_at_balls, expected_looks_at_points }

// The limits are about a fifth above what's measured. Without the shuffle, the line takes about 14
// looks, since it spends the seed's budget first. Without move-to-front, the larger shells in 10
// dimensions take 23.
test "the looks at each site don't grow with the number of sites" {
  count = each(100, 1000, 10_000)
  expect expected_looks_at_points(line(count)) <= 3.5
  expect expected_looks_at_points(spiral(count)) <= 5.5
  expect expected_looks_at_points(shell<3>(count, 0.1)) <= 8.0
  expect expected_looks_at_points(shell<10>(count, 0.1)) <= 19.0
}

test "sites that tie don't keep replacing each other" {
  count = each(1000, 10_000)
  expect expected_looks_at_points(List.filled(count, [0.1, 0.2])) == 1.0
  expect expected_looks_at_points(shell<3>(count, 0.0)) <= 1.25
}

// The limits are about a fifth above what's measured.
test "the looks at each ball don't grow with the number of balls" {
  (count, most) = (each(100, 1000, 10_000), each(0.1, 1.0))
  expect expected_looks_at_balls(balls_reaching(line(count), most)) <= 3.2
  expect expected_looks_at_balls(balls_reaching(spiral(count), most)) <= 5.2
  expect expected_looks_at_balls(balls_reaching(shell<3>(count, 0.1), most)) <= 8.0
  expect expected_looks_at_balls(balls_reaching(shell<10>(count, 0.1), most)) <= 19.0
}

test "balls that tie don't keep replacing each other" {
  expect expected_looks_at_balls(balls_reaching(shell<3>(each(1000, 10_000), 0.0), each(0.1, 1.0)))
    <= 1.25
}
