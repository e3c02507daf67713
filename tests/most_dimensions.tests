// README.md's limit on the dimension for code that isn't optimized, as tests aren't.
// test/most_dimensions.sh checks the limit for a program that's built.

import balls { Ball, enclose, enclose_balls }

test "code that isn't optimized runs in 1,400 dimensions" {
  points: List<[F64; 1400]> = [[0.0; 1400], [1.0; 1400]]
  expect enclose(points, 1, point => point).boundary_indexes == [0, 1]

  found = enclose_balls(points, 1, centre => Ball { centre, radius: 1.0 })
  expect found.ball.radius.is_near(F64(350.0).sqrt() + 1.0, 2e-11)
}
