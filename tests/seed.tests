// The seed has to decide the order of the search, or an unguessable one would defend against
// nothing. Of several coincident points, the boundary is the one that the shuffle put first, so
// these tests can see the order from outside.

import balls { Ball, enclose, enclose_balls }

fn first_in_order(count: Size, seed: i128) -> Size {
  enclose(List.filled(count, 0), seed, _ => [0.0]).boundary_indexes[0]
}

test "every point is as likely to be looked at first" {
  var wins = [0; 10]
  for seed in 0..10_000 { wins[first_in_order(10, seed)] += 1 }

  // Each count's standard deviation is 30.
  expect wins.all(count => 850 <= count <= 1150)
}

test "each of the seed's low 64 bits changes the order" {
  bit = i128(1) << each(0..64)
  expect [i128(0), 42, -1].any(
    seed => first_in_order(1000, seed) != first_in_order(1000, seed ^ bit)
  )
}

test "a seed repeats its order" (seed: i128) {
  expect first_in_order(1000, seed) == first_in_order(1000, seed)
}

// All but the last are copies of one ball, and the first of those in the order is on the boundary.
test "every ball is as likely to be looked at first" {
  items =
    List.filled(10, Ball { centre: [0.0], radius: 1.0 }) + [Ball { centre: [9.0], radius: 2.0 }]
  var wins = [0; 10]
  for seed in 0..10_000 {
    wins[enclose_balls(items, seed, item => item).boundary_indexes[0]] += 1
  }

  expect wins.all(count => 850 <= count <= 1150)
}
