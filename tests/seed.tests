// The seed has to decide the order of the search, and the same call has to give the same bits. Of
// several coincident points, the boundary is the one that the shuffle put first, so these tests can
// see the order from outside.

import balls { Ball, enclose, enclose_balls, enclose_balls_f32, enclose_f32 }
import random
import ../test/shared/inputs { arranged_against }

fn first_in_order(count: Size, seed: i128) -> Size {
  enclose(List.filled(count, 0), seed, _ => [0.0]).boundary_indexes[0]
}

test "every point is as likely to be looked at first" {
  var wins = [0; 10]
  for seed in 0..10_000 { wins[first_in_order(10, seed)] += 1 }

  // Each count's standard deviation is 30.
  expect wins.all(count => 850 <= count <= 1150)
}

test "each of the seed's low 64 bits changes the order" {
  bit = i128(1) << each(0..64)
  expect [i128(0), 42, -1].any(
    seed => first_in_order(1000, seed) != first_in_order(1000, seed ^ bit)
  )
}

test "a seed's higher bits don't change the order" {
  wrap = i128(1) << 64
  (seed, twin) = each((i128(42), 42 + wrap), (i128(42), 42 - wrap), (i128(-1), wrap - 1))
  expect first_in_order(1000, seed) == first_in_order(1000, twin)
}

test "a seed repeats its order" (seed: i128) {
  expect first_in_order(1000, seed) == first_in_order(1000, seed)
}

// All but the last are copies of one ball, and the first of those in the order is on the boundary.
test "every ball is as likely to be looked at first" {
  items =
    List.filled(10, Ball { centre: [0.0], radius: 1.0 }) + [Ball { centre: [9.0], radius: 2.0 }]
  var wins = [0; 10]
  for seed in 0..10_000 {
    wins[enclose_balls(items, seed, item => item).boundary_indexes[0]] += 1
  }

  expect wins.all(count => 850 <= count <= 1150)
}

fn bits<n>(ball: Ball<n>) -> List<u64> { ball.centre.map(x => x.bits()) + [ball.radius.bits()] }

// The middle of this box's y is exactly halfway between two F32s.
fn box_corners() -> List<[F64; 3]> {
  ends: [[F32; 3]; 2] = [[7.1, 5.9, 0.3], [8.7, 4.7, -3.9]]
  List.filled_by(8, i => [F64(ends[i % 2][0]), F64(ends[i / 2 % 2][1]), F64(ends[i / 4][2])])
}

test "a box's stored sphere is the same each time" {
  first = enclose_f32(box_corners(), 1, corner => corner)
  again = enclose_f32(box_corners(), 1, corner => corner)
  expect bits(first.ball.to_ball()) == bits(again.ball.to_ball())
  expect first.boundary_indexes == again.boundary_indexes
}

test "another seed or order may only round a box's middle the other way" (seed: Int, order: Int) {
  var corners = box_corners(), rng = random.new(order)
  rng.shuffle(edit corners)

  sphere = enclose_f32(corners, seed, corner => corner).ball
  expect sphere.centre[1] == 5.3 or sphere.centre[1] == 5.2999997
  expect corners.all(corner => sphere.to_ball().contains(corner))
}

// Of a few hundred copies of each corner, the boundary shows which the search met first. The line
// before them is built against the seed, so that the second shuffle decides that.
test "the same items, order and seed give the same answer, even in a hostile order" (seed: Int) {
  corners = box_corners()
  wanted = List.filled_by(500, i => [7.5 + F64(i) / 1000.0, 5.0, -1.0])
    + List.filled_by(1600, i => corners[i % 8])

  points = arranged_against(seed, wanted)
  expect answers(points, seed) == answers(points, seed)
}

// Returns the bits and the boundary of each call's answer.
fn answers(points: [[F64; 3]], seed: Int) -> List<(List<u64>, List<Size>)> {
  items = points.map(centre => Ball { centre, radius: 0.1 })
  (a, b) = (enclose(points, seed, point => point), enclose_balls(items, seed, item => item))
  (c, d) = (enclose_f32(points, seed, point => point), enclose_balls_f32(items, seed, item => item))
  [
    (bits(a.ball), a.boundary_indexes),
    (bits(b.ball), b.boundary_indexes),
    (bits(c.ball.to_ball()), c.boundary_indexes),
    (bits(d.ball.to_ball()), d.boundary_indexes),
  ]
}
