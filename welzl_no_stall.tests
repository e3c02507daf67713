// Checks that an order that's built against the seed doesn't stall a search, by counting how often
// it looks at each item. test/known_seed.stet times a million.

import random
import ./balls { Ball }
import ./stage { most_admissions_in_order, most_passes_in_order }
import ./test/shared/inputs { arranged_against, shell }
import ./tests/shapes { line }
import ./tests/slow_for_farthest { slow_for_farthest }
import ./vector { add_scaled, subtract }
import ./welzl { expected_looks_at_balls, expected_looks_at_points }
import ./welzl { is_reshuffled, looks_at_balls, looks_at_points }

test "an order that uses up one seed's budget is quick for the others" {
  hostile = arranged_against(777, line(1000))
  expect most_passes_in_order(1) <= looks_at_points(hostile, 777) <= 25.0
  expect expected_looks_at_points(hostile) <= 3.5
}

// The copies at the front are inside from the start, so every step has to look past them.
test "the looks at each site don't grow even in an order that's built against the seed" {
  count = each(5000, 50_000)
  wanted = List.filled(count, [0.0]) + line(count)
  expect looks_at_points(arranged_against(777, wanted), 777) <= 25.0
}

test "an order of balls that uses up one seed's budget is quick for the others" {
  count = each(5000, 20_000)
  wanted = (List.filled(count, [0.0]) + line(count)).map(centre => Ball { centre, radius: 0.5 })
  hostile = arranged_against(777, wanted)
  expect most_passes_in_order(1) <= looks_at_balls(hostile, 777) <= 25.0
  expect expected_looks_at_balls(hostile) <= 3.5
}

// The search meets the positions in the order that they're given here, as points and as balls.
fn expect_no_stall<n>(wanted: [[F64; n]], seed: Int, most_looks: F64) {
  hostile = arranged_against(seed, wanted)
  expect looks_at_points(hostile, seed) <= most_looks

  items = hostile.map(centre => Ball { centre, radius: 0.5 })
  expect looks_at_balls(items, seed) <= most_looks
}

// Each position is farther from the origin than the last, in a narrow beam or a wide one. Somewhere
// among them is a crowd that's inside, which each later step has to look past.
fn runaways<n>(edit rng: random.Rng) -> List<[F64; n]> {
  count = Size(rng.between(1, 4000))
  spread = F64(10.0).pow(1.0 - 4.0 * rng.float())
  positions = List.filled_by(count, i => {
    var position = [0.0; n]
    for edit x in position { x = spread * rng.normal() }
    position[0] += 1.0
    length = position.sum(x => x * x).sqrt()
    for edit x in position { x *= F64(i) / F64(count) / length }
    position
  })

  at = rng.between(1, count)
  positions[..at] + List.filled(Size(rng.below(4000)), positions[0]) + positions[at..]
}

// A usual call in 3D, with its shuffle and its copies, takes as long as about 10 looks at each
// site.
const most_looks_in_space = 45.0

test "no order stalls a search, even if it's built against the seed" (seed: Int) {
  var rng = random.new(seed)
  expect_no_stall(runaways<1>(edit rng), seed, 25.0)
  expect_no_stall(runaways<2>(edit rng), seed, 35.0)
  expect_no_stall(runaways<3>(edit rng), seed, most_looks_in_space)
  expect_no_stall(runaways<10>(edit rng), seed, 100.0)
}

// The search meets a short line first, which costs few looks but uses up its admissions.
test "no order stalls a search by making it admit the farthest site each time" {
  (start, next) = (slow_for_farthest[0], slow_for_farthest[1])
  lead_in = List.filled_by(most_admissions_in_order + 1, i => {
    share = 1e-6 * F64(most_admissions_in_order - i)
    add_scaled(start, share, subtract(next, start))
  })

  wanted = lead_in + List.filled(200_000, start) + slow_for_farthest
  expect_no_stall(wanted, each(42, 777), most_looks_in_space)
}

test "a usual order isn't shuffled again, even if the search runs out of admissions" {
  for seed in 0..100 {
    expect not is_reshuffled(shell<3>(100, 1e-9), seed)
    expect not is_reshuffled(shell<10>(1000, 1e-9), seed)
  }

  expect not is_reshuffled(shell<30>(3000, 1e-9), 1)
}
