// Holds `enclose_balls` to the rules in NOTES.md, with the tolerances that README.md gives.

import balls { Ball, enclose_balls }
import ./accuracy { distance, expect_near, radius_error }
import ./exact_balls { smallest_around }

// Checks every rule that's about one call, and returns the ball.
pub fn checked_holder<n>(items: [Ball<n>], seed: Int) -> Ball<n> {
  found = enclose_balls(items, seed, item => item)
  ball = found.ball
  error = radius_error(:balls, ball)
  expect items.all(item => ball.holds(item) and clearance(item, ball) >= -error)

  indexes = found.boundary_indexes
  expect 1 <= indexes.size <= n + 1
  expect indexes.is_sorted() and Set.of(indexes).size == indexes.size
  expect found.boundary == indexes.map(index => items[index])
  expect found.boundary.all(item => clearance(item, ball) <= error)

  // The boundary alone needs a ball this large, so none around all the items is smaller.
  least = smallest_around(found.boundary)
  expect_near(:balls, ball, least.centre, least.radius)

  again = enclose_balls(found.boundary, seed, item => item).ball
  expect_near(:balls, ball, again.centre, again.radius)

  if items.find_where(holder => items.all(item => holder.holds(item))) is some(first) {
    expect ball == items[first] and indexes == [first]
  }

  expect enclose_balls(items + [ball], seed, item => item).ball == ball
  ball
}

fn clearance<n>(item: Ball<n>, ball: Ball<n>) -> F64 {
  ball.radius - item.radius - distance(item.centre, ball.centre)
}

fn expect_model<n>(items: [Ball<n>], seed: Int) {
  model = smallest_around(items)
  ball = checked_holder(items, seed) catch :radius_overflows {
    // NOTES.md allows for the margin in `holds`.
    expect model.radius >= F64.max_value() * (1.0 - 3e-15)
    return
  }

  expect model.radius.is_finite()
  expect_near(:balls, ball, model.centre, model.radius)
}

// With so few values, balls often repeat, nest, touch, or share a centre, a line or a plane.
type Step = Int where -2 <= it <= 2
type Radius = Int where 0 <= it <= 4
type GridBalls = List<([Step; 3], Radius)> where 1 <= it.size <= 7

test "balls on a small grid get the model's ball" (items: GridBalls, seed: Int) {
  expect_model<3>(
    items.map(((at, radius)) => Ball {
      centre: [F64(at[0]), F64(at[1]), F64(at[2])],
      radius: F64(radius),
    }),
    seed,
  )
}

test "every choice of discs on a 2 by 3 grid keeps the rules" {
  for choice in 1..1 << 12 {
    var items = List<Ball<2>>()
    for i in 0..6 {
      kind = (choice >> (2 * i)) % 4
      if kind > 0 {
        items.push(Ball { centre: [F64(i / 3), F64(i % 3)], radius: F64(kind - 1) })
      }
    }

    _ = checked_holder(items, choice)
  }
}

type FewBalls = List<Ball<2>> where it.size <= 4

test "any floats are either refused as balls or get the model's ball" (items: FewBalls, seed: Int) {
  for index, item in items {
    if not (item.centre[..] + [item.radius]).all(x => x.is_finite()) {
      expect enclose_balls(items, seed, given => given) fails :not_finite(at) and at == index
      return
    }

    if item.radius < 0.0 {
      expect enclose_balls(items, seed, given => given) fails :negative_radius(at) and at == index
      return
    }
  }

  if not items.is_empty() { expect_model(items, seed) }
}

// Most lists of any floats are refused, so this mends their faults.
test "any valid floats get the model's ball" (items: FewBalls, seed: Int) {
  valid = items.filter(item => (item.centre[..] + [item.radius]).all(x => x.is_finite()))
  if not valid.is_empty() {
    expect_model(valid.map(item => Ball { ..item, radius: item.radius.abs() }), seed)
  }
}
