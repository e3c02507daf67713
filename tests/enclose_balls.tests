// Examples of `enclose_balls`, with answers that were worked out by hand.

import balls { Ball, BallRefusal, Enclosure, Refusal, enclose_balls }
import ./shapes { disc }

fn around<n>(items: [Ball<n>], seed: Int = 1) -> Enclosure<Ball<n>, n> {
  enclose_balls(items, seed, item => item)
}

fn expect_ball<n>(items: [Ball<n>], seed: Int, wanted: Ball<n>, boundary: [Size]) {
  found = around(items, seed)
  expect found.ball.radius.is_near(wanted.radius, 1e-14 * wanted.radius)
  for axis, x in found.ball.centre { expect x.is_near(wanted.centre[axis], 1e-14 * wanted.radius) }
  expect found.boundary_indexes == boundary and items.all(item => found.ball.holds(item))
}

fn three_discs() -> List<Ball<2>> {
  [disc(19.0, 0.0, 1.0), disc(-9.0, 12.0, 5.0), disc(-6.0, -8.0, 10.0)]
}

test "two discs or three can fix the ball, and so can points" (seed: Int) {
  expect_ball(
    [disc(0.0, 0.0, 1.0), disc(5.0, 1.0, 2.0), disc(10.0, 0.0, 3.0)],
    seed,
    disc(6.0, 0.0, 7.0),
    [0, 2],
  )
  expect_ball(
    [disc(-4.0, 0.0, 0.0), disc(4.0, 0.0, 0.0), disc(0.0, 4.0, 4.0)],
    seed,
    disc(0.0, 3.0, 5.0),
    [0, 1, 2],
  )
  expect_ball(three_discs(), seed, disc(0.0, 0.0, 20.0), [0, 1, 2])
}

test "four spheres fix the ball, at any size" (seed: Int) {
  for unit in [1.0, 1e200, 1e-200] {
    spheres = [
      Ball<3> { centre: [6.0 * unit, 6.0 * unit, 3.0 * unit], radius: 3.0 * unit },
      Ball<3> { centre: [-4.0 * unit, 2.0 * unit, 4.0 * unit], radius: 6.0 * unit },
      Ball<3> { centre: [0.0, -11.0 * unit, 0.0], radius: unit },
      Ball<3> { centre: [0.0, 0.0, -10.0 * unit], radius: 2.0 * unit },
    ]

    expect_ball<3>(spheres, seed, Ball { centre: [0.0; 3], radius: 12.0 * unit }, [0, 1, 2, 3])
  }
}

test "refitting a parent with its children gives exactly the parent" (seed: Int, other: Int) {
  parent = around(three_discs(), seed).ball
  again = around(three_discs() + [parent], other)
  expect again.ball == parent and again.boundary_indexes == [3]
}

test "the first item that holds all the others is exactly the answer" (seed: Int) {
  found = around(
    [disc(1.0, 1.0, 1.0), disc(0.1, 0.2, 5.0), disc(0.1, 0.2, 5.0), disc(0.1, 0.2, 2.0)],
    seed,
  )
  expect found.ball == disc(0.1, 0.2, 5.0) and found.boundary_indexes == [1]
}

test "an item that another touches from inside doesn't hold it, so it's widened" (seed: Int) {
  (outer, inner) = (disc(0.0, 0.0, 5.0), disc(3.0, 0.0, 2.0))
  expect outer.contains([5.0, 0.0]) and not outer.holds(inner)

  found = around([outer, inner], seed)
  expect found.ball.centre == [0.0, 0.0] and 5.0 < found.ball.radius <= 5.0 + 1e-13
  expect found.ball.holds(outer) and found.ball.holds(inner) and found.boundary_indexes == [0]
}

test "a radius of minus zero is 0" (seed: Int) {
  lone = around([disc(3.0, 4.0, -0.0)], seed).ball
  expect lone.centre == [3.0, 4.0] and lone.radius.bits() == 0
  expect around([disc(3.0, 4.0, -0.0), disc(3.0, 4.0, 0.0)], seed).boundary_indexes == [0]
  expect_ball([disc(0.0, 0.0, -0.0), disc(6.0, 8.0, -0.0)], seed, disc(3.0, 4.0, 5.0), [0, 1])
}

test "a grandparent contains the places where its descendants touch" (seed: Int, other: Int) {
  family = [around(three_discs(), seed).ball, disc(30.0, 0.0, 2.0)]
  expect_ball(family, other, disc(6.0, 0.0, 26.0), [0, 1])

  grandparent = around(family, other).ball
  expect [[20.0, 0.0], [-12.0, 16.0], [-12.0, -16.0], [32.0, 0.0]].all(
    at => grandparent.contains(at)
  )
}

test "a disc that touches only by a tie is left out of the boundary" (seed: Int) {
  for turn in 0..20 {
    (x, y) = (F64(turn).cos(), F64(turn).sin())
    discs = [
      disc(4.0 * x, 4.0 * y, 1.0),
      disc(-3.0 * y, 3.0 * x, 2.0),
      disc(-2.0 * x, -2.0 * y, 3.0),
    ]
    expect_ball(discs, seed, disc(0.0, 0.0, 5.0), [0, 2])
  }
}

test "each item is read once, and the caller's own come back as the boundary" {
  var read_items = List<Text>()
  words: List<Str> = "a line of borrowed words".words().list()
  found = enclose_balls(words, 1, word => {
    read_items.push(word)
    Ball { centre: [F64(word.size)], radius: 0.25 }
  })

  expect read_items.join(" ") == "a line of borrowed words" and found.boundary == ["a", "borrowed"]
}

test "no balls are refused" { expect around<2>([]) fails :no_balls }

test "the first item with either fault is named" {
  (nan, infinity, good) = (F64.nan(), F64.infinity(), disc(0.0, 0.0, 1.0))
  expect around([good, disc(1.0, 1.0, -2.0), disc(nan, 0.0, 1.0)]) fails :negative_radius(1)
  expect around([good, disc(1.0, 1.0, infinity), disc(2.0, 2.0, -1.0)]) fails :not_finite(1)
  expect around([good, disc(0.0, 0.0, nan)]) fails :not_finite(1)
  expect around([disc(0.0, 0.0, -5e-324)]) fails :negative_radius(0)
}

test "an item with both faults counts as not finite" {
  expect around([disc(F64.nan(), 0.0, -1.0)]) fails :not_finite(0)
  expect around([disc(0.0, 0.0, -F64.infinity())]) fails :not_finite(0)
}

test "a radius is refused only if no F64 holds it" (seed: Int) {
  most = F64.max_value()
  expect around([disc(-1e308, 0.0, 1e308), disc(1e308, 0.0, 1e308)], seed) fails :radius_overflows
  expect_ball([disc(-1e308, 0.0, 7e307), disc(1e308, 0.0, 7e307)], seed, disc(0.0, 0.0, 1.7e308), [
    0, 1,
  ])
  expect around([disc(-most, most, 0.0), disc(most, most, 0.0)], seed).ball == disc(0.0, most, most)
  expect around([disc(most, 0.0, 1.0), disc(most, most / 2.0, most)], seed).ball.radius == most
}

test "balls of the largest radius are answered only if they share a centre" (seed: Int) {
  widest = Ball<1> { centre: [0.0], radius: F64.max_value() }
  apart = [widest, Ball { ..widest, centre: [1.0] }]
  expect around(apart, seed) fails :radius_overflows
  expect balls.enclose_balls_f32(apart, seed, item => item) fails BallRefusal.radius_overflows

  found = around([widest, widest], seed)
  expect found.ball == widest and found.boundary_indexes == [0]
}

test "a refusal of balls says what's wrong" {
  expect "{BallRefusal.no_balls}" == "there are no balls to enclose"
  expect "{BallRefusal.not_finite(7)}" == "ball 7 has a centre or a radius that isn't finite"
  expect "{BallRefusal.negative_radius(7)}" == "ball 7 has a negative radius"
  expect "{BallRefusal.radius_overflows}" == "the enclosing ball's radius is too large for an F64"
}

test "a match on the refusals for points needs no new case" (refusal: Refusal) {
  expect match refusal {
    :no_points | :not_finite(_) | :radius_overflows => true
  }
}
