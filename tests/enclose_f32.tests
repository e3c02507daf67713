// Examples in single precision, with answers that were worked out by hand.

import balls { Ball, BallF32, BallRefusal, EnclosureF32, Refusal, TooLargeForF32 }
import ./shapes { disc }

fn disc_f32(x: F32, y: F32, radius: F32) -> BallF32<2> { BallF32 { centre: [x, y], radius } }

test "a ball that's made from floats can be given to both tests" {
  ball = disc_f32(3.0, 4.0, 5.0).to_ball()
  expect ball.contains([6.0, 8.0]) and not ball.contains([6.0, 8.001])
  expect ball.holds(disc(3.0, 5.0, 1.0))
}

test "a ball turns back with exactly its numbers, and not their shortest decimals" {
  expect disc_f32(0.1, F32.max_value(), 1e-45).to_ball()
    == disc(0.100000001490116119384765625, 3.4028234663852886e38, F64(1.0).ldexp(-149))
}

test "a damaged ball turns back unmended, so that it's still refused as an item" {
  ball = disc_f32(F32.nan(), -0.0, -1.0).to_ball()
  expect ball.centre[0].is_nan()
    and ball.centre[1].bits() == F64(-0.0).bits()
    and ball.radius == -1.0
  expect balls.enclose_balls([ball], 1, item => item) fails :not_finite(0)
}

fn f32_around_points<n>(points: [[F64; n]], seed: Int = 1) -> EnclosureF32<[F64; n], n> {
  balls.enclose_f32(points, seed, point => point)
}

test "an answer for points that's made of F32s is unchanged" (seed: Int) {
  found = f32_around_points<2>([[0.0, 0.0], [6.0, 8.0], [3.0, 1.0]], seed)
  expect found.ball == disc_f32(3.0, 4.0, 5.0) and found.boundary_indexes == [0, 1]
  expect f32_around_points<3>([[1.5, -2.0, 0.25]], seed).ball
    == BallF32<3> { centre: [1.5, -2.0, 0.25], radius: 0.0 }
}

test "the centre is rounded to the nearest F32s" (seed: Int) {
  found = f32_around_points<2>([[0.1, -100.3], [0.1, 100.3], [0.1, 7.0]], seed)
  ball = found.ball.to_ball()
  expect 100.2998 <= ball.radius <= 100.3002 and found.boundary_indexes == [0, 1]
  expect ball.centre[0] == 0.100000001490116119384765625 and ball.centre[1].abs() <= 1e-4
}

// The nearest F32 to 0.7 is below it.
test "the radius is rounded up, so that the points stay inside" (seed: Int) {
  ball = f32_around_points<1>([[-0.7], [0.7]], seed).ball.to_ball()
  expect ball.contains([-0.7]) and ball.contains([0.7]) and ball.radius <= 0.7000002
}

test "a lone point gets a radius that reaches it from the rounded centre" {
  (x, gap) = each((16_777_217.0, 1.0), (0.1, 1.490116114e-9), (1e-300, 1.4013e-45))
  ball = f32_around_points<1>([[x]]).ball.to_ball()
  expect ball.contains([x]) and ball.radius.is_near(gap, 1e-5 * gap)
}

test "points that are too large for F32s still have an ordinary answer" (seed: Int) {
  inputs: List<List<[F64; 2]>> = [
    [[1e39, 0.0]],
    [[-1e39, 0.0], [1e39, 0.0]],
    [[-F64.max_value(), 0.1], [F64.max_value(), 0.1]],
  ]

  for points in inputs {
    expect f32_around_points(points, seed) fails TooLargeForF32 {}
    expect balls.enclose(points, seed, point => point).ball.contains(points[0])
  }
}

test "points beyond the largest F32 are answered if their ball fits" (seed: Int) {
  most = F32.max_value()
  expect f32_around_points<2>([[0.0, 0.0], [2.0 * F64(most), 0.0]], seed).ball
    == disc_f32(most, 0.0, most)
}

test "a lone point just past the largest F32 is refused only if it rounds to an infinity" {
  (near, far) = ([3.4028235e38], [3.4028236e38])
  ball = f32_around_points<1>([near]).ball
  expect ball.centre == [F32.max_value()] and 3.3614e30 <= ball.radius <= 3.3615e30
  expect ball.to_ball().contains(near)
  expect f32_around_points<1>([far]) fails TooLargeForF32 {}
  expect [near, far].all(lone => balls.enclose([lone], 1, point => point).ball.radius == 0.0)
}

test "points that have no ordinary answer are refused for the same reason" (seed: Int) {
  most = F64.max_value()
  expect f32_around_points<2>([], seed) fails Refusal.no_points
  expect f32_around_points<2>([[1e39, 0.0], [F64.nan(), 0.0]], seed) fails Refusal.not_finite(1)
  expect f32_around_points<2>([[-most, -most], [most, most]], seed) fails Refusal.radius_overflows
}

test "each point is read once, and the caller's own come back as the boundary" {
  var read_points = List<Text>()
  words: List<Str> = "a line of borrowed words".words().list()
  found = balls.enclose_f32(words, 1, word => {
    read_points.push(word)
    [F64(word.size)]
  })

  expect read_points.join(" ") == "a line of borrowed words" and found.boundary == ["a", "borrowed"]
}

test "the refusal for single precision says what's wrong" {
  expect "{TooLargeForF32 {}}" == "the ball is too large for single precision"
}

fn f32_around_balls<n>(items: [Ball<n>], seed: Int = 1) -> EnclosureF32<Ball<n>, n> {
  balls.enclose_balls_f32(items, seed, item => item)
}

test "spheres get a parent that holds them" (seed: Int) {
  spheres = [
    Ball<3> { centre: [-5.0, 0.0, 0.0], radius: 2.15 },
    Ball<3> { centre: [0.0, 1.0, 0.0], radius: 1.0 },
    Ball<3> { centre: [5.0, 0.0, 0.0], radius: 2.15 },
  ]

  found = f32_around_balls(spheres, seed)
  parent = found.ball.to_ball()
  expect Ball<3> { centre: [0.0; 3], radius: 1e-5 }.contains(parent.centre)
  expect 7.14999 <= parent.radius <= 7.15001 and found.boundary_indexes == [0, 2]
  expect spheres.all(sphere => parent.holds(sphere))
}

test "an item of F32s that holds the others is exactly the answer" (seed: Int) {
  found = f32_around_balls([disc(1.0, 1.0, 1.0), disc(0.5, 0.25, 5.0)], seed)
  expect found.ball == disc_f32(0.5, 0.25, 5.0) and found.boundary_indexes == [1]

  stored = disc_f32(3.0, 4.0, 5.0)
  again = f32_around_balls([stored.to_ball(), disc(3.0, 5.0, 1.0)], seed)
  expect again.ball == stored and again.boundary_indexes == [0]
}

test "any other item that holds the rest is rounded once, and then doesn't creep" (seed: Int) {
  for (y, rounded_y) in [(0.0, 0.0), (0.2, 0.20000000298023223876953125)] {
    children = [disc(1.0, 1.0, 1.0), disc(0.1, y, 5.0)]
    found = f32_around_balls(children, seed)
    parent = found.ball.to_ball()
    expect parent.centre == [0.100000001490116119384765625, rounded_y]
    expect 5.0 < parent.radius <= 5.000001 and parent.holds(children[1])
    expect found.boundary_indexes == [1]

    again = f32_around_balls(children[..] + [parent], seed)
    expect again.ball == found.ball and again.boundary_indexes == [2]
  }
}

test "a zero keeps its sign in the centre, and has none in the radius" {
  ball = f32_around_balls([disc(-0.0, 0.0, -0.0)]).ball
  expect ball.centre.map(x => x.bits()) == [1 << 31, 0] and ball.radius.bits() == 0
}

// The last would overflow even an F64, once its centre had moved.
test "a ball that's too large for F32s still has an ordinary answer" (seed: Int) {
  most = F64(F32.max_value())
  for item in [
    disc(0.0, 0.0, 1e39),
    disc(0.0, -1e39, 1.0),
    disc(0.0, 0.0, most.nextafter(1e39)),
    disc(0.1, 0.0, most),
    disc(0.1, 0.0, F64.max_value()),
  ] {
    expect f32_around_balls([item], seed) fails TooLargeForF32 {}
    expect balls.enclose_balls([item], seed, given => given).ball == item
  }
}

test "a radius of the largest F32 is answered" (seed: Int) {
  most = F32.max_value()
  expect f32_around_balls([disc(0.0, 0.0, F64(most))], seed).ball == disc_f32(0.0, 0.0, most)
}

test "balls that have no ordinary answer are refused for the same reason" (seed: Int) {
  huge = disc(0.0, 0.0, 1e39)
  expect f32_around_balls<2>([], seed) fails BallRefusal.no_balls
  expect f32_around_balls([huge, disc(1.0, 1.0, -2.0)], seed) fails BallRefusal.negative_radius(1)
  expect f32_around_balls([huge, disc(F64.nan(), 1.0, -2.0)], seed) fails BallRefusal.not_finite(1)
  expect f32_around_balls(
    [disc(-1e308, 0.0, 1e308), disc(1e308, 0.0, 1e308)],
    seed,
  ) fails BallRefusal.radius_overflows
}

test "each item is read once, and the caller's own come back as the boundary" {
  var read_items = List<Text>()
  words: List<Str> = "a line of borrowed words".words().list()
  found = balls.enclose_balls_f32(words, 1, word => {
    read_items.push(word)
    Ball { centre: [F64(word.size)], radius: 0.25 }
  })

  expect read_items.join(" ") == "a line of borrowed words" and found.boundary == ["a", "borrowed"]
}
