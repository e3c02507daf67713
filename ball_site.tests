import ./support { Support }

type Disc = ([F64; 2], F64)

// Admits the discs in turn. Each has to stick out of the ball so far.
fn support_of(discs: [Disc]) -> Support<BallSite<2>, 2> {
  sites = List.filled_by(discs.size, index => BallSite {
    index,
    position: discs[index].0,
    radius: discs[index].1,
  })

  var support = Support<BallSite<2>, 2>.new(sites[0])
  for site in sites[1..] { support.admit(site) }
  support
}

fn expect_ball(discs: [Disc], centre: [F64; 2], radius: F64, indexes: [Size]) {
  support = support_of(discs)
  expect squared_distance(support.centre, centre).sqrt() <= 1e-15 * radius
  expect support.size.is_near(radius, 1e-15 * radius) and support.indexes() == indexes
}

test "two discs touch the ends of a diameter, whichever comes first" {
  expect_ball([([10.0, 0.0], 3.0), ([0.0, 0.0], 1.0)], [6.0, 0.0], 7.0, [0, 1])
  expect_ball([([-4.0, 0.0], 3.0), ([4.0, 0.0], 3.0), ([10.0, 0.0], 5.0)], [4.0, 0.0], 11.0, [0, 2])
}

test "three discs of different sizes can all touch" {
  expect_ball([([-6.0, -8.0], 10.0), ([19.0, 0.0], 1.0), ([-9.0, 12.0], 5.0)], [0.0, 0.0], 20.0, [
    0, 1, 2,
  ])
  expect_ball(
    [([-4.0, 0.0], 0.0), ([4.0, 0.0], 0.0), ([0.0, 4.0], 3.0)],
    [0.0, 33.0 / 14.0],
    65.0 / 14.0,
    [0, 1, 2],
  )
}

test "a disc that's larger than the ball so far starts again" {
  expect_ball([([0.0, 0.0], 1.0), ([2.0, 0.0], 1.0), ([9.0, 0.0], 3.0)], [9.0, 0.0], 3.0, [2])
}

test "a disc replaces a smaller one with the same centre" {
  expect_ball([([0.0, 0.0], 1.0), ([8.0, 0.0], 1.0), ([8.0, 0.0], 3.0)], [5.0, 0.0], 6.0, [0, 2])
}

test "a member can leave while the radius grows" {
  // The point at the top still has weight when the excesses are even.
  discs: List<Disc> = [([0.0, 0.0], 10.0), ([0.0, 12.0], 0.0), ([30.0, 0.0], 0.0)]
  expect_ball(discs, [10.0, 0.0], 20.0, [0, 2])
}

test "a point that only just sticks out of a disc moves it by half as much" {
  beyond = each(1e-3, 1e-8, 1e-13)
  expect_ball(
    [([0.0, 0.0], 1.0), ([1.0 + beyond, 0.0], 0.0)],
    [beyond / 2.0, 0.0],
    1.0 + beyond / 2.0,
    [0, 1],
  )
}

// The disc is almost the whole ball, and almost in line with the points. No ball touches all three,
// but one nearly does, just where a point's weight runs out.
test "a member leaves if no ball touches them all" {
  for turn in 0..200 {
    (x, y) = (F64(turn).cos(), F64(turn).sin())
    (along, aside) = (5e-12, 2e-6)
    disc = ([along * x - aside * y, along * y + aside * x], 1.0 - 1e-12)
    support = support_of([([x, y], 0.0), ([-x, -y], 0.0), disc])
    expect support.size.is_near(1.0 + 3e-12, 1e-14) and support.indexes() == [1, 2]
  }
}
