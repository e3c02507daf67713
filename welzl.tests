import math { tau }
import ./ball_site { BallSite }
import ./balls { Ball }
import ./point_site { PointSite }
import ./test/shared/inputs { arranged_against, shell }
import ./tests/awkward_balls { awkward_balls }
import ./tests/exact_points
import ./tests/exact_balls
import ./tests/shapes { small }
import ./tests/slow_for_farthest { slow_for_farthest }
import ./vector { add_scaled, subtract }

type PointSearch<n> = Search<PointSite<n>, n>
type PointSupport<n> = Support<PointSite<n>, n>

fn sites_at<n>(positions: [[F64; n]]) -> List<PointSite<n>> {
  List.filled_by(positions.size, index => PointSite { index, position: positions[index] })
}

// Runs a whole search, and returns how many times it looked at each site, on average.
fn looks_per_site<n>(positions: [[F64; n]], seed: Int) -> F64 {
  looks_to_finish(PointSearch<n>.new(sites_at(positions), seed))
}

fn looks_to_finish<S: Site<n>, n>(take start: Search<S, n>) -> F64 {
  var state = take start
  var looks = state.sites.size  // The last step looks at them all.
  while state.step() is some(passed) { looks += passed + 1 }
  F64(looks) / F64(state.sites.size)
}

fn expected_looks<n>(positions: [[F64; n]]) -> F64 {
  List.filled_by(20, seed => looks_per_site(positions, seed)).sum() / 20.0
}

// In this order, each position is outside the ball of those before it.
fn line(count: Size) -> List<[F64; 1]> { List.filled_by(count, i => [F64(i) / F64(count)]) }

fn spiral(count: Size) -> List<[F64; 2]> {
  List.filled_by(count, i => {
    (radius, angle) = (F64(i) / F64(count), 0.38 * tau * F64(i))
    [radius * angle.cos(), radius * angle.sin()]
  })
}

// Every test of a hostile order rests on this.
test "a search meets the items in the order that they were arranged for" (seed: Int) {
  wanted = line(50)
  sites = PointSearch<1>.new(sites_at(arranged_against(seed, wanted)), seed).sites
  expect sites.map(site => site.position) == wanted
}

// The limits are about a fifth above what's measured. Without the shuffle, the line takes 50 looks
// or more, and without move-to-front, the larger shells in 10 dimensions take 23.
test "the looks at each site don't grow with the number of sites" {
  count = each(100, 1000, 10_000)
  expect expected_looks(line(count)) <= 3.5
  expect expected_looks(spiral(count)) <= 5.5
  expect expected_looks(shell<3>(count, 0.1)) <= 8.0
  expect expected_looks(shell<10>(count, 0.1)) <= 19.0
}

test "sites that tie don't keep replacing each other" {
  count = each(1000, 10_000)
  expect expected_looks(List.filled(count, [0.1, 0.2])) == 1.0
  expect expected_looks(shell<3>(count, 0.0)) <= 1.25
}

test "an order that uses up one seed's budget is quick for the others" {
  hostile = arranged_against(777, line(1000))
  expect most_passes_in_order(1) <= looks_per_site(hostile, 777) <= 25.0
  expect expected_looks(hostile) <= 3.5
}

// The copies at the front are inside from the start, so every step has to look past them.
test "the looks at each site don't grow even in an order that's built against the seed" {
  count = each(5000, 50_000)
  wanted = List.filled(count, [0.0]) + line(count)
  expect looks_per_site(arranged_against(777, wanted), 777) <= 25.0
}

test "a step moves the site that it admits to the front, and keeps the others in order" {
  sites = sites_at<1>([[0.0], [0.0], [0.0], [1.0], [-1.0]])
  var state = PointSearch<1> { sites, support: PointSupport<1>.new(sites[0]) }
  expect state.step() == 3 and state.sites.map(site => site.index) == [3, 0, 1, 2, 4]
  expect state.step() == 4 and state.sites.map(site => site.index) == [4, 3, 0, 1, 2]
  expect state.step() is none
}

test "a search that has run long admits the farthest site, having looked at them all" {
  sites = sites_at<1>([[0.0], [0.25], [0.5], [-1.0], [0.75]])
  var state = PointSearch<1> { sites, support: PointSupport<1>.new(sites[0]), patience: 1 }
  expect state.step() == 1 and state.sites.map(site => site.index) == [1, 0, 2, 3, 4]
  expect state.step() == 4 and state.sites.map(site => site.index) == [3, 1, 0, 2, 4]
  expect state.step() == 4 and state.sites.map(site => site.index) == [4, 3, 1, 0, 2]
  expect state.step() is none
}

test "a long search doesn't lose accuracy" {
  // Each site is admitted in turn, and the last is outside by just twice the tolerance.
  wanted = line(3000).map(position => [2.0 * position[0] - 1.0]) + [[1.0], [1.0 + 8e-15]]
  sites = sites_at(wanted)
  var state = PointSearch<1> { sites, support: PointSupport<1>.new(sites[0]), patience: sites.size }
  state.budget = F64.infinity()
  while state.step() is not none {}
  expect state.support.size.sqrt().is_near(1.0 + 4e-15, 1e-15)
}

// One corner of a triangle creeps away from the opposite side, so that each position is outside the
// ball of those before it. The steps are small enough for their rounding to add up, and if that
// side is a diameter, they hardly grow the radius.
fn creeping_triangle(edit rng: random.Rng, count: Size) -> List<[F64; 2]> {
  height = if rng.chance(0.5) { 0.0 } else { 0.9 * rng.float() }
  half_side = (1.0 - height * height).sqrt()
  slope = F64(10.0).pow(-1.0 - 8.0 * rng.float())
  step = F64(10.0).pow(-8.0 - 6.0 * rng.float())

  // The third position is inside, and keeps the centre away from the middle of the frame.
  level: List<[F64; 2]> = [[-half_side, height], [half_side, height], [0.9, 0.0]]
  (level + List.filled_by(count, i => [0.0, -1.0 - F64(i) * step])).map(p => [
    p[0] - slope * p[1],
    p[1] + slope * p[0],
  ])
}

// README.md allows 1e-12 at any size, so an error that grows with the count has to be well under
// that here.
test "rounding doesn't add up, whatever order the points come in" (seed: Int) {
  var rng = random.new(seed)
  wanted = creeping_triangle(edit rng, 30_000)
  smallest = exact_points.smallest_ball(wanted[..3] + [wanted[wanted.size - 1]]).radius

  found = balls.enclose(arranged_against(seed, wanted), seed, point => point).ball.radius
  expect found.is_near(smallest, 1e-13 * smallest)
}

test "the tolerance ends a cycle that rounding causes" {
  sites = sites_at<2>([
    [1.2523261706159279, 1.5593842252395804],
    [-1.2523261706155016, -1.5593842252395804],
    [-1.2523261706159279, -1.559384225239238],
  ])

  // No input is known to cycle at the least tolerance, but these near twins do at none.
  var state = PointSearch<2> {
    sites,
    support: PointSupport<2>.new(sites[0]),
    patience: each(0, 2000),
    budget: F64.infinity(),
  }

  for _ in 0..1000 {
    state.tolerance = 0
    expect state.step() is not none
  }

  var steps = 0
  while state.step() is not none {
    steps += 1
    expect steps <= 50
  }
}

test "a stall widens the tolerance slowly, and growth takes that back" {
  sites = sites_at(line(1000))
  var state = PointSearch<1> { sites, support: PointSupport<1>.new(sites[0]) }
  state.budget = F64.infinity()
  state.largest_size = u64.max_value()  // No ball is larger, so every step stalls.
  while state.step() is not none {}
  expect least_tolerance < state.tolerance and F64(state.tolerance) * tolerance_unit <= 2e-14

  state.largest_size = 0
  state.sites.push(PointSite { index: 1000, position: [1.5] })
  expect state.step() == 1000 and state.tolerance == least_tolerance
}

test "a tiny ball's tolerance goes by the size of the frame" {
  sites = sites_at<1>([[1.0], [1.0 + F64.epsilon()]])
  var state = PointSearch<1> { sites, support: PointSupport<1>.new(sites[0]) }
  expect state.step() is none
}

fn ball_search<n>(items: [Ball<n>], seed: Int) -> Search<BallSite<n>, n> {
  sites = List.filled_by(items.size, index => BallSite {
    index,
    position: items[index].centre,
    radius: items[index].radius,
  })

  Search<BallSite<n>, n>.new(sites, seed)
}

fn expected_looks_at_balls<n>(items: [Ball<n>]) -> F64 {
  List.filled_by(20, seed => looks_to_finish(ball_search(items, seed))).sum() / 20.0
}

// Each ball reaches as far from the origin as its position was, with a radius of up to `most`.
fn balls_reaching<n>(positions: [[F64; n]], most: F64) -> List<Ball<n>> {
  var rng = random.new(2)
  positions.map(position => {
    share = most * rng.float()
    var centre = copy position
    for edit x in centre { x *= 1.0 - share }
    Ball { centre, radius: share * position.sum(x => x * x).sqrt() }
  })
}

// The limits are about a fifth above what's measured.
test "the looks at each ball don't grow with the number of balls" {
  (count, most) = (each(100, 1000, 10_000), each(0.1, 1.0))
  expect expected_looks_at_balls(balls_reaching(line(count), most)) <= 3.2
  expect expected_looks_at_balls(balls_reaching(spiral(count), most)) <= 5.2
  expect expected_looks_at_balls(balls_reaching(shell<3>(count, 0.1), most)) <= 8.0
  expect expected_looks_at_balls(balls_reaching(shell<10>(count, 0.1), most)) <= 19.0
}

test "balls that tie don't keep replacing each other" {
  expect expected_looks_at_balls(balls_reaching(shell<3>(each(1000, 10_000), 0.0), each(0.1, 1.0)))
    <= 1.25
}

test "an order of balls that uses up one seed's budget is quick for the others" {
  count = each(5000, 20_000)
  wanted = (List.filled(count, [0.0]) + line(count)).map(centre => Ball { centre, radius: 0.5 })
  hostile = arranged_against(777, wanted)
  expect most_passes_in_order(1) <= looks_to_finish(ball_search(hostile, 777)) <= 25.0
  expect expected_looks_at_balls(hostile) <= 3.5
}

// The search meets the positions in the order that they're given here, as points and as balls.
fn expect_no_stall<n>(wanted: [[F64; n]], seed: Int, most_looks: F64) {
  hostile = arranged_against(seed, wanted)
  expect looks_per_site(hostile, seed) <= most_looks

  items = hostile.map(centre => Ball { centre, radius: 0.5 })
  expect looks_to_finish(ball_search(items, seed)) <= most_looks
}

// Each position is farther from the origin than the last, in a narrow beam or a wide one. Somewhere
// among them is a crowd that's inside, which each later step has to look past.
fn runaways<n>(edit rng: random.Rng) -> List<[F64; n]> {
  count = Size(rng.between(1, 4000))
  spread = F64(10.0).pow(1.0 - 4.0 * rng.float())
  positions = List.filled_by(count, i => {
    var position = [0.0; n]
    for edit x in position { x = spread * rng.normal() }
    position[0] += 1.0
    length = position.sum(x => x * x).sqrt()
    for edit x in position { x *= F64(i) / F64(count) / length }
    position
  })

  at = rng.between(1, count)
  positions[..at] + List.filled(Size(rng.below(4000)), positions[0]) + positions[at..]
}

// A usual call in 3D, with its shuffle and its copies, takes as long as about 10 looks at each
// site.
const most_looks_in_space = 45.0

test "no order stalls a search, even if it's built against the seed" (seed: Int) {
  var rng = random.new(seed)
  expect_no_stall(runaways<1>(edit rng), seed, 25.0)
  expect_no_stall(runaways<2>(edit rng), seed, 35.0)
  expect_no_stall(runaways<3>(edit rng), seed, most_looks_in_space)
  expect_no_stall(runaways<10>(edit rng), seed, 100.0)
}

// The search meets a short line first, which costs few looks but uses up its patience.
test "no order stalls a search by making it admit the farthest site each time" {
  (start, next) = (slow_for_farthest[0], slow_for_farthest[1])
  lead_in = List.filled_by(most_admissions_in_order + 1, i => {
    share = 1e-6 * F64(most_admissions_in_order - i)
    add_scaled(start, share, subtract(next, start))
  })

  wanted = lead_in + List.filled(200_000, start) + slow_for_farthest
  expect_no_stall(wanted, each(42, 777), most_looks_in_space)
}

fn is_reshuffled<n>(positions: [[F64; n]], seed: Int) -> Bool {
  var state = PointSearch<n>.new(sites_at(positions), seed)
  while state.step() is not none {}
  not state.budget.is_finite()
}

test "a usual order isn't shuffled again, even if the search runs out of patience" {
  for seed in 0..100 {
    expect not is_reshuffled(shell<3>(100, 1e-9), seed)
    expect not is_reshuffled(shell<10>(1000, 1e-9), seed)
  }

  expect not is_reshuffled(shell<30>(3000, 1e-9), 1)
}

test "arranging the sites against the second shuffle just gives another one" {
  wanted = sites_at(line(2000))
  sites = arranged_against(fingerprint<PointSite<1>, 1>(wanted), wanted)
  spent = PointSearch<1> { sites, support: PointSupport<1>.new(wanted[0]), budget: -1.0 }
  expect looks_to_finish(spent) <= 6.0
}

test "the second shuffle depends on every number of every site" {
  sites = ball_search(balls_reaching(shell<3>(5, 0.1), 0.5), 1).sites
  var changed = copy sites
  edit site = changed[each(0..5)]
  axis = each(0..=3)
  if axis < 3 {
    site.position[axis] = site.position[axis].nextafter(2.0)
  } else {
    site.radius = site.radius.nextafter(2.0)
  }

  expect fingerprint<BallSite<3>, 3>(changed) != fingerprint<BallSite<3>, 3>(sites)
}

test "a search starts with the largest ball" (seed: Int) {
  items = List.filled_by(10, i => Ball { centre: [F64(i) / 10.0], radius: F64(i % 7) / 10.0 })
  expect ball_search(items, seed).support.indexes() == [6]
}

// The balls that fix an awkward answer take turns to creep outwards, so each admission moves the
// ball by little more than its rounding.
fn expect_no_drift<n>(seed: Int) {
  var rng = random.new(seed)
  start = balls.enclose_balls(awkward_balls<n>(edit rng), seed, item => item)
  creepers = rng.between(1, start.boundary.size)
  step = 1e-15 / small(edit rng).sqrt()

  var latest = copy start.boundary, wanted = copy start.boundary
  for i in 0..1500 {
    edit creeper = latest[i % creepers]
    for axis, edit x in creeper.centre { x += step * (x - start.ball.centre[axis]) }
    wanted.push(creeper)
  }

  // These make the budget large enough for the search to use up its patience in this order.
  wanted.grow_by(30_000, start.boundary[0])

  found = balls.enclose_balls(arranged_against(seed, wanted), seed, item => item)
  grain = found.ball.centre.sum(x => x.abs() * F64.epsilon() + 1.5e-323)
  smallest = exact_balls.smallest_around(found.boundary).radius
  expect found.ball.radius.is_near(smallest, 5e-13 * smallest + grain)
}

test "rounding doesn't add up, whatever order the balls come in" (seed: Int) {
  expect_no_drift<2>(seed)
  expect_no_drift<4>(seed)
}
