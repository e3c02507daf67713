// Looks inside a search: at its start, a single step, the tolerance and the second shuffle. The
// other welzl_ files use the `pub` helpers here to see what a whole search costs.

import ./ball_site { BallSite }
import ./balls { Ball }
import ./point_site { PointSite }
import ./stage { Rule }
import ./test/shared/inputs { arranged_against, shell }
import ./tests/shapes { balls_reaching, line }

type PointSearch<n> = Search<PointSite<n>, n>
type PointSupport<n> = Support<PointSite<n>, n>

fn sites_at<n>(positions: [[F64; n]]) -> List<PointSite<n>> {
  List.filled_by(positions.size, index => PointSite { index, position: positions[index] })
}

fn ball_search<n>(items: [Ball<n>], seed: Int) -> Search<BallSite<n>, n> {
  sites = List.filled_by(items.size, index => BallSite {
    index,
    position: items[index].centre,
    radius: items[index].radius,
  })

  Search<BallSite<n>, n>.new(sites, seed)
}

// Runs a whole search, and returns how many times it looked at each site, on average.
fn looks_to_finish<S: Site<n>, n>(take start: Search<S, n>) -> F64 {
  var state = take start
  var looks = state.sites.size  // The last step looks at them all.
  while state.step() is some(passed) { looks += passed + 1 }
  F64(looks) / F64(state.sites.size)
}

pub fn looks_at_points<n>(positions: [[F64; n]], seed: Int) -> F64 {
  looks_to_finish(PointSearch<n>.new(sites_at(positions), seed))
}

pub fn looks_at_balls<n>(items: [Ball<n>], seed: Int) -> F64 {
  looks_to_finish(ball_search(items, seed))
}

pub fn expected_looks_at_points<n>(positions: [[F64; n]]) -> F64 {
  List.filled_by(20, seed => looks_at_points(positions, seed)).sum() / 20.0
}

pub fn expected_looks_at_balls<n>(items: [Ball<n>]) -> F64 {
  List.filled_by(20, seed => looks_at_balls(items, seed)).sum() / 20.0
}

pub fn is_reshuffled<n>(positions: [[F64; n]], seed: Int) -> Bool {
  var state = PointSearch<n>.new(sites_at(positions), seed)
  while state.step() is not none {}
  state.stage.order is :hashed
}

// Every test of a hostile order rests on this.
test "a search meets the items in the order that they were arranged for" (seed: Int) {
  wanted = line(50)
  sites = PointSearch<1>.new(sites_at(arranged_against(seed, wanted)), seed).sites
  expect sites.map(site => site.position) == wanted
}

test "a search starts with the largest ball" (seed: Int) {
  items = List.filled_by(10, i => Ball { centre: [F64(i) / 10.0], radius: F64(i % 7) / 10.0 })
  expect ball_search(items, seed).support.indexes() == [6]
}

test "a step moves the site that it admits to the front, and keeps the others in order" {
  sites = sites_at<1>([[0.0], [0.0], [0.0], [1.0], [-1.0]])
  var state = PointSearch<1> { sites, support: PointSupport<1>.new(sites[0]) }
  expect state.step() == 3 and state.sites.map(site => site.index) == [3, 0, 1, 2, 4]
  expect state.step() == 4 and state.sites.map(site => site.index) == [4, 3, 0, 1, 2]
  expect state.step() is none
}

test "a search that has run long admits the farthest site, having looked at them all" {
  sites = sites_at<1>([[0.0], [0.25], [0.5], [-1.0], [0.75]])
  var state = PointSearch<1> { sites, support: PointSupport<1>.new(sites[0]) }
  state.stage.rule = :first(1)
  expect state.step() == 1 and state.sites.map(site => site.index) == [1, 0, 2, 3, 4]
  expect state.step() == 4 and state.sites.map(site => site.index) == [3, 1, 0, 2, 4]
  expect state.step() == 4 and state.sites.map(site => site.index) == [4, 3, 1, 0, 2]
  expect state.step() is none
}

test "a long search doesn't lose accuracy" {
  // Each site is admitted in turn, and the last is outside by just twice the tolerance.
  wanted = line(3000).map(position => [2.0 * position[0] - 1.0]) + [[1.0], [1.0 + 8e-15]]
  sites = sites_at(wanted)
  var state = PointSearch<1> { sites, support: PointSupport<1>.new(sites[0]) }
  state.stage = Stage { order: :hashed, rule: :first(sites.size) }
  while state.step() is not none {}
  expect state.support.size.sqrt().is_near(1.0 + 4e-15, 1e-15)
}

test "the tolerance ends a cycle that rounding causes" {
  sites = sites_at<2>([
    [1.2523261706159279, 1.5593842252395804],
    [-1.2523261706155016, -1.5593842252395804],
    [-1.2523261706159279, -1.559384225239238],
  ])

  // No input is known to cycle at the least tolerance, but these near twins do at none.
  var state = PointSearch<2> {
    sites,
    support: PointSupport<2>.new(sites[0]),
    stage: Stage { order: :hashed, rule: each(Rule.farthest, Rule.first(2000)) },
  }

  for _ in 0..1000 {
    state.tolerance = 0
    expect state.step() is not none
  }

  var steps = 0
  while state.step() is not none {
    steps += 1
    expect steps <= 50
  }
}

test "a stall widens the tolerance slowly, and growth takes that back" {
  sites = sites_at(line(1000))
  var state = PointSearch<1> { sites, support: PointSupport<1>.new(sites[0]) }
  state.stage.order = :hashed
  state.largest_size = u64.max_value()  // No ball is larger, so every step stalls.
  while state.step() is not none {}
  expect least_tolerance < state.tolerance and F64(state.tolerance) * tolerance_unit <= 2e-14

  state.largest_size = 0
  state.sites.push(PointSite { index: 1000, position: [1.5] })
  expect state.step() == 1000 and state.tolerance == least_tolerance
}

test "a tiny ball's tolerance goes by the size of the frame" {
  sites = sites_at<1>([[1.0], [1.0 + F64.epsilon()]])
  var state = PointSearch<1> { sites, support: PointSupport<1>.new(sites[0]) }
  expect state.step() is none
}

test "arranging the sites against the second shuffle just gives another one" {
  wanted = sites_at(line(2000))
  sites = arranged_against(fingerprint<PointSite<1>, 1>(wanted), wanted)
  var spent = PointSearch<1> { sites, support: PointSupport<1>.new(wanted[0]) }
  spent.stage.order = :seeded(-1.0)
  expect looks_to_finish(spent) <= 6.0
}

test "the second shuffle depends on every number of every site" {
  sites = ball_search(balls_reaching(shell<3>(5, 0.1), 0.5), 1).sites
  var changed = copy sites
  edit site = changed[each(0..5)]
  axis = each(0..=3)
  if axis < 3 {
    site.position[axis] = site.position[axis].nextafter(2.0)
  } else {
    site.radius = site.radius.nextafter(2.0)
  }

  expect fingerprint<BallSite<3>, 3>(changed) != fingerprint<BallSite<3>, 3>(sites)
}
