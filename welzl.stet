// Welzl's algorithm with his move-to-front rule, in the form of Matoušek, Sharir and Welzl. That
// keeps the boundary from one ball to the next, so a loop does the work of the recursion. It
// doesn't pin points to the boundary, which goes wrong in floats.
//
// A search that runs long changes its rule or its order, as stage.stet describes.

import random
import sha256 { Sha256 }
import ./stage { Stage }
import ./support { Site, Support, is_among }

// A tolerance is a share of the ball's size, in these units.
const tolerance_unit = F64.epsilon() / 16.0

// A site has to be outside by this much to count, or else rounding would keep swapping sites that
// lie on one sphere.
const least_tolerance = 256

// This is a share of 1, at which no site is outside. Every search would end here if not before,
// though the longest cycles that have been seen last a few dozen steps.
const full_tolerance = 1 << 56

type Tolerance = Int where 0 <= it <= full_tolerance

type Search<S: Site<n>, n> {
  sites: List<S>,
  support: Support<S, n>,
  stage: Stage = Stage {},
  // The bits of the largest size so far. F64s that aren't negative sort as their bits do.
  largest_size: u64 = 0,
  tolerance: Tolerance = least_tolerance,
}

// Returns the smallest ball around the sites, whose positions have to be local to their Frame.
pub fn search<S: Site<n>, n>(take sites: List<S>, seed: i128) -> Support<S, n> {
  require not sites.is_empty()

  claim every site in result.sites() { is_among(site, old sites) }

  var state = Search<S, n>.new(sites, seed)
  while state.step() is not none {
    decreases (u64.max_value() - state.largest_size, full_tolerance - state.tolerance)
  }

  state.support
}

spec fn Search.has_only(self, sites: [S]) -> Bool {
  (every site in @sites { is_among(site, sites) })
    and every site in @support.sites() { is_among(site, sites) }
}

fn Search.new(take sites: List<S>, seed: i128) -> Search<S, n> {
  require not sites.is_empty()

  claim result.has_only(old sites)
  claim every site in old sites { is_among(site, result.sites) }

  // In a random order, the chance that site i is outside the ball of those before it is at most
  // (n + 1) / i. That pays for looking at them again.
  var rng = random.new(seed)
  rng.shuffle(edit sites)

  // A site that's larger than the ball so far would start it again, so it starts with the largest.
  largest = sites.find_max_by(site => site.own_size()) else never
  support = Support<S, n>.new(sites[largest])
  Search { sites, support }
}

// Admits a site that's outside the ball, and returns how many others it looked at, which is the
// measure of its work. It returns none when the search is over.
fn Search.step(edit self) -> Size? {
  // It makes the ball larger than ever, or else the tolerance wider.
  claim if result is not none {
    @largest_size > old @largest_size
      or (@largest_size == old @largest_size and @tolerance > old @tolerance)
  }

  // The search never gives up while a site is outside by more than the tolerance, and it doesn't
  // lose a site that could be.
  claim if result is none { holds_all(@sites, @support, @tolerance) }
  claim every site in old @sites { is_among(site, @sites) }

  claim every site in @sites { is_among(site, old @sites) }
  claim every site in @support.sites() {
    is_among(site, old @sites) or is_among(site, (old @support).sites())
  }

  if @tolerance == full_tolerance { return none }
  if @stage.is_over_budget() { @reshuffle() }

  (at, passed) = try @choose()
  @stage.charge(passed, @sites.size, n)
  @support.admit(@sites[at])
  @adjust_tolerance()

  // A site that was outside once is likely to be again, so it's looked at first from now on.
  move_to_front(edit @sites, at)
  passed
}

// Returns where the site to admit is, and how many others it looked at, or none if none is outside.
fn Search.choose(self) -> (Size, Size)? {
  claim if result is some((at, _)) { at < @sites.size }

  first = try first_outside(@sites, @support, @tolerance)
  match @stage.rule {
    :first(_) => (first, first)
    :farthest => (farthest_outside(first, @sites, @support), @sites.size - 1)
  }
}

// In exact arithmetic every admission makes the ball larger. While that stalls, rounding may have
// the search in a cycle, which a wider tolerance ends. Widening it at every step would cost a long
// search its accuracy.
fn Search.adjust_tolerance(edit self) {
  require @tolerance < full_tolerance

  // `stet add` only sees that the search ends if this is claimed here, as well as on `step`.
  claim @largest_size > old @largest_size
    or (@largest_size == old @largest_size and @tolerance > old @tolerance)

  size = @support.size.bits()
  if size > @largest_size {
    @largest_size = size
    @tolerance = least_tolerance
  } else {
    @tolerance += 1
  }
}

fn move_to_front<S>(edit sites: [S], at: Size) {
  require at < sites.size

  claim every site in old sites { is_among(site, sites) }
  claim every site in sites { is_among(site, old sites) }

  sites[..at + 1].rotate_right(1)

  // To see that no site is lost, the prover has to be told where each one went.
  prove every i, site in old sites {
    identical(sites[if i == at { 0 } else if i < at { i + 1 } else { i }], site)
  }
}

// Gives up on an order that may have been built against the seed. Going on to Gärtner's rule
// wouldn't do, since sites can be placed so that it takes a hundred passes in 3D.
fn Search.reshuffle(edit self) {
  var rng = random.new(fingerprint<S, n>(@sites))
  rng.shuffle(edit @sites)
  @stage = Stage { order: :hashed }
}

// Returns a seed that changes with any site or its place, so that arranging the sites against it
// just gives another one. With a weaker hash, one spare site could be chosen to steer it.
fn fingerprint<S: Site<n>, n>(sites: [S]) -> u64 {
  var hash = Sha256.new()
  for site in sites {
    for x in site.own_centre() { hash.add(x.bits().le_bytes()) }
    hash.add(site.own_size().bits().le_bytes())
  }

  hash.digest().load_le64(0)
}

spec fn holds_all<S: Site<n>, n>(sites: [S], support: Support<S, n>, tolerance: Tolerance) -> Bool {
  every site in sites {
    not (site.size_from(support.centre) > with_tolerance(support.size, tolerance))
  }
}

fn first_outside<S: Site<n>, n>(sites: [S], support: Support<S, n>, tolerance: Tolerance) -> Size? {
  claim if result is some(at) { at < sites.size }
  claim if result is some(at) { support.excludes(sites[at]) }
  claim if result is none { holds_all(sites, support, tolerance) }
  claim if tolerance == full_tolerance { result is none }

  limit = with_tolerance(support.size, tolerance)

  // The tests count a step's looks by its result, so the scan mustn't go further.
  sites.find_where(site => site.size_from(support.centre) > limit)
}

// Returns where the site that's farthest outside is. `first` is where the first one outside is.
fn farthest_outside<S: Site<n>, n>(first: Size, sites: [S], support: Support<S, n>) -> Size {
  require first < sites.size

  claim result < sites.size
  claim if support.excludes(sites[first]) { support.excludes(sites[result]) }

  var farthest = first, most = sites[first].size_from(support.centre)
  for at in first + 1..sites.size {
    size = sites[at].size_from(support.centre)
    if size > most { (farthest, most) = (at, size) }
  }

  farthest
}

fn with_tolerance(size: F64, tolerance: Tolerance) -> F64 {
  claim if size >= 0.0 { result >= size }
  claim if size.is_nan() { result.is_nan() }
  claim if tolerance == full_tolerance and not (size < 0.0) { not (result < F64.infinity()) }

  // However small the ball is so far, its centre is rounded at the size of the frame, which is 1.
  // So the share is added, as well as scaling the ball.
  share = F64(tolerance) * tolerance_unit
  prove if tolerance == full_tolerance { share == 1.0 }
  prove 0.0 <= share <= 1.0
  prove 0.0 <= 1.0 - share <= 1.0
  prove if size >= 0.0 { size + share >= size }
  (size + share) / (1.0 - share)
}
