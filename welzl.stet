// Welzl's algorithm with his move-to-front rule, in the form of Matoušek, Sharir and Welzl. That
// keeps the boundary from one ball to the next, and doesn't pin points to it, so a loop does the
// work of the recursion.

import random
import ./support { Site, Support }
import ./vector { squared_distance }

// A tolerance is a share of the squared radius, in these units.
const tolerance_unit = F64.epsilon() / 16.0

// A site has to be outside by this much to count, or else rounding would keep swapping sites that
// lie on one sphere.
const least_tolerance = 256

type Search<n> {
  sites: List<Site<n>>,
  support: Support<n>,
  largest_squared_radius: F64 = 0.0,
  tolerance: Int = least_tolerance,
}

// Returns the smallest ball around the sites, whose positions have to be local to their Frame.
pub fn search<n>(take sites: List<Site<n>>, seed: i128) -> Support<n> {
  require not sites.is_empty()

  var state = Search<n>.new(sites, seed)
  while state.step() is not none {}
  state.support
}

fn Search.new<n>(take sites: List<Site<n>>, seed: i128) -> Search<n> {
  require not sites.is_empty()

  // In a random order, the chance that site i is outside the ball of those before it is at most
  // (n + 1) / i. That pays for looking at them again.
  var rng = random.new(seed)
  rng.shuffle(edit sites)

  support = Support<n>.new(sites[0])
  Search { sites, support }
}

// Admits the first site that's outside the ball, and returns how many sites came before it, which
// is the measure of its work. It returns none when the search is over.
fn Search.step<n>(edit self) -> Size? {
  at = try first_outside(@sites, @support, @tolerance)
  @support.admit(@sites[at])

  // In exact arithmetic every admission makes the ball larger. While that stalls, rounding may have
  // the search in a cycle, which a wider tolerance ends. Widening it at every step would cost a
  // long search its accuracy.
  if @support.squared_radius > @largest_squared_radius {
    @largest_squared_radius = @support.squared_radius
    @tolerance = least_tolerance
  } else {
    @tolerance += 1
  }

  // A site that was outside once is likely to be again, so it's looked at first from now on.
  @sites[..at + 1].rotate_right(1)
  at
}

fn first_outside<n>(sites: [Site<n>], support: Support<n>, tolerance: Int) -> Size? {
  // However small the ball is so far, its centre is rounded at the size of the frame, which is 1.
  share = F64(tolerance) * tolerance_unit
  limit = support.squared_radius + share * (1.0 + support.squared_radius)
  sites.find_where(site => squared_distance(site.position, support.centre) > limit)
}
