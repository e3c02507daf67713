// Welzl's algorithm with his move-to-front rule, in the form of Matoušek, Sharir and Welzl. That
// keeps the boundary from one ball to the next, and doesn't pin points to it, so a loop does the
// work of the recursion.

import random
import ./support { Site, Support }
import ./vector { squared_distance }

// A site has to be outside by this share of the squared radius to count, or else rounding would
// keep swapping sites that lie on one sphere.
const first_tolerance = 16.0 * F64.epsilon()

// Each admission rounds a little more. Letting the tolerance keep up also ends any cycle that
// rounding might cause.
const tolerance_growth = F64.epsilon() / 16.0

type Search<n> { sites: List<Site<n>>, support: Support<n>, tolerance: F64 = first_tolerance }

// Returns the smallest ball around the sites, whose positions have to be local to their Frame.
pub fn search<n>(take sites: List<Site<n>>, seed: i128) -> Support<n> {
  require not sites.is_empty()

  var state = Search<n>.new(sites, seed)
  while state.step() is not none {}
  state.support
}

fn Search.new<n>(take sites: List<Site<n>>, seed: i128) -> Search<n> {
  require not sites.is_empty()

  // In a random order, the chance that site i is outside the ball of those before it is at most
  // (n + 1) / i. That pays for looking at them again.
  var rng = random.new(seed)
  rng.shuffle(edit sites)

  support = Support<n>.new(sites[0])
  Search { sites, support }
}

// Admits the first site that's outside the ball, and returns how many sites came before it, which
// is the measure of its work. It returns none when the search is over.
fn Search.step<n>(edit self) -> Size? {
  at = try first_outside(@sites, @support, @tolerance)
  @support.admit(@sites[at])
  @tolerance += tolerance_growth

  // A site that was outside once is likely to be again, so it's looked at first from now on.
  @sites[..at + 1].rotate_right(1)
  at
}

fn first_outside<n>(sites: [Site<n>], support: Support<n>, tolerance: F64) -> Size? {
  // However small the ball is so far, its centre is rounded at the size of the frame, which is 1.
  limit = support.squared_radius + tolerance * (1.0 + support.squared_radius)
  sites.find_where(site => squared_distance(site.position, support.centre) > limit)
}
