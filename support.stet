// The smallest ball around a few points, kept together with the points that hold it in place.
//
// A ball is the smallest around some points on its surface exactly when its centre is their mean,
// with weights that aren't negative. A Support keeps those weights, and changes the ball only by
// passing weight from one point to another. So it never solves for a sphere through points that
// are nearly in one flat, which is where rounding would throw the centre far away.

import ./flat
import ./vector { add_scaled, dot, squared_distance }

// A member this light is only there by a tie, as the third corner of a square is. Leaving it out
// moves the centre by no more than this share of the diameter.
const negligible_weight = 1e-12

// A position, and the index of the caller's point that it came from.
pub data Site<n> { index: Size, position: [F64; n] }

type Member<n> { site: Site<n>, weight: F64 }
type Members<n> = List<Member<n>> where 1 <= it.size <= n + 1

pub type Support<n> {
  pub readonly centre: [F64; n],
  pub readonly squared_radius: F64,
  members: Members<n>,
}
  claim not (@squared_radius < 0.0)

pub fn Support.new<n>(site: Site<n>) -> Support<n> {
  Support { centre: site.position, squared_radius: 0.0, members: [Member { site, weight: 1.0 }] }
}

// Grows the ball into the smallest around its members and a site that's outside it. The site
// becomes a member, and those that end up inside the ball stop being members.
//
// The site has to be outside by more than rounding. That keeps it clear of the members' flat.
pub fn Support.admit<n>(edit self, site: Site<n>) {
  var weight = 0.0
  loop {
    // As the site takes weight from the members, the centre moves along the normal. So it stays
    // equally far from all of them, while the site's excess falls at a steady rate.
    projection = flat.project(site.position, @members.map(member => member.site.position))
    excess = squared_distance(site.position, @centre)
      - squared_distance(@members[0].site.position, @centre)
    needed = max(excess, 0.0) / (2.0 * dot(projection.normal, projection.normal))
    (leaver, available) = first_to_run_out(@members, projection)

    // A lone member keeps half the weight, and n + 1 members leave no direction to move in.
    reaches_surface = @members.size == 1 or (@members.size <= n and needed <= available)
    step = if reaches_surface { needed } else { available }

    weight += step
    @centre = add_scaled(@centre, step, projection.normal)
    for i, edit member in @members {
      // Rounding can take a weight that has run out just below 0.
      member.weight = max(member.weight - step * projection.weights[i], 0.0)
    }

    if reaches_surface { break }
    @members.remove(leaver)
  }

  @members.push(Member { site, weight })

  // The members' distances differ by rounding, and none of them may seem to be outside.
  @squared_radius = 0.0
  for member in @members {
    @squared_radius = max(@squared_radius, squared_distance(member.site.position, @centre))
  }
}

// Returns the member whose weight reaches 0 first, and how much the site has gained by then.
fn first_to_run_out<n>(members: [Member<n>], projection: flat.Projection<n>) -> (Size, F64) {
  require 1 <= members.size <= n + 1

  claim result.0 < members.size

  var first: Size = 0, least = F64.infinity()
  for i, member in members {
    rate = projection.weights[i]
    if rate > 0.0 and member.weight / rate < least { (first, least) = (i, member.weight / rate) }
  }

  (first, least)
}

// Returns the indexes of the sites that fix the ball, in rising order.
pub fn Support.indexes<n>(self) -> List<Size> {
  @members
    .filter(member => member.weight > negligible_weight)
    .map(member => member.site.index)
    .sorted()
}
