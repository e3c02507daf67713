// The smallest ball around a few points, kept together with the points that hold it in place.
//
// A ball is the smallest around some points on its surface exactly when its centre is their mean,
// with weights that aren't negative. A Support keeps those weights, and changes the ball only by
// passing weight from one point to another. So it never solves for a sphere through points that
// are nearly in one flat, which is where rounding would throw the centre far away.

import ./flat
import ./vector { add_scaled, dot, squared_distance }

// A member this light is only there by a tie, as the third corner of a square is. Leaving it out
// moves the centre by no more than this share of the diameter.
const negligible_weight = 1e-12

// A position, and the index of the caller's point that it came from.
pub data Site<n> { index: Size, position: [F64; n] }

type Member<n> { site: Site<n>, weight: F64 }
type Members<n> = List<Member<n>> where 1 <= it.size <= n + 1

pub type Support<n> {
  pub readonly centre: [F64; n],
  pub readonly squared_radius: F64,
  members: Members<n>,
}
  claim not (@squared_radius < 0.0)
  claim every member in @members { not @excludes(member.site) }

  // With a negative weight, a smaller ball would hold the members.
  claim every member in @members { not (member.weight < 0.0) }

  // No site is a member twice.
  claim are_different(@members)

spec fn are_different<n>(members: [Member<n>]) -> Bool {
  every i in 0..members.size {
    every j in 0..i { not identical(members[i].site, members[j].site) }
  }
}

pub spec fn Support.sites<n>(self) -> [Site<n>] { @members.map(member => member.site) }

pub spec fn is_among<n>(site: Site<n>, sites: [Site<n>]) -> Bool {
  any other in sites { identical(other, site) }
}

pub spec fn index_tells_apart<n>(sites: [Site<n>]) -> Bool {
  every a in sites {
    every b in sites { a.index != b.index or identical(a, b) }
  }
}

pub spec fn Support.excludes<n>(self, site: Site<n>) -> Bool {
  squared_distance(site.position, @centre) > @squared_radius
}

pub fn Support.new<n>(site: Site<n>) -> Support<n> {
  claim identical(result.sites(), [site])

  Support { centre: site.position, squared_radius: 0.0, members: [Member { site, weight: 1.0 }] }
}

// Grows the ball into the smallest around its members and a site that's outside it. The site
// becomes a member, and those that end up inside the ball stop being members.
//
// The site has to be outside by more than rounding. That keeps it clear of the members' flat.
pub fn Support.admit<n>(edit self, site: Site<n>) {
  proved require @excludes(site)

  claim is_among(site, @sites())
  claim every kept in @sites() { identical(kept, site) or is_among(kept, (old self).sites()) }

  var weight = 0.0
  loop {
    invariant not (weight < 0.0) and every member in @members { not (member.weight < 0.0) }
    invariant are_different(@members)
    invariant every member in @members { is_among(member.site, (old self).sites()) }

    // No member was outside the ball, and the site was, so it won't be a member twice.
    invariant every member in @members { not identical(member.site, site) }

    // As the site takes weight from the members, the centre moves along the normal. So it stays
    // equally far from all of them, while the site's excess falls at a steady rate.
    projection = flat.project(site.position, @members.map(member => member.site.position))
    excess = squared_distance(site.position, @centre)
      - squared_distance(@members[0].site.position, @centre)
    needed = weight_to_close(excess, projection.normal)
    (leaver, available) = first_to_run_out(@members, projection)

    // A lone member keeps half the weight, and n + 1 members leave no direction to move in.
    reaches_surface = @members.size == 1 or (@members.size <= n and needed <= available)
    step = if reaches_surface { needed } else { available }

    weight += step
    @centre = add_scaled(@centre, step, projection.normal)
    give_up_weight(edit @members, step, projection)

    if reaches_surface { break }
    @members.remove(leaver)
  }

  @members.push(Member { site, weight })

  // The members' distances differ by rounding, and none of them may seem to be outside.
  @squared_radius = 0.0
  for member in @members {
    @squared_radius = max(@squared_radius, squared_distance(member.site.position, @centre))
  }
}

// Returns how much weight a site has to gain for its excess to reach 0.
fn weight_to_close<n>(excess: F64, normal: [F64; n]) -> F64 {
  claim not (result < 0.0)

  // Rounding can take an excess that has almost gone just below 0.
  max(excess, 0.0) / (2.0 * dot(normal, normal))
}

fn give_up_weight<n>(edit members: [Member<n>], step: F64, projection: flat.Projection<n>) {
  require members.size <= n + 1

  claim every i, member in members { identical(member.site, (old members)[i].site) }
  claim every member in members { not (member.weight < 0.0) }

  for i, edit member in members {
    // Rounding can take a weight that has run out just below 0.
    member.weight = max(member.weight - step * projection.weights[i], 0.0)
  }
}

// Returns the member whose weight reaches 0 first, and how much the site has gained by then.
fn first_to_run_out<n>(members: [Member<n>], projection: flat.Projection<n>) -> (Size, F64) {
  require 1 <= members.size <= n + 1

  claim result.0 < members.size
  claim if (every member in members { not (member.weight < 0.0) }) { not (result.1 < 0.0) }

  var first: Size = 0, least = F64.infinity()
  for i, member in members {
    rate = projection.weights[i]
    if rate > 0.0 and member.weight / rate < least { (first, least) = (i, member.weight / rate) }
  }

  (first, least)
}

// Returns the indexes of the sites that fix the ball, in rising order.
pub fn Support.indexes<n>(self) -> List<Size> {
  claim 1 <= result.size <= n + 1
  claim every index in result {
    any site in @sites() { site.index == index }
  }

  claim if index_tells_apart(@sites()) {
    every i in 1..result.size { result[i - 1] < result[i] }
  }

  // The weights add up to 1, so the heaviest is never negligible.
  heaviest = @members[@members.find_max_by(member => member.weight) else never].site.index
  @members
    .filter(member => member.weight > negligible_weight or member.site.index == heaviest)
    .map(member => member.site.index)
    .sorted()
}
