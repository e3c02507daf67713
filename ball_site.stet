// How a Support encloses balls. A size is a radius.
//
// A site's gap is the Support's radius less its own, and it touches the surface when its centre is
// that far from the Support's. Its excess is how much its squared distance exceeds its squared gap.
// An admission first evens out the excesses at the old radius, much as for points, and then grows
// the radius until they're 0. In both stages the centre and the weights move in straight lines.
//
// The members are kept with the largest first. Its gap may be tiny, and an error in its excess then
// counts for far more, so everything is measured from it.

import ./flat
import ./support {
  Member, Members, Site, can_be_members, first_to_run_out, give_up_weight, has_site,
  weight_to_close,
}
import ./vector { add_scaled, dot, squared_distance, subtract }

// A ball, and the index of the caller's item that it came from.
pub data BallSite<n> { index: Size, position: [F64; n], radius: F64 } where not (radius < 0.0)

type Balls<n> = Members<BallSite<n>, n>

pub BallSite<n> is Site<n> {
  // Leaving such a member out can shrink the radius by this share of the diameter, as when it only
  // just sticks out of a large member. So this is less than for points.
  negligible_weight = 1e-14

  fn item_index(self) -> Size { @index }
  fn own_centre(self) -> [F64; n] { @position }
  fn own_size(self) -> F64 { @radius }

  fn size_from(self, centre: [F64; n]) -> F64 {
    squared_distance(@position, centre).sqrt() + @radius
  }

  fn join(self, edit members: Balls<n>, edit centre: [F64; n]) {
    radius = members[0].site.size_from(centre)

    // A site that's larger than the whole ball has no gap, and is a better start by itself.
    if @radius <= radius and even_out(self, radius, edit members, edit centre) {
      grow(radius, edit members, edit centre)
    } else {
      members = [Member { site: self, weight: 1.0 }]
      centre = @position
    }
  }
}

// Passes weight to the site until its excess is the same as the members', and makes it one of them.
// It returns false if the site would take all the weight, which only rounding can cause.
fn even_out<n>(
  site: BallSite<n>,
  radius: F64,
  edit members: Balls<n>,
  edit centre: [F64; n],
) -> Bool {
  proved require can_be_members(members) and not has_site(members, site)

  claim can_be_members(members)
  claim every member in members {
    identical(member.site, site) or has_site(old members, member.site)
  }

  // The members start with no excess. Measuring theirs would only add rounding, which could swamp
  // that of a site with a tiny gap.
  gap = radius - site.radius
  var lead = squared_distance(site.position, centre) - gap * gap, weight = 0.0
  loop {
    invariant not (weight < 0.0) and can_be_members(members)
    invariant every member in members { has_site(old members, member.site) }
    invariant not has_site(members, site)

    projection = flat.project(site.position, members.map(member => member.site.position))
    needed = weight_to_close(lead, projection.normal)
    (leaver, available) = first_to_run_out(members, projection.weights)

    // n + 1 members leave no direction to move in.
    is_even = members.size <= n and needed <= available
    if not is_even and members.size == 1 { return false }
    step = if is_even { needed } else { available }

    weight += step
    lead -= 2.0 * step * dot(projection.normal, projection.normal)
    centre = add_scaled(centre, step, projection.normal)
    give_up_weight(edit members, step, projection.weights)

    if is_even { break }
    members.remove(leaver)
  }

  at = members.find_where(member => member.site.radius < site.radius) else members.size
  members.insert(at, Member { site, weight })
  true
}

// Grows the radius from `start` until the members touch the surface. Their excesses have to be
// even, and they stay so, because the centre moves towards the larger members.
fn grow<n>(start: F64, edit members: Balls<n>, edit centre: [F64; n]) {
  proved require can_be_members(members)

  claim can_be_members(members)
  claim every member in members { has_site(old members, member.site) }

  var radius = start
  loop {
    invariant can_be_members(members)

    largest = members[0].site
    towards_smaller = flat.gradient(
      members.map(member => member.site.position),
      members.map(member => -member.site.radius),
    )

    offset = subtract(largest.position, centre)
    needed = growth_to_close(offset, radius - largest.radius, towards_smaller.direction)
    (leaver, available) = first_to_run_out(members, towards_smaller.weights)

    touches = members.size == 1 or needed <= available
    step = if touches { needed } else { available }

    radius += step
    centre = add_scaled(centre, -step, towards_smaller.direction)
    give_up_weight(edit members, step, towards_smaller.weights)

    if touches { break }
    members.remove(leaver)
  }
}

// Returns the least t at which offset + t * drift has a length of gap + t, or infinity if there's
// none. Some member's weight then runs out first.
fn growth_to_close<n>(offset: [F64; n], gap: F64, drift: [F64; n]) -> F64 {
  excess = dot(offset, offset) - gap * gap
  if excess <= 0.0 { return 0.0 }

  // After t, the excess is excess - 2 * fall * t + bend * t^2.
  fall = gap - dot(offset, drift)
  bend = dot(drift, drift) - 1.0
  discriminant = fall * fall - excess * bend
  if discriminant < 0.0 { return F64.infinity() }

  // This form of the root doesn't cancel.
  divisor = fall + discriminant.sqrt()
  if divisor > 0.0 { excess / divisor } else { F64.infinity() }
}
