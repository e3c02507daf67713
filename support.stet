// The smallest ball around a few sites, kept together with the sites that hold it in place.
//
// A ball is the smallest around some sites that touch its surface exactly when its centre is their
// mean, with weights that aren't negative. A Support keeps those weights, and changes the ball only
// by passing weight from one site to another. So it never solves for a sphere through sites that
// are nearly in one flat, which is where rounding would throw the centre far away.

import ./vector { dot }

// Something to enclose, in n dimensions.
pub trait Site<n>: Plain {
  // A member this light is only there by a tie, as the third corner of a square is.
  const negligible_weight: F64

  // Which of the caller's items it came from.
  item_index(self) -> Size uses nothing

  // The centre and the size of the smallest ball around just this site.
  own_centre(self) -> [F64; n] uses nothing
  own_size(self) -> F64 uses nothing

  // The size of the least ball with this centre that holds the site. A size may be any measure that
  // grows with the radius and isn't negative.
  size_from(self, centre: [F64; n]) -> F64 uses nothing

  // Does the geometry for `Support.admit`.
  join(self, edit members: Members<Self, n>, edit centre: [F64; n]) uses nothing
    proved require can_be_members(members)
      and every member in members { not identical(member.site, self) }
    claim can_be_members(members)
    claim every member in members {
      identical(member.site, self) or has_site(old members, member.site)
    }
}

pub data Member<S> { site: S, weight: F64 }
pub type Members<S, n> = List<Member<S>> where 1 <= it.size <= n + 1

pub type Support<S: Site<n>, n> {
  pub readonly centre: [F64; n],
  pub readonly size: F64,
  members: Members<S, n>,
}
  claim not (@size < 0.0)
  claim every member in @members { not @excludes(member.site) }

  // With a negative weight, a smaller ball would hold the members.
  claim every member in @members { not (member.weight < 0.0) }

  // No site is a member twice.
  claim are_different(@members)

pub spec fn can_be_members<S>(members: [Member<S>]) -> Bool {
  are_different(members) and every member in members { not (member.weight < 0.0) }
}

pub spec fn has_site<S>(members: [Member<S>], site: S) -> Bool {
  any member in members { identical(member.site, site) }
}

spec fn are_different<S>(members: [Member<S>]) -> Bool {
  every i in 0..members.size {
    every j in 0..i { not identical(members[i].site, members[j].site) }
  }
}

pub spec fn Support.sites(self) -> [S] { @members.map(member => member.site) }

pub spec fn is_among<S>(site: S, sites: [S]) -> Bool {
  any other in sites { identical(other, site) }
}

pub spec fn Support.has_distinct_indexes(self) -> Bool {
  every a in @sites() {
    every b in @sites() { a.item_index() != b.item_index() or identical(a, b) }
  }
}

pub spec fn Support.excludes(self, site: S) -> Bool { site.size_from(@centre) > @size }

pub fn Support.new(site: S) -> Support<S, n> {
  claim identical(result.sites(), [site])

  Support {
    centre: site.own_centre(),
    size: site.own_size(),
    members: [Member { site, weight: 1.0 }],
  }
}

// Grows the ball into the smallest around its members and a site that's outside it. The site
// becomes a member, and those that end up inside the ball stop being members. A site that's larger
// than the whole ball replaces them all.
//
// The site has to be outside by more than rounding. That keeps it clear of the members' flat.
pub fn Support.admit(edit self, site: S) {
  proved require @excludes(site)

  claim every kept in @sites() { identical(kept, site) or is_among(kept, (old self).sites()) }

  site.join(edit @members, edit @centre)

  // The members' distances differ by rounding, and none of them may seem to be outside.
  @size = 0.0
  for member in @members { @size = max(@size, member.site.size_from(@centre)) }
}

// Returns how much weight a site has to gain for its excess to reach 0.
pub fn weight_to_close<n>(excess: F64, normal: [F64; n]) -> F64 {
  claim not (result < 0.0)

  // Rounding can take an excess that has almost gone just below 0.
  max(excess, 0.0) / (2.0 * dot(normal, normal))
}

pub fn give_up_weight<S>(edit members: [Member<S>], step: F64, rates: [F64]) {
  require members.size <= rates.size

  claim every i, member in members { identical(member.site, (old members)[i].site) }
  claim every member in members { not (member.weight < 0.0) }

  for i, edit member in members {
    // Rounding can take a weight that has run out just below 0.
    member.weight = max(member.weight - step * rates[i], 0.0)
  }
}

// Returns the member whose weight reaches 0 first, and how large a step that takes.
pub fn first_to_run_out<S>(members: [Member<S>], rates: [F64]) -> (Size, F64) {
  require 1 <= members.size <= rates.size

  claim result.0 < members.size
  claim if (every member in members { not (member.weight < 0.0) }) { not (result.1 < 0.0) }

  var first: Size = 0, least = F64.infinity()
  for i, member in members {
    rate = rates[i]
    if rate > 0.0 and member.weight / rate < least { (first, least) = (i, member.weight / rate) }
  }

  (first, least)
}

// Returns the indexes of the sites that fix the ball, in rising order.
pub fn Support.indexes(self) -> List<Size> {
  claim 1 <= result.size <= n + 1
  claim every index in result {
    any site in @sites() { site.item_index() == index }
  }

  claim if @has_distinct_indexes() {
    every i in 1..result.size { result[i - 1] < result[i] }
  }

  prove if @has_distinct_indexes() {
    every i in 0..@members.size {
      every j in 0..i {
        @members[i].site.item_index() != @members[j].site.item_index()
      }
    }
  }

  // The weights add up to 1, so the heaviest is never negligible.
  heaviest = @members[@members.find_max_by(member => member.weight) else never].site.item_index()
  @members
    .filter(member => member.weight > S.negligible_weight or member.site.item_index() == heaviest)
    .map(member => member.site.item_index())
    .sorted()
}
