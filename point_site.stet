// How a Support encloses points. A size is a squared radius.

import ./flat
import ./support {
  Member, Members, Site, can_be_members, first_to_run_out, give_up_weight, has_site,
  weight_to_close,
}
import ./vector { add_scaled, squared_distance }

// A position, and the index of the caller's point that it came from.
pub data PointSite<n> { index: Size, position: [F64; n] }

pub PointSite<n> is Site<n> {
  // Leaving such a member out moves the centre by no more than this share of the diameter.
  negligible_weight = 1e-12

  fn item_index(self) -> Size { @index }
  fn own_centre(self) -> [F64; n] { @position }
  fn own_size(self) -> F64 { 0.0 }
  fn size_from(self, centre: [F64; n]) -> F64 { squared_distance(@position, centre) }

  fn join(self, edit members: Members<PointSite<n>, n>, edit centre: [F64; n]) {
    claim has_site(members, self)

    var weight = 0.0
    loop {
      invariant not (weight < 0.0) and can_be_members(members)
      invariant every member in members { has_site(old members, member.site) }

      // No member was outside the ball, and the site was, so it won't be a member twice.
      invariant every member in members { not identical(member.site, self) }

      // As the site takes weight from the members, the centre moves along the normal. So it stays
      // equally far from all of them, while the site's excess falls at a steady rate.
      projection = flat.project(@position, members.map(member => member.site.position))
      excess =
        squared_distance(@position, centre) - squared_distance(members[0].site.position, centre)
      needed = weight_to_close(excess, projection.normal)
      (leaver, available) = first_to_run_out(members, projection.weights)

      // A lone member keeps half the weight, and n + 1 members leave no direction to move in.
      reaches_surface = members.size == 1 or (members.size <= n and needed <= available)
      step = if reaches_surface { needed } else { available }

      weight += step
      centre = add_scaled(centre, step, projection.normal)
      give_up_weight(edit members, step, projection.weights)

      if reaches_surface { break }
      members.remove(leaver)
    }

    members.push(Member { site: self, weight })
  }
}
