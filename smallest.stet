// Finds the smallest ball around input that has been checked. It moves the items into a Frame, has
// the search find the centre, and leaves the radius to the final pass.

import ./ball_site { BallSite }
import ./balls { Ball, BallRefusal, Refusal }
import ./final_pass { measure_to_balls, measure_to_points }
import ./frame { Frame }
import ./point_site { PointSite }
import ./safe_size
import ./support { Site }
import ./terms {
  are_boundary_indexes, holds_every, is_ball_within, is_first_holder, is_in_box_of, is_sound,
  is_tight,
}
import ./vector { is_finite }
import ./welzl

// Returns the smallest ball, and the indexes of the positions that fix it.
pub fn around_points<n>(positions: [[F64; n]], seed: i128) -> (Ball<n>, List<Size>) fails Refusal {
  require not positions.is_empty()
  proved require every position in positions { is_finite(position) }

  // A caller's guards only learn these from `enclose` if they're claimed here too.
  claim if succeeds { result.0.radius.is_finite() }
  claim if fails { fails :radius_overflows }

  (centre, indexes) = locate<PointSite<n>, n>(
    positions,
    0.0,
    seed,
    (index, position, _) => PointSite { index, position },
  )

  (measure_to_points(centre, positions), indexes)
}

// Returns the smallest ball, and the indexes of the balls that fix it.
pub fn around_balls<n>(balls: [Ball<n>], seed: i128) -> (Ball<n>, List<Size>) fails BallRefusal {
  require not balls.is_empty()
  proved require every ball in balls { is_sound(ball) }

  claim if succeeds { holds_every(result.0, balls) and is_tight(result.0, balls) }
  claim if succeeds {
    is_in_box_of(result.0.centre, balls.map(ball => ball.centre))
  }

  claim if succeeds { are_boundary_indexes(result.1, balls.size, n) }

  claim if fails {
    fails :radius_overflows and any ball in balls { not is_ball_within(ball, safe_size.for_balls) }
  }

  claim every at, ball in balls {
    if is_first_holder(at, balls) { succeeds and result.0 == ball and result.1 == [at] }
  }

  // A ball only holds smaller ones and copies of itself, so this is the only one to try.
  at = balls.find_max_by(ball => ball.radius) else never
  largest = Ball { ..balls[at], radius: balls[at].radius.abs() }  // It may be minus zero.
  if balls.all(ball => largest.holds(ball)) { return (largest, [at]) }

  positions = balls.map(ball => ball.centre)
  (centre, indexes) = locate<BallSite<n>, n>(
    positions,
    largest.radius,
    seed,
    (index, position, frame) => {
      BallSite { index, position, radius: frame.length_to_local(balls[index].radius) }
    },
  )

  (measure_to_balls(centre, balls), indexes)
}

// Returns the smallest ball's centre, and the indexes of the items that fix it. `site_of` gives the
// site for an index and its local position.
fn locate<S: Site<n>, n>(
  positions: [[F64; n]],
  largest_radius: F64,
  seed: i128,
  site_of: fn(Size, [F64; n], Frame<n>) -> S,
) -> ([F64; n], List<Size>) {
  require not positions.is_empty()
  proved require every position in positions { is_finite(position) }

  claim are_boundary_indexes(result.1, positions.size, n)
  claim is_finite(result.0) and is_in_box_of(result.0, positions)

  frame = Frame<n>.around(positions, largest_radius)
  sites = List.filled_by(positions.size, index => {
    site_of(index, frame.to_local(positions[index]), frame)
  })

  // So different members have different indexes, and each is in range.
  prove every i, site in sites { site.item_index() == i }

  support = welzl.search<S, n>(sites, seed)
  centre = frame.mean_from_local(support.centre)
  if not is_finite(support.centre) or not is_finite(centre) { centre_was_lost() }

  (centre, support.indexes())
}

// Only a bug gets here. Ruling it out would take a proof about rounding in the search's geometry.
pub fn centre_was_lost() -> never { panic("a Support's centre is a mean of finite positions") }
