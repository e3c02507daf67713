// Gives a ball its radius, once its centre is known. The radius is measured just as `contains` or
// `holds` does, so that neither rounding nor the search's tolerance can leave an item outside.

import ./balls { Ball, BallRefusal, Refusal }
import ./safe_size
import ./terms { holds_every, is_ball_within, is_sound, is_tight }
import ./vector { is_finite }

pub fn measure_to_points<n>(centre: [F64; n], positions: [[F64; n]]) -> Ball<n> fails Refusal {
  claim if succeeds { result.radius.is_finite() }
  claim if succeeds {
    every position in positions { result.contains(position) }
  }

  claim if succeeds {
    identical(result.centre, centre)
      and (positions.is_empty()
        or any position in positions { vector.distance(centre, position) == result.radius })
  }

  claim if fails { fails :radius_overflows }
  claim if vector.is_within(centre, safe_size.for_points)
      and (every position in positions { vector.is_within(position, safe_size.for_points) }) {
    succeeds
  }

  var radius = 0.0
  for at, position in positions {
    invariant if at == 0 {
      radius == 0.0
    } else {
      any done in positions[..at] { vector.distance(centre, done) == radius }
    }

    distance = vector.distance(centre, position)
    if not distance.is_finite() { fail :radius_overflows }
    if distance > radius { radius = distance }
  }

  Ball { centre, radius }
}

pub fn measure_to_balls<n>(centre: [F64; n], balls: [Ball<n>]) -> Ball<n> fails BallRefusal {
  proved require is_finite(centre) and every ball in balls { is_sound(ball) }

  claim if succeeds { holds_every(result, balls) }
  claim if succeeds {
    identical(result.centre, centre) and (balls.is_empty() or is_tight(result, balls))
  }

  claim if fails { fails :radius_overflows }
  claim if vector.is_within(centre, safe_size.for_balls)
      and (every ball in balls { is_ball_within(ball, safe_size.for_balls) }) {
    succeeds
  }

  var radius = 0.0
  for at, ball in balls {
    invariant if at == 0 { radius == 0.0 } else { is_tight(Ball { centre, radius }, balls[..at]) }

    reach = vector.reach(centre, ball.centre, ball.radius)
    if not reach.is_finite() { fail :radius_overflows }
    if reach > radius { radius = reach }
  }

  Ball { centre, radius }
}
