// Rounds an ordinary answer to single precision, so that every item is still inside.

import ./balls { Ball, BallF32, TooLargeForF32 }
import ./final_pass { measure_to_balls, measure_to_points }
import ./safe_size
import ./single
import ./terms { holds_every, is_ball_within, is_in_box_of, is_rounding_of, is_sound, is_tight }
import ./vector

pub fn round_around_points<n>(ordinary: Ball<n>, positions: [[F64; n]]) -> BallF32<n>
    fails TooLargeForF32 {
  proved require not positions.is_empty()

  claim if succeeds {
    every position in positions { result.to_ball().contains(position) }
  }

  claim if succeeds {
    any position in positions {
      single.is_barely_above(result.radius, vector.distance(result.to_ball().centre, position))
    }
  }

  claim if fails and is_in_box_of(ordinary.centre, positions) {
    any position in positions { not vector.is_within(position, safe_size.for_f32) }
  }

  rounded(ordinary.centre, centre => measure_to_points(centre, positions))
}

pub fn round_around_balls<n>(ordinary: Ball<n>, balls: [Ball<n>]) -> BallF32<n>
    fails TooLargeForF32 {
  proved require not balls.is_empty() and holds_every(ordinary, balls) and is_tight(ordinary, balls)

  claim if succeeds { is_rounding_of(result, ordinary) }
  claim if succeeds {
    is_sound(result.to_ball()) and holds_every(result.to_ball(), balls)
  }

  claim if succeeds {
    any ball in balls {
      single.is_barely_above(
        result.radius,
        vector.reach(result.to_ball().centre, ball.centre, ball.radius),
      )
    }
  }

  claim if fails and is_in_box_of(ordinary.centre, balls.map(ball => ball.centre)) {
    any ball in balls { not is_ball_within(ball, safe_size.for_f32) }
  }

  spec var needed = ordinary
  stored = rounded(ordinary.centre, centre => {
    ball = measure_to_balls(centre, balls)
    spec needed = ball

    // A centre that's made of F32s doesn't move, so it needs the same radius, which isn't rounded
    // if it's an F32 too.
    prove if single.are_exact(ordinary.centre) { ball.radius == ordinary.radius }
    proof single.equals_are_exact(ordinary.radius, ball.radius)
    ball
  })

  // The claims measure from the stored centre, so the prover has to see that it's the same one.
  prove identical(stored.to_ball().centre, needed.centre)
  proof stays_tight(needed, stored.radius, balls)
  stored
}

// A radius that's barely above a tight one is barely above what some ball needs. The prover finds
// that ball here, but not among all the other facts in `round_around_balls`.
proof fn stays_tight<n>(holder: Ball<n>, radius: F32, balls: [Ball<n>]) {
  require is_tight(holder, balls), single.is_barely_above(radius, holder.radius)

  claim any ball in balls {
    single.is_barely_above(radius, vector.reach(holder.centre, ball.centre, ball.radius))
  }
}

// Rounding moves the centre, so `measure` has to give the ball around the items from there.
fn rounded<n, E>(ordinary_centre: [F64; n], measure: fn([F64; n]) -> Ball<n> fails E) -> BallF32<n>
    fails TooLargeForF32 {
  centre = single.nearest(ordinary_centre) else fail TooLargeForF32 {}
  needed = measure(single.to_f64s(centre)) catch _ { fail TooLargeForF32 {} }
  radius = single.rounded_up(needed.radius) else fail TooLargeForF32 {}
  BallF32 { centre, radius }
}
