// The terms that the claims on the four calls are written in. They're kept apart from the code that
// they judge, so that one slip can't change both.

import ./balls { Ball, BallF32, EnclosureF32 }
import ./single
import ./vector

pub spec fn is_bounded<n>(ball: Ball<n>) -> Bool {
  ball.radius.is_finite() and every x in ball.centre { x.is_finite() }
}

pub spec fn is_sound<n>(ball: Ball<n>) -> Bool { is_bounded(ball) and not (ball.radius < 0.0) }

// The centre is the nearest to the ordinary one, and a ball that's made of F32s is unchanged.
pub spec fn is_rounding_of<n>(rounded: BallF32<n>, ordinary: Ball<n>) -> Bool {
  (every axis, x in ordinary.centre { identical(rounded.centre[axis], F32(x)) })
    and if single.is_exact(ordinary.radius) and single.are_exact(ordinary.centre) {
      F64(rounded.radius) == ordinary.radius
    }
}

pub spec fn is_boundary_of<Item: Copy, n>(items: [Item], found: EnclosureF32<Item, n>) -> Bool {
  found.boundary.size == found.boundary_indexes.size and every i, index in found.boundary_indexes {
    index < items.size and identical(found.boundary[i], items[index])
  }
}

pub spec fn holds_every<n>(holder: Ball<n>, balls: [Ball<n>]) -> Bool {
  every ball in balls { holder.holds(ball) }
}

pub spec fn is_tight<n>(holder: Ball<n>, balls: [Ball<n>]) -> Bool {
  any ball in balls {
    vector.reach(holder.centre, ball.centre, ball.radius) == holder.radius
  }
}

pub spec fn is_in_box_of_centres<n>(centre: [F64; n], balls: [Ball<n>]) -> Bool {
  every axis in 0..n {
    (any ball in balls { ball.centre[axis] <= centre[axis] })
      and any ball in balls { ball.centre[axis] >= centre[axis] }
  }
}

pub spec fn is_first_holder<n>(at: Int, balls: [Ball<n>]) -> Bool {
  0 <= at < balls.size and holds_every(balls[at], balls) and every i, ball in balls {
    if i < at { ball.radius < balls[at].radius } else { ball.radius <= balls[at].radius }
  }
}

pub spec fn is_ball_within<n>(ball: Ball<n>, limit: F64) -> Bool {
  vector.is_within(ball.centre, limit) and ball.radius <= limit
}

pub spec fn is_rising(indexes: [Size]) -> Bool {
  every i in 1..indexes.size { indexes[i - 1] < indexes[i] }
}

pub spec fn is_between<n>(centre: [F64; n], positions: [[F64; n]]) -> Bool {
  every axis in 0..n {
    (any position in positions { position[axis] <= centre[axis] })
      and any position in positions { position[axis] >= centre[axis] }
  }
}
