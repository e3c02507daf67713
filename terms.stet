// The terms that the claims on the four calls are written in. They're kept apart from the code that
// they judge, so that one slip can't change both.

import ./balls { Ball, BallF32 }
import ./single
import ./vector

pub spec fn is_bounded<n>(ball: Ball<n>) -> Bool {
  ball.radius.is_finite() and every x in ball.centre { x.is_finite() }
}

pub spec fn is_sound<n>(ball: Ball<n>) -> Bool { is_bounded(ball) and not (ball.radius < 0.0) }

pub spec fn is_ball_within<n>(ball: Ball<n>, limit: F64) -> Bool {
  vector.is_within(ball.centre, limit) and ball.radius <= limit
}

pub spec fn holds_every<n>(holder: Ball<n>, balls: [Ball<n>]) -> Bool {
  every ball in balls { holder.holds(ball) }
}

// The holder's radius is just what `holds` needs for one of the balls.
pub spec fn is_tight<n>(holder: Ball<n>, balls: [Ball<n>]) -> Bool {
  any ball in balls {
    vector.reach(holder.centre, ball.centre, ball.radius) == holder.radius
  }
}

// The ball at this index is the first of the largest, and holds them all.
pub spec fn is_first_holder<n>(at: Int, balls: [Ball<n>]) -> Bool {
  0 <= at < balls.size and holds_every(balls[at], balls) and every i, ball in balls {
    if i < at { ball.radius < balls[at].radius } else { ball.radius <= balls[at].radius }
  }
}

// The centre is inside the positions' bounding box, so on no axis is it beyond them all.
pub spec fn is_in_box_of<n>(centre: [F64; n], positions: [[F64; n]]) -> Bool {
  every axis in 0..n {
    (any position in positions { position[axis] <= centre[axis] })
      and any position in positions { position[axis] >= centre[axis] }
  }
}

// The boundary is a few of the caller's own items, in their order, with none taken twice.
pub spec fn is_boundary_of<Item>(
  items: [Item],
  boundary: [Item],
  indexes: [Size],
  dimension: Int,
) -> Bool {
  are_boundary_indexes(indexes, items.size, dimension)
    and boundary.size == indexes.size
    and every i, index in indexes { identical(boundary[i], items[index]) }
}

// This repeats a part of `is_boundary_of`, because a spec function can't remove a guard. Without
// it, a user's `items[index]` would keep one, and `must only panic explicitly` would refuse that.
pub fn is_safe_to_index(item_count: Size, boundary_size: Size, indexes: [Size]) -> Bool {
  boundary_size == indexes.size and indexes.all(index => index < item_count)
}

pub spec fn are_boundary_indexes(indexes: [Size], item_count: Int, dimension: Int) -> Bool {
  1 <= indexes.size <= dimension + 1
    and (every i in 1..indexes.size { indexes[i - 1] < indexes[i] })
    and every index in indexes { index < item_count }
}

// The centre is the nearest to the ordinary one, and a ball that's made of F32s is unchanged.
pub spec fn is_rounding_of<n>(rounded: BallF32<n>, ordinary: Ball<n>) -> Bool {
  (every axis, x in ordinary.centre { identical(rounded.centre[axis], F32(x)) })
    and if single.is_exact(ordinary.radius) and single.are_exact(ordinary.centre) {
      F64(rounded.radius) == ordinary.radius
    }
}
