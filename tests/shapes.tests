// Ways to make and move the items of a test.

import balls { Ball }
import math { tau }
import random { Rng }

pub fn disc(x: F64, y: F64, radius: F64) -> Ball<2> { Ball { centre: [x, y], radius } }

pub fn as_balls<n>(points: [[F64; n]]) -> List<Ball<n>> {
  points.map(centre => Ball { centre, radius: 0.0 })
}

// In this order, each position is outside the ball of those before it.
pub fn line(count: Size) -> List<[F64; 1]> { List.filled_by(count, i => [F64(i) / F64(count)]) }

pub fn spiral(count: Size) -> List<[F64; 2]> {
  List.filled_by(count, i => {
    (radius, angle) = (F64(i) / F64(count), 0.38 * tau * F64(i))
    [radius * angle.cos(), radius * angle.sin()]
  })
}

// Each ball reaches as far from the origin as its position was, with a radius of up to `most`.
pub fn balls_reaching<n>(positions: [[F64; n]], most: F64) -> List<Ball<n>> {
  var rng = random.new(2)
  positions.map(position => {
    share = most * rng.float()
    var centre = copy position
    for edit x in centre { x *= 1.0 - share }
    Ball { centre, radius: share * position.sum(x => x * x).sqrt() }
  })
}

// Any size from 1 down to less than rounding, with each number of digits as likely.
pub fn small(edit rng: Rng) -> F64 { F64(10.0).pow(-17.0 * rng.float()) }

// `draw_shift` is called once for each axis, and its shift is scaled too.
pub fn move_and_scale<n>(edit items: List<Ball<n>>, scale: F64, draw_shift: fn() -> F64) {
  for edit item in items { item.radius *= scale }
  for axis in 0..n {
    shift = draw_shift()
    for edit item in items { item.centre[axis] = (item.centre[axis] + shift) * scale }
  }
}

// Moves items of a size of about 1 to anywhere in the range of F64s.
pub fn place_among_f64s<n>(edit rng: Rng, edit items: List<Ball<n>>) {
  scale = F64(10.0).pow(F64(rng.between(-322, 285)))
  move_and_scale(edit items, scale, () => {
    if rng.chance(0.5) { 0.0 } else { rng.normal() / small(edit rng) }
  })
}
