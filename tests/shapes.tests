// Ways to make and move the items of a test.

import balls { Ball }
import random { Rng }

pub fn disc(x: F64, y: F64, radius: F64) -> Ball<2> { Ball { centre: [x, y], radius } }

pub fn as_balls<n>(points: [[F64; n]]) -> List<Ball<n>> {
  points.map(centre => Ball { centre, radius: 0.0 })
}

// Any size from 1 down to less than rounding, with each number of digits as likely.
pub fn small(edit rng: Rng) -> F64 { F64(10.0).pow(-17.0 * rng.float()) }

// `draw_shift` is called once for each axis, and its shift is scaled too.
pub fn move_and_scale<n>(edit items: List<Ball<n>>, scale: F64, draw_shift: fn() -> F64) {
  for edit item in items { item.radius *= scale }
  for axis in 0..n {
    shift = draw_shift()
    for edit item in items { item.centre[axis] = (item.centre[axis] + shift) * scale }
  }
}

// Moves items of a size of about 1 to anywhere in the range of F64s.
pub fn place_among_f64s<n>(edit rng: Rng, edit items: List<Ball<n>>) {
  scale = F64(10.0).pow(F64(rng.between(-322, 285)))
  move_and_scale(edit items, scale, () => {
    if rng.chance(0.5) { 0.0 } else { rng.normal() / small(edit rng) }
  })
}
