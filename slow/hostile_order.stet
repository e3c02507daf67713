// Someone who knows the seed can order a line so that every point is admitted in turn. That takes
// a minute or two, but it mustn't cost accuracy. A tolerance that grew at each admission once
// missed the last point here.

import balls
import random

const count = 262_200
const seed = 7

data WrongRadius { found: F64, smallest: F64 }

fn main() {
  last = F64(count - 1) * (1.0 + 1.7e-12)
  wanted = List.filled_by(count, i => F64(i)) + [last]

  var order = List.filled_by(wanted.size, i => i), rng = random.new(seed)
  rng.shuffle(edit order)

  var points = copy wanted
  for i, at in order { points[at] = wanted[i] }

  found = balls.enclose(points, seed, point => [point]).ball.radius
  smallest = last / 2.0
  if not found.is_near(smallest, 1e-12 * smallest) { fail WrongRadius { found, smallest } }
}
