// Encloses a million balls at a time. In the line, most are outside the ball of those before them,
// so admitting them in turn would take minutes, and a recursion would overflow the stack.

import balls { Ball }
import random
import ./shared/inputs { draw_from_shell }
import ./shared/measure { Trial }

const count = 1_000_000

// The slowest input takes about a second.
const time_limit = 10s

data WrongBoundary { indexes: List<Size> }

// Returns the boundary's indexes.
fn check<n>(input: Str, items: [Ball<n>], wanted: Ball<n>) -> List<Size> {
  double = Trial { input, precision: :double, radius: wanted.radius, time_limit }
  found = double.time(() => balls.enclose_balls(items, 7, item => item))
  is_centred = Ball { ..wanted, radius: 1e-6 * wanted.radius }.contains(found.ball.centre)
  double.check(found.ball, is_centred and items.all(item => found.ball.holds(item)))

  single = Trial { ..double, precision: :single }
  stored = single.time(() => balls.enclose_balls_f32(items, 7, item => item)).ball.to_ball()
  single.check(stored, items.all(item => stored.holds(item)))
  found.boundary_indexes
}

// The first three balls all touch the same end.
fn check_line() {
  items = List.filled_by(count, i => Ball { centre: [F64(i), 0.0, 0.0], radius: F64(1 + i % 3) })
  indexes = check<3>("a line", items, Ball { centre: [500_000.0, 0.0, 0.0], radius: 500_001.0 })
  if indexes.size < 2 or indexes.last() != 999_998 or indexes.count(i => i > 2) != 1 {
    fail WrongBoundary { indexes }
  }
}

// The balls are of all sizes, and reach almost to the unit sphere. The last two touch its poles.
fn check_shell<n>(input: Str) {
  var rng = random.new(1)
  items = List.filled_by(count, i => {
    var centre = [0.0; n]
    radius = rng.float()
    if i < count - 2 {
      centre = draw_from_shell<n>(edit rng, 1e-7)
    } else {
      centre[0] = if i % 2 == 0 { 1.0 } else { -1.0 }
    }

    for edit x in centre { x *= 1.0 - radius }
    Ball { centre, radius }
  })

  _ = check<n>(input, items, Ball { centre: [0.0; n], radius: 1.0 })
}

// Each ball touches the next from inside.
fn check_nest() {
  items =
    List.filled_by(count, i => Ball { centre: [3.0 * F64(i), 4.0 * F64(i)], radius: 5.0 * F64(i) })
  _ = check<2>("a nest", items, items[count - 1])
}

fn main() {
  repeated = Ball { centre: [0.1, 0.2, 0.3], radius: 0.4 }
  _ = check<3>("one ball repeated", List.filled(count, repeated), repeated)
  check_line()
  check_nest()
  check_shell<3>("a shell in space")
  check_shell<10>("a shell in 10 dimensions")
}
