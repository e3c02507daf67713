// Encloses a million balls at a time. In the line, most are outside the ball of those before them,
// so admitting them in turn would take minutes, and a recursion would overflow the stack.

import balls { Ball }
import random

const count = 1_000_000

// The slowest input takes about a second.
const time_limit = 10s

data WrongBall { input: Text, radius: F64 }
data WrongBoundary { indexes: List<Size> }
data TooSlow { input: Text, time: Duration }

// Returns the boundary's indexes.
fn check<n>(input: Str, items: [Ball<n>], wanted: Ball<n>) -> List<Size> {
  start = Clock.monotonic()
  found = balls.enclose_balls(items, 7, item => item)
  time = Clock.monotonic() - start
  Console.print("{input}: {time}")
  if time > time_limit { fail TooSlow { input, time } }

  ball = found.ball
  if not ball.radius.is_near(wanted.radius, 1e-12 * wanted.radius)
      or not Ball { ..wanted, radius: 1e-6 * wanted.radius }.contains(ball.centre)
      or not items.all(item => ball.holds(item)) {
    fail WrongBall { input, radius: ball.radius }
  }

  check_f32("{input}, in single precision", items, wanted.radius)
  found.boundary_indexes
}

fn check_f32<n>(input: Str, items: [Ball<n>], radius: F64) {
  start = Clock.monotonic()
  ball = balls.enclose_balls_f32(items, 7, item => item).ball.to_ball()
  time = Clock.monotonic() - start
  Console.print("{input}: {time}")
  if time > time_limit { fail TooSlow { input, time } }

  centre_rounding = 6e-8 * ball.centre.sum(x => x.abs())
  if not ball.radius.is_near(radius, 3e-7 * radius + centre_rounding)
      or not items.all(item => ball.holds(item)) {
    fail WrongBall { input, radius: ball.radius }
  }
}

// The first three balls all touch the same end.
fn check_line() {
  items = List.filled_by(count, i => Ball { centre: [F64(i), 0.0, 0.0], radius: F64(1 + i % 3) })
  indexes = check<3>("a line", items, Ball { centre: [500_000.0, 0.0, 0.0], radius: 500_001.0 })
  if indexes.size < 2 or indexes.last() != 999_998 or indexes.count(i => i > 2) != 1 {
    fail WrongBoundary { indexes }
  }
}

// The balls are of all sizes, and reach almost to the unit sphere. The last two touch its poles.
fn check_shell<n>(input: Str) {
  var rng = random.new(1)
  items = List.filled_by(count, i => {
    var centre = [0.0; n]
    radius = rng.float()
    if i >= count - 2 {
      centre[0] = if i % 2 == 0 { 1.0 - radius } else { radius - 1.0 }
      return Ball { centre, radius }
    }

    for edit x in centre { x = rng.normal() }
    length = centre.sum(x => x * x).sqrt() * (1.0 + 1e-7 * rng.float())
    for edit x in centre { x *= (1.0 - radius) / length }
    Ball { centre, radius }
  })

  _ = check<n>(input, items, Ball { centre: [0.0; n], radius: 1.0 })
}

// Each ball touches the next from inside.
fn check_nest() {
  items =
    List.filled_by(count, i => Ball { centre: [3.0 * F64(i), 4.0 * F64(i)], radius: 5.0 * F64(i) })
  _ = check<2>("a nest", items, items[count - 1])
}

fn main() {
  repeated = Ball { centre: [0.1, 0.2, 0.3], radius: 0.4 }
  _ = check<3>("one ball repeated", List.filled(count, repeated), repeated)
  check_line()
  check_nest()
  check_shell<3>("a shell in space")
  check_shell<10>("a shell in 10 dimensions")
}
