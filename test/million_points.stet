// Encloses a million points at a time. In the line, each is outside the ball of those before it, so
// admitting them in turn would take minutes, and a recursion would overflow the stack.

import balls
import math { tau }
import random

const count = 1_000_000

// The slowest input takes about half a second, so only work that isn't linear comes near this.
const time_limit = 30s

data WrongBall { input: Text, radius: F64 }
data TooSlow { input: Text, time: Duration }

fn check<n>(input: Str, points: [[F64; n]], radius: F64) {
  start = Clock.monotonic()
  ball = balls.enclose(points, 7, point => point).ball
  time = Clock.monotonic() - start
  Console.print("{input}: {time}")
  if time > time_limit { fail TooSlow { input, time } }

  if not ball.radius.is_near(radius, 1e-12 * radius)
      or not points.all(point => ball.contains(point)) {
    fail WrongBall { input, radius: ball.radius }
  }

  check_f32("{input}, in single precision", points, radius)
}

fn check_f32<n>(input: Str, points: [[F64; n]], radius: F64) {
  start = Clock.monotonic()
  ball = balls.enclose_f32(points, 7, point => point).ball.to_ball()
  time = Clock.monotonic() - start
  Console.print("{input}: {time}")
  if time > time_limit { fail TooSlow { input, time } }

  centre_rounding = 6e-8 * ball.centre.sum(x => x.abs())
  if not ball.radius.is_near(radius, 3e-7 * radius + centre_rounding)
      or not points.all(point => ball.contains(point)) {
    fail WrongBall { input, radius: ball.radius }
  }
}

fn on_circle(radius: F64, angle: F64) -> [F64; 2] { [radius * angle.cos(), radius * angle.sin()] }

// The points fill a thin shell just inside the unit sphere, and the last two are its poles.
fn shell<n>() -> List<[F64; n]> {
  var rng = random.new(1)
  List.filled_by(count, i => {
    var point = [0.0; n]
    if i >= count - 2 {
      point[0] = if i % 2 == 0 { 1.0 } else { -1.0 }
      return point
    }

    for edit x in point { x = rng.normal() }
    length = point.sum(x => x * x).sqrt() * (1.0 + 1e-7 * rng.float())
    for edit x in point { x /= length }
    point
  })
}

fn main() {
  check<3>("one point repeated", List.filled(count, [0.1, 0.2, 0.3]), 0.0)
  check<2>("a line", List.filled_by(count, i => [6.0 * F64(i), 8.0 * F64(i)]), 5.0 * F64(count - 1))
  check<2>("a circle", List.filled_by(count, i => on_circle(1.0, tau * F64(i) / F64(count))), 1.0)
  check<3>("a shell in space", shell<3>(), 1.0)
  check<10>("a shell in 10 dimensions", shell<10>(), 1.0)
}
