// Encloses a million points at a time. In the line, each is outside the ball of those before it, so
// admitting them in turn would take minutes, and a recursion would overflow the stack.

import balls
import math { tau }
import ./shared/inputs
import ./shared/measure { Trial }

const count = 1_000_000

// The slowest input takes about half a second, so only work that isn't linear comes near this.
const time_limit = 30s

fn check<n>(input: Str, points: [[F64; n]], radius: F64) {
  double = Trial { input, precision: :double, radius, time_limit }
  ball = double.time(() => balls.enclose(points, 7, point => point)).ball
  double.check(ball, points.all(point => ball.contains(point)))

  single = Trial { ..double, precision: :single }
  stored = single.time(() => balls.enclose_f32(points, 7, point => point)).ball.to_ball()
  single.check(stored, points.all(point => stored.contains(point)))
}

fn on_circle(radius: F64, angle: F64) -> [F64; 2] { [radius * angle.cos(), radius * angle.sin()] }

// The points fill a thin shell just inside the unit sphere, and the last two are its poles.
fn shell_with_poles<n>() -> List<[F64; n]> {
  var poles = List.filled(2, [0.0; n])
  (poles[0][0], poles[1][0]) = (1.0, -1.0)
  inputs.shell<n>(count - 2, 1e-7) + poles
}

fn main() {
  check<3>("one point repeated", List.filled(count, [0.1, 0.2, 0.3]), 0.0)
  check<2>("a line", List.filled_by(count, i => [6.0 * F64(i), 8.0 * F64(i)]), 5.0 * F64(count - 1))
  check<2>("a circle", List.filled_by(count, i => on_circle(1.0, tau * F64(i) / F64(count))), 1.0)
  check<3>("a shell in space", shell_with_poles<3>(), 1.0)
  check<10>("a shell in 10 dimensions", shell_with_poles<10>(), 1.0)
}
