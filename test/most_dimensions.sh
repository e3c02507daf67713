#!/bin/sh
# Each call has to build and run in the most dimensions that README.md allows. That takes
# `stet build`, since tests and .stet scripts aren't optimized, and so need more stack.
#
# The limit comes from flat.stet's edges, which take 16 * n^2 bytes of a stack of 64 MiB.
set -e

folder=tmp/most_dimensions
mkdir -p $folder
trap 'rm -r $folder' EXIT

cat > $folder/main.stet <<'END'
import balls { Ball }

const n = 2000

data WrongAnswer { call: Text, radius: F64, boundary: List<Size> }

fn check(call: Str, radius: F64, boundary: [Size], wanted: F64, error: F64) {
  if not radius.is_near(wanted, error) or boundary != [0, 1] {
    fail WrongAnswer { call, radius, boundary }
  }
}

fn main() {
  points: List<[F64; n]> = [[0.0; n], [1.0; n]]
  items = points.map(centre => Ball { centre, radius: 1.0 })

  a = balls.enclose(points, 42, point => point)
  check("enclose", a.ball.radius, a.boundary_indexes, 22.36068, 1e-6)

  b = balls.enclose_balls(items, 42, item => item)
  check("enclose_balls", b.ball.radius, b.boundary_indexes, 23.36068, 1e-6)

  // These may be off by 3e-7 of their size.
  c = balls.enclose_f32(points, 42, point => point)
  check("enclose_f32", F64(c.ball.radius), c.boundary_indexes, 22.36068, 7e-6)

  d = balls.enclose_balls_f32(items, 42, item => item)
  check("enclose_balls_f32", F64(d.ball.radius), d.boundary_indexes, 23.36068, 7e-6)
}
END

stet build $folder/main.stet -o $folder/main
$folder/main
