// Checks that README.md's margin for a test in F32s, such as a shader's, is enough.

import balls { BallF32, enclose_f32 }
import random { Rng }

// This adds about 30 roundings' worth to the squared radius, and a test loses at most about 10.
const margin: F32 = 1.000001
const least_radius: F32 = 1e-18
const most_radius: F32 = 1e18

fn sphere_around<n>(mesh: [[F32; n]], seed: Int) -> BallF32<n> {
  enclose_f32(mesh, seed, vertex => {
    var position = [0.0; n]
    for axis in 0..n { position[axis] = F64(vertex[axis]) }
    position
  }).ball
}

// A graphics card may flush the tiniest floats to zero.
fn square(x: F32, flushes: Bool) -> F32 {
  if flushes and x * x < 1.17549435e-38 { 0.0 } else { x * x }
}

fn squared_distance<n>(a: [F32; n], b: [F32; n], flushes: Bool = false) -> F32 {
  var sum: F32 = 0.0
  for axis in 0..n { sum += square(a[axis] - b[axis], flushes) }
  sum
}

fn expect_inside<n>(mesh: [[F32; n]], sphere: BallF32<n>) {
  radius = sphere.radius * margin
  for vertex in mesh {
    for flushes in [false, true] {
      squared = squared_distance(vertex, sphere.centre, flushes)
      expect squared <= square(radius, flushes) and squared.sqrt() <= radius
    }
  }
}

test "a vertex that a test in F32s loses is inside with the margin" (seed: Int) {
  mesh: List<[F32; 3]> = [[0.0, 1.0, 0.0], [0.0, 5.0, 7.0], [4.0, 9.0, 1.0]]
  sphere = sphere_around(mesh, seed)
  expect sphere == BallF32<3> { centre: [1.4583334, 5.0416665, 2.3333333], radius: 4.889402 }
  expect squared_distance(mesh[1], sphere.centre) == 23.906254
  expect sphere.radius * sphere.radius == 23.906252
  expect_inside(mesh, sphere)
}

// The ends of the range get more than their share. A mesh may be thin, or far from the origin.
fn any_mesh<n>(edit rng: Rng) -> List<[F32; n]> {
  size = F64(10.0).pow(match rng.below(4) {
    0 => -18.0
    1 => 18.0
    else => 36.0 * rng.float() - 18.0
  })

  var mesh = List.filled(Size(rng.between(1, 8)), [F32(0.0); n])
  for axis in 0..n {
    width = if rng.chance(0.7) { size } else { size.ldexp(-rng.below(14)) }
    shift = if rng.chance(0.7) { 0.0 } else { rng.normal() * size.ldexp(rng.below(26)) }
    for edit vertex in mesh { vertex[axis] = F32(shift + width * rng.normal()) }
  }

  mesh
}

fn expect_margin_is_enough<n>(seed: Int) {
  var rng = random.new(seed)
  for _ in 0..200 {
    mesh = any_mesh<n>(edit rng)
    sphere = sphere_around(mesh, seed)
    if sphere.radius == 0.0 or least_radius <= sphere.radius <= most_radius {
      expect_inside(mesh, sphere)
    }
  }
}

test "the margin keeps every vertex inside, over the whole range of radii" (seed: Int) {
  expect_margin_is_enough<1>(seed)
  expect_margin_is_enough<2>(seed)
  expect_margin_is_enough<3>(seed)
  expect_margin_is_enough<4>(seed)
}
