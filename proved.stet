// A generic function is proved for the types that it's called with, so this file calls `enclose` in
// each dimension that README.md names. The package's users can't import it.

import ./balls { Enclosure, enclose }

pub fn in_1_dimension(points: [[F64; 1]], seed: i128) -> Enclosure<[F64; 1], 1> {
  enclose(points, seed, point => point)
}

pub fn in_2_dimensions(points: [[F64; 2]], seed: i128) -> Enclosure<[F64; 2], 2> {
  enclose(points, seed, point => point)
}

pub fn in_3_dimensions(points: [[F64; 3]], seed: i128) -> Enclosure<[F64; 3], 3> {
  enclose(points, seed, point => point)
}

pub fn in_4_dimensions(points: [[F64; 4]], seed: i128) -> Enclosure<[F64; 4], 4> {
  enclose(points, seed, point => point)
}
