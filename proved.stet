// A generic function is proved for the types and closures that it's called with, so this file calls
// each of the package's searches in each way that README.md names. The package's users can't import
// it. Each function is named for its kind of item, with `_f32` for single precision.

import ./balls { Ball, Enclosure, EnclosureF32 }
import ./balls { enclose, enclose_balls, enclose_balls_f32, enclose_f32 }

pub fn points_in_1d(points: [[F64; 1]], seed: i128) -> Enclosure<[F64; 1], 1> {
  enclose(points, seed, point => point)
}

pub fn points_in_2d(points: [[F64; 2]], seed: i128) -> Enclosure<[F64; 2], 2> {
  enclose(points, seed, point => point)
}

pub fn points_in_3d(points: [[F64; 3]], seed: i128) -> Enclosure<[F64; 3], 3> {
  enclose(points, seed, point => point)
}

pub fn points_in_4d(points: [[F64; 4]], seed: i128) -> Enclosure<[F64; 4], 4> {
  enclose(points, seed, point => point)
}

// A record that holds other data beside any coordinates at all.
pub data Labelled<n> { label: Text, position: [F64; n] }

pub fn labelled_in_1d(points: [Labelled<1>], seed: i128) -> Enclosure<Labelled<1>, 1> {
  enclose(points, seed, point => point.position)
}

pub fn labelled_in_2d(points: [Labelled<2>], seed: i128) -> Enclosure<Labelled<2>, 2> {
  enclose(points, seed, point => point.position)
}

pub fn labelled_in_3d(points: [Labelled<3>], seed: i128) -> Enclosure<Labelled<3>, 3> {
  enclose(points, seed, point => point.position)
}

pub fn labelled_in_4d(points: [Labelled<4>], seed: i128) -> Enclosure<Labelled<4>, 4> {
  enclose(points, seed, point => point.position)
}

pub data Town { name: Text, east: F64, north: F64 }

pub fn towns(points: [Town], seed: i128) -> Enclosure<Town, 2> {
  enclose(points, seed, town => [town.east, town.north])
}

pub data Vertex { x: F32, y: F32, z: F32 }

pub fn vertices(points: [Vertex], seed: i128) -> Enclosure<Vertex, 3> {
  enclose(points, seed, vertex => [F64(vertex.x), F64(vertex.y), F64(vertex.z)])
}

// The points are ids, and the function looks them up in a table that it has captured.
pub fn looked_up(ids: [u16], rows: [[F64; 3]], seed: i128) -> Enclosure<u16, 3> {
  enclose(ids, seed, id => rows.get(id) else [0.0; 3])
}

pub fn balls_in_1d(items: [Ball<1>], seed: i128) -> Enclosure<Ball<1>, 1> {
  enclose_balls(items, seed, item => item)
}

pub fn balls_in_2d(items: [Ball<2>], seed: i128) -> Enclosure<Ball<2>, 2> {
  enclose_balls(items, seed, item => item)
}

pub fn balls_in_3d(items: [Ball<3>], seed: i128) -> Enclosure<Ball<3>, 3> {
  enclose_balls(items, seed, item => item)
}

pub fn balls_in_4d(items: [Ball<4>], seed: i128) -> Enclosure<Ball<4>, 4> {
  enclose_balls(items, seed, item => item)
}

pub data Node { name: Text, bounds: Ball<3> }

pub fn nodes(items: [Node], seed: i128) -> Enclosure<Node, 3> {
  enclose_balls(items, seed, node => node.bounds)
}

pub data WideTown { name: Text, east: F64, north: F64, extent: F64 }

pub fn wide_towns(items: [WideTown], seed: i128) -> Enclosure<WideTown, 2> {
  enclose_balls(items, seed, town => Ball { centre: [town.east, town.north], radius: town.extent })
}

pub fn points_in_1d_f32(points: [[F64; 1]], seed: i128) -> EnclosureF32<[F64; 1], 1> {
  enclose_f32(points, seed, point => point)
}

pub fn points_in_2d_f32(points: [[F64; 2]], seed: i128) -> EnclosureF32<[F64; 2], 2> {
  enclose_f32(points, seed, point => point)
}

pub fn points_in_3d_f32(points: [[F64; 3]], seed: i128) -> EnclosureF32<[F64; 3], 3> {
  enclose_f32(points, seed, point => point)
}

pub fn points_in_4d_f32(points: [[F64; 4]], seed: i128) -> EnclosureF32<[F64; 4], 4> {
  enclose_f32(points, seed, point => point)
}

pub fn vertices_f32(points: [Vertex], seed: i128) -> EnclosureF32<Vertex, 3> {
  enclose_f32(points, seed, vertex => [F64(vertex.x), F64(vertex.y), F64(vertex.z)])
}

pub fn balls_in_1d_f32(items: [Ball<1>], seed: i128) -> EnclosureF32<Ball<1>, 1> {
  enclose_balls_f32(items, seed, item => item)
}

pub fn balls_in_2d_f32(items: [Ball<2>], seed: i128) -> EnclosureF32<Ball<2>, 2> {
  enclose_balls_f32(items, seed, item => item)
}

pub fn balls_in_3d_f32(items: [Ball<3>], seed: i128) -> EnclosureF32<Ball<3>, 3> {
  enclose_balls_f32(items, seed, item => item)
}

pub fn balls_in_4d_f32(items: [Ball<4>], seed: i128) -> EnclosureF32<Ball<4>, 4> {
  enclose_balls_f32(items, seed, item => item)
}

pub fn nodes_f32(items: [Node], seed: i128) -> EnclosureF32<Node, 3> {
  enclose_balls_f32(items, seed, node => node.bounds)
}
