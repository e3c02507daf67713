// A generic function is proved for the types and closures that it's called with, so this file calls
// each of the package's searches in each way that README.md names. The package's users can't import
// it.

import ./balls { Ball, Enclosure, EnclosureF32 }
import ./balls { enclose, enclose_balls, enclose_balls_f32, enclose_f32 }

pub fn in_1_dimension(points: [[F64; 1]], seed: i128) -> Enclosure<[F64; 1], 1> {
  enclose(points, seed, point => point)
}

pub fn in_2_dimensions(points: [[F64; 2]], seed: i128) -> Enclosure<[F64; 2], 2> {
  enclose(points, seed, point => point)
}

pub fn in_3_dimensions(points: [[F64; 3]], seed: i128) -> Enclosure<[F64; 3], 3> {
  enclose(points, seed, point => point)
}

pub fn in_4_dimensions(points: [[F64; 4]], seed: i128) -> Enclosure<[F64; 4], 4> {
  enclose(points, seed, point => point)
}

// A record that holds other data beside any coordinates at all.
pub data Labelled<n> { label: Text, position: [F64; n] }

pub fn labelled_in_1(points: [Labelled<1>], seed: i128) -> Enclosure<Labelled<1>, 1> {
  enclose(points, seed, point => point.position)
}

pub fn labelled_in_2(points: [Labelled<2>], seed: i128) -> Enclosure<Labelled<2>, 2> {
  enclose(points, seed, point => point.position)
}

pub fn labelled_in_3(points: [Labelled<3>], seed: i128) -> Enclosure<Labelled<3>, 3> {
  enclose(points, seed, point => point.position)
}

pub fn labelled_in_4(points: [Labelled<4>], seed: i128) -> Enclosure<Labelled<4>, 4> {
  enclose(points, seed, point => point.position)
}

pub data Town { name: Text, east: F64, north: F64 }

pub fn towns(points: [Town], seed: i128) -> Enclosure<Town, 2> {
  enclose(points, seed, town => [town.east, town.north])
}

pub data Vertex { x: F32, y: F32, z: F32 }

pub fn vertices(points: [Vertex], seed: i128) -> Enclosure<Vertex, 3> {
  enclose(points, seed, vertex => [F64(vertex.x), F64(vertex.y), F64(vertex.z)])
}

// The points are ids, and the function looks them up in a table that it has captured.
pub fn looked_up(ids: [u16], rows: [[F64; 3]], seed: i128) -> Enclosure<u16, 3> {
  enclose(ids, seed, id => rows.get(id) else [0.0; 3])
}

pub fn balls_in_1_dimension(items: [Ball<1>], seed: i128) -> Enclosure<Ball<1>, 1> {
  enclose_balls(items, seed, item => item)
}

pub fn balls_in_2_dimensions(items: [Ball<2>], seed: i128) -> Enclosure<Ball<2>, 2> {
  enclose_balls(items, seed, item => item)
}

pub fn balls_in_3_dimensions(items: [Ball<3>], seed: i128) -> Enclosure<Ball<3>, 3> {
  enclose_balls(items, seed, item => item)
}

pub fn balls_in_4_dimensions(items: [Ball<4>], seed: i128) -> Enclosure<Ball<4>, 4> {
  enclose_balls(items, seed, item => item)
}

pub data Node { name: Text, bounds: Ball<3> }

pub fn nodes(items: [Node], seed: i128) -> Enclosure<Node, 3> {
  enclose_balls(items, seed, node => node.bounds)
}

pub data WideTown { name: Text, east: F64, north: F64, extent: F64 }

pub fn wide_towns(items: [WideTown], seed: i128) -> Enclosure<WideTown, 2> {
  enclose_balls(items, seed, town => Ball { centre: [town.east, town.north], radius: town.extent })
}

pub fn f32_in_1(points: [[F64; 1]], seed: i128) -> EnclosureF32<[F64; 1], 1> {
  enclose_f32(points, seed, point => point)
}

pub fn f32_in_2(points: [[F64; 2]], seed: i128) -> EnclosureF32<[F64; 2], 2> {
  enclose_f32(points, seed, point => point)
}

pub fn f32_in_3(points: [[F64; 3]], seed: i128) -> EnclosureF32<[F64; 3], 3> {
  enclose_f32(points, seed, point => point)
}

pub fn f32_in_4(points: [[F64; 4]], seed: i128) -> EnclosureF32<[F64; 4], 4> {
  enclose_f32(points, seed, point => point)
}

pub fn vertices_f32(points: [Vertex], seed: i128) -> EnclosureF32<Vertex, 3> {
  enclose_f32(points, seed, vertex => [F64(vertex.x), F64(vertex.y), F64(vertex.z)])
}

pub fn balls_f32_in_1(items: [Ball<1>], seed: i128) -> EnclosureF32<Ball<1>, 1> {
  enclose_balls_f32(items, seed, item => item)
}

pub fn balls_f32_in_2(items: [Ball<2>], seed: i128) -> EnclosureF32<Ball<2>, 2> {
  enclose_balls_f32(items, seed, item => item)
}

pub fn balls_f32_in_3(items: [Ball<3>], seed: i128) -> EnclosureF32<Ball<3>, 3> {
  enclose_balls_f32(items, seed, item => item)
}

pub fn balls_f32_in_4(items: [Ball<4>], seed: i128) -> EnclosureF32<Ball<4>, 4> {
  enclose_balls_f32(items, seed, item => item)
}

pub fn nodes_f32(items: [Node], seed: i128) -> EnclosureF32<Node, 3> {
  enclose_balls_f32(items, seed, node => node.bounds)
}
