// Sites a radio transmitter among some towns, and finds bounding spheres for a game's model and its
// parts.

import balls { Ball, BallF32 }

// Distances are in kilometres.
data Town { name: Text, east: F64, north: F64 }

data Vertex { x: F32, y: F32, z: F32 }

data Part { name: Text, bounds: Ball<3> }

fn site_transmitter() {
  towns = [
    Town { name: "Ashby", east: 12.0, north: 9.0 },
    Town { name: "Brill", east: 2.0, north: 4.0 },
    Town { name: "Colne", east: 10.0, north: 20.0 },
    Town { name: "Deal", east: 7.0, north: 13.0 },
    Town { name: "Ely", east: 18.0, north: 4.0 },
  ]

  found = balls.enclose(towns, 42, town => [town.east, town.north])
  [east, north] = found.ball.centre
  Console.print("Put the mast {east.to_fixed(1)} km east and {north.to_fixed(1)} km north.")

  farthest = found.boundary.map(town => town.name).join(", ")
  Console.print("It has to reach {found.ball.radius.to_fixed(1)} km, for {farthest}.")
  if not found.ball.contains([21.0, 15.0]) { Console.print("The lighthouse is out of range.") }
}

fn bound_model() {
  // A mesh repeats its vertices, and four of these lie in one plane and on one circle.
  pyramid = [
    Vertex { x: -1.0, y: 0.0, z: -1.0 },
    Vertex { x: 1.0, y: 0.0, z: -1.0 },
    Vertex { x: 1.0, y: 0.0, z: 1.0 },
    Vertex { x: -1.0, y: 0.0, z: 1.0 },
    Vertex { x: 0.0, y: 2.0, z: 0.0 },
    Vertex { x: 0.0, y: 2.0, z: 0.0 },
  ]

  sphere = balls.enclose(pyramid, 42, vertex => [F64(vertex.x), F64(vertex.y), F64(vertex.z)]).ball
  Console.print("The pyramid fits in a sphere of radius {sphere.radius.to_fixed(2)}.")

  // A game's files keep the sphere as four F32s.
  kept = balls.enclose_f32(pyramid, 42, vertex => [F64(vertex.x), F64(vertex.y), F64(vertex.z)])
  [x, y, z] = kept.ball.centre
  loaded = BallF32 { centre: [x, y, z], radius: kept.ball.radius }.to_ball()
  if loaded.contains([0.0, 2.0, 0.0]) { Console.print("Stored as F32s, it still reaches the tip.") }
}

fn build_parent() {
  parts = [
    Part { name: "tail", bounds: Ball { centre: [0.0, 0.0, 0.0], radius: 1.0 } },
    Part { name: "wing", bounds: Ball { centre: [5.0, 1.0, 0.0], radius: 2.0 } },
    Part { name: "head", bounds: Ball { centre: [10.0, 0.0, 0.0], radius: 3.0 } },
  ]

  parent = balls.enclose_balls(parts, 42, part => part.bounds).ball
  Console.print("The dragon fits in a sphere of radius {parent.radius.to_fixed(2)}.")

  raised_wing = Ball<3> { centre: [5.0, 6.0, 0.0], radius: 2.0 }
  if not parent.holds(raised_wing) { Console.print("Its raised wing needs a new one.") }
}

fn main() {
  site_transmitter()
  bound_model()
  build_parent()
}
