// Projects a position onto the flat (the point, line, plane and so on) through some corners.

import ./vector { add_scaled, dot, subtract }

pub data Projection<n> {
  // The nearest position in the flat is the corners' mean with these weights, which add up to 1.
  // Those past the last corner are 0.
  weights: [F64; n + 1],
  // The way from there to the projected position, at right angles to the flat.
  normal: [F64; n],
}

// An offset, split into multiples of some perpendicular axes and a rest that's perpendicular to all
// of them.
type Split<n> { multiples: [F64; n], rest: [F64; n] }

// No corner may lie in the flat through the ones before it.
pub fn project<n>(position: [F64; n], corners: [[F64; n]]) -> Projection<n> {
  require 1 <= corners.size <= n + 1

  // This is Gram-Schmidt on the edges from the first corner. Each edge's rest is the next axis.
  origin = corners[0]
  edge_count = corners.size - 1
  var edges = [Split<n> { multiples: [0.0; n], rest: [0.0; n] }; n]
  for i in 0..edge_count {
    edges[i] = split(subtract(corners[i + 1], origin), edges[..i])
  }

  var offset = split(subtract(position, origin), edges[..edge_count])

  // Back substitution turns multiples of the axes into multiples of the edges.
  var weights = [0.0; n + 1]
  weights[0] = 1.0
  for i in reverse 0..edge_count {
    weight = offset.multiples[i]
    offset.multiples = add_scaled(offset.multiples, -weight, edges[i].multiples)
    weights[i + 1] = weight
    weights[0] -= weight
  }

  Projection { weights, normal: offset.rest }
}

fn split<n>(offset: [F64; n], edges: [Split<n>]) -> Split<n> {
  require edges.size <= n

  var multiples = [0.0; n], rest = offset

  // After one pass a short rest is mostly rounding error, and needn't be perpendicular at all.
  for _ in 0..2 {
    for i, edge in edges {
      multiple = dot(rest, edge.rest) / dot(edge.rest, edge.rest)
      multiples[i] += multiple
      rest = add_scaled(rest, -multiple, edge.rest)
    }
  }

  Split { multiples, rest }
}
