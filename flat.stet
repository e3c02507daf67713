// Geometry in the flat (the point, line, plane and so on) through some corners.

import ./vector { add_scaled, dot, subtract }

pub data Projection<n> {
  // The nearest position in the flat is the corners' mean with these weights, which add up to 1.
  // Those past the last corner are 0.
  weights: [F64; n + 1],
  // The way from there to the projected position, at right angles to the flat.
  normal: [F64; n],
}

pub data Gradient<n> {
  // It lies in the flat, and its dot product with a move along the flat is the gain in height.
  direction: [F64; n],
  // It's the sum of the corners with these weights, which add up to 0.
  weights: [F64; n + 1],
}

// An offset, split into multiples of some perpendicular axes and a rest that's perpendicular to all
// of them.
type Split<n> { multiples: [F64; n], rest: [F64; n] }

// No corner may lie in the flat through the ones before it.
pub fn project<n>(position: [F64; n], corners: [[F64; n]]) -> Projection<n> {
  require 1 <= corners.size <= n + 1

  edges = edges_of(corners)
  offset = split(subtract(position, corners[0]), edges[..corners.size - 1])
  weights = to_weights(1.0, offset.multiples, edges[..corners.size - 1])
  Projection { weights, normal: offset.rest }
}

// Returns the gradient of a height that changes steadily over the flat, given its value at each
// corner. No corner may lie in the flat through the ones before it.
pub fn gradient<n>(corners: [[F64; n]], heights: [F64]) -> Gradient<n> {
  require 1 <= corners.size <= n + 1 and heights.size == corners.size

  // Each axis is perpendicular to the edges before it, so it can make up its own edge's rise
  // without spoiling theirs.
  edges = edges_of(corners)
  var direction = [0.0; n], multiples = [0.0; n]
  for i in 0..corners.size - 1 {
    missing = heights[i + 1] - heights[0] - dot(direction, subtract(corners[i + 1], corners[0]))
    multiples[i] = missing / dot(edges[i].rest, edges[i].rest)
    direction = add_scaled(direction, multiples[i], edges[i].rest)
  }

  Gradient { direction, weights: to_weights(0.0, multiples, edges[..corners.size - 1]) }
}

// This is Gram-Schmidt on the edges from the first corner. Each edge's rest is the next axis.
inline fn edges_of<n>(corners: [[F64; n]]) -> [Split<n>; n] {
  require 1 <= corners.size <= n + 1

  var edges = [Split<n> { multiples: [0.0; n], rest: [0.0; n] }; n]
  for i in 0..corners.size - 1 {
    edges[i] = split(subtract(corners[i + 1], corners[0]), edges[..i])
  }

  edges
}

// Back substitution turns multiples of the axes into multiples of the edges, which are the weights
// of the corners that they lead to. The first corner has what's left of the total.
inline fn to_weights<n>(total: F64, multiples: [F64; n], edges: [Split<n>]) -> [F64; n + 1] {
  require edges.size <= n

  var weights = [0.0; n + 1], left = copy multiples
  weights[0] = total
  for i in reverse 0..edges.size {
    weight = left[i]
    left = add_scaled(left, -weight, edges[i].multiples)
    weights[i + 1] = weight
    weights[0] -= weight
  }

  weights
}

fn split<n>(offset: [F64; n], edges: [Split<n>]) -> Split<n> {
  require edges.size <= n

  var multiples = [0.0; n], rest = offset

  // After one pass a short rest is mostly rounding error, and needn't be perpendicular at all.
  for _ in 0..2 {
    for i, edge in edges {
      multiple = dot(rest, edge.rest) / dot(edge.rest, edge.rest)
      multiples[i] += multiple
      rest = add_scaled(rest, -multiple, edge.rest)
    }
  }

  Split { multiples, rest }
}
