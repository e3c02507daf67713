test "a single corner takes all the weight" {
  expect project([4.0, 6.0], [[1.0, 2.0]])
    == Projection<2> { weights: [1.0, 0.0, 0.0], normal: [3.0, 4.0] }
}

test "a position beyond a corner gives the other a negative weight" {
  expect project([3.0, 5.0], [[0.0, 1.0], [2.0, 1.0]])
    == Projection<2> { weights: [-0.5, 1.5, 0.0], normal: [0.0, 4.0] }
}

test "corners that span the space leave no normal" {
  expect project([2.0, 1.0], [[0.0, 0.0], [4.0, 0.0], [2.0, 4.0]])
    == Projection<2> { weights: [0.375, 0.375, 0.25], normal: [0.0, 0.0] }
}

test "a very short normal is still perpendicular" {
  edge = [0.1, 0.7, 0.3]
  normal = project([0.03, 0.21, 0.09 + 1e-13], [[0.0; 3], edge]).normal
  expect dot(normal, normal) > 0.0
  expect dot(normal, edge).abs() <= 1e-15 * dot(normal, normal).sqrt()
}

test "a single corner has no gradient" {
  expect gradient<2>([[1.0, 2.0]], [7.0]) == Gradient<2> { direction: [0.0; 2], weights: [0.0; 3] }
}

test "a gradient climbs to each corner's height, and stays in the flat" {
  // The height is 1 + 2x + 3y.
  expect gradient<3>([[0.0, 0.0, 5.0], [4.0, 0.0, 5.0], [2.0, 4.0, 5.0]], [1.0, 9.0, 17.0])
    == Gradient<3> { direction: [2.0, 3.0, 0.0], weights: [-0.875, 0.125, 0.75, 0.0] }
}
