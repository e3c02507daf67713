test "a single corner takes all the weight" {
  expect project([4.0, 6.0], [[1.0, 2.0]])
    == Projection<2> { weights: [1.0, 0.0, 0.0], normal: [3.0, 4.0] }
}

test "a position beyond a corner gives the other a negative weight" {
  expect project([3.0, 5.0], [[0.0, 1.0], [2.0, 1.0]])
    == Projection<2> { weights: [-0.5, 1.5, 0.0], normal: [0.0, 4.0] }
}

test "corners that span the space leave no normal" {
  expect project([2.0, 1.0], [[0.0, 0.0], [4.0, 0.0], [2.0, 4.0]])
    == Projection<2> { weights: [0.375, 0.375, 0.25], normal: [0.0, 0.0] }
}

test "a very short normal is still perpendicular" {
  edge = [0.1, 0.7, 0.3]
  normal = project([0.03, 0.21, 0.09 + 1e-13], [[0.0; 3], edge]).normal
  expect dot(normal, normal) > 0.0
  expect dot(normal, edge).abs() <= 1e-15 * dot(normal, normal).sqrt()
}
