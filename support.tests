import ./point_site { PointSite }
import ./vector { squared_distance }

// Admits the positions in turn. Each has to be outside the ball so far.
fn support_of<n>(positions: [[F64; n]]) -> Support<PointSite<n>, n> {
  var support = Support<PointSite<n>, n>.new(PointSite { index: 0, position: positions[0] })
  for index in 1..positions.size {
    support.admit(PointSite { index, position: positions[index] })
  }

  support
}

fn Support.is_ball(self, centre: [F64; n], squared_radius: F64) -> Bool {
  squared_distance(@centre, centre) <= 1e-26 and @size.is_near(squared_radius, 1e-13)
}

test "two sites are the ends of a diameter" {
  support = support_of<2>([[0.0, 0.0], [6.0, 8.0]])
  expect support.is_ball([3.0, 4.0], 25.0) and support.indexes() == [0, 1]
}

test "an acute triangle keeps all its corners" {
  support = support_of<2>([[-4.0, -3.0], [4.0, -3.0], [0.0, 5.0]])
  expect support.is_ball([0.0, 0.0], 25.0) and support.indexes() == [0, 1, 2]
}

test "an obtuse triangle loses its blunt corner" {
  support = support_of<2>([[0.0, 0.0], [1.0, 1.0], [10.0, 0.0]])
  expect support.is_ball([5.0, 0.0], 25.0) and support.indexes() == [0, 2]
}

test "a right triangle is fixed by its longest side" {
  support = support_of<2>([[0.0, 0.0], [6.0, 0.0], [6.0, 8.0]])
  expect support.is_ball([3.0, 4.0], 25.0) and support.indexes() == [0, 2]
}

test "a triangle that's only just obtuse loses its blunt corner" {
  beyond = each(1e-6, 1e-8, 1e-10, 1e-11)
  support = support_of<2>([[0.0, 0.0], [6.0, 0.0], [6.0 + beyond, 8.0]])
  half = 3.0 + beyond / 2.0
  expect support.is_ball([half, 4.0], half * half + 16.0) and support.members.size == 2
}

test "a site in line with the members replaces the nearer one" {
  support = support_of<3>([[0.0; 3], [1.0; 3], [4.0; 3]])
  expect support.is_ball([2.0; 3], 12.0) and support.indexes() == [0, 2]
}

test "one site can replace several members" {
  support = support_of<2>([[-4.0, -3.0], [4.0, -3.0], [0.0, 5.0], [0.0, -95.0]])
  expect support.is_ball([0.0, -45.0], 2500.0) and support.indexes() == [2, 3]
}
