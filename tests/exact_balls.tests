// A slow model for balls, in whole numbers of any size, which rounds only its answer. It tries
// subsets of the balls until one touches a ball from inside that holds every ball and has its
// centre among the subset's. No ball around that subset can be smaller.

import balls { Ball }
import big { Integer }
import ./exact_arithmetic { ExactBall, Vector, dot, minus, ratio, solve, times, whole }

type Item { centre: Vector, radius: Integer }

// Everything is measured from the subset's first ball. The gap is the answer's radius less that
// ball's, which is top / (rise + sqrt(square)), and the centre is at (fixed + gap * rate) /
// divisor.
type Sphere { first: Item, gap: Gap, fixed: Vector, rate: Vector, divisor: Integer }
type Gap { top: Integer, rise: Integer, square: Integer }

pub fn smallest_around<n>(balls: [Ball<n>]) -> ExactBall {
  // In units of 2^-places, every number is a whole one.
  var places = 0
  for ball in balls {
    for x in ball.centre[..] + [ball.radius] { places = max(places, 53 - x.frexp().1) }
  }

  items = balls.map(ball => Item {
    centre: ball.centre.map(x => whole(x, places)),
    radius: whole(ball.radius, places),
  })

  for subset in reverse 1..1 << items.size {
    var touching = List<Item>()
    for i, item in items {
      if (subset >> i) % 2 == 1 { touching.push(item) }
    }

    if touching.size > n + 1 { continue }
    sphere = sphere_held_by(touching) else continue
    if items.all(item => sphere.holds(item)) { return sphere.rounded(places) }
  }

  panic("every set of balls has a smallest ball")
}

// Squaring shows that a ball touches the sphere around y when 2 * dot(y, edge) == fixed + gap *
// rate.
type Contact { edge: Vector, fixed: Integer, rate: Integer }

fn contact(item: Item, first: Item) -> Contact {
  (edge, excess) = (minus(item.centre, first.centre), item.radius.sub(first.radius))
  Contact { edge, fixed: dot(edge, edge).sub(excess.mul(excess)), rate: excess.mul_int(2) }
}

// Returns the sphere that the balls touch, unless there's none with its centre among theirs.
fn sphere_held_by(touching: [Item]) -> Sphere? {
  first = touching[0]
  contacts = touching[1..].map(item => contact(item, first))
  var rows =
    contacts.map(own => contacts.map(other => dot(own.edge, other.edge)) + [own.fixed, own.rate])
  divisor = (try solve(edit rows)).mul_int(2)

  // Each ball's weight is also (fixed + gap * rate) / divisor, and they add up to 1.
  (zero, one) = (Integer.from_int(0), Integer.from_int(1))
  weights = rows.map(row => copy row[contacts.size..])
  var fixed = first.centre.map(_ => zero), rate = first.centre.map(_ => zero)
  var first_weight: Vector = [divisor, zero]
  for i, weight in weights {
    fixed = minus(fixed, times(contacts[i].edge, weight[0].neg()))
    rate = minus(rate, times(contacts[i].edge, weight[1].neg()))
    first_weight = minus(first_weight, weight)
  }

  // The first ball touches when the centre is a gap away from it, which is a quadratic. Weights
  // that aren't negative can only belong to the root where the gap overtakes the distance.
  (top, rise) = (dot(fixed, fixed), dot(fixed, rate).neg())
  square = rise.mul(rise).sub(top.mul(dot(rate, rate).sub(divisor.mul(divisor))))
  gap = if contacts.is_empty() { Gap { top, rise: one, square } } else { Gap { top, rise, square } }
  if square.negative or sign_with_root(gap.rise, one, square) <= 0 { return none }
  if (weights + [first_weight]).any(weight => gap.sign_of(weight[0], weight[1]) < 0) { return none }
  Sphere { first, gap, fixed, rate, divisor }
}

fn Sphere.holds(self, item: Item) -> Bool {
  own = contact(item, @first)
  fixed = dot(@fixed, own.edge).mul_int(2).sub(own.fixed.mul(@divisor))
  rate = dot(@rate, own.edge).mul_int(2).sub(own.rate.mul(@divisor))
  is_smaller = @gap.sign_of(@first.radius.sub(item.radius), Integer.from_int(1)) >= 0
  is_smaller and @gap.sign_of(fixed, rate) >= 0
}

// Returns the sign of fixed + gap * rate.
fn Gap.sign_of(self, fixed: Integer, rate: Integer) -> Int {
  sign_with_root(fixed.mul(@rise).add(rate.mul(@top)), fixed, @square)
}

// Returns the sign of a + b * sqrt(square).
fn sign_with_root(a: Integer, b: Integer, square: Integer) -> Int {
  a.mul(a.abs()).add(b.mul(b.abs()).mul(square)).sign()
}

fn Sphere.rounded(self, places: Int) -> ExactBall {
  // The root gets more places than any cancellation can use up.
  extra = 128 + @gap.square.magnitude.bit_length()
  top = @gap.top.shl(extra)
  bottom = @gap.rise.shl(extra).add(@gap.square.shl(2 * extra).magnitude.sqrt().to_integer())

  start = minus(@fixed, times(@first.centre, @divisor.neg()))
  centre = minus(times(start, bottom), times(@rate, top.neg()))
  ExactBall {
    centre: centre.map(x => ratio(x, bottom.mul(@divisor).shl(places))),
    radius: ratio(@first.radius.mul(bottom).add(top), bottom.shl(places)),
  }
}

test "the model gets some known balls around balls exactly" {
  small = Ball<2> { centre: [19.0, 0.0], radius: 1.0 }
  middling = Ball<2> { centre: [-9.0, 12.0], radius: 5.0 }
  large = Ball<2> { centre: [-6.0, -8.0], radius: 10.0 }
  inner = Ball<2> { centre: [-3.0, -4.0], radius: 5.0 }
  expect smallest_around([inner, small, middling, large])
    == ExactBall { centre: [0.0, 0.0], radius: 20.0 }
  expect smallest_around([inner, large, large]) == ExactBall { centre: [-6.0, -8.0], radius: 10.0 }
  expect smallest_around<1>([
    Ball { centre: [0.0], radius: 1.0 },
    Ball { centre: [10.0], radius: 3.0 },
  ]) == ExactBall { centre: [6.0], radius: 7.0 }
}
