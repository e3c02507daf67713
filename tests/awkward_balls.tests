// Balls that are degenerate, or just short of it. Beyond what points can do, they can touch each
// other from inside, and one can be almost the whole answer.

import balls { Ball }
import random { Rng }
import ./accuracy { distance, expect_near }
import ./awkward_points { awkward_points }
import ./ball_rules { checked_holder }
import ./shapes { place_among_f64s, small }

type Sizes = points | equal | any_size | tiny | nearly_whole | two_sizes | mixed

// Returns a radius from 0 to 1. The balls of one input share `usual`.
fn draw_radius(edit rng: Rng, sizes: Sizes, usual: F64) -> F64 {
  match sizes {
    :points => 0.0
    :equal => usual
    :any_size => rng.float()
    :tiny => small(edit rng)
    :nearly_whole => 1.0 - small(edit rng)
    :two_sizes => if rng.chance(0.3) { 1.0 - usual * rng.float() } else { usual * rng.float() }
    :mixed =>
      [0.0, usual, 1.0 - usual, rng.float(), small(edit rng), 1.0 - small(edit rng)][rng.below(6)]
  }
}

pub fn awkward_balls<n>(edit rng: Rng) -> List<Ball<n>> {
  sizes = Sizes.all[rng.below(Sizes.all.size)]
  usual = if rng.chance(0.5) { rng.float() } else { small(edit rng) }
  all_touch = rng.chance(0.75)
  blur = if rng.chance(0.3) { 0.0 } else { small(edit rng) }
  blurs_vary = rng.chance(0.3)
  extra = if rng.chance(0.8) { 0.0 } else { 1.0 / small(edit rng) }

  var items = List<Ball<n>>()
  for point in awkward_points<n>(edit rng) {
    var ball = Ball { centre: point, radius: draw_radius(edit rng, sizes, usual) }

    // It touches the unit sphere from inside, in the point's direction. So twins nest.
    length = distance(point, [0.0; n])
    if all_touch and length > 0.0 {
      for edit x in ball.centre { x *= (1.0 - ball.radius) / length }
    }

    spread = if blurs_vary { blur * small(edit rng) } else { blur }
    ball.radius = (ball.radius + spread * rng.normal()).abs() + extra
    items.push(ball)
  }

  if rng.chance(0.3) { place_among_f64s(edit rng, edit items) }
  items
}

fn expect_rules<n>(seed: Int, rounds: Int) {
  var rng = random.new(seed)
  for _ in 0..rounds {
    var items = awkward_balls<n>(edit rng)
    ball = checked_holder(items, rng.below(1 << 60))
    if items.all(item => item.radius == 0.0) {
      for_points = balls.enclose(items, seed, item => item.centre).ball
      expect_near(:balls, ball, for_points.centre, for_points.radius)
    }

    items.append(rng.sample(items, rng.between(0, items.size)))
    rng.shuffle(edit items)
    expect_near(:balls, checked_holder(items, rng.below(1 << 60)), ball.centre, ball.radius)
  }
}

test "awkward balls on a line keep the rules" (seed: Int) { expect_rules<1>(seed, 4) }
test "awkward balls in a plane keep the rules" (seed: Int) { expect_rules<2>(seed, 10) }
test "awkward balls in space keep the rules" (seed: Int) { expect_rules<3>(seed, 10) }
test "awkward balls in 5 dimensions keep the rules" (seed: Int) { expect_rules<5>(seed, 4) }
test "awkward balls in 10 dimensions keep the rules" (seed: Int) { expect_rules<10>(seed, 1) }

// The centre rounds by half of the tiniest float, and the margin in `holds` adds a whole one.
test "balls among the tiniest floats keep the rules" (seed: Int) {
  _ = checked_holder<1>(
    [
      Ball { centre: [1.684884093e-315], radius: 3e-323 },
      Ball { centre: [1.684688364e-315], radius: 4.244e-321 },
    ],
    seed,
  )
}

// F64s are four of the tiniest apart here.
test "balls whose centre is rounded twice keep the rules" (seed: Int) {
  for steps in 0..64 {
    right = Ball<1> { centre: [9.411472972569316e-308], radius: F64(steps) * 5e-324 }
    _ = checked_holder([Ball<1> { centre: [9.411472972567358e-308], radius: 5e-324 }, right], seed)
  }
}
