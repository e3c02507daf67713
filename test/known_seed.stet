// Someone who knows the seed can have the search meet a million items in any order that they like.
// That mustn't take more than ten times as long as it does with another seed.

import balls { Ball }
import random
import ./shared/inputs { arranged_against }

const known_seed = 42
const other_seed = 43

table Call          | radius: F64 | accuracy: F64 {
  enclose           | 505.0       | 1e-12
  enclose_f32       | 505.0       | 3e-7
  enclose_balls     | 506.0       | 1e-12
  enclose_balls_f32 | 506.0       | 3e-7
}

data WrongAnswer { call: Call, ball: Ball<3>, boundary: List<[F64; 3]> }
data Stalled { call: Call, time: Duration, usual: Duration }

// The search meets a crowd first, and then has to look past it for each of a thousand runaways.
fn hostile_points() -> List<[F64; 3]> {
  var rng = random.new(1), wanted: List<[F64; 3]> = [[-1.0, 0.0, 0.0]]
  for _ in 0..998_999 { wanted.push([rng.float(), rng.float(), rng.float()]) }
  for x in 10..=1009 { wanted.push([F64(x), 0.0, 0.0]) }
  arranged_against(known_seed, wanted)
}

// Returns the ball and its boundary. The calls for balls give each point a radius of 1.
fn answer(call: Call, points: [[F64; 3]], seed: Int) -> (Ball<3>, List<[F64; 3]>) {
  match call {
    :enclose => {
      found = balls.enclose(points, seed, point => point)
      (found.ball, found.boundary)
    }
    :enclose_f32 => {
      found = balls.enclose_f32(points, seed, point => point)
      (found.ball.to_ball(), found.boundary)
    }
    :enclose_balls => {
      found = balls.enclose_balls(points, seed, centre => Ball { centre, radius: 1.0 })
      (found.ball, found.boundary)
    }
    :enclose_balls_f32 => {
      found = balls.enclose_balls_f32(points, seed, centre => Ball { centre, radius: 1.0 })
      (found.ball.to_ball(), found.boundary)
    }
  }
}

fn checked_time(call: Call, points: [[F64; 3]], seed: Int) -> Duration {
  start = Clock.monotonic()
  (ball, boundary) = answer(call, points, seed)
  time = Clock.monotonic() - start

  if not Ball<3> { centre: [504.0, 0.0, 0.0], radius: 1e-6 * call.radius }.contains(ball.centre)
      or not ball.radius.is_near(call.radius, call.accuracy * call.radius)
      or boundary.sorted_by(end => end[0]) != [[-1.0, 0.0, 0.0], [1009.0, 0.0, 0.0]] {
    fail WrongAnswer { call, ball, boundary }
  }

  time
}

fn main() {
  points = hostile_points()
  for call in Call.all {
    // The seeds take turns and each one's best time counts, so that a busy machine can't decide it.
    var time = 1h, usual = 1h
    for _ in 0..5 {
      time = min(time, checked_time(call, points, known_seed))
      usual = min(usual, checked_time(call, points, other_seed))
    }

    Console.print("{call}: {time}, and usually {usual}")
    if time > usual * 10 { fail Stalled { call, time, usual } }
  }
}
