// Times a call and checks its ball, for the scripts that enclose a million items.

import balls { Ball }

pub data TooSlow { input: Text, time: Duration }
pub data WrongBall { input: Text, radius: F64 }

pub type Precision = double | single

// One call on one input, and what's expected of it.
pub data Trial { input: Text, precision: Precision, radius: F64, time_limit: Duration }

// Returns the call's answer, and prints how long it took.
pub fn Trial.time<Answer: Owned, E>(self, call: fn() -> Answer fails E) -> Answer {
  start = Clock.monotonic()
  answer = call()
  time = Clock.monotonic() - start
  Console.print("{@label()}: {time}")
  if time > @time_limit { fail TooSlow { input: @label(), time } }
  answer
}

// The radius has to be as close as README.md says, and `is_right` is the caller's verdict on the
// rest.
pub fn Trial.check<n>(self, ball: Ball<n>, is_right: Bool) {
  error = match @precision {
    :double => 1e-12 * @radius
    :single => 3e-7 * @radius + 6e-8 * ball.centre.sum(x => x.abs())  // The centre is rounded too.
  }

  if not ball.radius.is_near(@radius, error) or not is_right {
    fail WrongBall { input: @label(), radius: ball.radius }
  }
}

fn Trial.label(self) -> Text { "{@input}, in {@precision.name} precision" }
