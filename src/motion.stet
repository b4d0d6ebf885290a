// Momentum and braking. In each tick a train's speed moves toward its throttle, as far as its
// momentum allows, and then it travels that far.
import ./units { Rate, Speed }

pub data Motor { top_speed: Speed, acceleration: Rate, braking: Rate } where top_speed >= 10

pub fn Motor.next_speed(self, speed: Speed, throttle: Speed) -> Speed {
  claim speed - @braking <= result <= speed + @acceleration

  if throttle >= speed {
    min(throttle, speed + @acceleration)
  } else {
    max(throttle, speed - @braking)
  }
}

// How far a train goes with its throttle shut, added up a tick at a time.
pub spec fn braking_run(speed: Int, braking: Rate) -> Int {
  claim result >= 0

  if speed <= braking { 0 } else { speed - braking + braking_run(speed - braking, braking) }
}

pub fn stopping_distance(speed: Speed, braking: Rate) -> Int {
  claim result == braking_run(speed, braking)

  ticks = speed / braking
  proof braking_run_is_a_series(speed, braking, ticks)
  ticks * (2 * speed - braking * (ticks + 1)) / 2
}

pub proof fn braking_run_is_a_series(speed: Int, braking: Rate, ticks: Int) {
  require ticks >= 0, ticks * braking <= speed <= (ticks + 1) * braking
  claim 2 * braking_run(speed, braking) == ticks * (2 * speed - braking * (ticks + 1))

  if ticks > 0 { braking_run_is_a_series(speed - braking, braking, ticks - 1) }
}

pub proof fn slower_stops_sooner(slow: Int, fast: Int, braking: Rate) {
  require slow <= fast
  claim braking_run(slow, braking) <= braking_run(fast, braking)

  if slow > braking { slower_stops_sooner(slow - braking, fast - braking, braking) }
}

// A train may go at this speed for a tick if it can still stop in the room that then remains.
pub spec fn is_safe(speed: Int, braking: Rate, room: Int) -> Bool {
  braking_run(speed, braking) <= room - speed
}

// Works out a train's throttle from the room that it has.
pub type Governor {
  pub readonly motor: Motor,
  pub readonly braking_point: Int,  // With less room than this, the train can't go at top speed.
}
  claim @braking_point == @motor.top_speed + braking_run(@motor.top_speed, @motor.braking)

pub fn Governor.new(motor: Motor) -> Governor {
  Governor {
    motor,
    braking_point: motor.top_speed + stopping_distance(motor.top_speed, motor.braking),
  }
}

// Returns the throttle for the next tick. This is the rule that trip.stet works out for a whole
// trip at once, and its tests compare the two. A train at rest can stop in any room, and `is_safe`
// carries that from each tick to the next, so it only panics if room has been taken away.
pub fn Governor.throttle(self, speed: Speed, room: Int) -> Speed {
  require speed <= @motor.top_speed

  // Whatever the motor makes of it, the train can still stop in the room that's left.
  claim is_safe(@motor.next_speed(speed, result), @motor.braking, room)
  claim @motor.next_speed(speed, result) <= @motor.top_speed

  // It doesn't dawdle: it brakes no sooner than it has to, and only rests when it has no room.
  claim result == min(speed + @motor.acceleration, @motor.top_speed)
    or not is_safe(result + 1, @motor.braking, room)
  claim (@motor.next_speed(speed, result) == 0) == (room == 0)

  fastest = min(speed + @motor.acceleration, @motor.top_speed)
  proof slower_stops_sooner(fastest, @motor.top_speed, @motor.braking)
  if room >= @braking_point { return fastest }
  if speed == 0 and room == 0 { return 0 }
  if stopping_distance(speed, @motor.braking) > room { panic("a train is too fast to stop") }
  fastest_safe(max(speed - @motor.braking, 0), fastest, @motor.braking, room)
}

fn fastest_safe(slowest: Speed, fastest: Speed, braking: Rate, room: Int) -> Speed {
  proved require slowest <= fastest, is_safe(slowest, braking, room)
  claim slowest <= result <= fastest and is_safe(result, braking, room)
  claim result == fastest or not is_safe(result + 1, braking, room)

  // A train on its braking curve has to take the slowest speed, so the one above that is tried
  // first.
  var low = slowest, high = fastest, middle = slowest + 1
  while low < high {
    // The answer is from `low`, which is safe, to `high`, above which nothing is.
    invariant is_safe(low, braking, room)
      and (high == fastest or not is_safe(high + 1, braking, room))
    invariant low == high or low < middle <= high

    if middle + stopping_distance(middle, braking) <= room {
      low = middle
    } else {
      high = middle - 1
    }

    middle = (low + high + 1) / 2
  }

  low
}
