// Works out a train's approach, which takes it through the speed limits on its way. In each tick it
// goes as fast as it can while it could still slow down in time for them all, and for its stop.
part proofs/zones

import ./motion { Motor, braking_run }
import ./trip {
  Approach, Leg, Ramp, State, Trip, can_always_stop, is_approaching, never_goes_back,
  obeys_momentum,
}
import ./units { Rate, Speed }

// A limit binds a train from when its odometer is beyond `start` until it's beyond `end`. That
// includes the ticks in which it passes them.
pub data Zone { limit: Speed, start: Int, end: Int }

// In no tick after this time does the trip go faster than the limit, if that binds it.
pub spec fn Zone.is_kept_by(self, trip: Trip, now: Int) -> Bool {
  opaque
  every time: Int {
    if time > now and trip.odometer_at(time) > @start and trip.odometer_at(time - 1) <= @end {
      trip.speed_at(time) <= @limit
    }
  }
}

// If the train braked now, it would keep to the limit.
pub spec fn Zone.can_be_kept(self, odometer: Int, speed: Int, braking: Rate) -> Bool {
  odometer > @end or @is_in_time(odometer, speed - braking, braking)
}

// Returns how far a train goes above a limit, if it has one tick at this speed and then brakes.
fn slowing_distance(speed: Int, limit: Speed, braking: Rate) -> Int {
  claim result == slowing_run(speed, limit, braking)

  if speed <= limit { return 0 }
  ticks = (speed - limit).ceil_div(braking)
  proof slowing_run_is_a_series(speed, limit, braking, ticks)
  ticks * (2 * speed - braking * (ticks - 1)) / 2
}

// Returns true if a train that has yet to leave the zone may have its next tick at this speed.
fn Zone.allows(self, odometer: Int, speed: Int, braking: Rate) -> Bool {
  claim result == @is_in_time(odometer, speed, braking)

  speed <= @limit or odometer + slowing_distance(speed, @limit, braking) <= @start
}

// Returns the quickest approach from where the train is. It ends when the train has left all the
// zones, or else when it gets to `stop_at`.
pub fn approach(motor: Motor, zones: [Zone], first: State, stop_at: Int) -> Approach {
  require first.speed <= motor.top_speed
  proved require braking_run(first.speed, motor.braking) <= stop_at - first.odometer
  proved require every zone in zones {
    zone.limit > 0 and zone.can_be_kept(first.odometer, first.speed, motor.braking)
  }

  // The train can still stop after it, and no limit is broken during it, or binds after it.
  claim result.motor == motor and result.first == first
  claim braking_run(result.last.speed, motor.braking) <= stop_at - result.last.odometer
  claim every zone in zones {
    zone.is_kept_in(result.legs)
      and (result.last.odometer > zone.end or result.last.odometer == stop_at)
  }

  var run = Approach.new(motor, first)
  while run.last.odometer < stop_at and zones.any(zone => run.last.odometer <= zone.end) {
    invariant braking_run(run.last.speed, motor.braking) <= stop_at - run.last.odometer
    invariant every zone in zones {
      zone.is_kept_in(run.legs)
        and zone.can_be_kept(run.last.odometer, run.last.speed, motor.braking)
    }

    stop = Zone { limit: 0, start: stop_at, end: stop_at }
    ahead = zones.filter(zone => run.last.odometer <= zone.end) + [stop]
    spec earlier = run
    proof stopping_is_slowing(run.last.speed, motor.braking)
    ramp = next_ramp(motor, ahead, run.last)
    run.add(ramp)
    prove stop.admits(earlier.last.odometer, ramp, motor.braking)
    prove every zone in zones {
      zone.is_kept_in(run.legs)
        and zone.can_be_kept(run.last.odometer, run.last.speed, motor.braking)
    } by {
      is_still_kept(zone, earlier, ramp, run)
    }
  }

  run
}

// Returns the fastest speed for the next tick, and goes on changing it in the same way for as long
// as that's sure to be the fastest.
fn next_ramp(motor: Motor, zones: [Zone], state: State) -> Ramp {
  proved require state.speed <= motor.top_speed and every zone in zones {
    state.odometer <= zone.end
      and zone.can_be_kept(state.odometer, state.speed, motor.braking)
      and zone.is_in_time(state.odometer, 1, motor.braking)
  }

  claim result.ticks > 0 and result.speed_in(0) == state.speed and result.suits(motor, state.speed)
  claim every zone in zones { zone.admits(state.odometer, result, motor.braking) }

  slowest = max(state.speed - motor.braking, 1)
  var speed: Speed = min(state.speed + motor.acceleration, motor.top_speed)
  for done, zone in zones {
    invariant slowest <= speed <= min(state.speed + motor.acceleration, motor.top_speed)

    spec faster = speed
    speed = zone.fastest(state.odometer, slowest, speed, motor.braking)
    prove every n in 0..done { zones[n].is_in_time(state.odometer, speed, motor.braking) } by {
      slower_slows_sooner(speed, faster, zones[n].limit, motor.braking)
    }
  }

  var ramp = Ramp { ticks: 1, speed, change: speed - state.speed }
  if ramp.change == -motor.braking {
    for zone in zones {
      ramp.ticks = max(ramp.ticks, zone.ticks_of_braking(state.odometer, speed, motor.braking))
    }

    ramp.ticks = min(ramp.ticks, speed.ceil_div(motor.braking))
    prove every zone in zones { zone.admits(state.odometer, ramp, motor.braking) } by {
      braking_is_in_time(zone, state.odometer, ramp, motor.braking, ramp.ticks)
    }
  } else if ramp.change == motor.acceleration or ramp.change == 0 {
    // A steady train may be able to speed up once it has left the next zone.
    ramp.ticks = if ramp.change == 0 {
      next = zones.min_by(zone => zone.end) else panic("the stop is always ahead")
      (next.end - state.odometer) / speed + 1
    } else {
      (motor.top_speed - state.speed) / motor.acceleration
    }

    for done, zone in zones {
      invariant every n in 0..done { zones[n].admits(state.odometer, ramp, motor.braking) }

      ramp.ticks = zone.ticks_allowed(state.odometer, ramp, motor.braking)
    }
  }

  ramp
}

// Returns the fastest of these speeds that the zone allows. It has to allow the slowest.
fn Zone.fastest(self, odometer: Int, slowest: Speed, fastest: Speed, braking: Rate) -> Speed {
  proved require slowest <= fastest and @is_in_time(odometer, slowest, braking)
  claim slowest <= result <= fastest and @is_in_time(odometer, result, braking)

  if @allows(odometer, fastest, braking) { return fastest }
  var allowed = slowest, refused = fastest
  while allowed + 1 < refused {
    invariant slowest <= allowed <= refused <= fastest and @is_in_time(odometer, allowed, braking)

    middle = (allowed + refused) / 2
    if @allows(odometer, middle, braking) { allowed = middle } else { refused = middle }
  }

  allowed
}

// Returns how much of a ramp the zone allows. The ramp mustn't slow down, and its first tick has to
// be allowed.
fn Zone.ticks_allowed(self, odometer: Int, ramp: Ramp, braking: Rate) -> Int {
  proved require ramp.ticks > 0 and ramp.speed > 0 and ramp.change >= 0
  proved require @is_in_time(odometer, ramp.speed, braking)
  claim 1 <= result <= ramp.ticks and @admits(odometer, Ramp { ..ramp, ticks: result }, braking)

  var allowed = 1, refused = ramp.ticks
  if @allows_tick(odometer, ramp, ramp.ticks, braking) { allowed = ramp.ticks }
  while allowed + 1 < refused {
    invariant 1 <= allowed <= refused <= ramp.ticks
      and @is_in_time_at(odometer, ramp, allowed, braking)

    middle = (allowed + refused) / 2
    if @allows_tick(odometer, ramp, middle, braking) { allowed = middle } else { refused = middle }
  }

  proof was_in_time(self, odometer, ramp, braking, allowed)
  allowed
}

fn Zone.allows_tick(self, odometer: Int, ramp: Ramp, tick: Int, braking: Rate) -> Bool {
  claim if tick > 0 { result == @is_in_time_at(odometer, ramp, tick, braking) }

  @allows(odometer + ramp.distance_after(tick - 1), ramp.speed_after(tick), braking)
}

// Returns for how many ticks the zone keeps a train braking hard, if the first is at this speed.
// Going one step faster would overshoot the zone's start, by a micrometre less in each tick.
fn Zone.ticks_of_braking(self, odometer: Int, speed: Speed, braking: Rate) -> Int {
  if speed < @limit { return 0 }
  overshoot = odometer + slowing_distance(speed + 1, @limit, braking) - @start
  min(overshoot, (speed + 1 - @limit).ceil_div(braking))
}
