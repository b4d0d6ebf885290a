// Works out a train's approach, which takes it through the speed limits on its way. In each tick it
// goes as fast as it can while it could still slow down in time for them all, and for its stop.
import ./motion { Motor }
import ./trip { Approach, Ramp, State }
import ./units { Rate, Speed }

// A limit binds a train from when its odometer is beyond `start` until it's beyond `end`. That
// includes the ticks in which it passes them.
pub data Zone { limit: Speed, start: Int, end: Int }

// Returns how far a train goes above a limit, if it has one tick at this speed and then brakes.
fn slowing_distance(speed: Int, limit: Speed, braking: Rate) -> Int {
  if speed <= limit { return 0 }
  ticks = (speed - limit).ceil_div(braking)
  ticks * (2 * speed - braking * (ticks - 1)) / 2
}

// Returns true if a train that has yet to leave the zone may have its next tick at this speed.
fn Zone.allows(self, odometer: Int, speed: Int, braking: Rate) -> Bool {
  speed <= @limit or odometer + slowing_distance(speed, @limit, braking) <= @start
}

// Returns the quickest approach from where the train is. It ends when the train has left all the
// zones, or else when it gets to `stop_at`.
pub fn approach(motor: Motor, zones: [Zone], first: State, stop_at: Int) -> Approach {
  var run = Approach.new(motor, first), ahead = copy zones
  ahead.push(Zone { limit: 0, start: stop_at, end: stop_at })
  while run.last.odometer < stop_at and zones.any(zone => run.last.odometer <= zone.end) {
    ahead.retain(zone => run.last.odometer <= zone.end)
    run.add(next_ramp(motor, ahead, run.last))
  }

  run
}

// Returns the fastest speed for the next tick, and goes on changing it in the same way for as long
// as that's sure to be the fastest.
fn next_ramp(motor: Motor, zones: [Zone], state: State) -> Ramp {
  slowest = max(state.speed - motor.braking, 0)
  var speed: Speed = min(state.speed + motor.acceleration, motor.top_speed)
  for zone in zones {
    speed = zone.fastest(state.odometer, slowest, speed, motor.braking)
  }

  var ramp = Ramp { ticks: 1, speed, change: speed - state.speed }
  if ramp.change == -motor.braking {
    for zone in zones {
      ramp.ticks = max(ramp.ticks, zone.ticks_of_braking(state.odometer, speed, motor.braking))
    }

    ramp.ticks = min(ramp.ticks, speed.ceil_div(motor.braking))
  } else if ramp.change == motor.acceleration or ramp.change == 0 {
    // A steady train may be able to speed up once it has left the next zone.
    ramp.ticks = if ramp.change == 0 {
      next = zones.min_by(zone => zone.end) else panic("the stop is always ahead")
      (next.end - state.odometer) / speed + 1
    } else {
      (motor.top_speed - state.speed) / motor.acceleration
    }

    for zone in zones {
      ramp.ticks = zone.ticks_allowed(state.odometer, ramp, motor.braking)
    }
  }

  ramp
}

// Returns the fastest of these speeds that the zone allows. It has to allow the slowest.
fn Zone.fastest(self, odometer: Int, slowest: Speed, fastest: Speed, braking: Rate) -> Speed {
  if @allows(odometer, fastest, braking) { return fastest }
  var allowed = slowest, refused = fastest
  while allowed + 1 < refused {
    middle = (allowed + refused) / 2
    if @allows(odometer, middle, braking) { allowed = middle } else { refused = middle }
  }

  allowed
}

// Returns how much of a ramp the zone allows. The ramp mustn't slow down, and its first tick has to
// be allowed.
fn Zone.ticks_allowed(self, odometer: Int, ramp: Ramp, braking: Rate) -> Int {
  if @allows_tick(odometer, ramp, ramp.ticks, braking) { return ramp.ticks }
  var allowed = 1, refused = ramp.ticks
  while allowed + 1 < refused {
    middle = (allowed + refused) / 2
    if @allows_tick(odometer, ramp, middle, braking) { allowed = middle } else { refused = middle }
  }

  allowed
}

fn Zone.allows_tick(self, odometer: Int, ramp: Ramp, tick: Int, braking: Rate) -> Bool {
  @allows(odometer + ramp.distance_after(tick - 1), ramp.speed_after(tick), braking)
}

// Returns for how many ticks the zone keeps a train braking hard, if the first is at this speed.
// Going one step faster would overshoot the zone's start, by a micrometre less in each tick.
fn Zone.ticks_of_braking(self, odometer: Int, speed: Speed, braking: Rate) -> Int {
  if speed < @limit { return 0 }
  overshoot = odometer + slowing_distance(speed + 1, @limit, braking) - @start
  min(overshoot, (speed + 1 - @limit).ceil_div(braking))
}
