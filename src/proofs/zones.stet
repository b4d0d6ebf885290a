// The steps by which an approach is proved to keep to its limits.
part of zones

// How far a train goes above a limit while it brakes, added up a tick at a time.
spec fn slowing_run(speed: Int, limit: Int, braking: Rate) -> Int {
  decreases max(speed - limit, 0)
  claim limit < 0 or result >= 0

  if speed <= limit { 0 } else { speed + slowing_run(speed - braking, limit, braking) }
}

proof fn slowing_run_is_a_series(speed: Int, limit: Int, braking: Rate, ticks: Int) {
  require ticks >= 0, (ticks - 1) * braking < speed - limit <= ticks * braking
  decreases ticks
  claim 2 * slowing_run(speed, limit, braking) == ticks * (2 * speed - braking * (ticks - 1))

  if ticks > 0 {
    slowing_run_is_a_series(speed - braking, limit, braking, ticks - 1)
  }
}

proof fn slower_slows_sooner(slow: Int, fast: Int, limit: Speed, braking: Rate) {
  require slow <= fast
  decreases max(slow, 0)
  claim slowing_run(slow, limit, braking) <= slowing_run(fast, limit, braking)

  if slow > limit {
    slower_slows_sooner(slow - braking, fast - braking, limit, braking)
  }
}

proof fn stopping_is_slowing(speed: Int, braking: Rate) {
  decreases max(speed, 0)
  claim braking_run(speed, braking) == slowing_run(speed - braking, 0, braking)

  if speed > braking { stopping_is_slowing(speed - braking, braking) }
}

// After a tick at this speed, the train could be down to the limit before it entered the zone.
spec fn Zone.is_in_time(self, odometer: Int, speed: Int, braking: Rate) -> Bool {
  speed <= @limit or odometer + slowing_run(speed, @limit, braking) <= @start
}

spec fn Zone.is_in_time_at(self, odometer: Int, ramp: Ramp, tick: Int, braking: Rate) -> Bool {
  @is_in_time(odometer + ramp.run(tick - 1), ramp.speed_in(tick), braking)
}

spec fn Zone.admits(self, odometer: Int, ramp: Ramp, braking: Rate) -> Bool {
  every tick in 1..=ramp.ticks { @is_in_time_at(odometer, ramp, tick, braking) }
}

// If a train that's braking hard is in time at first, it stays so.
proof fn braking_is_in_time(zone: Zone, odometer: Int, ramp: Ramp, braking: Rate, ticks: Int) {
  require ramp.change == -braking, zone.is_in_time(odometer, ramp.speed, braking)
  decreases max(ticks, 0)
  claim every tick in 1..=ticks { zone.is_in_time_at(odometer, ramp, tick, braking) }

  if ticks > 1 { braking_is_in_time(zone, odometer, ramp, braking, ticks - 1) }
}

// If a train that isn't slowing down is in time in one tick, it was in those before.
proof fn was_in_time(zone: Zone, odometer: Int, ramp: Ramp, braking: Rate, ticks: Int) {
  require ticks > 0, ramp.speed > 0, ramp.change >= 0
  require zone.is_in_time_at(odometer, ramp, ticks, braking)
  decreases ticks
  claim every tick in 1..=ticks { zone.is_in_time_at(odometer, ramp, tick, braking) }

  if ticks > 1 {
    slower_slows_sooner(ramp.speed_in(ticks - 1), ramp.speed_in(ticks), zone.limit, braking)
    was_in_time(zone, odometer, ramp, braking, ticks - 1)
  }
}

spec fn Zone.is_kept_at(self, leg: Leg, tick: Int) -> Bool {
  leg.ramp.speed_in(tick) <= @limit
    or leg.odometer + leg.ramp.run(tick) <= @start
    or leg.odometer + leg.ramp.run(tick - 1) > @end
}

pub spec fn Zone.is_kept_in(self, legs: [Leg]) -> Bool {
  every leg in legs { @is_kept_on(leg) }
}

spec fn Zone.is_kept_on(self, leg: Leg) -> Bool {
  opaque
  every tick in 1..=leg.ramp.ticks { @is_kept_at(leg, tick) }
}

proof fn is_still_kept(zone: Zone, earlier: Approach, ramp: Ramp, later: Approach) {
  spec odometer = earlier.last.odometer
  spec braking = earlier.motor.braking
  spec leg = Leg { ramp, start: earlier.last.now, odometer }

  require ramp.ticks > 0, ramp.speed > 0, later.last.speed == ramp.speed_in(ramp.ticks) > 0
  require later.legs == earlier.legs + [leg], later.last.odometer == odometer + ramp.run(ramp.ticks)
  require zone.is_kept_in(earlier.legs), odometer > zone.end or zone.admits(odometer, ramp, braking)

  claim zone.is_kept_in(later.legs)
  claim zone.can_be_kept(later.last.odometer, later.last.speed, braking)
}

// A trip keeps to a limit if its approach does, and goes on to the end of the zone or of the trip.
pub proof fn is_kept_by_its_approach(zone: Zone, trip: Trip, run: Approach) {
  require trip.follows(run), zone.is_kept_in(run.legs)
  require run.last.odometer > zone.end or run.last.odometer == trip.last_odometer()
  claim zone.is_kept_by(trip, trip.start())

  prove every time: Int {
    if time > trip.start()
        and trip.odometer_at(time) > zone.start
        and trip.odometer_at(time - 1) <= zone.end {
      trip.speed_at(time) <= zone.limit
    }
  } by {
    is_kept_in_tick(zone, trip, run, time - 1)
  }
}

proof fn is_kept_in_tick(zone: Zone, trip: Trip, run: Approach, now: Int) {
  require trip.follows(run), zone.is_kept_in(run.legs), now >= trip.start()
  require run.last.odometer > zone.end or run.last.odometer == trip.last_odometer()
  claim trip.speed_at(now + 1) <= zone.limit
    or trip.odometer_at(now + 1) <= zone.start
    or trip.odometer_at(now) > zone.end

  if now < trip.approach_end() {
    is_approaching(trip, now)
    leg = trip.approach[trip.leg_after(now)]
    prove zone.is_kept_on(leg)
  } else {
    never_goes_back(trip, trip.approach_end(), now)
    can_always_stop(trip, now + 1)
  }
}

// So a new trip can take over from one that keeps to a limit, at any time.
pub proof fn can_still_be_kept(zone: Zone, trip: Trip, now: Int) {
  require now >= trip.start(), zone.start <= zone.end, zone.is_kept_by(trip, now)
  decreases max(trip.end() - now, 0)
  claim zone.can_be_kept(trip.odometer_at(now), trip.speed_at(now), trip.motor.braking)

  braking = trip.motor.braking
  obeys_momentum(trip, now)
  if trip.speed_at(now) - braking > zone.limit and trip.odometer_at(now) <= zone.end {
    can_still_be_kept(zone, trip, now + 1)
    slower_slows_sooner(trip.speed_at(now) - braking, trip.speed_at(now + 1), zone.limit, braking)
  }
}

// A trip keeps to a limit that it never gets to, or once it has ended.
pub proof fn is_out_of_reach(zone: Zone, trip: Trip, now: Int) {
  require now >= trip.start(), zone.start >= trip.last_odometer() or now >= trip.end()
  claim zone.is_kept_by(trip, now)

  prove every time: Int {
    if time > now {
      trip.odometer_at(time) <= zone.start or trip.speed_at(time) == 0
    }
  } by {
    can_always_stop(trip, time)
  }
}
