// A train's whole run from its present speed to its next rest, worked out at once, so that nothing
// has to be done in the ticks between. It begins with an approach, which takes it through any speed
// limits. The rest is the run that `Governor.throttle` gives a tick at a time.
import ./motion {
  Governor, Motor, braking_run, braking_run_is_a_series, slower_stops_sooner, stopping_distance,
}
import ./units { Rate, Speed, never_tick }

// Some ticks in which the speed changes evenly. `speed` is how far the train goes in the first.
pub data Ramp { ticks: Int = 0, speed: Int = 0, change: Int = 0 }

pub spec fn Ramp.speed_in(self, tick: Int) -> Int { @speed + @change * (tick - 1) }

// How far a train goes in the first ticks, added up one at a time.
pub spec fn Ramp.run(self, ticks: Int) -> Int { run_of(@speed, @change, ticks) }

spec fn run_of(speed: Int, change: Int, ticks: Int) -> Int {
  if ticks <= 0 {
    0
  } else {
    run_of(speed, change, ticks - 1) + speed + change * (ticks - 1)
  }
}

proof fn run_is_a_series(ramp: Ramp, ticks: Int) {
  require ticks >= 0
  claim 2 * ramp.run(ticks) == ticks * (ramp.speed + ramp.speed_in(ticks))

  if ticks > 0 { run_is_a_series(ramp, ticks - 1) }
}

pub inline fn Ramp.distance_after(self, ticks: Int) -> Int {
  claim if ticks >= 0 { result == @run(ticks) }

  prove if ticks >= 0 { 2 * @run(ticks) == ticks * (@speed + @speed_in(ticks)) } by {
    run_is_a_series(self, ticks)
  }

  (ticks * (@speed + @speed_after(ticks))) >> 1
}

pub inline fn Ramp.speed_after(self, ticks: Int) -> Int { @speed + @change * (ticks - 1) }

// Returns how many ticks it takes to go this far, which has to be within the ramp.
inline fn Ramp.ticks_to_cover(self, distance: Int) -> Int {
  spec is_within = 0 < distance <= @run(@ticks)
  claim if is_within {
    1 <= result <= @ticks and @run(result - 1) < distance <= @run(result)
  }

  prove if @change == 0 {
    every n: Int {
      if n >= 0 { @run(n) == n * @speed }
    }
  }

  if @change == 0 { return (distance - 1) / @speed + 1 }

  // The root of the quadratic is only a guess, which the loops make exact.
  change = F64(@change)
  start = F64(@speed) - 0.5 * change
  end = (start * start + 2.0 * change * F64(distance)).sqrt()
  var ticks = ((end - start) * (1.0 / change)).to_int_clamped(0, @ticks - 1) + 1
  while @distance_after(ticks - 1) >= distance {
    invariant if is_within { 1 <= ticks <= @ticks }

    ticks -= 1
  }

  while @distance_after(ticks) < distance { ticks += 1 }

  ticks
}

// What a locomotive is to do. It gathers speed, cruises and brakes, and then eases its brakes by
// the least step and goes on braking, so as to stop on the very spot. Any of those may take no
// time.
pub type Schedule = [Ramp; 4]

pub spec fn length_of(schedule: Schedule) -> Int {
  schedule[0].run(schedule[0].ticks)
    + schedule[1].run(schedule[1].ticks)
    + schedule[2].run(schedule[2].ticks)
    + schedule[3].run(schedule[3].ticks)
}

// The speed that the schedule is for a train to have, in the tick before it begins.
pub spec fn first_speed(schedule: Schedule) -> Int { schedule[0].speed_in(0) }

// The speed after a ramp, of a train that came to it at this one.
spec fn Ramp.last_speed(self, speed: Int) -> Int {
  if @ticks == 0 { speed } else { @speed_in(@ticks) }
}

// A motor that's going at this speed can keep to the ramp, and the train moves in all of its ticks.
pub spec fn Ramp.suits(self, motor: Motor, speed: Int) -> Bool {
  @ticks == 0
    or (@ticks > 0
      and -motor.braking <= @speed - speed <= motor.acceleration
      and -motor.braking <= @change <= motor.acceleration
      and 0 < @speed <= motor.top_speed
      and 0 < @speed_in(@ticks) <= motor.top_speed)
}

// A motor that's going at this speed can keep to the schedule, and then stop in one tick.
pub spec fn is_feasible(motor: Motor, speed: Int, schedule: Schedule) -> Bool {
  second = schedule[0].last_speed(speed)
  third = schedule[1].last_speed(second)
  fourth = schedule[2].last_speed(third)
  schedule[0].suits(motor, speed)
    and schedule[1].suits(motor, second)
    and schedule[2].suits(motor, third)
    and schedule[3].suits(motor, fourth)
    and schedule[3].last_speed(fourth) <= motor.braking
}

// Returns true if a motor that's going at this speed can keep to the schedule, and then stop.
pub inline fn can_follow(motor: Motor, speed: Speed, schedule: Schedule) -> Bool {
  claim result == is_feasible(motor, speed, schedule)

  var last: Int = speed, is_possible = true
  for ramp in schedule {
    if ramp.ticks == 0 { continue }
    is_possible &= (ramp.ticks > 0) & allows(motor, ramp.speed - last) & allows(motor, ramp.change)
    last = ramp.speed_after(ramp.ticks)
    is_possible &= (min(ramp.speed, last) > 0) & (max(ramp.speed, last) <= motor.top_speed)
  }

  is_possible and last <= motor.braking
}

inline fn allows(motor: Motor, change: Int) -> Bool {
  (change >= -motor.braking) & (change <= motor.acceleration)
}

// Returns the quickest schedule that stops at the end of the room.
pub fn quickest(governor: Governor, speed: Speed, room: Int) -> Schedule {
  require speed <= governor.motor.top_speed
  proved require braking_run(speed, governor.motor.braking) <= room

  // The motor can keep to it, and it goes just as far as there's room for.
  claim is_feasible(governor.motor, speed, result)
  claim length_of(result) == room
  claim first_speed(result) == speed

  motor = governor.motor
  gathering = gather_speed(governor, speed, room)
  var left = room - gathering.distance_after(gathering.ticks)
  cruising = Ramp {
    ticks: max(left - governor.braking_point + motor.top_speed, 0) / motor.top_speed,
    speed: motor.top_speed,
  }

  spec peak = gathering.speed_in(gathering.ticks)

  // It only cruises if it has gathered all the speed that it can.
  prove if peak + motor.acceleration <= motor.top_speed { cruising.ticks == 0 } by {
    slower_stops_sooner(peak + motor.acceleration, motor.top_speed, motor.braking)
  }

  left -= cruising.ticks * motor.top_speed
  spec cruise = cruising.last_speed(peak)
  spec limit = min(cruise + motor.acceleration, motor.top_speed)
  (braking, easing) = brake_within(left, motor.braking)

  // The speed that it begins to brake from is one that the motor can get to.
  prove if braking.speed >= limit { false } by {
    slower_stops_sooner(limit, braking.speed, motor.braking)
  }

  prove if braking.speed < cruise - motor.braking { false } by {
    slower_stops_sooner(braking.speed + 1, cruise - motor.braking, motor.braking)
  }

  [gathering, cruising, braking, easing]
}

// Returns the ticks of full acceleration that still leave room to stop.
inline fn gather_speed(governor: Governor, speed: Speed, room: Int) -> Ramp {
  proved require speed <= governor.motor.top_speed
  spec reached = result.speed_in(result.ticks)
  spec next = reached + governor.motor.acceleration
  claim result.ticks >= 0 and result.speed_in(0) == speed and result.suits(governor.motor, speed)
  claim 0 <= reached <= governor.motor.top_speed
  claim result.run(result.ticks) + braking_run(reached, governor.motor.braking) <= room
  claim next > governor.motor.top_speed
    or result.run(result.ticks) + next + braking_run(next, governor.motor.braking) > room

  motor = governor.motor
  ramp = Ramp {
    ticks: (motor.top_speed - speed) / motor.acceleration,
    speed: speed + motor.acceleration,
    change: motor.acceleration,
  }

  proof slower_stops_sooner(ramp.speed_in(ramp.ticks), motor.top_speed, motor.braking)
  if ramp.distance_after(ramp.ticks) + governor.braking_point - motor.top_speed <= room {
    return ramp
  }

  // The textbook's peak is only a guess, which the loops make exact.
  (v, a, b) = (F64(speed), F64(motor.acceleration), F64(motor.braking))
  peak = (b * (a * (2.0 * F64(room) + v) + v * v) / (a + b)).sqrt()
  var ticks = ((peak - v) / a).to_int_clamped(0, ramp.ticks)
  while ticks < ramp.ticks and room_needed(ramp, ticks + 1, motor.braking) <= room { ticks += 1 }

  while room_needed(ramp, ticks, motor.braking) > room {
    if ticks == 0 { panic("a train is too fast to stop") }
    ticks -= 1
  }

  Ramp { ..ramp, ticks }
}

inline fn room_needed(ramp: Ramp, ticks: Int, braking: Rate) -> Int {
  claim if ticks >= 0 {
    result == ramp.run(ticks) + braking_run(ramp.speed_in(ticks), braking)
  }

  ramp.distance_after(ticks) + stopping_distance(Speed(ramp.speed_after(ticks)), braking)
}

// Returns the hardest braking that goes exactly this far. Its speeds are the multiples of `braking`
// down to 0, with what's left over shared among them, and the later ones get any odd micrometres.
inline fn brake_within(distance: Int, braking: Rate) -> (Ramp, Ramp) {
  proved require distance >= 0
  spec first = result.0
  spec second = result.1
  claim first.run(first.ticks) + second.run(second.ticks) == distance

  // It begins at the highest speed that can stop in the distance.
  claim first.speed >= 0 and first.speed + braking_run(first.speed, braking) <= distance
  claim distance < first.speed + 1 + braking_run(first.speed + 1, braking)

  // It keeps moving and slowing, until it can stop in one tick.
  claim first.change == -braking
    and second.change == -braking
    and first.ticks >= 0
    and second.ticks >= 0
  claim if first.ticks == 0 {
    first.speed == 0 and second.ticks == 0
  } else {
    0 < first.speed_in(first.ticks) <= first.speed
  }

  claim if second.ticks > 0 {
    second.speed == first.speed_in(first.ticks) - braking + 1
      and 0 < second.speed_in(second.ticks) <= second.speed
  }

  claim second.last_speed(first.last_speed(0)) <= braking

  ticks = ((8 * (distance / braking) + 1).isqrt() + 1) / 2
  prove ticks >= 1 and ticks * (ticks - 1) <= 2 * (distance / braking) < ticks * (ticks + 1)
  left_over = distance - braking * ticks * (ticks - 1) / 2

  // The product of two neighboring numbers is even.
  proof run_is_a_series(Ramp { speed: 1, change: 1 }, ticks)
  prove 2 * (distance / braking) + 2 <= ticks * (ticks + 1)
  (share, odd) = (left_over / ticks, left_over % ticks)
  hard = Ramp {
    ticks: ticks - odd - Int(left_over == 0),
    speed: (ticks - 1) * braking + share,
    change: -braking,
  }

  easing = Ramp { ticks: odd, speed: (odd - 1) * braking + share + 1, change: -braking }
  proof braking_run_is_a_series(hard.speed, braking, ticks - 1)
  proof braking_run_is_a_series(hard.speed + 1, braking, ticks - 1)
  (hard, easing)
}

// A ramp, and the clock and the odometer as it begins.
pub data Leg { ramp: Ramp = Ramp {}, start: Int = 0, odometer: Int = 0 }

// A train as a tick ends.
pub data State { now: Int, speed: Speed, odometer: Int }

// Any number of ramps that come before a schedule. Each goes on evenly from the speed before it.
pub type Approach {
  pub readonly motor: ProofOnly<Motor>,
  pub readonly first: ProofOnly<State>,
  pub readonly legs: List<Leg> = [],
  pub readonly last: State,
}
  claim leads_to(@motor, @legs, @last.now, @last.speed, @last.odometer)
  claim if @legs.first() is some(leg) {
    leg.begins_at(@first.now, @first.speed, @first.odometer)
  } else {
    @last == @first
  }

spec fn Leg.begins_at(self, now: Int, speed: Int, odometer: Int) -> Bool {
  @start == now and @ramp.speed_in(0) == speed and @odometer == odometer
}

spec fn Leg.ends_at(self, now: Int, speed: Int, odometer: Int) -> Bool {
  @start + @ramp.ticks == now
    and @ramp.speed_in(@ramp.ticks) == speed
    and @odometer + @ramp.run(@ramp.ticks) == odometer
}

// The motor can follow the legs, one after another, and the train is like this after the last.
spec fn leads_to(motor: Motor, legs: [Leg], now: Int, speed: Int, odometer: Int) -> Bool {
  opaque
  (every leg in legs {
    leg.ramp.ticks > 0 and leg.ramp.speed_in(0) >= 0 and leg.ramp.suits(motor, leg.ramp.speed_in(0))
  })
    and (every n in 1..legs.size {
      legs[n - 1].ends_at(legs[n].start, legs[n].ramp.speed_in(0), legs[n].odometer)
    })
    and (every late in 0..legs.size {
      legs[late].start + legs[late].ramp.ticks <= now and every early in 0..late {
        legs[early].start + legs[early].ramp.ticks <= legs[late].start
      }
    })
    and if legs.last() is some(leg) { leg.ends_at(now, speed, odometer) }
}

pub inline fn Approach.new(motor: Motor, first: State) -> Approach {
  claim result.motor == motor and result.first == first and result.last == first
  claim result.legs.is_empty()

  Approach { motor: proof_only(motor), first: proof_only(first), last: first }
}

pub fn Approach.add(edit self, ramp: Ramp) {
  proved require ramp.ticks > 0 and ramp.speed_in(0) == @last.speed
  proved require ramp.suits(@motor, @last.speed)
  spec was = old @last
  claim @motor == old @motor and @first == old @first
  claim @legs == old @legs + [Leg { ramp, start: was.now, odometer: was.odometer }]
  claim @last.speed == ramp.speed_in(ramp.ticks)
    and @last.odometer == was.odometer + ramp.run(ramp.ticks)

  @legs.push(Leg { ramp, start: @last.now, odometer: @last.odometer })
  @last = State {
    now: @last.now + ramp.ticks,
    speed: Speed(ramp.speed_after(ramp.ticks)),
    odometer: @last.odometer + ramp.distance_after(ramp.ticks),
  }
}

// An approach that has begun, and its schedule. The last leg is the rest that follows that.
pub type Trip {
  pub readonly motor: ProofOnly<Motor>,
  pub readonly approach: List<Leg> = [],
  legs: [Leg; 5] = [Leg {}; 5],
}
  claim leads_to(
    @motor,
    @approach,
    @legs[0].start,
    first_speed(schedule_of(@legs)),
    @legs[0].odometer,
  )
  claim is_feasible(@motor, first_speed(schedule_of(@legs)), schedule_of(@legs))
  claim first_speed(schedule_of(@legs)) >= 0
  claim joins(@legs[0], @legs[1])
    and joins(@legs[1], @legs[2])
    and joins(@legs[2], @legs[3])
    and joins(@legs[3], @legs[4])

spec fn schedule_of(legs: [Leg; 5]) -> Schedule {
  [legs[0].ramp, legs[1].ramp, legs[2].ramp, legs[3].ramp]
}

spec fn joins(leg: Leg, next: Leg) -> Bool {
  next.start == leg.start + leg.ramp.ticks
    and next.odometer == leg.odometer + leg.ramp.run(leg.ramp.ticks)
}

spec fn Leg.is_ahead_at(self, now: Int) -> Bool { now <= @start + @ramp.ticks }

spec fn Trip.leg_at(self, now: Int) -> Leg {
  if now < @legs[0].start and @approach.first_where(leg => leg.is_ahead_at(now)) is some(leg) {
    leg
  } else if now <= @legs[1].start {
    @legs[0]
  } else if now <= @legs[2].start {
    @legs[1]
  } else if now <= @legs[3].start {
    @legs[2]
  } else {
    @legs[3]
  }
}

pub spec fn Trip.start(self) -> Int { (@approach.first() else @legs[0]).start }

pub spec fn Trip.approach_end(self) -> Int { @legs[0].start }

pub spec fn Trip.speed_at(self, now: Int) -> Int {
  opaque
  if now > @end() { 0 } else { @leg_at(now).ramp.speed_in(now - @leg_at(now).start) }
}

pub spec fn Trip.odometer_at(self, now: Int) -> Int {
  opaque
  if now > @end() { return @last_odometer() }
  @leg_at(now).odometer + @leg_at(now).ramp.run(now - @leg_at(now).start)
}

// What's known of one leg of the approach, and of the leg that follows it.
proof fn leads_on(trip: Trip, n: Int) {
  require 0 <= n < trip.approach.size

  spec leg = trip.approach[n]
  spec next = trip.approach.get(n + 1) else trip.legs[0]
  claim leg.ramp.ticks > 0 and leg.ramp.speed_in(0) >= 0
  claim leg.ramp.suits(trip.motor, leg.ramp.speed_in(0))
  claim leg.ends_at(next.start, next.ramp.speed_in(0), next.odometer)
  claim trip.start() <= leg.start and next.start <= trip.legs[0].start <= trip.end()
  claim every early in 0..n { not trip.approach[early].is_ahead_at(leg.start + 1) }
}

// The train is where the leg has it. A time before the trip counts as part of the first leg.
proof fn is_on_leg(trip: Trip, n: Int, now: Int) {
  require 0 <= n < trip.approach.size

  spec leg = trip.approach[n]

  require n == 0 or leg.start <= now, leg.is_ahead_at(now)

  claim trip.speed_at(now) == leg.ramp.speed_in(now - leg.start)
  claim trip.odometer_at(now) == leg.odometer + leg.ramp.run(now - leg.start)

  leads_on(trip, n)
  if n > 0 { leads_on(trip, n - 1) }
}

// Returns the leg of the approach that the train is on in the tick after this time.
pub spec fn Trip.leg_after(self, now: Int) -> Int {
  @approach.find_where(leg => leg.is_ahead_at(now + 1)) else 0
}

// Each tick before the schedule is one of a leg's.
pub proof fn is_approaching(trip: Trip, now: Int) {
  require trip.start() <= now < trip.approach_end()

  spec leg = trip.approach[trip.leg_after(now)]
  spec tick = now + 1 - leg.start
  claim 0 <= trip.leg_after(now) < trip.approach.size and 1 <= tick <= leg.ramp.ticks
  claim trip.speed_at(now) == leg.ramp.speed_in(tick - 1)
    and trip.speed_at(now + 1) == leg.ramp.speed_in(tick)
  claim trip.odometer_at(now) == leg.odometer + leg.ramp.run(tick - 1)
    and trip.odometer_at(now + 1) == leg.odometer + leg.ramp.run(tick)

  n = trip.leg_after(now)
  is_on_leg(trip, n, now)
}

// In each tick, the speed changes by no more than the motor allows, and the train goes that far.
pub proof fn obeys_momentum(trip: Trip, now: Int) {
  require now >= trip.start()

  spec speed = trip.speed_at(now)
  spec next = trip.speed_at(now + 1)
  claim speed >= 0 and 0 <= next <= trip.motor.top_speed
  claim -trip.motor.braking <= next - speed <= trip.motor.acceleration
  claim trip.odometer_at(now + 1) == trip.odometer_at(now) + next

  // It doesn't stand still on the way.
  claim (next > 0) == (now < trip.end())

  if now < trip.legs[0].start {
    is_approaching(trip, now)
    leads_on(trip, trip.leg_after(now))
  }
}

// If the throttle were shut in any tick, the train would stop by the end of its trip.
pub proof fn can_always_stop(trip: Trip, now: Int) {
  require now >= trip.start()
  decreases max(trip.end() + 1 - now, 0)
  claim trip.odometer_at(now) + braking_run(trip.speed_at(now), trip.motor.braking)
    <= trip.last_odometer()

  obeys_momentum(trip, now)
  if now <= trip.end() {
    can_always_stop(trip, now + 1)
    slower_stops_sooner(
      trip.speed_at(now) - trip.motor.braking,
      trip.speed_at(now + 1),
      trip.motor.braking,
    )
  }
}

pub proof fn rests_at_its_end(trip: Trip, now: Int) {
  require now >= trip.start() and now >= trip.end()
  claim trip.odometer_at(now) == trip.last_odometer()
}

pub proof fn never_goes_back(trip: Trip, early: Int, late: Int) {
  require trip.start() <= early <= late
  decreases late - early
  claim trip.odometer_at(early) <= trip.odometer_at(late)

  if early < late {
    never_goes_back(trip, early, late - 1)
    obeys_momentum(trip, late - 1)
  }
}

pub proof fn stays_beyond(trip: Trip, now: Int) {
  require trip.start() <= now
  claim every time: Int {
    time < now or trip.odometer_at(now) <= trip.odometer_at(time)
  }

  prove every time: Int {
    if now <= time { trip.odometer_at(now) <= trip.odometer_at(time) }
  } by {
    never_goes_back(trip, now, time)
  }
}

pub fn Trip.at_rest(motor: Motor) -> Trip {
  claim result.motor == motor
    and result.start() == 0
    and result.end() == 0
    and result.last_odometer() == 0

  Trip { motor: proof_only(motor) }
}

pub inline fn Trip.begin(edit self, approach: Approach, schedule: Schedule) {
  proved require approach.motor == @motor and approach.last.speed == first_speed(schedule)
  proved require is_feasible(@motor, first_speed(schedule), schedule)
  spec first = approach.first
  claim @motor == old @motor
    and @start() == first.now
    and @last_odometer() == approach.last.odometer + length_of(schedule)
  claim @speed_at(first.now) == first.speed and @odometer_at(first.now) == first.odometer
  claim @follows(approach)

  @approach.clear()
  for leg in approach.legs { @approach.push(leg) }
  var start = approach.last.now, reading = approach.last.odometer
  for n in 0..4 {
    @legs[n] = Leg { ramp: schedule[n], start, odometer: reading }
    start += schedule[n].ticks
    reading += schedule[n].distance_after(schedule[n].ticks)
  }

  @legs[4] = Leg { start, odometer: reading }
}

// The trip has this approach, and its schedule takes over where that ends.
pub spec fn Trip.follows(self, approach: Approach) -> Bool {
  @approach == approach.legs
    and @start() <= @approach_end()
    and @odometer_at(@approach_end()) == approach.last.odometer
}

// Returns the last tick in which the train moves.
pub inline fn Trip.end(self) -> Int { @legs[4].start }

pub inline fn Trip.last_odometer(self) -> Int { @legs[4].odometer }

// Returns the speed and the odometer at a time after the trip began.
pub inline fn Trip.at(self, now: Int) -> (Speed, Int) {
  claim result.0 == @speed_at(now)
  claim if now >= @start() { result.1 == @odometer_at(now) }

  if now > @end() { return (0, @last_odometer()) }
  if now < @legs[0].start { return @approaching_at(now) }
  @legs[Int(now > @legs[1].start) + Int(now > @legs[2].start) + Int(now > @legs[3].start)].at(now)
}

fn Trip.approaching_at(self, now: Int) -> (Speed, Int) {
  proved require now < @legs[0].start
  claim result.0 == @speed_at(now)
  claim if now >= @start() { result.1 == @odometer_at(now) }

  n = @approach.partition_point(leg => leg.start + leg.ramp.ticks < now)
  leg = @approach[n]
  proof is_on_leg(self, n, now)
  leg.at(now)
}

inline fn Leg.at(self, now: Int) -> (Speed, Int) {
  ticks = now - @start
  (Speed(@ramp.speed_after(ticks)), @odometer + @ramp.distance_after(ticks))
}

// Returns the first tick at which the odometer is beyond a point. It mustn't have begun beyond it.
pub inline fn Trip.passes(self, point: Int) -> Int {
  claim if point >= @last_odometer() {
    result == never_tick
  } else if point >= @odometer_at(@start()) {
    @start() < result <= @end() and @odometer_at(result - 1) <= point < @odometer_at(result)
  }

  if point >= @last_odometer() { return never_tick }
  if point < @legs[0].odometer { return @passes_on_approach(point) }
  leg = @legs[
    Int(point >= @legs[1].odometer)
      + Int(point >= @legs[2].odometer)
      + Int(point >= @legs[3].odometer)
  ]
  leg.passes(point)
}

fn Trip.passes_on_approach(self, point: Int) -> Int {
  proved require point < @legs[0].odometer
  claim @start() < result <= @end() and @odometer_at(result - 1) <= point < @odometer_at(result)

  n = @approach.partition_point(leg => leg.odometer <= point) - 1
  leg = @approach[n]
  proof leads_on(self, n)
  time = leg.passes(point)
  proof is_on_leg(self, n, time - 1)
  proof is_on_leg(self, n, time)
  time
}

inline fn Leg.passes(self, point: Int) -> Int {
  @start + @ramp.ticks_to_cover(point + 1 - @odometer)
}
