import random
import ./motion { Governor, stopping_distance }
import ./trip { Trip, quickest }

// Has a tick at this speed and then brakes, and returns true if no limit is broken on the way.
fn is_lawful(motor: Motor, zones: [Zone], from: Int, first_speed: Int, stop_at: Int) -> Bool {
  var odometer = from, speed = first_speed
  while speed > 0 {
    for zone in zones {
      if speed > zone.limit and odometer <= zone.end and odometer + speed > zone.start {
        return false
      }
    }

    odometer += speed
    speed -= motor.braking
  }

  odometer <= stop_at
}

fn trip_through(motor: Motor, zones: [Zone], speed: Speed, stop_at: Int) -> Trip {
  run = approach(motor, zones, State { now: 0, speed, odometer: 0 }, stop_at)
  var trip = Trip.at_rest(motor)
  trip.begin(run, quickest(Governor.new(motor), run.last.speed, stop_at - run.last.odometer))
  trip
}

// Expects the trip to have the fastest lawful speed in each tick, unless it's too late for any.
fn compare(motor: Motor, zones: [Zone], first_speed: Speed, stop_at: Int) {
  if not is_lawful(motor, zones, 0, first_speed - motor.braking, stop_at) { return }
  trip = trip_through(motor, zones, first_speed, stop_at)
  var speed: Int = first_speed, odometer = 0
  for now in 1..=trip.end() + 1 {
    speed = min(speed + motor.acceleration, motor.top_speed)
    while not is_lawful(motor, zones, odometer, speed, stop_at) { speed -= 1 }

    odometer += speed
    expect trip.at(now) == (Speed(speed), odometer)
  }

  expect speed == 0 and odometer == stop_at
}

test "every small trip through one zone is as fast as it can be" {
  set_time_limit(120s)
  motor = Motor { top_speed: 12, acceleration: each(1, 2, 5, 13), braking: each(1, 2, 5, 13) }
  for limit in [1, 4, 11] {
    for start in -1..90 {
      for length in [1, 25, 200] {
        zones = [Zone { limit: Speed(limit), start, end: start + length }]
        for speed in [0, 7, 12] { compare(motor, zones, Speed(speed), 150) }
      }
    }
  }
}

test "a trip is as fast as it can be if its zones overlap, or end beyond its stop" (seed: u64) {
  set_time_limit(120s)
  var rng = random.new(seed)
  for _ in 0..20 {
    motor = Motor {
      top_speed: Speed(rng.between(10, 200)),
      acceleration: Rate(rng.between(1, 1 << rng.below(9))),
      braking: Rate(rng.between(1, 1 << rng.below(9))),
    }

    speed = Speed(rng.below(motor.top_speed + 1))
    stop_at = stopping_distance(speed, motor.braking) + rng.below(5_000)
    zones = List.filled_by(rng.below(7), _ => {
      start = rng.between(-100, stop_at)
      Zone {
        limit: Speed(rng.between(5, motor.top_speed - 1)),
        start,
        end: start + rng.between(1, 1 << rng.below(12)),
      }
    })

    compare(motor, zones, speed, stop_at)
  }
}

test "a train slows down for a zone that it could cross between two ticks" {
  motor = Motor { top_speed: 1_000_000, acceleration: 10_000, braking: 10_000 }
  zone = Zone { limit: 10, start: 100_000_500, end: 100_002_500 }
  compare(motor, [zone], 0, 200_000_000)
  trip = trip_through(motor, [zone], 0, 200_000_000)
  expect trip.passes(zone.end) - trip.passes(zone.start) == 200
}

test "the longest trips take only a few ramps" {
  motor = Motor { top_speed: 1_000_000, acceleration: each(1, 10_000), braking: each(1, 10_000) }
  zone = Zone { limit: each(10, 999_999), start: 1_000_000_000_003, end: 1_020_000_000_003 }
  trip = trip_through(motor, [zone], 0, 2_000_000_000_000)
  expect trip.approach.size <= 12 and trip.last_odometer() == 2_000_000_000_000
  expect trip.at(trip.passes(each(zone.start, zone.end))).0 == zone.limit
}
