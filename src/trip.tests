// Expects a trip to go as the governor would drive it a tick at a time, for up to `max_ticks`.
fn compare(motor: Motor, first_speed: Speed, spare_room: Int, max_ticks: Int = 5_000) {
  governor = Governor.new(motor)
  room = stopping_distance(first_speed, motor.braking) + spare_room
  schedule = quickest(governor, first_speed, room)
  expect can_follow(motor, first_speed, schedule)

  var trip = Trip.at_rest(motor), speed = first_speed, odometer = 0
  trip.begin(Approach.new(motor, State { now: 0, speed, odometer }), schedule)
  expect trip.last_odometer() == room and trip.passes(room) == never_tick
  for now in 1..=max_ticks {
    speed = motor.next_speed(speed, governor.throttle(speed, room - odometer))
    expect trip.at(now) == (speed, odometer + speed)
    if speed == 0 {
      expect trip.end() == now - 1
      return
    }

    expect trip.passes(odometer) == now and trip.passes(odometer + speed - 1) == now
    odometer += speed
  }
}

test "a trip is the one that the governor drives" (motor: Motor, speed: Speed, spare_room: u32) {
  compare(motor, speed % (motor.top_speed + 1), spare_room)
}

test "every small trip is the one that the governor drives" {
  motor = Motor { top_speed: 12, acceleration: each(1, 2, 5, 13), braking: each(1, 2, 5, 13) }
  for speed in 0..=12 {
    for spare_room in 0..200 { compare(motor, speed, spare_room) }
  }
}

test "the longest trips are the ones that the governor drives" {
  motor = Motor { top_speed: 1_000_000, acceleration: each(1, 10_000), braking: each(1, 10_000) }
  compare(motor, 0, each(30_000_000_001, 1_000_000_000_003), max_ticks: 3_000_000)
}

test "a train that's too fast for its room can't follow any schedule that stops there" {
  motor = Motor { top_speed: 4_000, acceleration: 5, braking: 8 }
  schedule = quickest(Governor.new(motor), 100, 1_000)
  expect can_follow(motor, 100, schedule) and not can_follow(motor, 200, schedule)
}

test "a trip goes through its approach, and then its schedule" {
  motor = Motor { top_speed: 12, acceleration: 3, braking: 4 }
  var approach = Approach.new(motor, State { now: 100, speed: 2, odometer: 50 })
  approach.add(Ramp { ticks: 2, speed: 5, change: 3 })
  approach.add(Ramp { ticks: 1, speed: 6, change: -2 })
  approach.add(Ramp { ticks: 3, speed: 6 })

  var trip = Trip.at_rest(motor), odometer = 50
  trip.begin(approach, quickest(Governor.new(motor), 6, 15))
  expect trip.at(100) == (2, 50) and trip.end() == 109
  for n, speed in [5, 8, 6, 6, 6, 6, 9, 5, 1] {
    expect trip.passes(odometer) == 101 + n and trip.passes(odometer + speed - 1) == 101 + n
    odometer += speed
    expect trip.at(101 + n) == (speed, odometer)
  }
}
