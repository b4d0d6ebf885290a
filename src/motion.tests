// The plain version: shut the throttle, and see how far the train goes.
fn plain_stopping_distance(speed: Int, braking: Int) -> Int {
  var distance = 0, left = speed - braking
  while left > 0 {
    distance += left
    left -= braking
  }

  distance
}

test "the stopping distance is what a braking train covers" (speed: u16, braking: Rate) {
  expect stopping_distance(speed, braking) == plain_stopping_distance(speed, braking)
}

test "the fastest train with the weakest brakes doesn't overflow" {
  expect stopping_distance(1_000_000, 1) == 499_999_500_000
}

// Returns how many ticks it takes to go from rest to rest.
fn ticks_to_cover(motor: Motor, distance: Int) -> Int {
  governor = Governor.new(motor)
  var speed: Speed = 0, room = distance, ticks = 0
  loop {
    speed = motor.next_speed(speed, governor.throttle(speed, room))
    if speed == 0 { break }
    room -= speed
    ticks += 1
    expect plain_stopping_distance(speed, motor.braking) <= room
  }

  expect room == 0
  ticks
}

test "a train stops exactly at the end of its room" (motor: Motor, distance: u16) {
  _ = ticks_to_cover(motor, distance)
}

test "a run takes as long as the textbook says" {
  // 8 s and 1.6 m to reach 40 cm/s, 5 s and 1 m to stop, and 6 s for the 2.4 m between.
  motor = Motor { top_speed: 4_000, acceleration: 5, braking: 8 }
  expect ticks_to_cover(motor, 5_000_000) == 1_899
}
