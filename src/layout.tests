import ./plan
import ./trip { Ramp }

const yard = """
  siding main 1m - a
  switch points 20cm a b c throw 2s
  siding left 1m b -
  siding right 1m c -
  train shunter 50cm speed 10cm/s accel 10cm/s2 brake 10cm/s2
    stop main 0s
  train parked 50cm speed 10cm/s accel 10cm/s2 brake 10cm/s2
    stop left 0s
  """

const main_line = 0
const points = 1
const left = 2
const right = 3
const ten_cm_per_second = 1_000

// The two trains face each other across the switch, which lies for the parked one.
fn yard_layout() -> Layout {
  parsed = plan.parse(yard)
  starts = [
    Passage { section: main_line, entry: 0, exit: 1 },
    Passage { section: left, entry: 1, exit: 0 },
  ]
  Layout.new(parsed.track, parsed.trains, starts)
}

fn Layout.step(edit self) { @run_until(@now + 1) }

// Has a standing train run at this speed for a long time, or with 0, has a moving one brake.
fn Layout.set_throttle(edit self, train: TrainId, throttle: Int) {
  rate = 10
  top = if throttle == 0 { @speed(train) } else { throttle }
  gathering = Ramp { ticks: throttle / rate, speed: @speed(train) + rate, change: rate }
  cruising = Ramp { ticks: if throttle == 0 { 0 } else { 100_000 }, speed: top }
  braking = Ramp { ticks: top / rate - 1, speed: top - rate, change: -rate }
  approach = Approach.new(@locomotives[train].motor, @state_of(train))
  @drive(train, approach, [gathering, cruising, braking, Ramp {}])
}

fn Layout.run(edit self, ticks: Int) {
  for _ in 0..ticks { @step() }
}

// Returns the layout as the shunter sets off for the right-hand siding.
fn bound_for_the_branch() -> Layout {
  var layout = yard_layout()
  layout.set_switch(points, true)
  layout.run(200)
  layout.set_throttle(0, ten_cm_per_second)
  layout
}

test "a train gathers speed slowly, and coasts on when its throttle is shut" {
  var layout = bound_for_the_branch()
  layout.run(50)
  expect layout.speed(0) == 500
  layout.set_throttle(0, 0)
  layout.run(20)
  expect layout.speed(0) == 300
}

test "a switch takes its time" {
  var layout = yard_layout()
  layout.set_switch(points, true)
  layout.run(199)
  expect [main_line, points, left, right].filter(id => layout.is_moving(id)) == [points]
  layout.run(1)
  expect not layout.is_moving(points) and layout.throw_count == 1
}

test "a detector is on from the first wheel until a little after the last" {
  var layout = bound_for_the_branch()
  while not layout.detected.has(points) { layout.step() }
  expect 20_000 < layout.odometer(0) <= 21_000
  while layout.occupants[points] is not none { layout.step() }
  expect 720_000 < layout.odometer(0) <= 721_000
  layout.run(detector_lag - 1)
  expect layout.detected.list() == [points, left, right]
  layout.run(1)
  expect layout.detected.list() == [left, right]
}

test "a reversed train has the rest of its siding ahead of it" {
  var layout = yard_layout()
  layout.reverse(0)
  layout.set_throttle(0, ten_cm_per_second)
  expect layout.run(1_000) fails Accident { mishap: :buffer_stop, train: 0, section: 0 }
  expect 480_000 < layout.odometer(0) <= 481_000
}

test "a train can't be reversed while it's moving" {
  var layout = bound_for_the_branch()
  layout.run(10)
  expect layout.reverse(0) fails Accident { mishap: :early_reverse, train: 0, section: 0 }
}

test "two trains in one section collide" {
  var layout = yard_layout()
  layout.set_throttle(0, ten_cm_per_second)
  expect layout.run(1_000) fails Accident { mishap: :collision, train: 0, section: 2 }
}

test "a train derails on a switch that's moving, or set against it" {
  var layout = yard_layout()
  layout.set_switch(points, true)
  (train, wait) = each((0, 0), (1, 200))
  layout.run(wait)
  layout.set_throttle(train, ten_cm_per_second)
  expect layout.run(1_000) fails Accident { mishap: :derailment, section: 1, .. }
}

test "a switch can't move under the last car" {
  var layout = bound_for_the_branch()
  while layout.odometer(0) < 719_000 { layout.step() }
  expect layout.set_switch(points, false) fails Accident { mishap: :moved_switch, .. }
}

test "a train can't stand with its tail out of its siding" {
  var layout = bound_for_the_branch()
  layout.run(500)
  layout.set_throttle(0, 0)
  expect layout.run(200) fails Accident { mishap: :fouled_line, train: 0, section: 3 }
}
