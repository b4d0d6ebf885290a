// Runs the railway beside its plain version, and expects the two to agree on all that a report
// shows.
import random
import ./plain/railway as plain
import ./railway { Railway }
import ./plans/alterations
import ./plans/builders
import ./plans/generators
import ./plans/samples
import ./plan

const ten_seconds = 1_000

// Compares them at uneven moments, up to `max_gap` ticks apart.
fn compare(text: Str, seconds: Int, max_gap: Int = 600, explained: Size = 1_000) {
  parsed = plan.parse(text) catch _ { return }
  var expected = plain.Railway.new(parsed, ten_seconds) catch mistake {
    _ = Railway.new(parsed, ten_seconds) catch actual_mistake {
      expect actual_mistake == mistake
      return
    }

    panic("the plain version refuses this plan")
  }

  var actual = Railway.new(parsed, ten_seconds, explained), rng = random.new(0), now = 0
  while now < seconds * 100 {
    now += rng.between(1, max_gap)
    expected.run_until(now)
    actual.run_until(now)
    expect_same(actual, expected)
    if rng.chance(0.02) { actual.check_live() }
  }

  spots = expected.logbook.worst_spots()
  (worst, others) = actual.logbook.worst_spots(now)
  expect worst == spots.first_items(explained) and worst.size + others == spots.size
}

fn expect_same(actual: Railway, expected: plain.Railway) {
  for train, engine in expected.layout.locomotives {
    expect actual.layout.speed(train) == engine.speed
    expect actual.layout.odometer(train) == engine.odometer
    expect actual.controller.drivers[train].stop_count
      == expected.controller.drivers[train].stop_count
  }

  expect actual.layout.occupants == expected.layout.occupants
  expect actual.layout.detected == expected.layout.detected
  for section in 0..expected.plan.track.sections.size {
    expect actual.layout.is_moving(section) == expected.layout.moving.has(section)
  }

  expect actual.layout.throw_count == expected.layout.throw_count
  expect actual.controller.dispatcher.locks.reservations
    == expected.controller.dispatcher.locks.reservations
  expect actual.logbook.timesheets(actual.layout.now) == expected.logbook.timesheets
  expect actual.limit_times() == expected.logbook.limit_times()
}

test "the samples agree in every tick" {
  text = each(
    samples.shuttle, samples.ring, samples.single_line, samples.relief_line, samples.exhibition,
  )
  compare(text, 150, max_gap: 1)
}

test "the samples agree for half an hour" {
  set_time_limit(120s)
  compare(each(samples.branch_line, samples.exhibition, samples.busy_crossings()), 1_800)
}

test "crowded lines and circles agree" (seed: u64) {
  set_time_limit(120s)
  compare(
    generators.random_plan(seed, max_stations: 9, max_trains: 7),
    600,
    explained: each(2, 1_000),
  )
}

test "railways with layovers agree" (seed: u64) {
  set_time_limit(120s)
  compare(
    alterations.with_layovers(generators.random_plan(seed, max_stations: 7, max_trains: 5), seed),
    1_200,
  )
}

test "railways with a choice of sidings for their layovers agree" (seed: u64) {
  set_time_limit(120s)
  text = generators.random_plan(seed, max_stations: 5, max_trains: 4)
  compare(alterations.with_layovers(text, seed, keeps_choice: true), 1_200)
}

test "railways on which bookings are put off for layovers agree" {
  set_time_limit(120s)
  compare(samples.parked_circle(), 1_800)
  compare(samples.restless_circle, 3_600)
}

test "railways on which the search for a clearing fails agree" {
  set_time_limit(120s)
  compare(each(samples.starving_oval(), samples.starving_circle()), 900)
}

test "ovals on which the others make way for a long train agree" {
  set_time_limit(120s)
  compare(each(samples.nine_train_oval, samples.eight_train_oval), 900)
}

test "tangles of track agree" (seed: u64) {
  set_time_limit(120s)
  var rng = random.new(seed)
  for _ in 0..30 { compare(generators.tangle(edit rng), 120, max_gap: 50) }
}

test "railways with speed limits agree" (seed: u64) {
  set_time_limit(120s)
  text = each(generators.random_plan(seed, max_stations: 6, max_trains: 4), samples.ring)
  compare(alterations.with_limits(text, seed), 240, max_gap: 100)
}

test "tangles of track with speed limits agree in every tick" (seed: u64) {
  set_time_limit(120s)
  var rng = random.new(seed)
  for _ in 0..30 {
    compare(alterations.with_limits(generators.tangle(edit rng), seed), 60, max_gap: 1)
  }
}

test "an oval on which a train enters its one siding as it leaves it agrees in every tick" {
  oval = "siding home 2m a b\ntrack curve 1m b a\nlimit home 17cm/s\ntrain t 1m {samples.motor}\n"
  compare(oval + each("via home", "stop home 0s", "stop home 1s reverse"), 90, max_gap: 1)
}

test "railways with marks agree" (seed: u64) {
  set_time_limit(120s)
  text = generators.random_plan(seed, max_stations: 6, max_trains: 4)
  compare(alterations.with_marks(each(text, alterations.with_layovers(text, seed)), seed), 600)
}

test "tangles of track with marks agree in every tick" (seed: u64) {
  set_time_limit(120s)
  var rng = random.new(seed)
  for _ in 0..30 {
    compare(alterations.with_marks(generators.tangle(edit rng), seed), 60, max_gap: 1)
  }
}

test "railways with both marks and speed limits agree" (seed: u64) {
  set_time_limit(120s)
  text = generators.random_plan(seed, max_stations: 6, max_trains: 4)
  compare(alterations.with_marks(alterations.with_limits(text, seed), seed), 240, max_gap: 100)
}

test "tangles of track with both marks and speed limits agree in every tick" (seed: u64) {
  set_time_limit(120s)
  var rng = random.new(seed)
  for _ in 0..30 {
    text = alterations.with_limits(generators.tangle(edit rng), seed)
    compare(alterations.with_marks(text, seed), 60, max_gap: 1)
  }
}

test "an oval with one siding agrees in every tick, wherever its mark is" {
  oval = "siding home 2m a b\ntrack curve 1m b a\nlimit home 17cm/s\ntrain t 1m {samples.motor}"
  stop = each("stop home 0s", "stop home 1s reverse")
  compare("{oval}\n{stop}\nmark home {each("1mm", "80cm", "199cm")}", 90, max_gap: 1)
}

test "separate railways in one plan agree" (seed: u64) {
  set_time_limit(120s)
  compare(generators.two_railways(seed), 600)
}

test "railways that cross each other agree" (seed: u64) {
  set_time_limit(120s)
  (first, second) = (generators.random_plan(seed, 5, 4), generators.random_plan(seed +% 1, 5, 4))
  text = alterations.crossed(first, second)
  compare(each(text, alterations.with_layovers(text, seed)), 1_200)
}

test "as many trains as a board holds agree, and so does one more" {
  set_time_limit(120s)
  count = each(32, 33)
  compare(builders.oval("a", count, 2 * count), 30)
}

test "more trains than have bits of their own in the dispatcher agree" {
  set_time_limit(120s)
  compare(List.filled_by(23, n => builders.oval("o{n}", 3, 6)).join(""), 100)
}

test "as many places for a train as a board holds agree, and so does one more" {
  compare(builders.oval("a", 3, each(254, 255)), 100)
}
