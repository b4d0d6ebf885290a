// Tests that every train keeps running, and then that none waits for long. Neither is proved.
import random
import ./inspector { stop_counts }
import ./network { Network }
import ./plain/itinerary
import ./plan { Plan }
import ./plans/alterations
import ./plans/generators
import ./plans/samples
import ./railway { Railway }

const minute = 6_000

// Runs for this long twice over, and expects every train to make a stop each time. It looks at the
// rules 3,000 times in each.
fn expect_progress(edit railway: Railway, seconds: Int) {
  for _ in 0..2 {
    before = stop_counts(railway)
    for _ in 0..3_000 {
      railway.run_until(railway.layout.now + seconds / 30)
      inspector.inspect(railway)
    }

    railway.check_live()
    for train, count in stop_counts(railway) { expect count > before[train] }
  }
}

// Runs the plan, and expects progress as `expect_progress` does. It may only be refused if
// `control` is too, and then only because its trains can't get past each other.
fn expect_progress_if_accepted(text: Str, control: Str, seconds: Int) {
  var railway = Railway.new(plan.parse(text)) catch e {
    expect e.message.contains("lock each other in") or e.message.contains("found no way")
    expect Railway.new(plan.parse(control)) fails _
    return
  }

  expect_progress(edit railway, seconds)
}

fn random_plan(seed: u64) -> Text { generators.random_plan(seed, max_stations: 6, max_trains: 5) }

test "on any railway that's accepted, the rules hold and every train keeps running" (seed: u64) {
  set_time_limit(120s)
  text = random_plan(seed)
  expect_progress_if_accepted(text, control: text, seconds: 600)
}

test "every train keeps running if some lay over" (seed: u64) {
  set_time_limit(120s)
  text = each(random_plan(seed), samples.mill)
  control = alterations.with_layovers(text, seed, unit: "s")
  expect_progress_if_accepted(alterations.with_layovers(text, seed), control, seconds: 3 * 3_600)
}

test "every train keeps running if there are speed limits" (seed: u64) {
  set_time_limit(120s)
  text = random_plan(seed)
  expect_progress_if_accepted(alterations.with_limits(text, seed), control: text, seconds: 1_800)
}

test "every train keeps running if there are marks" (seed: u64) {
  set_time_limit(120s)
  text = random_plan(seed)
  expect_progress_if_accepted(alterations.with_marks(text, seed), control: text, seconds: 600)
}

test "most random plans are accepted, so the tests that draw them have something to run" {
  var accepted = 0
  for seed in 0..100 {
    text = random_plan(u64(seed))
    _ = Railway.new(plan.parse(text)) catch _ { continue }
    accepted += 1
  }

  expect accepted > 50
}

test "on a tangle of track that's accepted, the rules hold and every train keeps running" (
  seed: u64,
) {
  var rng = random.new(seed)
  var railway = accepted_tangle(edit rng)
  expect_progress(edit railway, seconds: 240)
}

fn accepted_tangle(edit rng: random.Rng) -> Railway {
  loop {
    return Railway.new(plan.parse(generators.tangle(edit rng))) catch _ { continue }
  }
}

// Returns a tangle with two trains, either of which could run by itself.
fn shared_tangle(edit rng: random.Rng) -> Plan {
  loop {
    parsed = plan.parse(generators.tangle(edit rng)) catch _ { continue }
    if parsed.trains.size < 2 { continue }
    _ = Network.new(parsed) catch _ { continue }
    return parsed
  }
}

test "trains are only said to lock each other in if they would, whatever ways they took" (
  seed: u64,
) {
  set_time_limit(120s)
  var rng = random.new(seed)
  parsed = shared_tangle(edit rng)
  var railway = Railway.new(parsed) catch e {
    expect e.message.starts_with("found no way") or not itinerary.can_run_for_ever(parsed)
    return
  }

  expect_progress(edit railway, seconds: 480)
}

// These are always the same tangles, since a rare one needs more detours than are allowed.
test "a tangle is accepted if its trains have any way to keep running" {
  set_time_limit(120s)
  var rng = random.new(0)
  for _ in 0..500 {
    parsed = shared_tangle(edit rng)
    _ = Railway.new(parsed) catch _ {
      expect not itinerary.can_run_for_ever(parsed)
      continue
    }

    expect itinerary.can_run_for_ever(parsed)
  }
}

// Returns the longest that any train has waited so far, in ticks.
fn longest_wait(railway: Railway) -> Int {
  waits = railway.logbook.timesheets(railway.layout.now).map(sheet => sheet.longest_wait)
  waits.max() else panic("a railway has a train")
}

fn run_hours(edit railway: Railway, hours: Int) {
  railway.run_until(hours * 60 * minute)
  railway.check_live()
}

// Runs for an hour, and expects no train to wait for long, or to go less than half as far as
// another.
fn expect_fair_hour(text: Str, max_minutes: Int) {
  var railway = Railway.new(plan.parse(text))
  expect_progress(edit railway, seconds: 1_800)
  expect longest_wait(railway) < max_minutes * minute

  distances = List.filled_by(railway.plan.trains.size, train => railway.layout.odometer(train))
  expect distances.all(distance => distances.all(other => 2 * distance > other))
}

test "a train on a crowded oval isn't left standing while the others go round it" {
  set_time_limit(120s)
  expect_fair_hour(samples.starving_oval(), max_minutes: 2)
}

test "no train is left standing on a generated crowded oval" (seed: u64) {
  set_time_limit(120s)
  expect_fair_hour(generators.random_crowded_oval(seed), max_minutes: 5)
}

test "a long train gets its turn on a one-way oval of short sidings" {
  set_time_limit(120s)
  (text, max_minutes) = each(
    ("{samples.nine_train_oval}", 10),
    ("{samples.eight_train_oval}", 40),
    (samples.eight_train_oval.replace("30m", "30s"), 10),
  )
  var railway = Railway.new(plan.parse(text))
  run_hours(edit railway, 24)
  expect longest_wait(railway) < max_minutes * minute
}

// README.md says that about one in thousands is less fair, so they're a fixed sample.
test "every train gets its turn on generated one-way ovals with long trains" {
  set_time_limit(120s)
  var accepted = 0
  first = 25 * each(0..4)
  for seed in first..first + 25 {
    var railway = Railway.new(plan.parse(generators.uneven_oval(u64(seed)))) catch _ { continue }
    run_hours(edit railway, 2)
    expect longest_wait(railway) < 15 * minute
    accepted += 1
  }

  expect accepted > 12
}

test "a tram's layover doesn't stop a circle that it crosses on the level" {
  set_time_limit(120s)
  circle = samples.narrow_circle.replace("track l3 2m j1 j2", "crossing street 2m j1 j2 x1 x2")
  var railway = Railway.new(plan.parse(circle + samples.tramway.replace("track street", "#")))
  run_hours(edit railway, 24)
  expect longest_wait(railway) < 30 * minute
}

// Taking turns ends in a jam here. The longer search doesn't always succeed, so one wait is 16:38.
test "on a crowded single line, a longer search cuts short the worst waits" {
  set_time_limit(120s)
  var railway = Railway.new(plan.parse(samples.starving_circle()))
  expect_progress(edit railway, seconds: 1_800)
  expect longest_wait(railway) < 17 * minute
}

test "the exhibition keeps running while the parcels train lays over in the town's loop" {
  set_time_limit(120s)
  stop = each("stop town_2 1h reverse", "stop town_1,town_2 1h reverse")
  text = samples.exhibition.replace("stop town_2 40s reverse", stop)
  var railway = Railway.new(plan.parse(text))
  run_hours(edit railway, 24)
  expect stop_counts(railway)[0] >= 800 and stop_counts(railway)[3] >= 40
  expect longest_wait(railway) < 10 * minute
}

test "a way past the layovers is booked for a train that the others would keep waiting" {
  var railway = Railway.new(plan.parse(samples.parked_circle()))
  expect_progress(edit railway, seconds: 3_660)
  expect longest_wait(railway) < 5 * minute
}

test "a train that would be held back for ever by one layover after another goes in the end" {
  set_time_limit(120s)
  var railway = Railway.new(plan.parse(samples.restless_circle))
  run_hours(edit railway, 6)
  expect longest_wait(railway) < 30 * minute
}
