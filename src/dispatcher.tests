import random { Rng }
import ./plain/layovers as rules { Situation }
import ./plan
import ./railway { Railway }
import ./plans/alterations
import ./plans/generators
import ./plans/samples

// Some clearings here take a train right round, through the stop that it has just made.
const tangle = """
  siding s0 550mm j24 j3
  siding s1 3310mm j12 j1
  siding s2 2630mm j15 j19
  siding s3 1020mm j20 j6 oneway
  siding s4 540mm j11 j6
  siding s5 820mm j0 j5
  siding s6 810mm j22 j17 oneway
  siding s7 3540mm j26 j21
  siding s8 660mm j20 j4
  siding s9 1230mm j3 j19
  siding s10 800mm j11 j8
  siding s11 900mm j23 j2
  switch p0 300mm j7 j27 j16 throw 1s
  switch p1 192mm j5 j10 j21 throw 1s
  switch p2 287mm j18 j4 j22 throw 1s
  switch p3 257mm j2 j9 j10 throw 1s
  switch p4 4mm j12 j17 j25 throw 1s
  switch p5 134mm j0 j9 j14 throw 0s
  switch p6 83mm j27 j15 j13 throw 0s
  switch p7 111mm j26 j7 j13 throw 20s
  crossing x0 100mm j8 j18 j23 j25
  track l0 2398mm j14 j1
  track l1 2768mm j16 j24
  train t0 565mm speed 374cm/s accel 5cm/s2 brake 502cm/s2 toward j23
  stop s11 1s
  via s7
  train t1 73mm speed 57cm/s accel 1cm/s2 brake 12cm/s2 toward j3
  stop s9 10s reverse
  stop s7 0s reverse
  stop s1 1s
  train t2 379mm speed 56cm/s accel 664cm/s2 brake 1cm/s2 toward j11
  stop s4 100s
  train t3 569mm speed 26cm/s accel 5cm/s2 brake 5cm/s2
  stop s5 10s reverse
  """

test "track isn't booked through a long stop that a waiting train will have to make again" {
  set_time_limit(120s)
  var railway = Railway.new(plan.parse(tangle)), checked = 0
  for review in 0..8 * 360_000 by review_interval {
    railway.run_until(review)
    dispatcher = railway.controller.dispatcher
    first = dispatcher.queue.first() else continue
    if not dispatcher.bookings.routes.is_empty() { continue }
    waited = review - first.since
    railway.run_until(review + 1)

    network = railway.controller.network
    var has_moved = Set<TrainId>()
    for id in railway.controller.dispatcher.bookings.routes {
      route = network.routes[id]
      if has_moved.has(route.train) {
        expect (network.places[route.from].dwell() else 0) <= waited
        checked += 1
      }

      has_moved.add(route.train)
    }
  }

  expect checked > 0
}

// Works the dispatcher without a layout, so that each route can be judged as it's given. A train
// takes up to a minute over a route, and then frees all that's behind it.
type Trial {
  network: Network,
  dispatcher: Dispatcher,
  logbook: Logbook,
  situation: Situation,
  rng: Rng,
  now: Int = 0,
  arrivals: List<Int>,
  requests: List<Int>,  // When each train last asked for a route, or next will.
  rulings: Map<(Situation, RouteId, Bool), Bool> = Map(),
}

// Returns a small railway with layovers, whose trains can keep running.
fn Trial.new(seed: u64, keeps_choice: Bool) -> Trial {
  var rng = random.new(seed)
  loop {
    plan_seed = u64(rng.below(1 << 40))
    text = match rng.below(8) {
      0 => samples.mill
      1 => generators.tangle(edit rng)
      2 => alterations.crossed(
        generators.random_plan(plan_seed, 3, 3),
        generators.random_plan(plan_seed + 1, 3, 3),
      )
      else => generators.random_plan(plan_seed, max_stations: 4, max_trains: 4)
    }

    return Trial.of(
      alterations.with_layovers(text, plan_seed, keeps_choice: keeps_choice),
      rng,
    ) catch _ {
      continue
    }
  }
}

fn Trial.of(text: Str, rng: Rng) -> Trial {
  parsed = plan.parse(text)
  network = Network.new(parsed)
  count = network.homes.size
  Trial {
    dispatcher: Dispatcher.new(parsed, network),
    logbook: Logbook.new(network.starts().map(start => start.section), 6_000, 5),
    situation: Situation { places: network.homes, on_layover: List.filled(count, false) },
    network,
    rng,
    arrivals: List.filled(count, 0),
    requests: List.filled(count, 0),
  }
}

// The rules are about one line at a time, so the trains of the others are taken to stand still.
fn Trial.seen_by(self, whole: Situation, id: RouteId) -> Situation {
  var situation = copy whole
  for train, number in @network.lines {
    situation.on_layover[train] |= number != @network.line_of(id)
  }

  situation
}

fn Trial.is_forbidden(edit self, whole: Situation, id: RouteId) -> Bool {
  situation = @seen_by(whole, id)
  route = @network.routes[id]
  waited = @now - @requests[route.train]
  key = (situation, id, waited >= 30_000)
  if not @rulings.has(key) { @rulings[key] = situation.forbids(@network, route, waited) }
  @rulings[key]
}

fn Trial.run_a_second(edit self) {
  for train, place in copy @situation.places {
    if @arrivals[train] == @now {
      for section in @dispatcher.locks.reservations[train].list() {
        if section == @network.places[place].siding() { continue }
        expect @dispatcher.release(proof_only(@network), train, section, Mask.new())
      }
    }

    if @requests[train] == @now {
      @situation.on_layover[train] = false
      @dispatcher.ask(@network, train, @now)
    }
  }

  booked = @dispatcher.bookings.routes.size
  @dispatcher.review(@network, @now)
  added = copy @dispatcher.bookings.routes[booked..]
  if added.first() is some(id) and not @is_last_resort(@network.line_of(id)) {
    @expect_allowed(added)
  }

  loop {
    @dispatcher.recall(@network, @now)
    excused = @dispatcher.bookings.routes.filter(id => @is_last_resort(@network.line_of(id)))
    id = @dispatcher.grant(@network, Mask.new(), @now, edit @logbook) else break
    expect excused.has(id) or not @is_forbidden(@situation, id)
    route = @network.routes[id]
    @situation = @situation.after(@network, route)
    @arrivals[route.train] = @now + 100 * @rng.between(1, 60)
    @requests[route.train] = @arrivals[route.train] + (@network.places[route.to].dwell() else 0)
  }

  for line in 0..@dispatcher.planners.size { _ = @is_last_resort(line) }
  if @dispatcher.bookings.routes.is_empty() { @expect_no_idle_wait() }
  @now += 100
}

// A train mustn't wait for ever, so in the end its bookings may close the line.
fn Trial.is_last_resort(self, line: Size = 0) -> Bool {
  planner = @dispatcher.planners[line]
  if not planner.layovers.is_overdue(@now) { return false }
  waited = @now - @dispatcher.queue.filter(asker => @network.lines[asker.train] == line)[0].since
  expect planner.subnetwork.network.places.all(place => waited >= (place.dwell() else 0) + 30_000)
  true
}

// The booked routes keep the line open, as far as any that's allowed to close it.
fn Trial.expect_allowed(edit self, bookings: [RouteId]) {
  var situation = @seen_by(@situation, bookings[0])
  for id in bookings {
    if not situation.is_open(@network) and situation.on_layover.has(true) { return }
    expect not @is_forbidden(situation, id)
    situation = situation.after(@network, @network.routes[id])
  }
}

// A free route is only kept from a train if it's forbidden, or isn't safe from deadlock.
fn Trial.expect_no_idle_wait(edit self) {
  for asker in copy @dispatcher.queue {
    for id in copy @network.places[@situation.places[asker.train]].routes {
      sections = @network.routes[id].course.request.sections
      if @dispatcher.locks.reserved.has_any(sections) or @is_forbidden(@situation, id) { continue }
      planner = @dispatcher.planners[@network.line_of(id)]
      var lookahead = copy planner.lookahead
      expect lookahead.admit(planner.subnetwork.network, planner.subnetwork.own_route(id))
        is not none
    }
  }
}

test "a route is held back for a layover just when the rules say so" (seed: u64) {
  set_time_limit(120s)
  var trial = Trial.new(seed, keeps_choice: each(false, true))
  for _ in 0..3_600 { trial.run_a_second() }
}

test "a train that could lay over farther on is held back just when the rules say so" {
  var trial = Trial.of(samples.far_refuge, random.new(u64(each(0..4))))
  for _ in 0..3_600 { trial.run_a_second() }
}

// When a layover in the middle station ends, the way that was booked for `through` can't be kept.
// Unless another is booked at once, the shuttle takes the wrong road and then parks again.
test "bookings that are dropped are replaced before another train can get in the way" {
  set_time_limit(120s)
  text = """
    siding west 2m - a
    switch b 20cm a b1 b2 throw 1s
    siding main 2m b1 c1
    siding loop 2m b2 c2
    switch c 20cm d c1 c2 throw 1s
    switch d 20cm d d1 d2 throw 1s
    siding east_1 2m d1 -
    siding east_2 2m d2 -
    train shuttle 50cm {samples.motor}
    stop loop 14m reverse
    stop east_1,east_2 1s reverse
    train through 50cm {samples.motor}
    stop west 5m reverse
    stop east_1 7s reverse
    train other 50cm {samples.motor}
    stop east_1,east_2 3s reverse
    stop main 10m reverse
    """
  var trial = Trial.of(text, random.new(u64(each(0..4))))
  for _ in 0..4 * 3_600 {
    trial.run_a_second()
    expect not trial.dispatcher.planners[0].layovers.is_overdue(trial.now)
  }
}

test "only a last resort's bookings close the line" {
  set_time_limit(120s)
  var trial = Trial.of(samples.restless_circle, random.new(u64(each(0..4)))), last_resorts = 0
  for _ in 0..2 * 3_600 {
    trial.run_a_second()
    last_resorts += Int(trial.is_last_resort())
  }

  expect last_resorts > 0
}
