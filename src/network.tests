import graph
import random
import ./plain/itinerary
import ./plan { Train }
import ./plans/alterations
import ./plans/builders
import ./plans/generators
import ./plans/samples

// Lists a train's routes by the sidings that they join.
fn routes_of(text: Str, train: TrainId) -> List<Text> {
  parsed = plan.parse(text)
  network = Network.new(parsed)
  names = network.places.map(place => parsed.track.sections[place.siding()].name)
  network.places.filter(place => place.train == train).flat_map(place => {
    place.routes.map(id => "{names[network.routes[id].from]}>{names[network.routes[id].to]}")
  })
}

test "a long train has routes through a short loop, but none that end there" {
  expect routes_of(samples.branch_line, 0).sorted() == [
    "harbour_1>mill_main",
    "harbour_1>village_1",
    "mill_main>harbour_1",
    "mill_main>village_1",
    "village_1>harbour_1",
    "village_1>mill_main",
  ]
}

test "a train would rather wait at a station than run through its short loop" {
  expect routes_of(samples.branch_line, 0)[0] == "harbour_1>mill_main"
}

const circle = """
  siding a 1m p q
  siding b 1m q r
  switch s 10cm r t u throw 1s
  siding spur 1m u -
  siding c 1m t p
  train t 50cm speed 40cm/s accel 10cm/s2 brake 10cm/s2
  stop a 10s
  stop c 10s
  """

test "a train waits at sidings on its way, and keeps out of dead ends" {
  expect routes_of(circle, 0) == ["a>b", "b>c", "c>a"]
}

test "a train can start the other way round" {
  expect routes_of(circle.replace("brake 10cm/s2", "brake 10cm/s2 toward p"), 0)
    == ["a>c", "c>b", "b>a"]
}

test "a train doesn't get a shorter one's course if it would meet its own tail" {
  oval = "siding home 2m a b\ntrack curve 1m b a\n"
  expect routes_of("{oval}train t 100cm {samples.motor}\nvia home", 0) == ["home>home"]
  too_long = plan.parse("{oval}train t 101cm {samples.motor}\nvia home")
  expect Network.new(too_long) fails Mistake { line_number: 4, .. }
}

fn mistake_with(before: Str, after: Str) -> Text {
  _ = Network.new(plan.parse(circle.replace(before, after))) catch e {
    return "{e.line_number}: {e.message}"
  }

  "none"
}

test "an itinerary that can't be followed is refused" {
  expect mistake_with("c 1m", "c 53cm") == "8: c is too short for t, with 2cm at each end"
  expect mistake_with("c 1m", "c 54cm") == "none"
  expect mistake_with("t p", "p t oneway") == "8: t has no way to make this call at c"
  expect mistake_with("stop c", "stop spur") == "7: t has no way to make this call at a"
  expect mistake_with("stop c", "stop c,spur") == "8: t has no way to make this call at spur"
  expect mistake_with("stop a 10s\nstop c 10s", "stop spur 10s\nstop b 10s reverse")
    == "7: t can't get back to spur facing the way that it started"
  expect mistake_with("brake 10cm/s2", "brake 10cm/s2 toward z") == "6: t can't leave a toward z"
  expect mistake_with("stop c 10s", "train u 1cm {samples.motor}\nstop a 1s")
    == "9: t already starts in a"
}

test "a train can't reverse out of a one-way siding" {
  text = samples.shuttle.replace("siding east 1m b -", "siding east 1m b - oneway")
  _ = Network.new(plan.parse(text)) catch e {
    expect e.message == "tram has no way to make this call at east"
    return
  }

  expect false
}

test "a call may have a choice between a near siding and one that's beyond a signal block" {
  text = """
    siding home 1m - a
    switch points 10cm a b c throw 1s
    siding near 1m b -
    siding block 3m c d
    siding far 1m d -
    train t 50cm {samples.motor}
    stop home 1s reverse
    stop near,far 1s reverse
    """
  routes = routes_of(text, 0)
  expect routes[..2] == ["home>near", "home>block"]
  expect routes.sorted()
    == ["block>far", "block>home", "far>block", "home>block", "home>near", "near>home"]
}

test "an itinerary is refused only if there's no way at all to follow it" (seed: u64) {
  set_time_limit(120s)
  var rng = random.new(seed)
  for _ in 0..300 {
    var parsed = plan.parse(generators.tangle(edit rng)) catch _ { continue }
    parsed.trains.truncate(1)
    can_be_followed = itinerary.can_be_followed(parsed.track, parsed.trains[0])
    network = Network.new(parsed, spare_detours: rng.below(3)) catch _ {
      expect not can_be_followed
      continue
    }

    expect can_be_followed
    expect_calls_in_order(network, parsed.trains[0])
  }
}

// Whichever routes the train is given, it makes each call in turn, and can't put one off for ever.
fn expect_calls_in_order(network: Network, train: Train) {
  var between_calls = List<(Int, Int)>()
  expect network.places.all(place => not place.routes.is_empty())
  for route in network.routes {
    (from, to) = (network.places[route.from].stage, network.places[route.to].stage)
    call = train.calls[from.next_call]
    if call.sidings.has(to.departure.section) {
      expect to.action == call.action and to.next_call == (from.next_call + 1) % train.calls.size
    } else {
      expect to.action is none and to.next_call == from.next_call and route.from != route.to
      between_calls.push((route.from, route.to))
    }
  }

  places = List.filled_by(network.places.size, id => id)
  expect graph.strongly_connected_components(places, between_calls).all(group => group.size == 1)
}

test "a train only gets a relief line when it has a detour to spare" {
  parsed = plan.parse(samples.relief_line)
  (strict, loose) = (Network.new(parsed), Network.new(parsed, spare_detours: 1))
  expect strict.omits_detours and strict.routes.size == 2 * 2
  expect not loose.omits_detours and loose.routes.size == 2 * 8
}

// The loop is 20 cm shorter than the main line, and both are reached through a signal block.
const two_ways = """
  siding west 1m - a
  switch west_points 20cm a m0 l0 throw 1s
  siding main_block 1m m0 m1
  track main 120cm m1 m2
  siding loop_block 1m l0 l1
  track loop_1 50cm l1 l2
  track loop_2 50cm l2 l3
  switch east_points 20cm b m2 l3 throw 1s
  siding east 1m b -
  train t 10cm speed 60cm/s accel 10cm/s2 brake 10cm/s2
  stop west 1s reverse
  stop east 1s reverse

  """

fn first_choice_with(limits: Str) -> Text { routes_of("{two_ways}{limits}", 0)[0] }

test "a train prefers the quicker way, though the limit is beyond the next siding" {
  expect first_choice_with("") == "west>loop_block"
  expect first_choice_with("limit {each("loop_1 10cm/s", "east_points 10cm/s branch")}")
    == "west>main_block"
  expect first_choice_with("limit {each("loop_1 60cm/s", "east_points 10cm/s", "main 10cm/s")}")
    == "west>loop_block"
}

// At 45 cm/s, 50 cm and the train's 10 cm take a third of a second more, and so does the main line.
test "of two ways that take exactly as long, a train prefers the shorter" {
  expect first_choice_with("limit loop_1 45cm/s") == "west>loop_block"
  expect first_choice_with("limit loop_1 449.9mm/s") == "west>main_block"

  // The loop's limits add 2 s and 1/2 s, and one of 30 cm/s on the main line adds 13/6 s.
  slow_loop = "limit loop_1 20cm/s\nlimit loop_2 40cm/s"
  expect first_choice_with("{slow_loop}\nlimit main 30cm/s") == "west>loop_block"
  expect first_choice_with("{slow_loop}\nlimit main 300.1mm/s") == "west>main_block"
}

test "limits don't change which routes are allowed" (seed: u64) {
  set_time_limit(120s)
  var rng = random.new(seed)
  for _ in 0..100 {
    text = generators.tangle(edit rng)
    usual = routes_of(text, 0) catch _ { continue }
    expect routes_of(alterations.with_limits(text, seed), 0).sorted() == usual.sorted()
  }
}

// Each of these divides the trains' own 50 cm/s.
const road_speeds = [5, 10, 25, 50]

test "however many ways there are, the quickest comes first, and limits take none away" (
  seed: u64,
) {
  var rng = random.new(seed)
  stations = List.filled_by(rng.between(1, 12), _ => (rng.between(5, 150), rng.between(5, 150)))
  var text = builders.row_of_loops(stations), limits = ""
  lengths = [rng.between(150, 290), rng.between(150, 290)]
  for train, (home, away) in [("west", "east"), ("east", "west")] {
    text.add("train t{train} {lengths[train]}cm speed 50cm/s accel 5cm/s2 brake 8cm/s2\n")
    text.add("stop {home} 10s reverse\nstop {away} 10s reverse\n")
  }

  // How long each road takes each train, in fiftieths of a second.
  var times = Map<(Int, Text), Int>()
  for train, length in lengths {
    for n, (main, side) in stations {
      for (road, cm) in [("main{n}", main), ("loop{n}", side)] {
        speed = road_speeds[rng.below(4)]
        limits.add("limit {road} {speed}cm/s for t{train}\n")
        times[(train, road)] = cm + (50 / speed - 1) * (cm + length)
      }
    }
  }

  parsed = plan.parse(text + limits)
  network = Network.new(parsed)
  for place in network.places {
    way = network.routes[place.routes[0]].course.passages
    roads = way.map(passage => (place.train, parsed.track.sections[passage.section].name))
    best_roads = List.filled_by(stations.size, n => {
      min(times[(place.train, "main{n}")], times[(place.train, "loop{n}")])
    })

    expect roads.sum(road => times.get(road) else 0) == best_roads.sum()
  }

  expect Network.new(plan.parse(text)).routes.all(route => network.routes.has(route))
}

test "a train doesn't make a detour to avoid a limit" {
  expect routes_of("{samples.relief_line}\nlimit main 1mm/s", 0) == ["west>east", "east>west"]
}

// Lists the sidings that a train has routes to, once the goods is parked in this one.
fn sidings_left(train: TrainId, parked_in: Str) -> List<Text> {
  parsed = plan.parse(samples.mill)
  network = Network.new(parsed)
  names = network.places.map(place => parsed.track.sections[place.siding()].name)
  (rest, ids) = network.around([names.find(parked_in) else panic("the goods comes first")])
  expect rest.routes == ids.map(id => network.routes[id])
  Set.of(rest.routes.filter(route => route.train == train).map(route => names[route.to]))
    .keys()
    .sorted()
}

test "a parked train has no routes, and the others keep those that go round it" {
  expect sidings_left(0, parked_in: "mill_loop").is_empty()
  expect sidings_left(1, parked_in: "mill_loop") == ["east_2", "halt", "mill_main", "west_1"]
  expect sidings_left(1, parked_in: "shed").has("mill_loop")
}

test "a train has no routes left if another is parked on its only line" {
  network = Network.new(plan.parse(samples.ring))
  expect network.around([network.homes[each(0..3)]]).0.routes.is_empty()
}
