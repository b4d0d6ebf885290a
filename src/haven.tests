import graph
import ./inspector { is_open, leads_to }
import ./network { PlaceId }
import ./plans/builders
import ./plans/generators
import ./plans/samples

// The plain version lists every position that can be reached. The trains can run for ever if some
// of those all lead to each other, and every train moves among them.
fn can_run_for_ever(network: Network) -> Bool {
  var moves = List<(List<PlaceId>, List<PlaceId>)>()
  positions = graph.reachable([network.homes], places => next_positions(network, places)).keys()
  for places in positions {
    for next in next_positions(network, places) { moves.push((places, next)) }
  }

  graph.strongly_connected_components(positions, moves).any(group => {
    network.homes.all(home => {
      train = network.places[home].train
      group.any(places => places[train] != group[0][train])
    })
  })
}

fn next_positions(network: Network, places: [PlaceId]) -> List<List<PlaceId>> {
  network.routes.filter(route => is_open(network, places, route)).map(route => {
    var next = copy places
    next[route.train] = route.to
    next
  })
}

fn expect_sound(network: Network, found: Haven) {
  expect leads_to(network, network.homes, found.approach, found.places)
  for train, tour in found.tours {
    expect leads_to(network, found.places, tour, found.places)
    expect tour.any(id => network.routes[id].train == train)
  }
}

test "a small plan is refused only if its trains can't run for ever" (seed: u64) {
  set_time_limit(120s)
  parsed = plan.parse(generators.random_plan(seed, max_stations: 4, max_trains: 3))
  network = Network.new(parsed)
  var searcher = Searcher.new(network)
  found = find(parsed, network, edit searcher) catch _ {
    expect not can_run_for_ever(network)
    return
  }

  expect_sound(network, found)
}

// The trains start back to back, but can only turn at the ends. Each would have to get home through
// the other's siding, so whichever came first would block the other.
const back_to_back = """
  siding west_1 1m - a
  siding west_2 1m - b
  switch west 10cm c a b throw 1s
  siding left 1m c m
  siding right 1m m d
  switch east 10cm d e f throw 1s
  siding east_1 1m e -
  siding east_2 1m f -
  train up 50cm speed 40cm/s accel 10cm/s2 brake 10cm/s2 toward c
    stop left 1s
    stop west_1 1s reverse
    stop east_1 1s reverse
  train down 50cm speed 40cm/s accel 10cm/s2 brake 10cm/s2 toward d
    stop right 1s
    stop east_2 1s reverse
    stop west_2 1s reverse
  """

test "trains keep running though they can never both be back where they started" {
  parsed = plan.parse(back_to_back)
  network = Network.new(parsed)
  var searcher = Searcher.new(network)
  found = find(parsed, network, edit searcher)
  expect found.places != network.homes
  expect_sound(network, found)
  expect inspector.run_inspected(back_to_back, 600).controller.drivers
    .all(driver => driver.stop_count > 20)
}

test "trains that take turns on an oval come to a haven, and the first goes as soon as it can" (
  seed: u64,
) {
  network = Network.new(plan.parse(generators.random_crowded_oval(seed)))
  home = Position.home(network)
  first = Int(seed % 8)
  found = by_turns(network, home, first, 100_000) else panic("an oval with room never jams")
  expect_sound(network, found)
  is_free = network.places[home.places[first]].routes.any(
    id => is_open(network, home.places, network.routes[id])
  )
  expect (network.routes[(found.approach + found.tours[first])[0]].train == first) == is_free
}

// Each of these takes a few seconds, so they're a fixed sample.
test "a one-way oval is accepted if it has more blocks than trains" {
  set_time_limit(120s)
  (trains, blocks) = each((11, 12), (15, 16), (18, 24), (31, 32))
  parsed = plan.parse(generators.random_crowded_oval(each(1, 2), trains, blocks))
  network = Network.new(parsed)
  var searcher = Searcher.new(network)
  found = find(parsed, network, edit searcher)
  expect_sound(network, found)
  expect searcher.target.places == found.places
}

test "taking turns gives up at a jam, or when it has used its moves" {
  line = Network.new(plan.parse(samples.single_line))
  expect by_turns(line, Position.home(line), 1, 1_000) is none
  oval = Network.new(plan.parse(samples.starving_oval()))
  expect by_turns(oval, Position.home(oval), 0, 50) is none
}

// A circle of single track that's so crowded that the search only just finds a haven.
fn full_circle() -> Text {
  var text = builders.circle_of_loops([120, 120, 120, 120, 120, 120, 120, 120, 240, 120, 120])
  trains = [
    (60, "a", 10, 1),
    (60, "c", 8, 3),
    (60, "c", 5, 6),
    (60, "a", 7, 5),
    (60, "c", 9, 3),
    (150, "a", 3, 1),
    (60, "a", 2, 8),
    (150, "a", 4, 6),
    (150, "a", 6, 5),
    (150, "c", 0, 1),
    (60, "c", 1, 4),
  ]
  for n, (length, toward, home, away) in trains {
    text.add("train t{n} {length}cm {samples.motor} toward {toward}{home}\n")
    text.add("stop main{home} 30s\nstop main{away} 20s\n")
  }

  text
}

test "a plan runs with limits, though the search fails when it tries the quicker ways first" {
  set_time_limit(120s)
  loops = List.filled_by(11, n => "loop{n}").join(",")
  parsed = plan.parse("{full_circle()}limit {loops} 10cm/s")
  network = Network.new(parsed, spare_detours: 1)
  var searcher = Searcher.new(network)
  expect look_for(parsed, network, edit searcher) fails _

  searcher = Searcher.new(network)
  found = find(parsed, network, edit searcher)
  expect_sound(network, found)
  expect searcher.target.places == found.places
}

// The local can only wait in the first loop, and the express's eight shortest ways all go through
// it.
test "a plan runs if its trains can only pass by a way that a limit has made the quickest" {
  rails = builders.row_of_loops([(150, 30), (6, 5), (6, 5), (6, 5)])
  text = """
    {rails.replace("siding main0", "track main0")}
    train express 2m {samples.motor}
    stop west 1s reverse
    stop east 1s reverse
    train local 20cm {samples.motor}
    stop east 1s reverse
    stop west 1s reverse

    """
  expect inspector.run_inspected(text, 1) fails Mistake { .. }
  expect inspector.run_inspected("{text}limit loop0 10cm/s", 600).controller.drivers
    .all(driver => driver.stop_count > 4)
}
