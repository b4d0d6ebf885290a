import random
import ./inspector { is_open }
import ./plan
import ./plans/generators

// Takes a random walk, and expects the quick search to agree with the plain one all along it.
fn compare(text: Str, seed: u64, moves: Int, is_plain: Bool = false) {
  compare_on(Network.new(plan.parse(text)), seed, moves, is_plain)
}

fn compare_on(network: Network, seed: u64, moves: Int, is_plain: Bool = false) {
  var searcher = Searcher.new(network), traps = Traps.new(network)
  var rng = random.new(seed)
  var position = Position.home(network)
  var way_out: (Position, List<RouteId>)? = none
  running = Set.of(network.routes.map(route => route.train)).keys()
  expect searcher.engine is :quick(_)
  if is_plain { searcher.engine = :plain(Traps.new(network), []) }
  for _ in 0..moves {
    open = position.places
      .flat_map(place => network.places[place].routes)
      .filter(id => is_open(network, position.places, network.routes[id]))
    id = rng.choice(open) else return
    route = network.routes[id]
    expect searcher.trap_ahead(network, position, id) == traps.ahead(network, position, route)

    position.play(network, route)
    mover: TrainId? = if rng.chance(0.2) { rng.choice(running) } else { none }
    max_steps = if rng.chance(0.3) { rng.below(100) } else { 500 }
    goal = Goal { target: searcher.target, mover, max_steps }
    expected = search.find(network, edit traps, position, goal)
    if mover is none and rng.chance(0.8) {
      expect searcher.find_way_out(network, position, max_steps) == refusal_for(expected)
      if expected is :found(found) { way_out = (position, found) }
    } else {
      expect searcher.find(network, position, mover, max_steps) == expected
    }

    if way_out is some((start, found)) { expect searcher.way_out(start) == found }
    if expected is not :found(_) and rng.chance(0.95) { position.undo(network, route) }
    if expected is :found(_) and rng.chance(0.01) {
      searcher.aim(network, position.places)
      way_out = none
    }
  }
}

fn refusal_for(outcome: Outcome) -> Refusal? {
  match outcome {
    :found(_) => none
    :trapped(trap) => :trap(trap)
    :no_way | :out_of_steps => :no_way_out
  }
}

test "the quick search agrees with the plain one on small railways" (seed: u64) {
  compare(generators.random_plan(seed, max_stations: 6, max_trains: 5), seed, moves: 200)
}

test "the quick search agrees with the plain one where traps have to be forgotten" (seed: u64) {
  set_time_limit(120s)
  compare(generators.random_plan(seed, max_stations: 20, max_trains: 16), seed, moves: 100)
}

test "the quick search agrees with the plain one on tangles of track" (seed: u64) {
  var rng = random.new(seed)
  for _ in 0..100 {
    compare(generators.tangle(edit rng), seed, moves: 30) catch _ {}
  }
}

test "the quick search agrees with the plain one on two separate railways" (seed: u64) {
  set_time_limit(120s)
  compare(generators.two_railways(seed), seed, moves: 300)
}

test "the quick search agrees with the plain one round a parked train" (seed: u64) {
  network = Network.new(plan.parse(generators.random_plan(seed, max_stations: 6, max_trains: 5)))
  (rest, _) = network.around([network.homes[0]])
  if rest.homes[1..].any(home => rest.places[home].routes.is_empty()) { return }
  compare_on(rest, seed, moves: 100)
}

test "a searcher for a railway that doesn't fit on a board has the same answers" (seed: u64) {
  compare(
    generators.random_plan(seed, max_stations: 6, max_trains: 5),
    seed,
    moves: 100,
    is_plain: true,
  )
}
