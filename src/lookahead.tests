import random
import ./inspector { is_open, leads_to }
import ./liveness
import ./plans/generators

// With so few steps most searches give up, as they might on a very crowded railway.
test "any train can be cleared to go, however soon the searches give up" (seed: u64) {
  set_time_limit(120s)
  parsed = plan.parse(
    each(
      generators.random_plan(seed, max_stations: 6, max_trains: 5),
      generators.random_crowded_oval(seed),
      generators.uneven_oval(seed),
    )
  )
  network = Network.new(parsed)
  var lookahead = Lookahead.new(parsed, network) catch _ { return }
  var rng = random.new(seed)
  for _ in 0..100 {
    lookahead.max_steps = rng.below(20)
    before = copy lookahead.position.places
    train = rng.below(before.size)
    routes = network.places[before[train]].routes
    id = routes[rng.below(routes.size)]
    if rng.chance(0.2) {
      clearing = lookahead.clearing_for(network, train)
      expect clearing.moves.last() is some(last) and network.routes[last].train == train
      lookahead.admit_all(network, clearing)
      places = lookahead.haven.places
      expect leads_to(network, before, clearing.moves + clearing.way_out, places)
      if clearing.new_haven is not none {
        expect liveness.shows_live(network, places, [], lookahead.haven.tours[train])
      }
    } else if is_open(network, before, network.routes[id]) {
      is_admitted = lookahead.admit(network, id) is none
      expect lookahead.position.places[train]
        == if is_admitted { network.routes[id].to } else { before[train] }
      if is_admitted and rng.chance(0.2) {
        lookahead.take_back(network, [id])
        expect lookahead.position.places == before
      }
    }

    way_out = lookahead.way_out()
    expect leads_to(network, lookahead.position.places, way_out, lookahead.haven.places)
  }
}

// The way is copied at each booking, so a run would slow down without end if it kept growing.
test "the way to the haven stays short, however many searches fail in a row" (seed: u64) {
  set_time_limit(120s)
  parsed = plan.parse(generators.random_plan(seed, max_stations: 6, max_trains: 5))
  network = Network.new(parsed)
  var lookahead = Lookahead.new(parsed, network) catch _ { return }
  var rng = random.new(seed)
  lookahead.max_steps = 0
  limit = lookahead.haven.approach.size + lookahead.round().size
  for _ in 0..200 {
    clearing = lookahead.clearing_for(network, rng.below(network.homes.size))
    lookahead.admit_all(network, clearing)
  }

  // A longer search may have replaced the way with one of its own.
  expect lookahead.way_out().size <= limit + 200
}
