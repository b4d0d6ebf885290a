import random { Rng }
import ./plain/layovers { Situation }
import ./plan
import ./plans/generators
import ./plans/samples

fn small_railway(edit rng: Rng) -> Network {
  loop {
    text = if rng.chance(0.3) {
      generators.tangle(edit rng)
    } else {
      generators.random_plan(u64(rng.below(1 << 40)), max_stations: 4, max_trains: 4)
    }

    return Network.new(plan.parse(text)) catch _ { continue }
  }
}

fn free_routes(network: Network, position: Position, trains: [TrainId]) -> List<RouteId> {
  trains
    .flat_map(train => network.places[position.places[train]].routes)
    .filter(id => position.blocker(network.routes[id]) is none)
}

fn wander(network: Network, edit position: Position, trains: [TrainId], edit rng: Rng) {
  for _ in 0..rng.below(6) {
    id = rng.choice(free_routes(network, position, trains)) else return
    position.play(network, network.routes[id])
  }
}

// Parks a train or two, and then judges the positions that the others wander into.
fn compare(seed: u64, is_small: Bool, max_steps: Int) {
  var rng = random.new(seed)
  network = small_railway(edit rng)
  trains = List.filled_by(network.homes.size, train => TrainId(train))
  var start = Position.home(network)
  wander(network, edit start, trains, edit rng)
  id = rng.choice(free_routes(network, start, trains)) else return
  route = network.routes[id]
  on_layover = trains.map(train => train == route.train or rng.chance(0.2))
  var parked_at = copy start
  parked_at.play(network, route)
  parked = parked_at.places.filter(place => on_layover[network.places[place].train])
  var remainder = Remainder.new(network, parked)
  expect remainder.is_small
  (remainder.is_small, remainder.max_steps) = (is_small, max_steps)

  for _ in 0..3 {
    var position = copy parked_at
    wander(network, edit position, remainder.running, edit rng)
    is_open = Situation { places: position.places, on_layover }.is_open(network)
    match remainder.judge(position) {
      :open => expect is_open
      :closed => expect not is_open
      :may_be_trapped | :no_trap_met => expect not is_small
    }
  }

  is_always_closed =
    Situation { places: start.places, on_layover }.is_always_closed_by(network, route)
  answer = remainder.is_always_closed_by(network, id, start)
  expect answer == is_always_closed or not (is_small or answer)
}

test "on a small railway, a verdict agrees with trying every position" (seed: u64) {
  set_time_limit(120s)
  compare(seed, is_small: true, max_steps: each(3, 1_000))
}

test "without listing positions, a verdict is right or says that it's unsure" (seed: u64) {
  set_time_limit(120s)
  compare(seed, is_small: false, max_steps: each(10, 1_000))
}

test "an unsure verdict says whether the search has met a trap" {
  network = Network.new(plan.parse(samples.starving_oval()))
  var remainder = Remainder.new(network, [network.homes[0]])
  remainder.max_steps = 1
  expect remainder.judge(Position.home(network)) == :no_trap_met

  remainder.has_traps = true
  expect remainder.judge(Position.home(network)) == :may_be_trapped
}
