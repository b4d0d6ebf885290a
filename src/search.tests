import graph
import ./inspector { is_open, leads_to }
import ./plan
import ./plans/generators
import ./plans/samples

const plenty = 1_000_000

// Lists every position that can be reached, and whether home can be reached from it.
fn plain_positions(network: Network) -> List<(Position, Bool)> {
  var positions: List<Position> = [Position.home(network)], ids = Map.of_pairs([(network.homes, 0)])
  var earlier: List<List<Int>> = [[]], from = 0
  while from < positions.size {
    for route in network.routes {
      if not is_open(network, positions[from].places, route) { continue }
      var next = copy positions[from]
      next.play(network, route)
      to = ids.get_or_insert(next.places, positions.size)
      if to == positions.size {
        positions.push(next)
        earlier.push([])
      }

      earlier[to].push(from)
    }

    from += 1
  }

  gets_home = graph.reachable([0], id => earlier[id])
  List.filled_by(positions.size, id => (positions[id], gets_home.has(id)))
}

test "a search finds a way home exactly when trying everything does" (seed: u64) {
  network = Network.new(plan.parse(generators.random_plan(seed, max_stations: 4, max_trains: 3)))
  target = Target.new(network, network.homes)
  var traps = Traps.new(network)

  // If some train can't get round at all, home may itself be a trap.
  if not is_live(network) { return }
  for (position, gets_home) in plain_positions(network) {
    match find(network, edit traps, position, Goal { target, max_steps: plenty }) {
      :found(moves) => expect leads_to(network, position.places, moves, network.homes)
      :trapped(_) | :no_way => expect not gets_home
      :out_of_steps => expect false
    }
  }
}

// Returns true if every train has a move among the positions that lead home again.
fn is_live(network: Network) -> Bool {
  returning = plain_positions(network).filter(each => each.1)
  network.homes.all(home => returning.any(each => not each.0.has(network, home)))
}

test "a search finds a tour for every train exactly when trying everything does" (seed: u64) {
  network = Network.new(plan.parse(generators.random_plan(seed, max_stations: 4, max_trains: 3)))
  target = Target.new(network, network.homes)
  var traps = Traps.new(network), has_all = true
  for train in 0..network.homes.size {
    goal = Goal { target, mover: train, max_steps: plenty }
    :found(moves) = find(network, edit traps, Position.home(network), goal) else {
      has_all = false
      continue
    }

    expect leads_to(network, network.homes, moves, network.homes)
    expect moves.any(id => network.routes[id].train == train)
  }

  expect has_all == is_live(network)
}

test "a train that enters a single line toward a full platform is a trap, which is remembered" {
  network = Network.new(plan.parse(samples.single_line))
  target = Target.new(network, network.homes)
  var traps = Traps.new(network), position = Position.home(network)
  entry = network.routes[network.places[network.homes[1]].routes[0]]
  expect traps.ahead(network, position, entry) is none

  position.play(network, entry)
  expect find(network, edit traps, position, Goal { target, max_steps: plenty })
    == :trapped(position.places)
  position.undo(network, entry)
  expect traps.ahead(network, position, entry) is not none
}

test "a search stops when it has used its steps" {
  network = Network.new(plan.parse(samples.branch_line))
  target = Target.new(network, network.homes)
  var traps = Traps.new(network)
  goal = Goal { target, mover: 0, max_steps: 1 }
  expect find(network, edit traps, Position.home(network), goal) == :out_of_steps
}

// This plan was once refused, since the search took each train all the way home in turn.
test "trains that call at each other's homes have tours, on a railway too large to try it all" {
  var text = ""
  for n in 0..12 {
    text.add("""
      switch west{n} 20cm j{n} a{n} b{n} throw 3s
      siding main{n} 2m a{n} c{n}
      siding loop{n} 2m b{n} d{n}
      switch east{n} 20cm j{(n + 1) % 12} c{n} d{n} throw 3s

      """)
  }

  for n in 0..12 {
    text.add("train t{n} 1m {samples.motor}\nstop main{n} 0s\nstop main{(n + 6) % 12} 0s\n")
  }

  network = Network.new(plan.parse(text))
  target = Target.new(network, network.homes)
  var traps = Traps.new(network)
  goal = Goal { target, mover: each(0..12), max_steps: 1_000 }
  expect find(network, edit traps, Position.home(network), goal) is :found(_)
}
