// Finds the haven with the plain search.
import random { Rng }
import ../network { Network, RouteId }
import ../plan { Mistake, Plan, TrainId }
import ../position { Position }
import ../search { Goal, Outcome, Target }
import ../traps { Traps }

// The railway can't run without a haven, so these are generous. They add up to a few seconds.
const steps_from_home = 1_000_000
const steps_from_elsewhere = 20_000
const other_positions = 200

pub data Haven {
  target: Target,
  approach: List<RouteId>,  // The moves from home to here.
  // For each train, moves from here to here that include one of its own.
  tours: List<List<RouteId>>,
  is_by_turns: Bool = false,
}

type NoTour { train: TrainId, outcome: Outcome }

// A plan has a haven if it has one without its speed limits, and else only if they add a route.
pub fn find(plan: Plan, network: Network, edit traps: Traps) -> Haven {
  if not plan.track.has_limits() { return look_for(plan, network, edit traps) }
  unlimited = Network.new(plan.without_limits(), network.spare_detours)
  var others = Traps.new(unlimited)
  known = look_for(plan, unlimited, edit others) catch mistake {
    if network.routes.all(route => unlimited.routes.has(route)) { fail mistake }
    return look_for(plan, network, edit traps)
  }

  look_for(plan, network, edit traps) catch _ {
    ids = unlimited.routes.map(route => network.routes.find(route) else panic("it's allowed"))
    Haven {
      ..known,
      approach: known.approach.map(id => ids[id]),
      tours: known.tours.map(tour => tour.map(id => ids[id])),
    }
  }
}

fn look_for(plan: Plan, network: Network, edit traps: Traps) -> Haven {
  at_home(network, edit traps) catch NoTour { train, outcome } {
    line_number = plan.trains[train].line_number
    if outcome is :trapped(trap) {
      names = trap.map(place => plan.trains[network.places[place].train].name).join(", ")
      message = if network.omits_detours {
        "found no way for these trains to get past each other: {names}"
      } else {
        "these trains would lock each other in, whichever went first: {names}"
      }

      fail Mistake { line_number, message }
    }

    name = plan.trains[train].name
    elsewhere(network, edit traps)
      else by_turns(network, Position.home(network), train, 200_000)
      else fail Mistake {
        line_number,
        message: "found no way for {name} to get round while the other trains keep running",
      }
  }
}

fn at_home(network: Network, edit traps: Traps) -> Haven {
  find_tours(network, edit traps, Position.home(network), [], steps_from_home)
}

// Tries the ends of random walks. Those that end in a trap teach the later ones to keep out of it.
// The seed is fixed, so a plan always runs the same way.
fn elsewhere(network: Network, edit traps: Traps) -> Haven? {
  var rng = random.new(0)
  for _ in 0..other_positions {
    (position, approach) = wander(network, traps, edit rng)
    return find_tours(network, edit traps, position, approach, steps_from_elsewhere) catch _ {
      continue
    }
  }

  none
}

fn wander(network: Network, traps: Traps, edit rng: Rng) -> (Position, List<RouteId>) {
  var position = Position.home(network), moves = List<RouteId>()
  for _ in 0..=rng.below(network.stage_count) {
    open = position.places.flat_map(place => network.places[place].routes).filter(id => {
      route = network.routes[id]
      position.blocker(route) is none and traps.ahead(network, position, route) is none
    })

    id = rng.choice(open) else break
    position.play(network, network.routes[id])
    moves.push(id)
  }

  (position, moves)
}

fn find_tours(
  network: Network,
  edit traps: Traps,
  position: Position,
  approach: [RouteId],
  max_steps: Int,
) -> Haven {
  target = Target.new(network, position.places)
  var tours = List<List<RouteId>>()
  for train in 0..position.places.size {
    outcome = search.find(network, edit traps, position, Goal { target, mover: train, max_steps })
    :found(moves) = outcome else fail NoTour { train, outcome }
    tours.push(moves)
  }

  Haven { target, approach, tours }
}

// The trains take turns, until they've all moved since they were first where they are now.
pub fn by_turns(network: Network, start: Position, first: TrainId, max_moves: Int) -> Haven? {
  count = start.places.size
  var position = copy start, moves = List<RouteId>(), visited = List<List<Size>>()
  var last_moved = List.filled_by(count, train => (train - first).floor_mod(count) - count)
  for _ in 0..max_moves {
    if visited.find(position.places) is some(since) and last_moved.all(time => time >= since) {
      target = Target.new(network, position.places)
      return Haven {
        target,
        approach: moves[..since],
        tours: List.filled(count, copy moves[since..]),
        is_by_turns: true,
      }
    }

    open = position.places
      .flat_map(place => network.places[place].routes)
      .filter(id => position.blocker(network.routes[id]) is none)
    id = try open.min_by(id => last_moved[network.routes[id].train])
    visited.push(position.places)
    position.play(network, network.routes[id])
    last_moved[network.routes[id].train] = moves.size
    moves.push(id)
  }

  none
}
