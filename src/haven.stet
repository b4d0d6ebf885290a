// Finds a position that the trains can come back to again and again, with each of them getting
// round in between. That's usually how they start. But on a crowded railway they may never all be
// home at once again, though they can run all day, and then it's a position that they can get to.
import random { Rng }
import ./network { Network, PlaceId, RouteId }
import ./plan { Mistake, Plan, TrainId }
import ./position { Position }
import ./search { Outcome }
import ./searcher { Searcher }

// The railway can't run without a haven, so these are generous. They add up to a few seconds.
const steps_from_home = 1_000_000
const steps_from_elsewhere = 20_000
const other_positions = 200
const turns_from_home = 200_000

pub data Haven {
  places: List<PlaceId>,
  approach: List<RouteId>,  // The moves to here, from where the trains were when it was found.
  // For each train, moves from here to here that include one of its own.
  tours: List<List<RouteId>>,
  is_by_turns: Bool = false,  // The trains get here, and go round, by taking turns.
}

type NoTour { train: TrainId, outcome: Outcome }

// Leaves the searcher aimed at the haven.
pub fn find(plan: Plan, network: Network, edit searcher: Searcher) -> Haven {
  spare = find_without_limits(plan, network)
  look_for(plan, network, edit searcher) catch mistake {
    found = spare else fail mistake
    searcher.aim(network, found.places)
    found
  }
}

// Whether a search succeeds depends on the order of the routes, which speed limits change. That
// mustn't decide whether a plan runs or which detours it gets. So this searches without the limits,
// and either fails or returns a haven to fall back on, with this network's ids. It returns none if
// it leaves the decision to the search with the limits.
fn find_without_limits(plan: Plan, network: Network) -> Haven? {
  if not plan.track.has_limits() { return none }
  unlimited = Network.new(plan.without_limits(), network.spare_detours)
  ids = network.ids_of(unlimited)
  limits_add_routes = ids.size < network.routes.size
  limits_reorder_routes = not ids.is_sorted()

  // With the same routes in the same order, the two searches would take the very same steps.
  if not (limits_add_routes or limits_reorder_routes) { return none }

  var searcher = Searcher.new(unlimited)
  found = look_for(plan, unlimited, edit searcher) catch mistake {
    // A quicker way that the limits add may be one that the trains can't do without.
    if limits_add_routes { return none }
    fail mistake
  }

  Haven {
    ..found,
    approach: found.approach.map(id => ids[id]),
    tours: found.tours.map(tour => tour.map(id => ids[id])),
  }
}

// Taking turns is tried last, since it leaves the trains less free to overtake.
fn look_for(plan: Plan, network: Network, edit searcher: Searcher) -> Haven {
  at_home(network, edit searcher) catch NoTour { train, outcome } {
    line_number = plan.trains[train].line_number
    if outcome is :trapped(trap) {
      names = trap.map(place => plan.trains[network.places[place].train].name).join(", ")
      message = if network.omits_detours {
        "found no way for these trains to get past each other: {names}"
      } else {
        "these trains would lock each other in, whichever went first: {names}"
      }

      fail Mistake { line_number, message }
    }

    name = plan.trains[train].name
    found = elsewhere(network, edit searcher)
      else by_turns(network, Position.home(network), train, turns_from_home)
      else fail Mistake {
        line_number,
        message: "found no way for {name} to get round while the other trains keep running",
      }

    searcher.aim(network, found.places)
    found
  }
}

fn at_home(network: Network, edit searcher: Searcher) -> Haven {
  find_tours(network, edit searcher, Position.home(network), [], steps_from_home)
}

// Tries the ends of random walks. Those that end in a trap teach the later ones to keep out of it.
// The seed is fixed, so a plan always runs the same way.
fn elsewhere(network: Network, edit searcher: Searcher) -> Haven? {
  var rng = random.new(0)
  for _ in 0..other_positions {
    (position, approach) = wander(network, edit searcher, edit rng)
    return find_tours(network, edit searcher, position, approach, steps_from_elsewhere) catch _ {
      continue
    }
  }

  none
}

fn wander(network: Network, edit searcher: Searcher, edit rng: Rng) -> (Position, List<RouteId>) {
  var position = Position.home(network), moves = List<RouteId>()
  for _ in 0..=rng.below(network.stage_count) {
    open = position.places.flat_map(place => network.places[place].routes).filter(id => {
      position.blocker(network.routes[id]) is none
        and searcher.trap_ahead(network, position, id) is none
    })

    id = rng.choice(open) else break
    position.play(network, network.routes[id])
    moves.push(id)
  }

  (position, moves)
}

fn find_tours(
  network: Network,
  edit searcher: Searcher,
  position: Position,
  approach: [RouteId],
  max_steps: Int,
) -> Haven {
  searcher.aim(network, position.places)
  var tours = List<List<RouteId>>()
  for train in 0..position.places.size {
    outcome = searcher.find(network, position, train, max_steps)
    :found(moves) = outcome else fail NoTour { train, outcome }
    tours.push(moves)
  }

  Haven { places: position.places, approach, tours }
}

// Finds a haven without searching, by having the trains take turns until they come to a position
// again. The one that has gone longest without moving goes next if it can, and `first` begins. On a
// one-way line that seldom takes more than a few laps. Where trains meet it usually ends in a jam.
pub fn by_turns(network: Network, start: Position, first: TrainId, max_moves: Int) -> Haven? {
  count = start.places.size
  var position = copy start, moves = List<RouteId>()
  var turns = List<TrainId>.filled_by(count, n => (first + n) % count)
  var first_seen = Map<List<PlaceId>, Int>(), last_moved = List.filled(count, -1)
  while moves.size < max_moves {
    since = first_seen.get_or_insert(position.places, moves.size)
    if last_moved[turns[0]] >= since { return of_turns(position.places, moves, since) }
    routes = turns.flat_map(train => network.places[position.places[train]].routes)
    id = try routes.first_where(id => position.blocker(network.routes[id]) is none)
    route = network.routes[id]
    position.play(network, route)
    last_moved[route.train] = moves.size
    moves.push(id)
    turns.retain(train => train != route.train)
    turns.push(route.train)
  }

  none
}

// The trains are back where they were after `since` of the moves, and have all moved in between.
pub fn of_turns(places: [PlaceId], moves: [RouteId], since: Size) -> Haven {
  round = copy moves[since..]
  Haven {
    places,
    approach: moves[..since],
    tours: List.filled(places.size, round),
    is_by_turns: true,
  }
}
