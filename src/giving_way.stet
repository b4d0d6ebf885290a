// Finds a short way to let a train go, on a small one-way railway with a train that's too long for
// some of the sidings. All the others may have to be off its road at once. Taking turns doesn't
// bring that about, and the search for deadlock may only do so after hours of going round.
import ./haven { Haven }
import ./network { Network, PlaceId, Route, RouteId }
import ./plan { TrainId }
import ./position { Position }
import ./track { Passage }
import ./units { ticks_per_second }

// With more trains than this, there are too many positions to try.
const max_trains = 12

// Moves are quick enough if they cost no more than this for each train.
const fair_cost = 3

// A move costs 1, unless it has to wait for a stop that's longer than this.
const ticks_per_cost = 30 * ticks_per_second

// The search guesses that it will cost this much to get each train off the road. Guessing high
// makes it much faster, and its moves only a little longer.
const cost_per_blocker = 10

// It gets this many steps for each bit of cost that might be saved, up to a limit.
const steps_per_cost = 200
const max_steps = 500_000

// Looking for a way to the haven counts as this many.
const steps_per_way_out = 100

// The trains make at least this many moves in the time of one cost, since they go together.
const moves_at_once = 3

// Moves to the haven, which may be a new one.
pub data Way { moves: List<RouteId>, new_haven: Haven? = none }

pub type GivingWay {
  pub readonly is_needed: Bool,
  longest_stop: Int,
  // What has been found for each train, in the position with this key.
  key: u64 = 0,
  found: Map<TrainId, Way?> = Map(),
  misses: List<Int>,  // For each train, in how many positions nothing was, since its last booking.
}

pub fn GivingWay.new(network: Network) -> GivingWay {
  GivingWay {
    is_needed: network.homes.size <= max_trains
      and network.routes.any(route => route.course.sidings.size > 1)
      and is_one_way(network),
    longest_stop: network.longest_stop(),
    misses: List.filled(network.homes.size, 0),
  }
}

fn is_one_way(network: Network) -> Bool {
  var passages = Set<Passage>()
  for route in network.routes { passages.extend(route.course.passages) }
  not passages.any(passage => passages.has(passage.reversed()))
}

// Returns true if a way past the layovers would take longer than it does to wait for them.
pub fn GivingWay.would_rather_wait(self, moves: [RouteId]) -> Bool {
  @is_needed and moves.size > moves_at_once * @longest_stop / ticks_per_cost
}

// The haven may have changed.
pub fn GivingWay.note_booking(edit self, train: TrainId) {
  @found.clear()
  @misses[train] = 0
}

// If the known moves to the haven keep the train waiting, looks for a way in which it goes sooner.
// `way_out` looks for moves from a position to the haven.
pub fn GivingWay.improve(
  edit self,
  network: Network,
  start: Position,
  train: TrainId,
  known: [RouteId],
  way_out: fn(Position) -> List<RouteId>?,
) -> Way? {
  require @is_needed

  cost = cost_until(network, known, train)
  if cost <= fair_cost * start.places.size { return none }
  way = try @search_once(network, start, train, min(steps_per_cost * cost, max_steps), way_out)
  if cost_until(network, way.moves, train) < cost { way } else { none }
}

// A train may be asked about all through a layover, and a search that fails is slow. So it gets one
// search in each position, with fewer steps after each miss.
fn GivingWay.search_once(
  edit self,
  network: Network,
  start: Position,
  train: TrainId,
  steps: Int,
  way_out: fn(Position) -> List<RouteId>?,
) -> Way? {
  if replace(edit @key, start.key) != start.key { @found.clear() }
  if not @found.has(train) {
    var turns = Turns { position: start, steps: steps / (1 + @misses[train]) }
    @found[train] = turns.run(network, train, way_out)
    if @found[train] is none { @misses[train] += 1 }
  }

  @found[train]
}

// Returns what the moves cost, as far as the train's first.
fn cost_until(network: Network, moves: [RouteId], train: TrainId) -> Int {
  var moved = Set<TrainId>(), cost = 0
  for id in moves {
    route = network.routes[id]
    cost += cost_of(network, route, has_moved: not moved.add(route.train))
    if route.train == train { break }
  }

  cost
}

// The stop before a train's first move has begun already, and may be over.
fn cost_of(network: Network, route: Route, has_moved: Bool) -> Int {
  if has_moved {
    max(1, (network.places[route.from].dwell() else 0) / ticks_per_cost)
  } else {
    1
  }
}

// The trains take turns, and the others make way for each.
type Turns {
  position: Position,
  steps: Int,
  moves: List<RouteId> = [],
  dead_ends: Set<u64> = Set(),  // The keys of positions from which some train can never go.
}

// The train that has stood longest goes next, and `first` begins. That goes on until a way to the
// haven is found, or the trains have all got round to a position again. If a train has no way to
// go, moves are taken back until it has.
fn Turns.run(
  edit self,
  network: Network,
  first: TrainId,
  way_out: fn(Position) -> List<RouteId>?,
) -> Way? {
  var train = first, first_seen = Map<List<PlaceId>, Size>()
  while @steps > 0 {
    turn = @find_turn(network, train) else {
      if first_seen.get(@position.places) == @moves.size {
        _ = first_seen.swap_remove(@position.places)
      }

      @position.undo(network, network.routes[try @moves.pop()])
      continue
    }

    for id in turn {
      @position.play(network, network.routes[id])
      @moves.push(id)
      since = first_seen.get_or_insert(@position.places, @moves.size)
      if since < @moves.size and @last_move(network, @longest_standing(network)) >= since {
        return Way { moves: @moves, new_haven: haven.of_turns(@position.places, @moves, since) }
      }
    }

    @steps -= steps_per_way_out
    if @last_move(network, first) >= 0 and way_out(@position) is some(rest) {
      return Way { moves: @moves + rest }
    }

    train = @longest_standing(network)
  }

  none
}

fn Turns.longest_standing(self, network: Network) -> TrainId {
  @position.places.find_min_by(place => @last_move(network, network.places[place].train))
    else panic("there's a train")
}

fn Turns.last_move(self, network: Network, train: TrainId) -> Int {
  @moves.find_last_where(id => network.routes[id].train == train) else -1
}

type Attempt { position: Position, moves: List<RouteId>, cost: Int, guess: Int }

fn is_likelier(a: Attempt, b: Attempt) -> Bool { (a.guess, b.cost) < (b.guess, a.cost) }

// Returns moves that end with one by the train. It goes on from the likeliest position each time.
fn Turns.find_turn(edit self, network: Network, train: TrainId) -> List<RouteId>? {
  routes = network.places[@position.places[train]].routes
  var attempts = Heap<Attempt>(), seen = Set.of([@position.key])
  attempts.push(Attempt { position: @position, moves: [], cost: 0, guess: 0 }, is_likelier)
  while @steps > 0 and attempts.pop(is_likelier) is some(attempt) {
    @steps -= 1
    if routes.first_where(id => @is_open(attempt.position, network.routes[id])) is some(id) {
      return attempt.moves + [id]
    }

    for place in attempt.position.places {
      for id in network.places[place].routes {
        route = network.routes[id]
        if not @is_open(attempt.position, route) { continue }
        if not seen.add(attempt.position.key_after(route)) { continue }
        var position = copy attempt.position
        position.play(network, route)
        cost = attempt.cost + cost_of(network, route, has_moved: not @position.has(network, place))
        blockers = routes.map(own => position.blocker_count(network.routes[own])).min() else 0
        guess = cost + cost_per_blocker * blockers
        attempts.push(Attempt { position, moves: attempt.moves + [id], cost, guess }, is_likelier)
      }
    }
  }

  @dead_ends.add_all(seen)
  none
}

fn Turns.is_open(self, position: Position, route: Route) -> Bool {
  position.blocker(route) is none and not @dead_ends.has(position.key_after(route))
}
