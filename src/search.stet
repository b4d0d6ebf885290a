// Looks for moves that bring every train to its place in a target position.
//
// It's a depth-first search that picks one train at each step, the leader. If the leader can't
// move, it tries the trains that are in its way, then those in theirs, and so on. If none of them
// can move, they're a trap. A move into a known trap counts as blocked, so the search learns of
// ever earlier mistakes, such as entering a single line too soon, without trying the other trains'
// moves each time.
import ./network { Network, PlaceId, Route, RouteId }
import ./plan { TrainId }
import ./position { Position }
import ./traps { Trap, Traps }

pub type Outcome =
  | found(List<RouteId>)
  | trapped(Trap)
  | no_way  // Every position that can be reached was tried.
  | out_of_steps

pub type Target {
  pub readonly places: List<PlaceId>,
  // How far it is from each place to its train's place in the target.
  pub readonly distances: List<Int>,
}

// Every train has to be able to get there, which it can if it got there from its home.
pub fn Target.new(network: Network, places: [PlaceId]) -> Target {
  unknown = Int.max_value()
  var distances = List.filled(network.places.size, unknown), has_changed = true
  for place in places { distances[place] = 0 }
  while has_changed {
    has_changed = false
    for route in reverse network.routes {
      if distances[route.to] >= distances[route.from] - route.course.length { continue }
      distances[route.from] = distances[route.to] + route.course.length
      has_changed = true
    }
  }

  Target { places, distances }
}

// What a search is for. If there's a `mover`, it has to move, and does so as early as it can.
pub data Goal { target: read Target, mover: TrainId? = none, max_steps: Int }

type Search {
  target: read Target,
  position: Position,
  mover: TrainId?,
  mover_moves: Int = 0,
  moves: List<RouteId> = [],
  seen: Set<u64> = Set(),
  leader: TrainId = 0,
  group: List<TrainId> = [],  // The leader, followed by the trains that it's waiting for.
}

type Choice = play(RouteId) | trapped(Trap) | all_tried

pub fn find(network: Network, edit traps: Traps, start: Position, goal: Goal) -> Outcome {
  var search = Search { target: goal.target, position: start, mover: goal.mover }
  for _ in 0..goal.max_steps {
    search.leader = search.next_leader() else return :found(search.moves)
    search.seen.add(search.position.key ^ u64(search.owes_a_move()))
    match search.choose(network, edit traps) {
      :play(id) => search.play(network, id)
      :all_tried => if not search.undo(network) { return :no_way }
      :trapped(trap) => while trap.all(place => search.position.has(network, place)) {
        if not search.undo(network) { return :trapped(trap) }
      }
    }
  }

  :out_of_steps
}

fn Search.owes_a_move(self) -> Bool { @mover is not none and @mover_moves == 0 }

// The train that has farthest to go leads. If one were taken all the way first, it could stand
// where another has yet to call, and they'd push each other round for ever.
fn Search.next_leader(self) -> TrainId? {
  if @owes_a_move() { return @mover }
  train = try @position.places.find_max_by(place => @target.distances[place])
  if @position.places[train] == @target.places[train] { none } else { train }
}

fn Search.play(edit self, network: Network, id: RouteId) {
  @position.play(network, network.routes[id])
  @moves.push(id)
  if @mover == network.routes[id].train { @mover_moves += 1 }
}

// Takes back the last move. Returns false if there's none.
fn Search.undo(edit self, network: Network) -> Bool {
  id = @moves.pop() else return false
  @position.undo(network, network.routes[id])
  if @mover == network.routes[id].train { @mover_moves -= 1 }
  true
}

fn Search.choose(edit self, network: Network, edit traps: Traps) -> Choice {
  var next = 0, can_move = false, best: RouteId? = none
  @group.clear()
  @group.push(@leader)
  while next < @group.size {
    for id in network.places[@position.places[@group[next]]].routes {
      route = network.routes[id]
      if traps.closes(network, @position, route, edit @group) { continue }
      can_move = true
      if not @is_new(route) { continue }
      setback = @setback(route)
      if setback == 0 { return :play(id) }
      if best is some(other) and @setback(network.routes[other]) <= setback { continue }
      best = id
    }

    next += 1
  }

  if not can_move { return :trapped(traps.learn(network, @position, @group)) }
  if (best else @any_new_move(network, traps)) is some(id) { :play(id) } else { :all_tried }
}

// Ranks the moves that give a train farther to go, which is usually a whole lap. The leader would
// rather have its place cleared for it, as otherwise it could go round for ever while another train
// stood there.
fn Search.setback(self, route: Route) -> Int {
  overshoots = @target.distances[route.to] > @target.distances[route.from]
  if route.train == @leader {
    return if overshoots and not @owes_a_move() { 3 } else { 0 }
  }

  if route.from == @target.places[route.train] { 2 } else { Int(overshoots) }
}

// This is the last resort, which makes the search complete.
fn Search.any_new_move(edit self, network: Network, traps: Traps) -> RouteId? {
  for place in @position.places {
    for id in network.places[place].routes {
      route = network.routes[id]
      if not traps.closes(network, @position, route, edit @group) and @is_new(route) { return id }
    }
  }

  none
}

// If two positions share a key, the search may miss a way, but can't find a false one.
fn Search.is_new(self, route: Route) -> Bool {
  still_owes = @owes_a_move() and @mover != route.train
  not @seen.has(@position.key_after(route) ^ u64(still_owes))
}
