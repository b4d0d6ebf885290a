// Looks for moves that bring every train home.
//
// It's a depth-first search that picks one train at each step, the leader. If the leader can't
// move, it tries the trains that are in its way, then those in theirs, and so on. If none of them
// can move, they're a trap. A move into a known trap counts as blocked, so the search learns of
// ever earlier mistakes, such as entering a single line too soon, without trying the other trains'
// moves each time.
import ./network { Network, Route, RouteId }
import ./plan { TrainId }
import ./position { Position }
import ./traps { Trap, Traps }

pub type Outcome =
  | found(List<RouteId>)
  | trapped(Trap)
  | no_way  // Every position that can be reached was tried.
  | out_of_steps

// What a search is for. If there's a `mover`, it has to move, and does so as early as it can.
pub data Goal { mover: TrainId? = none, max_steps: Int }

type Search {
  position: Position,
  mover: TrainId?,
  mover_moves: Int = 0,
  moves: List<RouteId> = [],
  seen: Set<u64> = Set(),
  leader: TrainId = 0,
  group: List<TrainId> = [],  // The leader, followed by the trains that it's waiting for.
}

type Choice = play(RouteId) | trapped(Trap) | all_tried

pub fn way_home(network: Network, edit traps: Traps, start: Position, goal: Goal) -> Outcome {
  var search = Search { position: start, mover: goal.mover }
  for _ in 0..goal.max_steps {
    search.leader = search.next_leader(network) else return :found(search.moves)
    search.seen.add(search.position.key ^ u64(search.owes_a_move()))
    match search.choose(network, edit traps) {
      :play(id) => search.play(network, id)
      :all_tried => if not search.undo(network) { return :no_way }
      :trapped(trap) => while trap.all(place => search.position.has(network, place)) {
        if not search.undo(network) { return :trapped(trap) }
      }
    }
  }

  :out_of_steps
}

fn Search.owes_a_move(self) -> Bool { @mover is not none and @mover_moves == 0 }

// The train that has farthest to go leads. If one were taken all the way home first, it could stand
// where another has yet to call, and they'd push each other round for ever.
fn Search.next_leader(self, network: Network) -> TrainId? {
  if @owes_a_move() { return @mover }
  train = try @position.places.find_max_by(place => network.places[place].distance_home)
  if @position.places[train] == network.homes[train] { none } else { train }
}

fn Search.play(edit self, network: Network, id: RouteId) {
  @position.play(network, network.routes[id])
  @moves.push(id)
  if @mover == network.routes[id].train { @mover_moves += 1 }
}

// Takes back the last move. Returns false if there's none.
fn Search.undo(edit self, network: Network) -> Bool {
  id = @moves.pop() else return false
  @position.undo(network, network.routes[id])
  if @mover == network.routes[id].train { @mover_moves -= 1 }
  true
}

fn Search.choose(edit self, network: Network, edit traps: Traps) -> Choice {
  var next = 0, can_move = false, best: RouteId? = none
  @group.clear()
  @group.push(@leader)
  while next < @group.size {
    for id in network.places[@position.places[@group[next]]].routes {
      route = network.routes[id]
      if traps.closes(network, @position, route, edit @group) { continue }
      can_move = true
      if not @is_new(route) { continue }
      setback = @setback(network, route)
      if setback == 0 { return :play(id) }
      if best is some(other) and @setback(network, network.routes[other]) <= setback { continue }
      best = id
    }

    next += 1
  }

  if not can_move { return :trapped(traps.learn(network, @position, @group)) }
  if (best else @any_new_move(network, traps)) is some(id) { :play(id) } else { :all_tried }
}

// Ranks the moves that give a train a whole lap more to go. The leader would rather have its home
// cleared for it, as otherwise it could go round for ever while another train stood there.
fn Search.setback(self, network: Network, route: Route) -> Int {
  if route.train == @leader {
    return if route.misses_home and not @owes_a_move() { 3 } else { 0 }
  }

  if route.from == network.homes[route.train] { 2 } else { Int(route.misses_home) }
}

// This is the last resort, which makes the search complete.
fn Search.any_new_move(edit self, network: Network, traps: Traps) -> RouteId? {
  for place in @position.places {
    for id in network.places[place].routes {
      route = network.routes[id]
      if not traps.closes(network, @position, route, edit @group) and @is_new(route) { return id }
    }
  }

  none
}

// If two positions share a key, the search may miss a way home, but can't find a false one.
fn Search.is_new(self, route: Route) -> Bool {
  still_owes = @owes_a_move() and @mover != route.train
  not @seen.has(@position.key_after(route) ^ u64(still_owes))
}
