// The plain lookahead, which makes a whole search for every route.
import ./haven { Haven }
import ../giving_way { GivingWay }
import ../inspector { leads_to }
import ../network { Network, RouteId }
import ../plan { Plan, TrainId }
import ../position { Position }
import ../search { Goal, Target }
import ../traps { Trap, Traps }

// A route that takes longer than this to judge is refused, which is always safe.
const spare_steps = 1_000

pub type Refusal =
  | trap(Trap)
  | no_way_out  // None was found, at least.

pub type Lookahead {
  pub readonly position: Position,  // After all the routes that have been admitted.
  haven: Haven,
  way_out: List<RouteId>,  // From this position to the haven.
  traps: Traps,
  max_steps: Int,
  giving_way: GivingWay,  // lookahead.tests plays its ways through.
  failed_clearings: Int = 0,
  refusals: Map<RouteId, Refusal> = Map(),  // In this position.
}

pub fn Lookahead.new(plan: Plan, network: Network) -> Lookahead {
  var traps = Traps.new(network)
  found = haven.find(plan, network, edit traps)
  Lookahead {
    position: Position.home(network),
    way_out: found.approach,
    haven: found,
    traps,
    giving_way: GivingWay.new(network),
    max_steps: network.stage_count + spare_steps,
  }
}

// Takes the route, or says why not. No train may stand on it.
pub fn Lookahead.admit(edit self, network: Network, id: RouteId) -> Refusal? {
  route = network.routes[id]
  if @position.blocker(route) is not none { panic("a free route has no train on it") }
  if @refusals.get(id) is some(refusal) { return refusal }
  if @traps.ahead(network, @position, route) is some(trap) { return :trap(trap) }

  if @haven.is_by_turns and @way_after(network, id) is some(way) {
    @position.play(network, route)
    @way_out = way
    @refusals.clear()
    return none
  }

  @position.play(network, route)
  goal = Goal {
    target: @haven.target,
    max_steps: if @haven.is_by_turns { 250 } else { @max_steps },
  }

  refusal: Refusal = match search.find(network, edit @traps, @position, goal) {
    :found(moves) => {
      @way_out = moves
      @refusals.clear()
      return none
    }
    :trapped(trap) => :trap(trap)
    :no_way | :out_of_steps => :no_way_out
  }

  @position.undo(network, route)
  @refusals[id] = refusal
  refusal
}

pub fn Lookahead.take_back(edit self, network: Network, moves: [RouteId]) {
  for id in reverse moves {
    @position.undo(network, network.routes[id])
    @way_out.insert(0, id)
  }

  @refusals.clear()
}

// Moves the route to the front of the known way, and plays that through to see if it's still good.
fn Lookahead.way_after(self, network: Network, id: RouteId) -> List<RouteId>? {
  train = network.routes[id].train
  needs_tour =
    @way_out.all(other => network.routes[other].train != train) and @way_out.size <= @max_steps
  var way = if needs_tour { @way_out + @haven.tours[train] } else { @way_out }
  turn = try way.find_where(other => network.routes[other].train == train)
  if way.remove(turn) != id { return none }
  if leads_to(network, @position.places, [id] + way, @haven.target.places) { way } else { none }
}

// Moves that end with one by a particular train, and a way to the haven after them.
pub type Clearing { pub readonly moves: List<RouteId>, way_out: List<RouteId>, haven: Haven }

// Finds moves that let a train go on. There always are some, since at worst every train can go
// to the haven, and the train's tour can follow.
pub fn Lookahead.clearing_for(edit self, network: Network, train: TrainId) -> Clearing {
  goal = Goal { target: @haven.target, mover: train, max_steps: @max_steps }
  var outcome = search.find(network, edit @traps, @position, goal)
  has_move = @way_out.any(id => network.routes[id].train == train)
  var known = if has_move { @way_out } else { @way_out + @haven.tours[train] }
  if outcome is not :found(_) and not @giving_way.is_needed {
    @failed_clearings += 1
    wait =
      known.find_where(id => network.routes[id].train == train) else panic("a tour moves its train")
    if (@failed_clearings > 1 or wait > 3 * network.homes.size)
        and haven.by_turns(network, @position, train, 20 * @max_steps) is some(near) {
      known = near.approach + near.tours[train]
      @way_out = near.approach
      @haven = near
      @refusals.clear()
    } else if wait > 20 * network.homes.size {
      longer = search.find(network, edit @traps, @position, Goal {
        target: @haven.target,
        mover: train,
        max_steps: 1_000 * wait,
      })

      if longer is :found(found)
          and found.first_items(wait).any(id => network.routes[id].train == train) {
        outcome = longer
      }
    }
  }

  var moves = if outcome is :found(quickest) { quickest } else { known }
  var next = copy @haven
  sooner = if @giving_way.is_needed {
    @giving_way.improve(network, @position, train, moves, position => {
      back = Goal { target: @haven.target, max_steps: @max_steps }
      if search.find(network, edit @traps, position, back) is :found(way) { way } else { none }
    })
  } else {
    none
  }

  if sooner is some(way) {
    moves = way.moves
    if way.new_haven is some(near) {
      target = Target.new(network, near.places)
      next = Haven { target, approach: near.approach, tours: near.tours, is_by_turns: true }
    }
  }

  own = moves.find_where(id => network.routes[id].train == train)
    else panic("a tour moves its train")
  way_out = moves.split_off(own + 1)
  Clearing { moves, way_out, haven: next }
}

pub fn Lookahead.clearing_along(
  edit self,
  network: Network,
  train: TrainId,
  way: [RouteId],
) -> Clearing? {
  var position = copy @position, moves = List<RouteId>()
  for id in way {
    position.play(network, network.routes[id])
    moves.push(id)
    if network.routes[id].train == train { break }
  }

  if @giving_way.would_rather_wait(moves) { return none }
  goal = Goal { target: @haven.target, max_steps: @max_steps }
  :found(way_out) = search.find(network, edit @traps, position, goal) else return none
  Clearing { moves, way_out, haven: @haven }
}

// Takes all of a clearing's routes. It has to have been found in this position.
pub fn Lookahead.admit_all(edit self, network: Network, clearing: Clearing) {
  for id in clearing.moves { @position.play(network, network.routes[id]) }
  @way_out = clearing.way_out
  @haven = clearing.haven
  @giving_way.note_booking(network.routes[clearing.moves[clearing.moves.size - 1]].train)
  @refusals.clear()
}
