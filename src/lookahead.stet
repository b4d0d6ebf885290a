// Keeps trains from locking each other in, much as the banker's algorithm does. A route is only
// admitted along with a way to bring every train home afterward, and from home every train is known
// to have a tour that ends at home again. So whatever has been admitted, every train can move
// again.
import ./network { Network, RouteId }
import ./plan { Mistake, Plan, TrainId }
import ./position { Position }
import ./search { Goal }
import ./traps { Trap, Traps }

// A route that takes longer than this to judge is refused, which is always safe. The tours have to
// be found for the railway to run at all, so they get far longer.
const spare_steps = 1_000
const tour_steps = 1_000_000

pub type Refusal =
  | trap(Trap)
  | no_way_home  // None was found, at least.

pub type Lookahead {
  pub readonly position: Position,  // After all the routes that have been admitted.
  way_home: List<RouteId> = [],     // From this position.
  // For each train, moves from home to home that include one of its own.
  tours: List<List<RouteId>>,
  traps: Traps,
  max_steps: Int,
  refusals: Map<RouteId, Refusal> = Map(),  // In this position.
}

pub fn Lookahead.new(plan: Plan, network: Network) -> Lookahead {
  home = Position.home(network)
  var traps = Traps.new(network), tours = List<List<RouteId>>()
  for id, train in plan.trains {
    goal = Goal { mover: id, max_steps: tour_steps }
    message = match search.way_home(network, edit traps, home, goal) {
      :found(moves) => {
        tours.push(moves)
        continue
      }
      :trapped(trap) => {
        names = trap.map(place => plan.trains[network.places[place].train].name)
        "these trains would lock each other in, whichever went first: {names.join(", ")}"
      }
      :no_way => "{train.name} can't get round with every train back where it started"
      :out_of_steps =>
        "gave up looking for a way to get {train.name} round; the plan is too crowded"
    }

    fail Mistake { line: train.line, message }
  }

  Lookahead { position: home, tours, traps, max_steps: network.places.size + spare_steps }
}

// Takes the route, or says why not. No train may stand on it.
pub fn Lookahead.admit(edit self, network: Network, id: RouteId) -> Refusal? {
  route = network.routes[id]
  if @position.blocker(route) is not none { panic("a free route has no train on it") }
  if @refusals.get(id) is some(refusal) { return refusal }
  if @traps.ahead(network, @position, route) is some(trap) { return :trap(trap) }

  @position.play(network, route)
  goal = Goal { max_steps: @max_steps }
  refusal: Refusal = match search.way_home(network, edit @traps, @position, goal) {
    :found(moves) => {
      @way_home = moves
      @refusals.clear()
      return none
    }
    :trapped(trap) => :trap(trap)
    :no_way | :out_of_steps => :no_way_home
  }

  @position.undo(network, route)
  @refusals[id] = refusal
  refusal
}

// Moves that end with one by a particular train, and a way home after them.
pub type Clearing { pub readonly moves: List<RouteId>, way_home: List<RouteId> }

// Finds moves that let a train go on. There always are some, since at worst every train can go
// home, and the train's tour can follow.
pub fn Lookahead.clearing_for(edit self, network: Network, train: TrainId) -> Clearing {
  goal = Goal { mover: train, max_steps: @max_steps }
  outcome = search.way_home(network, edit @traps, @position, goal)
  var moves = if outcome is :found(quickest) { quickest } else { @way_home + @tours[train] }
  own = moves.find_where(id => network.routes[id].train == train)
    else panic("a tour moves its train")
  way_home = moves.split_off(own + 1)
  Clearing { moves, way_home }
}

// Takes all of a clearing's routes. It has to have been found in this position.
pub fn Lookahead.admit_all(edit self, network: Network, clearing: Clearing) {
  for id in clearing.moves { @position.play(network, network.routes[id]) }
  @way_home = clearing.way_home
  @refusals.clear()
}
