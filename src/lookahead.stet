// Keeps trains from locking each other in, much as the banker's algorithm does. A route is only
// admitted along with a way to bring every train home afterward, and from home every train is known
// to have a tour that ends at home again. So whatever has been admitted, every train can move
// again.
import ./network { Network, RouteId }
import ./plan { Mistake, Plan }
import ./position { Position }
import ./search { Goal }
import ./traps { Trap, Traps }

// A route that takes longer than this to judge is refused, which is always safe. The tours have to
// be found for the railway to run at all, so they get far longer.
const spare_steps = 1_000
const tour_steps = 1_000_000

pub type Refusal =
  | trap(Trap)
  | no_way_home  // None was found, at least.

pub type Lookahead {
  pub readonly position: Position,  // After all the routes that have been admitted.
  traps: Traps,
  refusals: Map<RouteId, Refusal> = Map(),  // In this position.
}

pub fn Lookahead.new(plan: Plan, network: Network) -> Lookahead {
  home = Position.home(network)
  var traps = Traps.new(network)
  for id, train in plan.trains {
    goal = Goal { mover: id, max_steps: tour_steps }
    message = match search.way_home(network, edit traps, home, goal) {
      :found(_) => continue
      :trapped(trap) => {
        names = trap.map(place => plan.trains[network.places[place].train].name)
        "these trains would lock each other in, whichever went first: {names.join(", ")}"
      }
      :no_way => "{train.name} can't get round with every train back where it started"
      :out_of_steps =>
        "gave up looking for a way to get {train.name} round; the plan is too crowded"
    }

    fail Mistake { line: train.line, message }
  }

  Lookahead { position: home, traps }
}

// Takes the route, or says why not. No train may stand on it.
pub fn Lookahead.admit(edit self, network: Network, id: RouteId) -> Refusal? {
  route = network.routes[id]
  if @position.blocker(network, route) is not none { panic("a free route has no train on it") }
  if @refusals.get(id) is some(refusal) { return refusal }
  if @traps.ahead(network, @position, route) is some(trap) { return :trap(trap) }

  @position.play(network, route)
  goal = Goal { max_steps: network.places.size + spare_steps }
  refusal: Refusal = match search.way_home(network, edit @traps, @position, goal) {
    :found(_) => {
      @refusals.clear()
      return none
    }
    :trapped(trap) => :trap(trap)
    :no_way | :out_of_steps => :no_way_home
  }

  @position.undo(network, route)
  @refusals[id] = refusal
  refusal
}
