// Searches one railway again and again, and keeps the traps that it learns. The quick search does
// that if the railway fits on a board, and the plain one, with the same results, if it doesn't.
import ./board
import ./network { Network, PlaceId, RouteId }
import ./plan { TrainId }
import ./position { Position }
import ./quick_search { QuickSearch }
import ./search { Goal, Outcome, Target }
import ./traps { Refusal, Trap, Traps }

type Engine = quick(Box<QuickSearch>) | plain(Traps, way_out: List<RouteId>)

pub type Searcher { pub readonly target: Target, engine: Engine }

// Its first target is the trains' homes.
pub fn Searcher.new(network: Network) -> Searcher {
  target = Target.new(network, network.homes)
  if not board.fits(network) {
    return Searcher { target, engine: :plain(Traps.new(network), []) }
  }

  var quick = Box.of(QuickSearch.new(network))
  quick.aim(network, target)
  Searcher { target, engine: :quick(quick) }
}

pub fn Searcher.aim(edit self, network: Network, places: [PlaceId]) {
  if places == @target.places { return }
  @target = Target.new(network, places)
  if edit @engine is :quick(quick) { quick.aim(network, @target) }
}

pub fn Searcher.has_traps(self) -> Bool {
  match @engine {
    :quick(quick) => quick.has_traps()
    :plain(traps, _) => not traps.is_empty()
  }
}

// Returns a known trap that the route would complete.
pub fn Searcher.trap_ahead(edit self, network: Network, position: Position, id: RouteId) -> Trap? {
  match edit @engine {
    :quick(quick) => quick.trap_ahead(network, position.places, id)
    :plain(traps, _) => traps.ahead(network, position, network.routes[id])
  }
}

// Looks for moves to the target. If there's a `mover`, it has to move, and does so as early as it
// can.
pub fn Searcher.find(
  edit self,
  network: Network,
  start: Position,
  mover: TrainId?,
  max_steps: Int,
) -> Outcome {
  require if mover is some(train) { not network.places[start.places[train]].routes.is_empty() }

  match edit @engine {
    :quick(quick) => quick.find(start.places, mover, max_steps)
    :plain(traps, _) =>
      search.find(network, edit traps, start, Goal { target: @target, mover, max_steps })
  }
}

// Looks for moves to the target, and says why not if there are none. It's quicker than `find`,
// since it only lists the moves if `way_out` asks for them.
pub inline fn Searcher.find_way_out(
  edit self,
  network: Network,
  start: Position,
  max_steps: Int,
) -> Refusal? {
  match edit @engine {
    :quick(quick) => quick.find_way_out(start.places, max_steps)
    :plain(traps, way_out) => match search.find(network, edit traps, start, Goal {
      target: @target,
      max_steps,
    }) {
      :found(moves) => {
        way_out = moves
        none
      }
      :trapped(trap) => :trap(trap)
      :no_way | :out_of_steps => :no_way_out
    }
  }
}

// Returns the last moves that `find_way_out` found, which have to be from this position.
pub fn Searcher.way_out(edit self, start: Position) -> List<RouteId> {
  match edit @engine {
    :quick(quick) => quick.way_out(start.places)
    :plain(_, way_out) => way_out
  }
}
