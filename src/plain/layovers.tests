// The rules on layovers, in the words of NOTES.md. It tries every position, and has no limit.
import graph
import ../inspector
import ../network { Network, PlaceId, Route }

const five_minutes = 30_000

pub data Situation { places: List<PlaceId>, on_layover: List<Bool> }

pub fn Situation.after(self, network: Network, route: Route) -> Situation {
  var next = copy self
  next.places[route.train] = route.to
  next.on_layover[route.train] = (network.places[route.to].dwell() else 0) >= five_minutes
  next
}

// The route mustn't be given to a train that has waited for this many ticks.
pub fn Situation.forbids(self, network: Network, route: Route, waited: Int) -> Bool {
  after = @after(network, route)
  if not after.on_layover.has(true) or after.is_open(network) or not @is_open(network) {
    return false
  }

  not (after.on_layover[route.train]
    and (waited >= five_minutes
      or (@is_always_closed_by(network, route) and not @has_better_siding(network, route))))
}

data Move { route: Route, to: List<PlaceId> }

// Lists the moves by trains that aren't on layovers.
fn Situation.moves_from(self, network: Network, places: [PlaceId]) -> List<Move> {
  places
    .flat_map(place => network.places[place].routes)
    .map(id => network.routes[id])
    .filter(route => not @on_layover[route.train] and inspector.is_open(network, places, route))
    .map(route => {
      var to = copy places
      to[route.train] = route.to
      Move { route, to }
    })
}

fn Situation.positions(self, network: Network) -> List<List<PlaceId>> {
  graph.reachable([@places], places => @moves_from(network, places).map(move => move.to)).keys()
}

// The trains that aren't on layovers could all go on making their calls for ever.
pub fn Situation.is_open(self, network: Network) -> Bool {
  positions = @positions(network)
  edges = positions.flat_map(from => @moves_from(network, from).map(move => (from, move.to)))
  graph.strongly_connected_components(positions, edges).any(group => {
    inside = Set.of(group)
    calls = group
      .flat_map(places => @moves_from(network, places))
      .filter(
        move => inside.has(move.to) and network.places[move.route.to].stage.action is not none
      )
    Set.of(calls.map(move => move.route.train)).size == @on_layover.count(is_on => not is_on)
  })
}

// The route's train would close the line by staying at its end, wherever the others got to first.
pub fn Situation.is_always_closed_by(self, network: Network, route: Route) -> Bool {
  var waiting = copy self
  waiting.on_layover[route.train] = true
  waiting.positions(network).all(places => {
    var after = Situation { places, on_layover: waiting.on_layover }
    after.places[route.train] = route.to
    not (inspector.is_open(network, places, route) and after.is_open(network))
  })
}

// The route's train could make its stop in another siding, and leave the line open, if they all got
// to the right places first.
pub fn Situation.has_better_siding(self, network: Network, route: Route) -> Bool {
  is_call = List.filled_by(network.places.size, id => {
    network.places[id].train == route.train and network.places[id].stage.action is not none
  })

  positions = graph.reachable([@places], places => {
    @moves_from(network, places).filter(move => not is_call[move.route.to]).map(move => move.to)
  })

  positions.keys().any(places => @moves_from(network, places).any(move => {
    is_call[move.route.to]
      and network.places[move.route.to].siding() != network.places[route.to].siding()
      and Situation { places, on_layover: @on_layover }.after(network, move.route).is_open(network)
  }))
}
