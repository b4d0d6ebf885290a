// The railway as a board game: each train stands at a place, and a move takes one along a route.
// Time doesn't come into it, since a train that's given a route always gets to the end of it.
import splitmix
import ./network { Network, PlaceId, Route }
import ./plan { TrainId }
import ./track { Mask }

pub type Position {
  pub readonly places: List<PlaceId>,
  pub readonly key: u64,  // A hash of the places, which a move updates.
  sidings: Mask,          // The sidings that the trains are in.
}

pub fn Position.home(network: Network) -> Position {
  var key = u64(0)
  for place in network.homes { key ^= hash(place) }
  sidings = Mask.of(network.starts().map(start => start.section))
  Position { places: network.homes, key, sidings }
}

pub fn Position.has(self, network: Network, place: PlaceId) -> Bool {
  @places[network.places[place].train] == place
}

// Returns a train that stands on the route.
pub fn Position.blocker(self, network: Network, route: Route) -> TrainId? {
  if not @sidings.has_any(route.request.sections) { return none }
  @places.find_where(place => route.request.sections.has(network.places[place].siding()))
}

pub fn Position.key_after(self, route: Route) -> u64 { @key ^ hash(route.from) ^ hash(route.to) }

pub fn Position.play(edit self, network: Network, route: Route) {
  require @places[route.train] == route.from

  @move_train(network, route, route.to)
}

pub fn Position.undo(edit self, network: Network, route: Route) {
  require @places[route.train] == route.to

  @move_train(network, route, route.from)
}

fn Position.move_train(edit self, network: Network, route: Route, to: PlaceId) {
  @sidings.remove(network.places[@places[route.train]].siding())
  @sidings.add(network.places[to].siding())
  @places[route.train] = to
  @key = @key_after(route)
}

fn hash(place: PlaceId) -> u64 { splitmix.mix(u64(place) + 1) }
