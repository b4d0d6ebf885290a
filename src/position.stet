// The railway as a board game: each train stands at a place, and a move takes one along a route.
// Time doesn't come into it, since a train that's given a route always gets to the end of it.
import splitmix
import ./network { Network, PlaceId, Route }
import ./plan { TrainId }

pub type Position {
  pub readonly places: List<PlaceId>,
  pub readonly key: u64,      // A hash of the places, which a move updates.
  occupants: List<TrainId?>,  // By section.
}

pub fn Position.home(network: Network) -> Position { Position.at(network, network.homes) }

pub fn Position.at(network: Network, places: [PlaceId]) -> Position {
  var key = u64(0), occupants: List<TrainId?> = List.filled(network.section_count, none)
  for train, place in places {
    key ^= hash(place)
    occupants[network.places[place].siding()] = train
  }

  Position { places, key, occupants }
}

pub fn Position.has(self, network: Network, place: PlaceId) -> Bool {
  @places[network.places[place].train] == place
}

// Returns a train that stands on the route.
pub fn Position.blocker(self, route: Route) -> TrainId? {
  for siding in route.course.sidings {
    if @occupants[siding] is some(train) { return train }
  }

  none
}

pub fn Position.blocker_count(self, route: Route) -> Int {
  route.course.sidings.count(siding => @occupants[siding] is not none)
}

pub fn Position.key_after(self, route: Route) -> u64 { @key ^ hash(route.from) ^ hash(route.to) }

pub fn Position.play(edit self, network: Network, route: Route) {
  require @places[route.train] == route.from

  @move_train(network, route, route.to)
}

pub fn Position.undo(edit self, network: Network, route: Route) {
  require @places[route.train] == route.to

  @move_train(network, route, route.from)
}

fn Position.move_train(edit self, network: Network, route: Route, to: PlaceId) {
  @occupants[network.places[@places[route.train]].siding()] = none
  @occupants[network.places[to].siding()] = route.train
  @places[route.train] = to
  @key = @key_after(route)
}

pub fn hash(place: PlaceId) -> u64 { splitmix.mix(u64(place) + 1) }
