// A trap is a few trains at particular places, none of which can move without running into another
// or completing a further trap. So whatever the other trains do, one of them ends up stuck for
// good.
import ./network { Network, PlaceId, Route }
import ./plan { TrainId }
import ./position { Position }

pub type Trap = List<PlaceId>

// Why a route isn't safe to take.
pub type Refusal =
  | trap(Trap)
  | no_way_out  // None was found, at least.

// A crowded single line has too many traps to look through. Forgetting one is safe, since it only
// means that a search has to find it again.
const max_traps_per_place = 32

// The known traps, listed under each of their places.
pub type Traps { by_place: List<List<Trap>> }

pub fn Traps.new(network: Network) -> Traps {
  Traps { by_place: List.filled(network.places.size, []) }
}

pub fn Traps.is_empty(self) -> Bool { @by_place.all(traps => traps.is_empty()) }

// Returns a known trap that the route would complete.
pub fn Traps.ahead(self, network: Network, position: Position, route: Route) -> read Trap? {
  @by_place[route.to].first_where(trap => {
    trap.all(place => place == route.to or position.has(network, place))
  })
}

// Returns true if the route is closed, and then adds the trains that close it to `group`.
pub fn Traps.closes(
  self,
  network: Network,
  position: Position,
  route: Route,
  edit group: List<TrainId>,
) -> Bool {
  if position.blocker(route) is some(train) {
    group.push_unique(train)
    return true
  }

  trap = @ahead(network, position, route) else return false
  for place in trap { group.push_unique(network.places[place].train) }
  true
}

// Takes trains whose routes are all closed by each other. Some may only be queuing behind the rest,
// so the trap that it records is the smallest part of them that waits for nobody else.
pub fn Traps.learn(edit self, network: Network, position: Position, stuck: [TrainId]) -> Trap {
  groups = stuck.map(train => @waited_for(network, position, train))
  smallest = groups.min_by(group => group.size) else panic("some train is stuck")
  trap = smallest.sorted().map(train => position.places[train])
  for place in trap {
    edit known = @by_place[place]
    if known.size == max_traps_per_place and known.find_max_by(each => each.size) is some(largest) {
      _ = known.remove(largest)
    }

    known.push(trap)
  }

  trap
}

// Returns a stuck train, those that it's waiting for, those that they're waiting for, and so on.
fn Traps.waited_for(self, network: Network, position: Position, train: TrainId) -> List<TrainId> {
  var group: List<TrainId> = [train], next = 0
  while next < group.size {
    for id in network.places[position.places[group[next]]].routes {
      if not @closes(network, position, network.routes[id], edit group) { panic("it isn't stuck") }
    }

    next += 1
  }

  group
}
