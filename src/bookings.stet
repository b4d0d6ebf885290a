// The routes that have been set aside so that a train can go, in the order that they're to be
// taken. They're counted by train and by section, since the dispatcher asks about those for every
// route.
part proofs/bookings

import ./network { Network, Route, RouteId }

pub type Bookings {
  pub readonly routes: List<RouteId> = [],
  pub readonly by_train: List<Int>,    // How many each train has.
  pub readonly by_section: List<Int>,  // How many go through each section.
}

pub fn Bookings.new(network: Network) -> Bookings {
  claim result.routes.is_empty() and result.are_counted(network)

  Bookings {
    by_train: List.filled(network.homes.size, 0),
    by_section: List.filled(network.section_count, 0),
  }
}

pub fn Bookings.has_any_on(self, network: Network, line: Size) -> Bool {
  claim result or @are_all_off(network, line)

  @routes.any(id => network.line_of(id) == line)
}

pub fn Bookings.set(edit self, network: Network, take routes: List<RouteId>) {
  proved require @are_counted(network)
  claim @are_counted(network) and @routes == old routes

  @routes = routes
  @by_train.fill(0)
  @by_section.fill(0)
  for done, id in @routes {
    invariant are_counts_of(network, @routes[..done], @by_train, @by_section)

    count_booking(edit @by_train, edit @by_section, network.routes[id], 1)
  }
}

pub inline fn Bookings.remove(edit self, network: Network, turn: Size) -> RouteId {
  proved require @are_counted(network) and turn < @routes.size
  claim @are_counted(network)
  claim result == (old @routes)[turn] and @routes == (old @routes).without(turn)

  id = @routes.remove(turn)
  count_booking(edit @by_train, edit @by_section, network.routes[id], -1)
  id
}

fn count_booking(edit by_train: [Int], edit by_section: [Int], route: Route, change: Int) {
  claim by_train.size == (old by_train).size and by_section.size == (old by_section).size
  claim every train in 0..by_train.size {
    by_train[train] == (old by_train)[train] + if train == route.train { change } else { 0 }
  }

  claim every section in 0..by_section.size {
    by_section[section] == (old by_section)[section] + change * times_through(route, section)
  }

  by_train[route.train] += change
  for passage in route.course.passages { by_section[passage.section] += change }
}
