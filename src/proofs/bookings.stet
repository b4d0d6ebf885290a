// The terms of the claims about bookings.
part of bookings

pub spec fn Bookings.are_counted(self, network: Network) -> Bool {
  are_counts_of(network, @routes, @by_train, @by_section)
}

// None is for a train on this line.
pub spec fn Bookings.are_all_off(self, network: Network, line: Int) -> Bool {
  every id in @routes {
    network.routes.get(id) is some(route) and network.lines.get(route.train) != line
  }
}

pub spec fn is_for(network: Network, id: Int, train: Int) -> Bool {
  network.routes.get(id) is some(route) and route.train == train
}

// How many bookings come before the train's first.
pub spec fn turn_of(network: Network, bookings: [RouteId], train: Int) -> Int {
  claim 0 <= result <= bookings.size
    and every n in 0..result { not is_for(network, bookings[n], train) }
  claim result == bookings.size or is_for(network, bookings[result], train)

  bookings.find_where(id => is_for(network, id, train)) else bookings.size
}

spec fn times_through(route: Route, section: Int) -> Int {
  route.course.passages.count(way => way.section == section)
}

pub spec fn load_of(network: Network, id: Int, section: Int) -> Int {
  claim result >= 0

  if network.routes.get(id) is some(route) { times_through(route, section) } else { 0 }
}

spec fn are_counts_of(
  network: Network,
  bookings: [RouteId],
  by_train: [Int],
  by_section: [Int],
) -> Bool {
  by_train.size == network.homes.size
    and (every id in bookings { id < network.routes.size })
    and (every train, count in by_train {
      count == bookings.count(id => is_for(network, id, train))
    })
    and every section, count in by_section {
      count == bookings.sum(id => load_of(network, id, section))
    }
}
