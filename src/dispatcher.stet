// Decides which train gets a route next.
import ./interlocking { Interlocking, Request }
import ./lookahead { Lookahead }
import ./network { Network, PlaceId, RouteId }
import ./plan { Plan, TrainId }
import ./track { Mask, SectionId }

pub type Dispatcher {
  pub readonly locks: Interlocking,
  lookahead: Lookahead,
  places: List<PlaceId>,      // Where each train's reservation ends.
  queue: List<TrainId> = [],  // The trains that want a route, in the order that they asked.
  has_news: Bool = false,     // Something has changed since every train in the queue was refused.
}

pub fn Dispatcher.new(plan: Plan, network: Network) -> Dispatcher {
  var locks = Interlocking.new(network.homes.size)
  for train, start in network.starts() {
    request = Request { sections: Mask.of([start.section]), branches: Mask.new() }
    if not locks.reserve(train, request, Mask.new()) { panic("trains start in different sidings") }
  }

  Dispatcher { locks, lookahead: Lookahead.new(plan, network), places: network.homes }
}

pub fn Dispatcher.ask(edit self, train: TrainId) {
  @queue.push(train)
  @has_news = true
}

pub fn Dispatcher.release(edit self, train: TrainId, section: SectionId, occupied: Mask) -> Bool {
  is_released = @locks.release(train, section, occupied)
  if is_released { @has_news = true }
  is_released
}

// Reserves a route for the first train in the queue that can have one.
pub fn Dispatcher.grant(edit self, network: Network, occupied: Mask) -> RouteId? {
  if not @has_news { return none }
  for position in 0..@queue.size {
    train = @queue[position]
    for id in network.places[@places[train]].routes {
      request = network.routes[id].request
      if @locks.reserved.has_any(request.sections) { continue }
      if @lookahead.admit(network, id) is not none { continue }
      if not @locks.reserve(train, request, occupied) {
        panic("a train is outside its reservation")
      }

      @places[train] = network.routes[id].to
      _ = @queue.remove(position)
      return id
    }
  }

  @has_news = false
  none
}
