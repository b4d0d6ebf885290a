// The plain dispatcher, which goes through its whole queue whenever anything changes.
import ../logbook { Cause, Obstacle }
import ../interlocking { Interlocking, Request }
import ../layovers { Layovers }
import ./lookahead { Lookahead, Refusal }
import ../network { Network, PlaceId, Route, RouteId }
import ../plan { Plan, TrainId }
import ../track { Mask, SectionId }
import ../units { ticks_per_second }

const patience = 60 * ticks_per_second
const review_interval = 5 * ticks_per_second

type Asker { train: TrainId, since: Int }

pub type Dispatcher {
  pub readonly locks: Interlocking,
  lookahead: Lookahead,
  layovers: Layovers,       // dispatcher.tests compares its answers with the rules.
  places: List<PlaceId>,    // Where each train's reservation ends.
  queue: List<Asker> = [],  // The trains that want a route, in the order that they asked.
  // Routes that the lookahead has admitted, which aren't yet reserved.
  bookings: List<RouteId> = [],
  has_news: Bool = false,  // Something has changed since every train in the queue was refused.
  next_review: Int = 0,
  pub readonly obstacles: List<Obstacle?>,  // Why each train was last refused.
}

pub fn Dispatcher.new(plan: Plan, network: Network) -> Dispatcher {
  var locks = Interlocking.new(network.homes.size)
  for train, start in network.starts() {
    request = Request { sections: Mask.of([start.section]), branches: Mask.new() }
    if not locks.reserve(train, request, Mask.new()) { panic("trains start in different sidings") }
  }

  Dispatcher {
    locks,
    lookahead: Lookahead.new(plan, network),
    layovers: Layovers.new(network),
    places: network.homes,
    obstacles: List.filled(network.homes.size, none),
  }
}

pub fn Dispatcher.ask(edit self, train: TrainId, now: Int) {
  @queue.push(Asker { train, since: now })
  @layovers.note_asking(train, now)
  @has_news = true
}

pub fn Dispatcher.release(edit self, train: TrainId, section: SectionId, occupied: Mask) -> Bool {
  is_released = @locks.release(train, section, occupied)
  if is_released { @has_news = true }
  is_released
}

// Reserves a route for the first train in the queue that can have one.
pub inline fn Dispatcher.grant(edit self, network: Network, occupied: Mask, now: Int) -> RouteId? {
  if now >= @next_review { @review(network, now) }
  if @layovers.are_planned and now >= @layovers.recall_at { @recall(network, now) }
  if @has_news { @serve_queue(network, occupied, now) } else { none }
}

fn Dispatcher.recall(edit self, network: Network, now: Int) {
  @layovers.note_recall()
  @has_news = true
  if @layovers.is_overdue(now) or not @layovers.forbids(network, @bookings, now) { return }
  if @queue.first() is some(first) { @layovers.note_put_off(first.train, now) }
  @lookahead.take_back(network, @bookings)
  @bookings.clear()
  @book(network, now)
}

fn Dispatcher.serve_queue(edit self, network: Network, occupied: Mask, now: Int) -> RouteId? {
  for position in 0..@queue.size {
    train = @queue[position].train
    id = @choose_route(network, train, now) else continue
    route = network.routes[id]
    if not @locks.reserve(train, route.course.request, occupied) {
      panic("a train is outside its reservation")
    }

    @layovers.note_given(network, route, now)
    @places[train] = route.to
    _ = @queue.remove(position)
    return id
  }

  @has_news = false
  none
}

// Returns a route that the train can have now, which the lookahead has admitted. If there's none,
// it notes the obstacle on the train's first choice, unless a free route was refused, which is more
// puzzling to watch.
fn Dispatcher.choose_route(edit self, network: Network, train: TrainId, now: Int) -> RouteId? {
  if @bookings.find_where(id => network.routes[id].train == train) is some(turn) {
    @obstacles[train] = @conflict(network, @bookings[turn], @bookings[..turn])
    return if @obstacles[train] is none { @bookings.remove(turn) } else { none }
  }

  var first_conflict: Obstacle? = none, first_refusal: Obstacle? = none
  for id in network.places[@places[train]].routes {
    if @conflict(network, id, @bookings) is some(conflict) {
      first_conflict = first_conflict else conflict
    } else if @layovers.is_holding(id) {
      first_refusal = first_refusal else @layover_obstacle(network, id)
    } else if @lookahead.admit(network, id) is some(refusal) {
      first_refusal = first_refusal else obstacle_for(network, network.routes[id], refusal)
    } else if @layovers.holds_back(network, id, @bookings, now) {
      @lookahead.take_back(network, [id])
      first_refusal = first_refusal else @layover_obstacle(network, id)
    } else {
      return id
    }
  }

  @obstacles[train] = first_refusal else first_conflict
  none
}

// A route may go ahead of booked ones that it doesn't cross, since their order makes no difference.
fn Dispatcher.conflict(self, network: Network, id: RouteId, earlier: [RouteId]) -> Obstacle? {
  route = network.routes[id]
  if route.first_section_in(@locks.reserved) is some(section) {
    holder = @locks.holder(section) else panic("a reserved section has a holder")
    return Obstacle { cause: :reserved(holder), section }
  }

  for other in earlier {
    section = route.first_section_in(network.routes[other].course.request.sections) else continue
    return Obstacle { cause: :booked(network.routes[other].train), section }
  }

  none
}

fn Dispatcher.layover_obstacle(self, network: Network, id: RouteId) -> Obstacle {
  route = network.routes[id]
  Obstacle {
    cause: :layover(@layovers.trains_after(network, route)),
    section: network.places[route.to].siding(),
  }
}

fn obstacle_for(network: Network, route: Route, refusal: Refusal) -> Obstacle {
  cause: Cause = match refusal {
    :trap(places) => {
      trains = places.map(place => network.places[place].train)
      :deadlock(trains.filter(train => train != route.train))
    }
    :no_way_out => :no_way_out
  }

  Obstacle { cause, section: network.places[route.to].siding() }
}

fn Dispatcher.review(edit self, network: Network, now: Int) {
  @next_review = now + review_interval
  if @bookings.is_empty() { @book(network, now) }
}

// Books a way for the train that has waited longest, if it's out of patience. Booked track stands
// idle while the trains in the booking make their stops, so that has to be worth it too.
fn Dispatcher.book(edit self, network: Network, now: Int) {
  for asker in copy @queue {
    waited = now - asker.since
    if waited < patience { return }
    usual = @lookahead.clearing_for(network, asker.train)
    var clearing = copy usual
    if not @may_book(network, usual.moves, waited, now) {
      if @layovers.way_past(network, asker.train, now) is some(way)
          and @lookahead.clearing_along(network, asker.train, way) is some(past)
          and @may_book(network, past.moves, waited, now) {
        clearing = past
      } else if @longest_stop(network, usual.moves) > waited {
        continue
      } else if asker.train != @queue[0].train or not @layovers.is_overdue(now) {
        @layovers.note_put_off(@queue[0].train, now)
        continue
      }
    }

    @layovers.note_booking()
    @lookahead.admit_all(network, clearing)
    @bookings = clearing.moves
    @has_news = true
    return
  }
}

fn Dispatcher.may_book(
  edit self,
  network: Network,
  moves: [RouteId],
  waited: Int,
  now: Int,
) -> Bool {
  @longest_stop(network, moves) <= waited and not @layovers.forbids(network, moves, now)
}

// Returns the longest stop that a train may have to make before it wants one of these routes.
fn Dispatcher.longest_stop(self, network: Network, moves: [RouteId]) -> Int {
  var ready = Set.of(@queue.map(asker => asker.train)), longest = 0
  for id in moves {
    route = network.routes[id]
    if not ready.has(route.train) {
      longest = max(longest, network.places[route.from].dwell() else 0)
    }

    ready.retain(train => train != route.train)
  }

  longest
}
