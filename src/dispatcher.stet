// Decides which train gets a route next.
//
// Normally that's the first one to have asked for a route that's free and safe. But a long route
// may never be free all at once. So when a train has waited long enough, the moves that it takes to
// let it go are booked, and until they've been made, no other train gets a route that would cross
// them.
import ./interlocking { Interlocking, Request }
import ./logbook { Cause, Logbook, Obstacle }
import ./lookahead { Lookahead }
import ./network { Network, PlaceId, Route, RouteId }
import ./plan { Plan, TrainId }
import ./track { Mask, SectionId }
import ./traps { Refusal }
import ./units { never_tick, ticks_per_second }

const patience = 60 * ticks_per_second
const review_interval = 5 * ticks_per_second

type Asker { train: TrainId, since: Int }

pub type Dispatcher {
  pub readonly locks: Interlocking,
  lookahead: Lookahead,
  places: List<PlaceId>,    // Where each train's reservation ends.
  queue: List<Asker> = [],  // The trains that want a route, in the order that they asked.
  // Routes that the lookahead has admitted, which aren't yet reserved.
  bookings: List<RouteId> = [],
  has_news: Bool = false,  // Something has changed since every train in the queue was refused.
  pub readonly holders: List<TrainId>,  // The train that last reserved each section.
}

pub fn Dispatcher.new(plan: Plan, network: Network) -> Dispatcher {
  var locks = Interlocking.new(network.homes.size)
  var holders = List<TrainId>.filled(network.section_count, 0)
  for train, start in network.starts() {
    request = Request { sections: Mask.of([start.section]), branches: Mask.new() }
    if not locks.reserve(train, request, Mask.new()) { panic("trains start in different sidings") }
    holders[start.section] = train
  }

  Dispatcher { locks, lookahead: Lookahead.new(plan, network), places: network.homes, holders }
}

pub fn Dispatcher.ask(edit self, train: TrainId, now: Int) {
  @queue.push(Asker { train, since: now })
  @has_news = true
}

pub fn Dispatcher.release(edit self, train: TrainId, section: SectionId, occupied: Mask) -> Bool {
  is_released = @locks.release(train, section, occupied)
  if is_released { @has_news = true }
  is_released
}

// Reserves a route for the first train in the queue that can have one.
pub inline fn Dispatcher.grant(
  edit self,
  network: Network,
  occupied: Mask,
  now: Int,
  edit logbook: Logbook,
) -> RouteId? {
  if @has_news { @serve_queue(network, occupied, now, edit logbook) } else { none }
}

fn Dispatcher.serve_queue(
  edit self,
  network: Network,
  occupied: Mask,
  now: Int,
  edit logbook: Logbook,
) -> RouteId? {
  for position in 0..@queue.size {
    train = @queue[position].train
    id = @choose_route(network, train) catch obstacle {
      logbook.note(train, obstacle, now)
      continue
    }

    route = network.routes[id]
    if not @locks.reserve(train, route.course.request, occupied) {
      panic("a train is outside its reservation")
    }

    for passage in route.course.passages { @holders[passage.section] = train }
    @places[train] = route.to
    _ = @queue.remove(position)
    return id
  }

  @has_news = false
  none
}

// Returns a route that the train can have now, which the lookahead has admitted. If there's none,
// it fails with the obstacle on the train's first choice, unless a free route was refused, which is
// more puzzling to watch.
fn Dispatcher.choose_route(edit self, network: Network, train: TrainId) -> RouteId {
  if @bookings.find_where(id => network.routes[id].train == train) is some(turn) {
    if @conflict(network, @bookings[turn], @bookings[..turn]) is some(conflict) { fail conflict }
    return @bookings.remove(turn)
  }

  var first_conflict: Obstacle? = none, first_refusal: Obstacle? = none
  for id in network.places[@places[train]].routes {
    if @conflict(network, id, @bookings) is some(conflict) {
      first_conflict = first_conflict else conflict
    } else {
      refusal = @lookahead.admit(network, id) else return id
      first_refusal = first_refusal else obstacle_for(network, network.routes[id], refusal)
    }
  }

  fail first_refusal else first_conflict else panic("a place has a route")
}

// A route may go ahead of booked ones that it doesn't cross, since their order makes no difference.
fn Dispatcher.conflict(self, network: Network, id: RouteId, earlier: [RouteId]) -> Obstacle? {
  route = network.routes[id]
  if route.first_section_in(@locks.reserved) is some(section) {
    return Obstacle { cause: :reserved(@holders[section]), section }
  }

  for other in earlier {
    section = route.first_section_in(network.routes[other].course.request.sections) else continue
    return Obstacle { cause: :booked(network.routes[other].train), section }
  }

  none
}

fn obstacle_for(network: Network, route: Route, refusal: Refusal) -> Obstacle {
  cause: Cause = match refusal {
    :trap(places) => {
      trains = places.map(place => network.places[place].train)
      :deadlock(trains.filter(train => train != route.train))
    }
    :no_way_out => :no_way_out
  }

  Obstacle { cause, section: network.places[route.to].siding() }
}

// Returns the next time that a review could book anything, as things stand.
pub inline fn Dispatcher.next_review(self, now: Int) -> Int {
  if @queue.is_empty() or not @bookings.is_empty() { return never_tick }
  max(@queue[0].since + patience, now + 1).round_up(review_interval)
}

pub inline fn Dispatcher.review(edit self, network: Network, now: Int) {
  if now % review_interval == 0 and @bookings.is_empty() { @book(network, now) }
}

// Books a way for the train that has waited longest, if it's out of patience. Booked track stands
// idle while the trains in the booking make their stops, so that has to be worth it too.
fn Dispatcher.book(edit self, network: Network, now: Int) {
  for asker in @queue {
    waited = now - asker.since
    if waited < patience { return }
    clearing = @lookahead.clearing_for(network, asker.train)
    if clearing.moves.any(id => @stop_before(network, id) > waited) { continue }
    @lookahead.admit_all(network, clearing)
    @bookings = clearing.moves
    @has_news = true
    return
  }
}

// Returns how long a stop the train may have to make before it wants this route.
fn Dispatcher.stop_before(self, network: Network, id: RouteId) -> Int {
  route = network.routes[id]
  is_ready = @places[route.train] == route.from and @queue.any(asker => asker.train == route.train)
  if is_ready { 0 } else { network.places[route.from].dwell() else 0 }
}
