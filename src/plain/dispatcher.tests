// The plain dispatcher, which goes through its whole queue whenever anything changes.
import ../logbook { Cause, Obstacle }
import ../interlocking { Interlocking, Request }
import ../layovers { Layovers }
import ./lookahead { Lookahead, Refusal }
import ../network { Network, PlaceId, Route, RouteId }
import ../plan { Plan, TrainId }
import ../subnetwork { Subnetwork }
import ../track { Mask, SectionId }
import ../units { ticks_per_second }

const patience = 60 * ticks_per_second
const review_interval = 5 * ticks_per_second

type Asker { train: TrainId, since: Int }

// dispatcher.tests compares the answers of the layovers with the rules.
type Line { subnetwork: Subnetwork, lookahead: Lookahead, layovers: Layovers }

pub type Dispatcher {
  pub readonly locks: Interlocking,
  lines: List<Line>,
  places: List<PlaceId>,    // Where each train's reservation ends.
  queue: List<Asker> = [],  // The trains that want a route, in the order that they asked.
  // Routes that the lookahead has admitted, which aren't yet reserved.
  bookings: List<RouteId> = [],
  has_news: Bool = false,  // Something has changed since every train in the queue was refused.
  next_review: Int = 0,
  pub readonly obstacles: List<Obstacle?>,  // Why each train was last refused.
}

pub fn Dispatcher.new(plan: Plan, network: Network) -> Dispatcher {
  var locks = Interlocking.new(network.homes.size)
  for train, start in network.starts() {
    request = Request { sections: Mask.of([start.section]), branches: Mask.new() }
    if not locks.reserve(train, request, Mask.new()) { panic("trains start in different sidings") }
  }

  Dispatcher {
    locks,
    lines: List.filled_by(network.line_count(), n => {
      (subnetwork, own_plan) = Subnetwork.of_line(plan, network, n)
      Line {
        subnetwork,
        lookahead: Lookahead.new(own_plan, subnetwork.network),
        layovers: Layovers.new(subnetwork.network),
      }
    }),
    places: network.homes,
    obstacles: List.filled(network.homes.size, none),
  }
}

pub fn Dispatcher.ask(edit self, train: TrainId, now: Int) {
  @queue.push(Asker { train, since: now })
  for edit line in @lines {
    if line.subnetwork.trains.find(train) is some(own) { line.layovers.note_asking(own, now) }
  }

  @has_news = true
}

pub fn Dispatcher.release(edit self, train: TrainId, section: SectionId, occupied: Mask) -> Bool {
  is_released = @locks.release(train, section, occupied)
  if is_released { @has_news = true }
  is_released
}

// Reserves a route for the first train in the queue that can have one.
pub inline fn Dispatcher.grant(edit self, network: Network, occupied: Mask, now: Int) -> RouteId? {
  if now >= @next_review { @review(network, now) }
  for n in 0..@lines.size {
    if @lines[n].layovers.are_planned and now >= @lines[n].layovers.recall_at {
      @recall(network, n, now)
    }
  }

  if @has_news { @serve_queue(network, occupied, now) } else { none }
}

fn Dispatcher.recall(edit self, network: Network, n: Size, now: Int) {
  askers = @askers_on(network, n)
  edit line = @lines[n]
  line.layovers.note_recall()
  @has_news = true
  booked = line.subnetwork.own_routes(@bookings)
  if line.layovers.is_overdue(now)
      or not line.layovers.forbids(line.subnetwork.network, booked, now) {
    return
  }

  if askers.first() is some(first) {
    line.layovers.note_put_off(line.subnetwork.own_train(first.train), now)
  }

  line.lookahead.take_back(line.subnetwork.network, booked)
  @bookings.retain(id => network.line_of(id) != n)
  @book(network, askers, now)
}

fn Dispatcher.askers_on(self, network: Network, line: Size) -> List<Asker> {
  @queue.filter(asker => network.lines[asker.train] == line)
}

fn Dispatcher.serve_queue(edit self, network: Network, occupied: Mask, now: Int) -> RouteId? {
  for position in 0..@queue.size {
    train = @queue[position].train
    id = @choose_route(network, train, now) else continue
    route = network.routes[id]
    if not @locks.reserve(train, route.course.request, occupied) {
      panic("a train is outside its reservation")
    }

    edit line = @lines[network.lines[train]]
    line.layovers.note_given(
      line.subnetwork.network,
      line.subnetwork.network.routes[line.subnetwork.own_route(id)],
      now,
    )
    @places[train] = route.to
    _ = @queue.remove(position)
    return id
  }

  @has_news = false
  none
}

// Returns a route that the train can have now, which the lookahead has admitted. If there's none,
// it notes the obstacle on the train's first choice, unless a free route was refused, which is more
// puzzling to watch.
fn Dispatcher.choose_route(edit self, network: Network, train: TrainId, now: Int) -> RouteId? {
  if @bookings.find_where(id => network.routes[id].train == train) is some(turn) {
    @obstacles[train] = @conflict(network, @bookings[turn], @bookings[..turn])
    return if @obstacles[train] is none { @bookings.remove(turn) } else { none }
  }

  var first_conflict: Obstacle? = none, first_refusal: Obstacle? = none
  for id in network.places[@places[train]].routes {
    if @conflict(network, id, @bookings) is some(conflict) {
      first_conflict = first_conflict else conflict
      continue
    }

    cause = @lines[network.lines[train]].admit(id, @bookings, now) else return id
    first_refusal = first_refusal
      else Obstacle { cause, section: network.places[network.routes[id].to].siding() }
  }

  @obstacles[train] = first_refusal else first_conflict
  none
}

// A route may go ahead of booked ones that it doesn't cross, since their order makes no difference.
fn Dispatcher.conflict(self, network: Network, id: RouteId, earlier: [RouteId]) -> Obstacle? {
  route = network.routes[id]
  if route.first_section_in(@locks.reserved) is some(section) {
    owner = @locks.owner(section) else panic("a reserved section has an owner")
    return Obstacle { cause: :reserved(owner), section }
  }

  for n, other in earlier {
    section = route.first_section_in(network.routes[other].course.request.sections) else continue
    line = network.line_of(other)
    needed = earlier[..=n].filter(each => network.line_of(each) == line)
    if line == network.line_of(id) or @longest_stop(network, needed) < 300 * ticks_per_second {
      return Obstacle { cause: :booked(network.routes[other].train), section }
    }
  }

  none
}

fn Line.admit(edit self, whole_id: RouteId, bookings: [RouteId], now: Int) -> Cause? {
  network = @subnetwork.network
  id = @subnetwork.own_route(whole_id)
  route = network.routes[id]
  held_back: Cause =
    :layover(@layovers.trains_after(network, route).map(train => @subnetwork.trains[train]))
  if @layovers.has_held_back(id) { return held_back }
  match @lookahead.admit(network, id) {
    some(:trap(places)) => {
      trains = places.map(place => network.places[place].train)
      :deadlock(
        trains.filter(train => train != route.train).map(train => @subnetwork.trains[train])
      )
    }
    some(:no_way_out) => :no_way_out
    none => {
      if not @layovers.holds_back(network, id, @subnetwork.own_routes(bookings), now) {
        return none
      }

      @lookahead.take_back(network, [id])
      held_back
    }
  }
}

fn Dispatcher.review(edit self, network: Network, now: Int) {
  @next_review = now + review_interval
  @book(
    network,
    @queue.filter(asker => @bookings.all(id => network.line_of(id) != network.lines[asker.train])),
    now,
  )
}

// Books a way for the train that has waited longest, if it's out of patience. Booked track stands
// idle while the trains in the booking make their stops, so that has to be worth it too.
fn Dispatcher.book(edit self, network: Network, askers: [Asker], now: Int) {
  for asker in askers {
    waited = now - asker.since
    if waited < patience { return }
    n = network.lines[asker.train]
    subnetwork = copy @lines[n].subnetwork
    train = subnetwork.own_train(asker.train)
    first = subnetwork.own_train(@askers_on(network, n)[0].train)
    usual = @lines[n].lookahead.clearing_for(subnetwork.network, train)
    var clearing = copy usual
    if not @may_book(network, n, usual.moves, waited, now) {
      if @lines[n].layovers.way_past(subnetwork.network, train, now) is some(way)
          and @lines[n].lookahead.clearing_along(subnetwork.network, train, way) is some(past)
          and @may_book(network, n, past.moves, waited, now) {
        clearing = past
      } else if @longest_stop(network, subnetwork.whole_routes(usual.moves)) > waited {
        continue
      } else if train != first or not @lines[n].layovers.is_overdue(now) {
        @lines[n].layovers.note_put_off(first, now)
        continue
      }
    }

    @lines[n].layovers.note_booking()
    @lines[n].lookahead.admit_all(subnetwork.network, clearing)
    @bookings.extend(subnetwork.whole_routes(clearing.moves))
    @has_news = true
    return
  }
}

fn Dispatcher.may_book(
  edit self,
  network: Network,
  n: Size,
  moves: [RouteId],
  waited: Int,
  now: Int,
) -> Bool {
  if @longest_stop(network, @lines[n].subnetwork.whole_routes(moves)) > waited { return false }
  edit line = @lines[n]
  not line.layovers.forbids(line.subnetwork.network, moves, now)
}

// Returns the longest stop that a train may have to make before it wants one of these routes.
fn Dispatcher.longest_stop(self, network: Network, moves: [RouteId]) -> Int {
  var ready = Set.of(@queue.map(asker => asker.train)), longest = 0
  for id in moves {
    route = network.routes[id]
    if not ready.has(route.train) {
      longest = max(longest, network.places[route.from].dwell() else 0)
    }

    ready.retain(train => train != route.train)
  }

  longest
}
