// Decides which train gets a route next.
//
// Normally that's the first one to have asked for a route that's free and safe. But a long route
// may never be free all at once. So when a train has waited long enough, the moves that it takes to
// let it go are booked, and until they've been made, no other train gets a route that would cross
// them.
//
// Lines that meet at crossings share the queue and the list of bookings. But each is planned for on
// its own, and its bookings only keep the others off a crossing while they don't wait for a
// layover.
part proofs/dispatcher

import ./bookings { Bookings, is_for, load_of, turn_of }
import ./interlocking { Interlocking, Request }
import ./layovers { shortest_layover }
import ./logbook { Logbook, Obstacle }
import ./network { Network, PlaceId, RouteId }
import ./plan { Plan, TrainId }
import ./planner { Planner, has_outwaited_stops, needs_no_long_stop }
import ./queue { Asker, first_on, follows_longer_stop }
import ./track { Mask, SectionId }
import ./train_set { TrainSet, has_train }
import ./units { never_tick, ticks_per_second }

const patience = 60 * ticks_per_second
const review_interval = 5 * ticks_per_second

// A section that another train has reserved, or else booked.
type Conflict { section: SectionId, train: TrainId, is_booked: Bool }

inline fn Conflict.obstacle(self) -> Obstacle {
  Obstacle {
    cause: if @is_booked { :booked(@train) } else { :reserved(@train) },
    section: @section,
  }
}

pub type Dispatcher {
  pub readonly locks: Interlocking,
  planners: List<Planner>,  // By line.
  places: List<PlaceId>,  // Where each train's reservation ends.
  queue: List<Asker> = [],  // The trains that want a route, in the order that they asked.
  bookings: Bookings,  // The planners have admitted these, but they aren't yet reserved.
  has_news: Bool = false,  // Something has changed since every train in the queue was refused.
  pub readonly owners: List<TrainId>,  // The train that last reserved each section.
  // A train in the queue would only get the same answer again, unless it's one of these.
  unanswered: TrainSet = TrainSet.new(),
  watchers: List<TrainSet>,  // For each section, the trains whose answers depend on it.
  // The trains whose answers depend on a planner.
  refused: TrainSet = TrainSet.new(),
}

pub fn Dispatcher.new(plan: Plan, network: Network) -> Dispatcher {
  claim if succeeds {
    result.is_alert(network) and every train: Int { not result.is_queued(train) }
  }

  claim if succeeds {
    result.locks.reservations.size == network.homes.size
      and (every section: Int { not result.locks.branches.has(section) })
      and every train, home in network.homes {
        result.locks.reservations[train].has(network.places[home].siding())
      }
  }

  var locks = Interlocking.new(network.homes.size)
  var owners = List<TrainId>.filled(network.section_count, 0)
  for train, home in network.homes {
    invariant locks.reservations.size == network.homes.size
      and every section: Int { not locks.branches.has(section) }
    invariant every done in 0..train {
      locks.reservations[done].has(network.places[network.homes[done]].siding())
    }

    start = network.places[home].stage.departure
    request = Request { sections: Mask.of([start.section]), branches: Mask.new() }
    if not locks.reserve(train, request, Mask.new()) { panic("trains start in different sidings") }
    owners[start.section] = train
  }

  Dispatcher {
    locks,
    planners: List.filled_by(network.line_count(), line => Planner.new(plan, network, line)),
    places: network.homes,
    owners,
    watchers: List.filled(network.section_count, TrainSet.new()),
    bookings: Bookings.new(network),
  }
}

pub inline fn Dispatcher.ask(edit self, network: Network, train: TrainId, now: Int) {
  proved require @is_alert(network) and not @is_queued(train) and train < network.homes.size
  claim @is_alert(network) and @queue == old @queue + [Asker { train, since: now }]
  claim every other: Int {
    @is_queued(other) == (other == train or (old self).is_queued(other))
  }

  @queue.push(Asker { train, since: now })
  @unanswered.add(train)
  edit planner = @planners[network.lines[train]]
  planner.note_asking(train, now)

  // If its layover has ended, its line's bookings may now be in the way of the other lines.
  if planner.has_layovers() and @planners.size > 1 { @unanswered = TrainSet.everyone() }
  @has_news = true
  proof stays_alert(old self, self, network)
}

pub inline fn Dispatcher.release(
  edit self,
  network: ProofOnly<Network>,
  train: TrainId,
  section: SectionId,
  occupied: Mask,
) -> Bool {
  proved require @is_alert(network)
  claim @is_alert(network) and @queue == old @queue

  is_released = @locks.release(train, section, occupied)
  if is_released {
    @has_news = true
    @wake_watchers(section)
  }

  proof stays_alert(old self, self, network)
  is_released
}

inline fn Dispatcher.wake_watchers(edit self, section: SectionId) {
  claim @has_woken(old self) and every train: TrainId {
    if (old self).watches(train, section) { has_train(@unanswered, train) }
  }

  @unanswered.add_all(replace(edit @watchers[section], TrainSet.new()))
}

// Reserves a route for the first train in the queue that can have one.
pub inline fn Dispatcher.grant(
  edit self,
  network: Network,
  occupied: Mask,
  now: Int,
  edit logbook: Logbook,
) -> RouteId? {
  proved require @is_alert(network)
  claim @is_alert(network)

  // It only says that there's nothing to grant if every train in the queue has cause to wait.
  claim if result is none {
    @queue == old @queue and @bookings.routes == old @bookings.routes and @has_answered_all(network)
  }

  // The others keep their places in the queue, and a route never crosses one that's booked ahead of
  // it.
  claim if result is some(id) { @has_served(old self, network, id) }
  claim match result {
    none => identical(@locks, old @locks)
    some(id) => network.routes.get(id) is some(route)
      and @locks.has_granted(old @locks, route.train, route.course.request, occupied)
  }

  if @has_news and not @unanswered.is_empty() {
    return @serve_queue(network, occupied, now, edit logbook)
  }

  @has_news = false

  none
}

fn Dispatcher.serve_queue(
  edit self,
  network: Network,
  occupied: Mask,
  now: Int,
  edit logbook: Logbook,
) -> RouteId? {
  proved require @is_alert(network) and @has_news
  claim @is_alert(network)

  claim if result is none {
    @queue == old @queue and @bookings.routes == old @bookings.routes and @has_answered_all(network)
  }

  claim if result is some(id) { @has_served(old self, network, id) }
  claim match result {
    none => identical(@locks, old @locks)
    some(id) => network.routes.get(id) is some(route)
      and @locks.has_granted(old @locks, route.train, route.course.request, occupied)
  }

  var queued = TrainSet.new()
  for position in 0..@queue.size {
    invariant @is_alert(network) and @has_news and @has_same_state(old self)
    invariant every n in 0..position { @has_cause(network, @queue[n].train) }

    train = @queue[position].train
    queued.add(train)
    if not @unanswered.has(train) { continue }
    spec before = self
    @unanswered.remove(train)
    @refused.remove(train)
    id = @choose_route(network, train, now, edit logbook) else {
      prove every asker in @queue {
        asker.train == train
          or not before.has_cause(network, asker.train)
          or @has_cause(network, asker.train)
      } by {
        keeps_cause(before, self, network, asker.train)
      }

      continue
    }

    route = network.routes[id]
    if not @locks.reserve(route.train, route.course.request, occupied) {
      panic("a train is outside its reservation")
    }

    spec reserved = self
    for passage in route.course.passages {
      invariant @has_woken(reserved)

      @owners[passage.section] = train
      @wake_watchers(passage.section)
    }

    @planners[network.lines[train]].note_given(id, now)
    @places[train] = route.to
    _ = @queue.remove(position)
    prove every asker in @queue { asker.train != train and before.queue.has(asker) }
    prove every asker in @queue { @is_awake(asker.train) or @has_cause(network, asker.train) } by {
      survives_grant(before, self, network, id, asker.train)
    }

    return id
  }

  @unanswered.keep_only(queued)
  @has_news = false

  none
}

// Returns a route that the train can have now, which its planner has admitted. If there's none,
// it notes the obstacle on the train's first choice, unless a free route was refused, which is more
// puzzling to watch.
inline fn Dispatcher.choose_route(
  edit self,
  network: Network,
  train: TrainId,
  now: Int,
  edit logbook: Logbook,
) -> RouteId? {
  proved require @is_consistent(network) and train < network.homes.size
  claim @has_noted(old self) and @is_consistent(network)
  claim match result {
    none => @bookings.routes == old @bookings.routes and @has_cause(network, train)
    some(id) => network.routes.get(id) is some(route)
      and route.train == train
      and @has_taken(old self, network, id)
  }

  if @bookings.by_train[train] > 0 { return @booked_route(network, train, now, edit logbook) }
  var first_conflict: Conflict? = none, is_refused = false
  routes = network.places[@places[train]].routes
  for done, id in routes {
    invariant has_train(@refused, train)
      or every n in 0..done { @is_blocked(network, routes[n], train) }

    prove network.routes[id].train == train
    found = @conflict(network, id, @bookings.routes.size)

    if found is some(conflict) {
      first_conflict = first_conflict else conflict
      continue
    }

    line = network.lines[train]
    searches = @planners[line].search_count()
    answer = @planners[line].admit(id, @bookings.routes, now)
    if answer is not none { @refused.add(train) }
    if @planners[line].search_count() != searches { @unanswered.add_all(@refused) }

    cause = answer else return id
    if not is_refused {
      section = network.places[network.routes[id].to].siding()
      logbook.note(train, Obstacle { cause, section }, now)
    }

    is_refused = true
  }

  if not is_refused and first_conflict is some(conflict) {
    logbook.note(train, conflict.obstacle(), now)
  }

  none
}

fn Dispatcher.booked_route(
  edit self,
  network: Network,
  train: TrainId,
  now: Int,
  edit logbook: Logbook,
) -> RouteId? {
  proved require @is_consistent(network) and train < network.homes.size
  claim @has_noted(old self) and @is_consistent(network)
  claim match result {
    none => @bookings.routes == old @bookings.routes and @has_cause(network, train)
    some(id) => network.routes.get(id) is some(route)
      and route.train == train
      and @has_taken(old self, network, id)
  }

  turn = @bookings.routes.find_where(id => network.routes[id].train == train)
    else panic("it has a booking")
  if @conflict(network, @bookings.routes[turn], turn) is some(conflict) {
    logbook.note(train, conflict.obstacle(), now)
    return none
  }

  @bookings.remove(network, turn)
}

// A route may go ahead of booked ones that it doesn't cross, since their order makes no difference.
// The train watches the sections that were looked at. A booking only ends when its own are
// reserved.
inline fn Dispatcher.conflict(
  edit self,
  network: Network,
  id: RouteId,
  earlier_bookings: Size,
) -> Conflict? {
  proved require @is_consistent(network) and id < network.routes.size
  spec train = network.routes[id].train
  proved require earlier_bookings == turn_of(network, @bookings.routes, train)
  claim @has_noted(old self) and @has_same_state(old self)
  claim if result is none {
    not crosses(network, id, @bookings.routes, earlier_bookings)
  } else {
    @is_blocked(network, id, train)
  }

  route = network.routes[id]
  var bookings_met = 0
  for done, passage in route.course.passages {
    invariant @has_noted(old self) and @has_same_state(old self) and bookings_met >= 0
    invariant every n in 0..done {
      @watches(train, route.course.passages[n].section)
        and (bookings_met > 0 or @bookings.by_section.get(route.course.passages[n].section) == 0)
    }

    section = passage.section
    @watchers[section].add(route.train)
    bookings_met += @bookings.by_section[section]
    if @locks.reserved.has(section) and route.course.request.sections.has(section) {
      return Conflict { section, train: @owners[section], is_booked: false }
    }
  }

  if bookings_met == 0 {
    proof meets_none(self, network, id, earlier_bookings)
    return none
  }

  for turn, other in @bookings.routes[..earlier_bookings] {
    section = route.first_section_in(network.routes[other].course.request.sections) else continue
    if network.line_of(other) != network.line_of(id) and @waits_for_layover(network, turn) {
      continue
    }

    return Conflict { section, train: network.routes[other].train, is_booked: true }
  }

  none
}

// Returns true if a booking, or an earlier one on its line, can't be taken until a layover has
// ended.
fn Dispatcher.waits_for_layover(self, network: Network, turn: Size) -> Bool {
  claim if result { follows_layover(network, @bookings.routes, turn) }

  for n, id in @bookings.routes[..=turn] {
    if network.line_of(id) == network.line_of(@bookings.routes[turn])
        and follows_longer_stop(@queue, network, @bookings.routes, n, shortest_layover - 1) {
      return true
    }
  }

  false
}

// Returns the next time that a review could do anything, as things stand.
pub inline fn Dispatcher.next_review(self, now: Int) -> Int {
  claim result > now or now >= never_tick
  claim every time: Int {
    if now < time < result { not @is_review_due(time) }
  }

  var recall_at = never_tick
  for planner in @planners { recall_at = min(recall_at, planner.recall_at()) }
  recall_at = max(recall_at, now + 1)

  // A review only books for a line with no bookings. If there are several lines, it's simpler to
  // have a review that does nothing than to find out whether they all have some.
  is_only_line_booked = @planners.size == 1 and not @bookings.routes.is_empty()
  if @queue.is_empty() or is_only_line_booked { return recall_at }
  min(recall_at, max(@queue[0].since + patience, now + 1).round_up(review_interval))
}

// Has the trains that are held back for a layover answered again, on each line where it's time to.
// This has to come before each grant.
pub inline fn Dispatcher.recall(edit self, network: Network, now: Int) {
  proved require @is_alert(network)
  claim @is_alert(network) and @queue == old @queue and @keeps_deadlines(old self)
  claim if @bookings.routes != old @bookings.routes {
    any line in 0..@planners.size { @may_have_dropped(old self, network, line, now) }
  }

  for line in 0..@planners.size {
    if @planners[line].has_layovers() and now >= @planners[line].recall_at() {
      @recall_line(network, line, now)
    }
  }
}

// If the line's bookings would now close it, this replaces them before any train can take the track
// that they kept clear.
fn Dispatcher.recall_line(edit self, network: Network, line: Size, now: Int) {
  proved require @is_alert(network) and line < @planners.size and @planners[line].has_layovers()
  claim @is_alert(network) and @queue == old @queue and @keeps_deadlines(old self)

  claim if @bookings.routes != old @bookings.routes {
    @may_have_dropped(old self, network, line, now)
      and @has_only_added(
        (old @bookings.routes).filter(id => network.line_of(id) != line),
        network,
        now,
      )
  }

  @unanswered.add_all(@refused)
  @has_news = true
  proof stays_alert(old self, self, network)
  if @planners[line].recall(@bookings.routes, now) {
    @drop_bookings(network, line, now)
    @rebook(network, line, now)
  }
}

fn Dispatcher.drop_bookings(edit self, network: Network, line: Size, now: Int) {
  proved require @is_alert(network) and line < @planners.size
  claim @is_alert(network) and @queue == old @queue and @keeps_deadlines(old self)
  claim @bookings.routes == (old @bookings.routes).filter(id => network.line_of(id) != line)
  claim (every asker in @queue { network.lines.get(asker.train) != line })
    or @planners[line].layovers.overdue_at <= now + (old @planners)[line].layovers.grace

  @planners[line].drop_bookings(@bookings.routes, first_on(@queue, network, line), now)
  @set_bookings(network, @bookings.routes.filter(id => network.line_of(id) != line))
}

fn Dispatcher.set_bookings(edit self, network: Network, take bookings: List<RouteId>) {
  proved require @is_consistent(network)
  claim @is_alert(network) and @queue == old @queue and @bookings.routes == old bookings
  claim identical(@planners, old @planners)

  @bookings.set(network, bookings)
  @unanswered = TrainSet.everyone()
  @has_news = true
}

pub inline fn Dispatcher.review(edit self, network: Network, now: Int) {
  proved require @is_alert(network)
  claim @is_alert(network) and @queue == old @queue

  // The train that has waited longest gets its turn, or a deadline for it that's never moved back.
  // No line's bookings are added to or replaced.
  claim if (old self).is_review_due(now) and has_outwaited_stops(old @queue, network, now) {
    @is_clearing_for_first(network) or @has_put_off_first(old self, network, now)
  }

  claim @keeps_deadlines(old self) and @has_only_added(old @bookings.routes, network, now)

  if now % review_interval == 0 { @book_next(network, now) }
}

// Books a way for the first train that's out of patience and can have one, on a line with no
// bookings.
fn Dispatcher.book_next(edit self, network: Network, now: Int) {
  proved require @is_alert(network)
  claim @is_alert(network) and @queue == old @queue
  spec is_owed = (old self).is_review_due(now) and has_outwaited_stops(old @queue, network, now)
  claim if is_owed {
    @is_clearing_for_first(network) or @has_put_off_first(old self, network, now)
  }

  claim @keeps_deadlines(old self) and @has_only_added(old @bookings.routes, network, now)

  for position in 0..@queue.size {
    invariant position == 0 or not is_owed or @has_put_off_first(old self, network, now)
    invariant @queue == old @queue and @bookings.routes == old @bookings.routes
    invariant @is_alert(network) and @keeps_deadlines(old self)

    asker = copy @queue[position]
    if now - asker.since < patience { return }
    if @bookings.has_any_on(network, network.lines[asker.train]) { continue }
    if @book_for(network, asker, now) { return }
  }
}

// Books a way in place of a line's bookings, which have just been dropped.
fn Dispatcher.rebook(edit self, network: Network, line: Size, now: Int) {
  proved require @is_alert(network) and @bookings.are_all_off(network, line)
  claim @is_alert(network) and @queue == old @queue
  claim @keeps_deadlines(old self) and @has_only_added(old @bookings.routes, network, now)

  for position in 0..@queue.size {
    asker = copy @queue[position]
    if now - asker.since < patience { return }
    if network.lines[asker.train] == line and @book_for(network, asker, now) { return }
  }
}

// Books a way for one train. Returns false if its planner has none to offer.
fn Dispatcher.book_for(edit self, network: Network, asker: Asker, now: Int) -> Bool {
  proved require @is_alert(network) and @queue.has(asker)
  proved require @bookings.are_all_off(network, network.lines[asker.train])
  claim @is_alert(network) and @queue == old @queue and @keeps_deadlines(old self)
  claim if result {
    @has_only_added(old @bookings.routes, network, now)
  } else {
    @bookings.routes == old @bookings.routes
  }

  claim if asker == @queue[0] and has_outwaited_stops(@queue, network, now) {
    if result {
      @is_clearing_for_first(network)
    } else {
      @has_put_off_first(old self, network, now)
    }
  }

  found = @planners[network.lines[asker.train]].clear_way(network, @queue, asker, now)
  @unanswered.add_all(@refused)
  moves = found else return false
  @set_bookings(network, @bookings.routes + moves)
  true
}

// Returns moves from where the reservations end to the havens, and a round that can follow them.
pub fn Dispatcher.future(edit self, network: ProofOnly<Network>) -> (List<RouteId>, List<RouteId>) {
  proved require @is_alert(network)
  claim @is_alert(network) and @queue == old @queue

  var approach = copy @bookings.routes, round = List<RouteId>()
  for edit planner in @planners {
    approach.extend(planner.way_out())
    round.extend(planner.round())
  }

  proof stays_alert(old self, self, network)
  (approach, round)
}
