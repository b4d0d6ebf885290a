// Plans for one line: says which routes are safe from deadlock and keep the line open during
// layovers, and finds the moves to book for a train that has waited.
//
// Its callers only see the whole network's ids. Its lookahead and layovers go by the subnetwork's,
// as does a `Clearing`, and here the name of such an id begins with "own".
part proofs/planner

import ./bookings { is_for, turn_of }
import ./layovers { Layovers }
import ./logbook { Cause }
import ./lookahead { Clearing, Lookahead }
import ./network { Network, RouteId }
import ./plan { Plan, TrainId }
import ./queue { Asker, first_on, has_longer_stop }
import ./subnetwork { Subnetwork }
import ./traps { Refusal }

// Outside this module, only claims and tests read these fields.
pub type Planner {
  pub readonly subnetwork: Subnetwork,
  pub readonly lookahead: Lookahead,
  pub readonly layovers: Layovers,
}

pub fn Planner.new(plan: Plan, network: Network, line: Size) -> Planner {
  (subnetwork, own_plan) = Subnetwork.of_line(plan, network, line)
  Planner {
    lookahead: Lookahead.new(own_plan, subnetwork.network),
    layovers: Layovers.new(subnetwork.network),
    subnetwork,
  }
}

pub inline fn Planner.has_layovers(self) -> Bool { @layovers.are_planned }

pub inline fn Planner.note_asking(edit self, train: TrainId, now: Int) {
  if @has_layovers() { @layovers.note_asking(@subnetwork.own_train(train), now) }
}

pub inline fn Planner.note_given(edit self, id: RouteId, now: Int) {
  if not @has_layovers() { return }
  own_route = @subnetwork.network.routes[@subnetwork.own_route(id)]
  @layovers.note_given(@subnetwork.network, own_route, now)
}

// When this changes, a route that was refused may get a different answer.
pub inline fn Planner.search_count(self) -> Int { @lookahead.search_count }

// Takes a free route, or says why not. A deadlock is the better reason, so that's looked for first.
pub inline fn Planner.admit(edit self, id: RouteId, bookings: [RouteId], now: Int) -> Cause? {
  own_network = @subnetwork.network
  own_id = @subnetwork.own_route(id)
  own_route = own_network.routes[own_id]
  if not @layovers.has_held_back(own_id) {
    if @lookahead.admit(own_network, own_id) is some(refusal) {
      return @cause_of(refusal, own_route.train)
    }

    is_held_back = @has_layovers()
      and @layovers.holds_back(own_network, own_id, @subnetwork.own_routes(bookings), now)
    if not is_held_back { return none }
    @lookahead.take_back(own_network, [own_id])
  }

  :layover(@subnetwork.whole_trains(@layovers.trains_after(own_network, own_route)))
}

fn Planner.cause_of(self, refusal: Refusal, own_train: TrainId) -> Cause {
  match refusal {
    :trap(own_places) => {
      own_trains = own_places.map(place => @subnetwork.network.places[place].train)
      :deadlock(@subnetwork.whole_trains(own_trains.filter(other => other != own_train)))
    }
    :no_way_out => :no_way_out
  }
}

// Returns when `recall` next has to be called.
pub inline fn Planner.recall_at(self) -> Int { @layovers.recall_at }

// Forgets which routes are held back, so that they're judged again. Returns true if the line's
// bookings would now close it, and have to be dropped.
pub inline fn Planner.recall(edit self, bookings: [RouteId], now: Int) -> Bool {
  @layovers.note_recall()
  not @layovers.is_overdue(now)
    and @layovers.forbids(@subnetwork.network, @subnetwork.own_routes(bookings), now)
}

// Takes back the line's bookings. That puts off `first`, which is its first train in the queue.
pub inline fn Planner.drop_bookings(edit self, bookings: [RouteId], first: TrainId?, now: Int) {
  if first is some(train) { @layovers.note_put_off(@subnetwork.own_train(train), now) }
  @lookahead.take_back(@subnetwork.network, @subnetwork.own_routes(bookings))
}

// Admits and returns moves that end with one by this train. Booked track stands idle while the
// trains make their stops, so that's only worthwhile if none is longer than it has waited.
pub fn Planner.clear_way(
  edit self,
  network: Network,
  queue: [Asker],
  asker: Asker,
  now: Int,
) -> List<RouteId>? {
  proved require queue.has(asker)
  claim @keeps_deadline(old self)
  claim match result {
    none => asker != queue[0]
      or not has_outwaited_stops(queue, network, now)
      or @has_put_off(old self, now)
    some(moves) => needs_no_long_stop(queue, network, moves, now)
      and moves.last() is some(id)
      and is_for(network, id, asker.train)
  }

  first = first_on(queue, network, network.lines[asker.train]) else asker.train
  (own_train, own_first) = (@subnetwork.own_train(asker.train), @subnetwork.own_train(first))
  clearing = try @find_clearing(own_train, own_first, now, moves => {
    not has_longer_stop(queue, network, moves, now - asker.since)
  })

  @layovers.note_booking()
  @lookahead.admit_all(@subnetwork.network, clearing)
  moves = @subnetwork.whole_routes(clearing.moves)
  if moves.last() is some(id) and network.routes[id].train == asker.train { return moves }
  panic("a line's routes are in the same order as the whole network's")
}

// Returns a clearing that's worthwhile and keeps the line open. If the usual one won't do, there
// may be a way past the layovers. Failing that, the line's first train in the queue is put off
// until it's overdue, and then its clearing may close the line.
inline fn Planner.find_clearing(
  edit self,
  own_train: TrainId,
  own_first: TrainId,
  now: Int,
  is_worthwhile: fn([RouteId]) -> Bool,
) -> Clearing? {
  own_network = @subnetwork.network
  usual = @lookahead.clearing_for(own_network, own_train)
  is_usual_worthwhile = is_worthwhile(@subnetwork.whole_routes(usual.moves))
  if not @has_layovers() {
    return if is_usual_worthwhile { usual } else { none }
  }

  if is_usual_worthwhile and not @layovers.forbids(own_network, usual.moves, now) { return usual }

  if @layovers.way_past(own_network, own_train, now) is some(own_way)
      and @lookahead.clearing_along(own_network, own_train, own_way) is some(past)
      and is_worthwhile(@subnetwork.whole_routes(past.moves))
      and not @layovers.forbids(own_network, past.moves, now) {
    return past
  }

  if not is_usual_worthwhile { return none }
  if own_train == own_first and @layovers.is_overdue(now) { return usual }
  @layovers.note_put_off(own_first, now)
  none
}

// Returns moves to the haven, which can follow all the routes that have been admitted.
pub fn Planner.way_out(edit self) -> List<RouteId> {
  @subnetwork.whole_routes(@lookahead.way_out())
}

// Returns moves from the haven to the haven, in which every train on the line gets round.
pub fn Planner.round(self) -> List<RouteId> { @subnetwork.whole_routes(@lookahead.round()) }
