// Keeps the line open while trains lay over. NOTES.md has the rules.
import ./network { Network, PlaceId, Route, RouteId }
import ./plan { TrainId }
import ./position { Position }
import ./remainder { Remainder, Verdict, counts_as_closed }
import ./track { Mask }
import ./units { never_tick, ticks_per_second }

pub const shortest_layover = 300 * ticks_per_second

// A train is held back from its own layover for no longer than this.
const longest_hold_back = 300 * ticks_per_second

// If the search can't tell whether the line is open, it tries again after this long.
const retry_interval = 60 * ticks_per_second

// Each has a search's memory, so they're all forgotten when there are this many.
const max_remainders = 16

pub type Layovers {
  pub readonly are_planned: Bool,  // If not, nothing else here is kept up to date.
  position: Position,              // After all the routes that have been given.
  parked: List<PlaceId> = [],      // The layovers, in the order of their trains.
  asking_since: List<Int>,         // For each train, or `never_tick` if it isn't asking.
  // Moves are only judged while the line is known to be open. This stands until `judge_at`.
  is_known_open: Bool = true,
  judge_at: Int = never_tick,
  remainders: Map<List<PlaceId>, Remainder> = Map(),  // By the layovers.
  held_back: Set<RouteId> = Set(),  // The routes that have been held back, as things stand.
  // When the bookings, and the routes that are held back, next have to be judged again.
  pub readonly recall_at: Int = never_tick,
  // The train that's first in the queue, if a booking has been put off since it has been.
  put_off: TrainId? = none,
  pub readonly overdue_at: Int = never_tick,
  // It's overdue after this long, when any layover or holding back that it was put off for has
  // ended.
  pub readonly grace: Int,
}

pub fn Layovers.new(network: Network) -> Layovers {
  Layovers {
    are_planned: network.routes.any(route => begins_layover(network, route)),
    grace: network.longest_stop() + longest_hold_back,
    position: Position.home(network),
    asking_since: List.filled(network.homes.size, never_tick),
  }
}

fn begins_layover(network: Network, route: Route) -> Bool {
  network.places[route.to].dwell() is some(dwell) and dwell >= shortest_layover
}

fn parked_after(network: Network, parked: [PlaceId], route: Route) -> List<PlaceId> {
  if begins_layover(network, route) { (parked + [route.to]).sorted() } else { parked }
}

// Returns the trains that would be on layovers after the route, in the plan's order.
pub fn Layovers.trains_after(self, network: Network, route: Route) -> List<TrainId> {
  parked_after(network, @parked, route).map(place => network.places[place].train)
}

pub fn Layovers.note_asking(edit self, train: TrainId, now: Int) {
  @asking_since[train] = now
  at = @parked.find(@position.places[train]) else return
  _ = @parked.remove(at)
  (@judge_at, @recall_at) = (now, now)
}

// A route that has been judged leaves the line as it was, unless it begins a layover.
pub fn Layovers.note_given(edit self, network: Network, route: Route, now: Int) {
  if begins_layover(network, route) or @is_overdue(now) { @judge_at = now }
  if @put_off == route.train { (@put_off, @overdue_at) = (none, never_tick) }
  @position.play(network, route)
  @parked = parked_after(network, @parked, route)
  @asking_since[route.train] = never_tick
  @recall_at = now
}

pub fn Layovers.note_recall(edit self) {
  @recall_at = never_tick
  @held_back.clear()
}

pub fn Layovers.note_booking(edit self) { @held_back.clear() }

// Notes that a booking has been refused or dropped while this train was first in the queue.
pub fn Layovers.note_put_off(edit self, first: TrainId, now: Int) {
  @put_off = first
  @overdue_at = min(@overdue_at, now + @grace)
}

// Keeping the line open might leave the first train in the queue waiting for ever, so bookings
// aren't judged until it has gone.
pub fn Layovers.is_overdue(self, now: Int) -> Bool { now >= @overdue_at }

// Returns true if the route has been held back, and nothing has changed since.
pub inline fn Layovers.has_held_back(self, id: RouteId) -> Bool {
  @are_planned and @held_back.has(id)
}

// Returns true if the route mustn't be given now, ahead of the bookings. It has to be free, and
// safe from deadlock.
pub fn Layovers.holds_back(
  edit self,
  network: Network,
  id: RouteId,
  bookings: [RouteId],
  now: Int,
) -> Bool {
  // Some train is on a layover, or would be. If that's this one, it has waited under 5 minutes.
  claim if result {
    if (network.places[network.routes[id].to].dwell() else 0) >= 30_000 {
      now - old @asking_since[network.routes[id].train] < 30_000
    } else {
      not (old @parked).is_empty()
    }
  }

  route = network.routes[id]
  is_own = begins_layover(network, route)
  if is_own and now >= @exempt_at(route.train) { return false }
  if not is_own and @parked.is_empty() { return false }
  moves: List<RouteId> = if @is_overdue(now) { [id] } else { [id] + bookings }
  if not @would_close(network, moves, now) { return false }
  @held_back.add(id)
  if is_own { @recall_at = min(@recall_at, @exempt_at(route.train)) }
  true
}

fn Layovers.exempt_at(self, train: TrainId) -> Int { @asking_since[train] + longest_hold_back }

// Returns true if the bookings would close the line, whichever of them were given next. Their order
// only matters if one begins a layover.
pub fn Layovers.forbids(edit self, network: Network, bookings: [RouteId], now: Int) -> Bool {
  if not bookings.any(id => begins_layover(network, network.routes[id])) {
    return not bookings.is_empty() and @would_close(network, bookings, now)
  }

  var trains = Set<TrainId>(), booked = Mask.new()
  for n, id in bookings {
    route = network.routes[id]
    may_be_next = not (trains.has(route.train) or booked.has_any(route.course.request.sections))
    if may_be_next and @would_close(network, [id] + bookings[..n] + bookings[n + 1..], now) {
      return true
    }

    trains.add(route.train)
    booked.add_all(route.course.request.sections)
  }

  false
}

// Returns true if the line is open, and these moves would close it, other than by a layover that's
// exempt. They're taken to unless they can be shown not to, or if they have to wait for a layover
// to end. Only a layover can open a closed line, so it's judged just where one begins, and at the
// end.
fn Layovers.would_close(edit self, network: Network, moves: [RouteId], now: Int) -> Bool {
  if not @is_open(network, now) { return false }
  var position = copy @position, parked = copy @parked
  for n, id in moves {
    route = network.routes[id]
    if parked.has(route.from) { return true }
    if not begins_layover(network, route) {
      position.play(network, route)
      continue
    }

    if n > 0 {
      verdict = @judge_or_pause(network, parked, position, now)
      if verdict is not :open { return counts_as_closed(verdict) }
    }

    is_exempt = now >= @exempt_at(route.train)
      and moves[..n].all(earlier => network.routes[earlier].train != route.train)
    before = copy position
    position.play(network, route)
    others = replace(edit parked, parked_after(network, parked, route))
    verdict = remainder_of(edit @remainders, network, parked).judge(position)
    if verdict is :open { continue }
    return counts_as_closed(verdict)
      and not (is_exempt or @is_unavoidable(network, others, id, before))
  }

  counts_as_closed(@judge_or_pause(network, parked, position, now))
}

// Returns true if it's sure that the route's layover would close the line wherever the others got
// to first, and so would one in any other siding of that stop.
fn Layovers.is_unavoidable(
  edit self,
  network: Network,
  parked: [PlaceId],
  id: RouteId,
  position: Position,
) -> Bool {
  ([id] + other_choices(network, parked, network.routes[id])).all(choice => {
    after = parked_after(network, parked, network.routes[choice])
    remainder_of(edit @remainders, network, after).is_always_closed_by(network, choice, position)
  })
}

// Returns the routes by which a train could make the same stop in another siding, without running
// into those that are parked. They may begin at a siding farther on.
fn other_choices(network: Network, parked: [PlaceId], route: Route) -> List<RouteId> {
  taken = Mask.of(parked.map(place => network.places[place].siding()))
  var choices = List<RouteId>(), starts: List<PlaceId> = [route.from], done = 0
  while done < starts.size {
    for id in network.places[starts[done]].routes {
      other = network.routes[id]
      if other.course.request.sections.has_any(taken) { continue }
      if not begins_layover(network, other) {
        starts.push_unique(other.to)
      } else if network.places[other.to].siding() != network.places[route.to].siding() {
        choices.push(id)
      }
    }

    done += 1
  }

  choices
}

// Judges a position that some moves lead to. If the search can't tell and has met no trap, then
// searching is slow and holding trains back does no good. So this also stops any more moves from
// being judged for a while.
fn Layovers.judge_or_pause(
  edit self,
  network: Network,
  parked: [PlaceId],
  position: Position,
  now: Int,
) -> Verdict {
  if parked.is_empty() { return :open }
  verdict = remainder_of(edit @remainders, network, parked).judge_quickly(position)
  if verdict is :no_trap_met { (@is_known_open, @judge_at) = (false, now + retry_interval) }
  verdict
}

// Returns moves that let a train go on while the layovers last, if the line is open.
pub fn Layovers.way_past(edit self, network: Network, train: TrainId, now: Int) -> List<RouteId>? {
  if @parked.is_empty() or not @is_open(network, now) { return none }
  remainder_of(edit @remainders, network, @parked).way_for(@position, train)
}

// With no layovers it's open, since every route is safe from deadlock.
fn Layovers.is_open(edit self, network: Network, now: Int) -> Bool {
  if @parked.is_empty() { return true }
  if now >= @judge_at {
    verdict = remainder_of(edit @remainders, network, @parked).judge(@position)
    @is_known_open = verdict is :open
    @judge_at = if verdict is :open | :closed { never_tick } else { now + retry_interval }
  }

  @is_known_open
}

fn remainder_of(
  edit remainders: Map<List<PlaceId>, Remainder>,
  network: Network,
  parked: [PlaceId],
) -> edit Remainder {
  if remainders.size >= max_remainders and not remainders.has(parked) { remainders.clear() }
  remainders.get_or_insert_by(parked, () => Remainder.new(network, parked))
}
