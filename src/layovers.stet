// Keeps the line open while trains lay over. NOTES.md has the rules.
import ./network { Network, PlaceId, Route, RouteId }
import ./plan { TrainId }
import ./position { Position }
import ./remainder { Remainder, Verdict }
import ./units { never_tick, ticks_per_second }

const shortest_layover = 300 * ticks_per_second

// A train is held back from its own layover for no longer than this.
const longest_hold = 300 * ticks_per_second

// If the search can't tell whether the line is open, it tries again after this long.
const retry_interval = 60 * ticks_per_second

// Each has a search's memory, so they're all forgotten when there are this many.
const max_remainders = 16

pub type Layovers {
  pub readonly are_planned: Bool,  // If not, nothing else here is kept up to date.
  position: Position,              // After all the routes that have been given.
  parked: List<PlaceId> = [],      // The layovers, in the order of their trains.
  asking_since: List<Int>,         // For each train, or `never_tick` if it isn't asking.
  verdict: Verdict = :open,        // On the line as it is, until `judge_at`.
  judge_at: Int = never_tick,
  remainders: Map<List<PlaceId>, Remainder> = Map(),  // By the layovers.
  held: Set<RouteId> = Set(),  // The routes that have been held back, as things stand.
  // When the trains that are held back have to be answered again, even if nothing else happens.
  pub readonly recall_at: Int = never_tick,
}

pub fn Layovers.new(network: Network) -> Layovers {
  Layovers {
    are_planned: network.routes.any(route => begins_layover(network, route)),
    position: Position.home(network),
    asking_since: List.filled(network.homes.size, never_tick),
  }
}

fn begins_layover(network: Network, route: Route) -> Bool {
  network.places[route.to].dwell() is some(dwell) and dwell >= shortest_layover
}

fn parked_after(network: Network, parked: [PlaceId], route: Route) -> List<PlaceId> {
  if begins_layover(network, route) { (parked + [route.to]).sorted() } else { parked }
}

// Returns the trains that would be on layovers after the route, in the plan's order.
pub fn Layovers.trains_after(self, network: Network, route: Route) -> List<TrainId> {
  parked_after(network, @parked, route).map(place => network.places[place].train)
}

// Returns true if this ends a layover.
pub fn Layovers.note_asking(edit self, train: TrainId, now: Int) -> Bool {
  @asking_since[train] = now
  at = @parked.find(@position.places[train]) else return false
  _ = @parked.remove(at)
  @judge_at = now
  @held.clear()
  true
}

// Any other route leaves the line as it was, since it would have been held back if it closed it.
pub fn Layovers.note_given(edit self, network: Network, route: Route, now: Int) {
  @position.play(network, route)
  @asking_since[route.train] = never_tick
  @held.clear()
  if begins_layover(network, route) {
    @parked = parked_after(network, @parked, route)
    @judge_at = now
  }
}

pub fn Layovers.note_recall(edit self) {
  @recall_at = never_tick
  @held.clear()
}

// Returns true if the route has been held back, and nothing has changed since.
pub inline fn Layovers.is_holding(self, id: RouteId) -> Bool { @are_planned and @held.has(id) }

// Returns true if the route mustn't be given now. It has to be free, and safe from deadlock.
pub fn Layovers.holds_back(edit self, network: Network, id: RouteId, now: Int) -> Bool {
  route = network.routes[id]
  is_own = begins_layover(network, route)
  exempt_at = @asking_since[route.train] + longest_hold
  if if is_own { now >= exempt_at } else { @parked.is_empty() } { return false }
  if not @would_close(network, id, now) { return false }
  @held.add(id)
  if is_own { @recall_at = min(@recall_at, exempt_at) }
  true
}

// Returns true if the line is open and the route would close it, unless that's by a layover which
// always would. A route that can't be shown to keep the line open is taken to close it.
fn Layovers.would_close(edit self, network: Network, id: RouteId, now: Int) -> Bool {
  if not @is_open(network, now) { return false }
  route = network.routes[id]
  var after = copy @position
  after.play(network, route)
  edit rest = remainder_of(edit @remainders, network, parked_after(network, @parked, route))
  if not begins_layover(network, route) { return rest.judge_quickly(after) is not :open }
  rest.judge(after) is not :open and not rest.is_always_closed_by(network, id, @position)
}

// With no layovers it's open, since every route is safe from deadlock.
fn Layovers.is_open(edit self, network: Network, now: Int) -> Bool {
  if @parked.is_empty() { return true }
  if now >= @judge_at {
    @verdict = remainder_of(edit @remainders, network, @parked).judge(@position)
    @judge_at = if @verdict is :unknown { now + retry_interval } else { never_tick }
  }

  @verdict is :open
}

fn remainder_of(
  edit remainders: Map<List<PlaceId>, Remainder>,
  network: Network,
  parked: [PlaceId],
) -> edit Remainder {
  if remainders.size >= max_remainders and not remainders.has(parked) { remainders.clear() }
  remainders.get_or_insert_by(parked, () => Remainder.new(network, parked))
}
