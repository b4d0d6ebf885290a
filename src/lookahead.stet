// Keeps trains from locking each other in, much as the banker's algorithm does. A route is only
// admitted along with a way to bring every train to the haven afterward, and from there every train
// is known to have a tour. So whatever has been admitted, every train can move again.
import ./giving_way { GivingWay }
import ./haven { Haven }
import ./network { Network, RouteId }
import ./plan { Plan, TrainId }
import ./position { Position }
import ./searcher { Searcher }
import ./traps { Refusal }

// A route that takes longer than this to judge is refused, which is always safe.
const spare_steps = 1_000

// It gets no more than this while the trains take turns, when a longer search hardly ever succeeds.
const steps_out_of_turn = 250

// A clearing is short or long by how many moves come before the last, for each train.
const short_clearing = 3
const long_clearing = 20

// A long clearing is worth this many steps of searching for each move that might be saved.
const steps_per_move = 1_000

// Trains may take this many turns in place of each step of a search.
const turns_per_step = 20

pub type Lookahead {
  pub readonly position: Position,  // After all the routes that have been admitted.
  haven: Haven,
  // The moves from this position to the haven, unless the searcher has them.
  own_way_out: List<RouteId>?,
  searcher: Searcher,
  max_steps: Int,
  giving_way: GivingWay,
  has_been_lost: Bool = false,  // A search for a clearing has failed.
  // An answer can only change when this does, or when a clearing is admitted.
  pub readonly search_count: Int = 0,
  refusals: Map<RouteId, Refusal> = Map(),  // In this position.
}

pub fn Lookahead.new(plan: Plan, network: Network) -> Lookahead {
  var searcher = Searcher.new(network)
  found = haven.find(plan, network, edit searcher)
  Lookahead {
    position: Position.home(network),
    own_way_out: found.approach,
    haven: found,
    searcher,
    giving_way: GivingWay.new(network),
    max_steps: network.stage_count + spare_steps,
  }
}

// Takes the route, or says why not. No train may stand on it.
pub fn Lookahead.admit(edit self, network: Network, id: RouteId) -> Refusal? {
  route = network.routes[id]
  if @position.blocker(route) is not none { panic("a free route has no train on it") }
  if @refusals.get(id) is some(refusal) { return refusal }
  if @searcher.trap_ahead(network, @position, id) is some(trap) { return :trap(trap) }

  // Where trains have had to take turns, searches often fail, so the known way is tried first.
  known = if @haven.is_by_turns { @way_after(network, id) } else { none }
  @position.play(network, route)
  @search_count += 1
  steps = if @haven.is_by_turns { min(steps_out_of_turn, @max_steps) } else { @max_steps }
  answer = if known is none { @searcher.find_way_out(network, @position, steps) } else { none }
  refusal = answer else {
    @own_way_out = known
    @refusals.clear()
    return none
  }

  @position.undo(network, route)
  @refusals[id] = refusal
  refusal
}

// Takes back routes that have been admitted. They become the start of the way to the haven.
pub fn Lookahead.take_back(edit self, network: Network, moves: [RouteId]) {
  @own_way_out = moves + @way_out()
  for id in reverse moves { @position.undo(network, network.routes[id]) }
  @refusals.clear()
}

// Returns the rest of the known way to the haven, if the route is its train's next move in that,
// and can go first without blocking the others. A train with no moves left in it begins its tour.
fn Lookahead.way_after(edit self, network: Network, id: RouteId) -> List<RouteId>? {
  route = network.routes[id]
  var way = @way_out()
  if not has_move_by(network, way, route.train) {
    if way.size > @max_steps { return none }
    way.extend(@haven.tours[route.train])
  }

  turn = first_move_by(network, way, route.train)
  siding = network.places[route.to].siding()
  blocks = way[..turn].any(other => network.routes[other].course.request.sections.has(siding))
  if blocks or way.remove(turn) != id { none } else { way }
}

// Returns moves from this position to the haven.
pub fn Lookahead.way_out(edit self) -> List<RouteId> {
  @own_way_out else @searcher.way_out(@position)
}

// Returns moves from the haven to the haven, in which every train gets round.
pub fn Lookahead.round(self) -> List<RouteId> { @haven.tours.flat_map(tour => tour) }

// Moves that end with one by a particular train, and a way to the haven after them, which may be a
// new one.
pub type Clearing {
  pub readonly moves: List<RouteId>,
  way_out: List<RouteId>,
  new_haven: Haven? = none,
}

// Finds moves that let a train go on. There always are some, since at worst every train can go
// to the haven, and the train's tour can follow.
pub fn Lookahead.clearing_for(edit self, network: Network, train: TrainId) -> Clearing {
  claim result.moves.last() is some(id)
    and network.routes.get(id) is some(route)
    and route.train == train

  @search_count += 1
  outcome = @searcher.find(network, @position, train, @max_steps)
  var moves = if outcome is :found(quickest) { quickest } else { @way_round(network, train) }
  sooner = @giving_way.improve(network, @position, train, moves, position => {
    if @searcher.find(network, position, none, @max_steps) is :found(way) { way } else { none }
  })

  if sooner is some(way) { moves = way.moves }
  way_out = moves.split_off(first_move_by(network, moves, train) + 1)
  Clearing { moves, way_out, new_haven: sooner?.new_haven }
}

// Makes a clearing of these moves, as far as the train's first, if that's safe from deadlock.
pub fn Lookahead.clearing_along(
  edit self,
  network: Network,
  train: TrainId,
  way: [RouteId],
) -> Clearing? {
  claim if result is some(clearing) {
    clearing.moves.last() is some(id)
      and network.routes.get(id) is some(route)
      and route.train == train
  }

  @search_count += 1
  moves = way[..=first_move_by(network, way, train)]
  if @giving_way.would_rather_wait(moves) { return none }
  var position = copy @position
  for id in moves { position.play(network, network.routes[id]) }
  :found(way_out) = @searcher.find(network, position, none, @max_steps) else return none
  Clearing { moves, way_out }
}

// Returns moves to the haven that include one by the train, though a search found none. The way
// that's known may have the others go round it for hours. So the haven moves to one that the trains
// reach by taking turns, or failing that, the search gets more steps. The first time, a short known
// way is good enough. Where the trains can make way for each other, that does better than either.
fn Lookahead.way_round(edit self, network: Network, train: TrainId) -> List<RouteId> {
  var known = @way_out()
  if not has_move_by(network, known, train) { known.extend(@haven.tours[train]) }
  if @giving_way.is_needed { return known }
  delay = first_move_by(network, known, train)
  was_lost = replace(edit @has_been_lost, true)
  if not was_lost and delay <= short_clearing * network.homes.size { return known }

  if haven.by_turns(network, @position, train, turns_per_step * @max_steps) is some(near) {
    @haven = near
    @searcher.aim(network, @haven.places)
    @own_way_out = @haven.approach
    @refusals.clear()
    return @haven.approach + @haven.tours[train]
  }

  if delay <= long_clearing * network.homes.size { return known }
  :found(moves) =
    @searcher.find(network, @position, train, steps_per_move * delay) else return known
  if first_move_by(network, moves, train) < delay { moves } else { known }
}

fn has_move_by(network: Network, moves: [RouteId], train: TrainId) -> Bool {
  moves.any(id => network.routes[id].train == train)
}

fn first_move_by(network: Network, moves: [RouteId], train: TrainId) -> Size {
  moves.find_where(id => network.routes[id].train == train) else panic("a tour moves its train")
}

// Takes all of a clearing's routes. It has to have been found in this position.
pub fn Lookahead.admit_all(edit self, network: Network, clearing: Clearing) {
  for id in clearing.moves { @position.play(network, network.routes[id]) }
  @own_way_out = clearing.way_out
  @refusals.clear()
  if clearing.moves.last() is some(id) { @giving_way.note_booking(network.routes[id].train) }
  @haven = clearing.new_haven else return
  @searcher.aim(network, @haven.places)
}
