// Keeps trains from locking each other in, much as the banker's algorithm does. A route is only
// admitted along with a way to bring every train to the haven afterward, and from there every train
// is known to have a tour. So whatever has been admitted, every train can move again.
import ./giving_way { GivingWay, Way }
import ./haven { Haven }
import ./network { Network, RouteId }
import ./plan { Plan, TrainId }
import ./position { Position }
import ./searcher { Searcher }
import ./traps { Refusal }

// A route that takes longer than this to judge is refused, which is always safe.
const spare_steps = 1_000

// It gets no more than this while the trains take turns, when a longer search hardly ever succeeds.
const steps_out_of_turn = 250

// A clearing is short or long by how many moves come before the last, for each train.
const short_clearing = 3
const long_clearing = 20

// A long clearing is worth this many steps of searching for each move that might be saved.
const steps_per_move = 1_000

// Trains may take this many turns in place of each step of a search.
const turns_per_step = 20

pub type Lookahead {
  pub readonly position: Position,  // After all the routes that have been admitted.
  haven: Haven,
  // The moves from this position to the haven, unless the searcher has them.
  own_way_out: List<RouteId>?,
  searcher: Searcher,
  max_steps: Int,
  giving_way: GivingWay,
  failed_searches: Int = 0,  // Those for a clearing.
  // An answer can only change when this does, or when a clearing is admitted.
  pub readonly search_count: Int = 0,
  refusals: Map<RouteId, Refusal> = Map(),  // In this position.
}

pub fn Lookahead.new(plan: Plan, network: Network) -> Lookahead {
  var searcher = Searcher.new(network)
  found = haven.find(plan, network, edit searcher)
  Lookahead {
    position: Position.home(network),
    own_way_out: found.approach,
    haven: found,
    searcher,
    giving_way: GivingWay.new(network),
    max_steps: network.stage_count + spare_steps,
  }
}

// Takes the route, or says why not. No train may stand on it.
pub fn Lookahead.admit(edit self, network: Network, id: RouteId) -> Refusal? {
  route = network.routes[id]
  if @position.blocker(route) is not none { panic("a free route has no train on it") }
  if @refusals.get(id) is some(refusal) { return refusal }
  if @searcher.trap_ahead(network, @position, id) is some(trap) { return :trap(trap) }

  // Where trains have had to take turns, searches often fail, so the known way is tried first.
  known = if @haven.is_by_turns { @way_after(network, id) } else { none }
  @position.play(network, route)
  @search_count += 1
  steps = if @haven.is_by_turns { min(steps_out_of_turn, @max_steps) } else { @max_steps }
  answer = if known is none { @searcher.find_way_out(network, @position, steps) } else { none }
  refusal = answer else {
    @own_way_out = known
    @refusals.clear()
    return none
  }

  @position.undo(network, route)
  @refusals[id] = refusal
  refusal
}

// Takes back routes that have been admitted. They become the start of the way to the haven.
pub fn Lookahead.take_back(edit self, network: Network, moves: [RouteId]) {
  @set_way_out(moves + @way_out())
  for id in reverse moves { @position.undo(network, network.routes[id]) }
}

// Returns the rest of the known way to the haven, if the route is its train's next move in that,
// and can go first without blocking the others. A train with no moves left in it begins its tour.
fn Lookahead.way_after(edit self, network: Network, id: RouteId) -> List<RouteId>? {
  route = network.routes[id]
  var way = @way_out()
  if not has_move_by(network, way, route.train) {
    if way.size > @max_steps { return none }
    way.extend(@haven.tours[route.train])
  }

  turn = first_move_by(network, way, route.train)
  siding = network.places[route.to].siding()
  blocks = way[..turn].any(other => network.routes[other].course.request.sections.has(siding))
  if blocks or way.remove(turn) != id { none } else { way }
}

// Returns moves from this position to the haven.
pub fn Lookahead.way_out(edit self) -> List<RouteId> {
  @own_way_out else @searcher.way_out(@position)
}

// Returns moves from the haven to the haven, in which every train gets round.
pub fn Lookahead.round(self) -> List<RouteId> { @haven.tours.flat_map(tour => tour) }

// Moves that end with one by a particular train, and a way to the haven after them.
pub type Clearing {
  pub readonly moves: List<RouteId>,
  way_out: List<RouteId>,
  // Where that leads, if the trains only get round by making way for each other. It's no use unless
  // these moves are made, so it doesn't replace the old haven until they're admitted.
  new_haven: Haven? = none,
}

// Finds moves that let a train go on. There always are some, since at worst every train can go
// to the haven, and the train's tour can follow.
pub fn Lookahead.clearing_for(edit self, network: Network, train: TrainId) -> Clearing {
  claim result.moves.last() is some(id)
    and network.routes.get(id) is some(route)
    and route.train == train

  @search_count += 1
  Way { moves, new_haven } = @way_for(network, train)
  count = first_move_by(network, moves, train) + 1
  Clearing { moves: moves[..count], way_out: moves[count..], new_haven }
}

// Returns moves to a haven that include one by the train. These are all the ways of finding them,
// in the order that they're tried.
fn Lookahead.way_for(edit self, network: Network, train: TrainId) -> Way {
  // 1. A search, which nearly always succeeds unless the line is crowded.
  found = @search_for(network, train, @max_steps)

  // 2. Where the trains can make way for each other, that does better than any of the rest.
  if @giving_way.is_needed {
    usual = found else @known_way_for(network, train)
    sooner = @giving_way.improve(network, @position, train, usual, position => {
      if @searcher.find(network, position, none, @max_steps) is :found(way) { way } else { none }
    })

    return sooner else Way { moves: usual }
  }

  if found is some(moves) { return Way { moves } }

  // 3. The known way, if it's short and no search has failed before. Trains that have begun to take
  // turns never stop, and are less free to overtake, so one stray failure isn't worth that. After a
  // second, more are likely.
  known = @known_way_for(network, train)
  delay = first_move_by(network, known, train)
  @failed_searches += 1
  if @failed_searches == 1 and delay <= short_clearing * network.homes.size {
    return Way { moves: known }
  }

  // 4. Taking turns, since the known way may have the others go round the train for hours. The old
  // haven has proved hard to find a way to, so it's given up now, even if nothing is booked.
  if haven.by_turns(network, @position, train, turns_per_step * @max_steps) is some(near) {
    @move_haven(network, near, way_out: near.approach)
    return Way { moves: @haven.approach + @haven.tours[train] }
  }

  // 5. A longer search, if the known way is long.
  if delay > long_clearing * network.homes.size
      and @search_for(network, train, steps_per_move * delay) is some(moves)
      and first_move_by(network, moves, train) < delay {
    return Way { moves }
  }

  // 6. The known way, however long.
  Way { moves: known }
}

fn Lookahead.search_for(edit self, network: Network, train: TrainId, steps: Int) -> List<RouteId>? {
  if @searcher.find(network, @position, train, steps) is :found(moves) { moves } else { none }
}

// Returns the way to the haven, followed by the train's tour if it has no move in that.
fn Lookahead.known_way_for(edit self, network: Network, train: TrainId) -> List<RouteId> {
  var way = @way_out()
  if not has_move_by(network, way, train) { way.extend(@haven.tours[train]) }
  way
}

// Nothing else changes the haven. `way_out` has to lead to the new one from this position.
fn Lookahead.move_haven(
  edit self,
  network: Network,
  take new_haven: Haven,
  take way_out: List<RouteId>,
) {
  @haven = new_haven
  @searcher.aim(network, @haven.places)
  @set_way_out(way_out)
}

// The refusals were for another position, or another haven.
fn Lookahead.set_way_out(edit self, take way_out: List<RouteId>) {
  @own_way_out = way_out
  @refusals.clear()
}

// Makes a clearing of these moves, as far as the train's first, if that's safe from deadlock.
pub fn Lookahead.clearing_along(
  edit self,
  network: Network,
  train: TrainId,
  way: [RouteId],
) -> Clearing? {
  claim if result is some(clearing) {
    clearing.moves.last() is some(id)
      and network.routes.get(id) is some(route)
      and route.train == train
  }

  @search_count += 1
  moves = way[..=first_move_by(network, way, train)]
  if @giving_way.would_rather_wait(moves) { return none }
  var position = copy @position
  for id in moves { position.play(network, network.routes[id]) }
  :found(way_out) = @searcher.find(network, position, none, @max_steps) else return none
  Clearing { moves, way_out }
}

fn has_move_by(network: Network, moves: [RouteId], train: TrainId) -> Bool {
  moves.any(id => network.routes[id].train == train)
}

fn first_move_by(network: Network, moves: [RouteId], train: TrainId) -> Size {
  moves.find_where(id => network.routes[id].train == train) else panic("a tour moves its train")
}

// Takes all of a clearing's routes. It has to have been found in this position.
pub fn Lookahead.admit_all(edit self, network: Network, clearing: Clearing) {
  for id in clearing.moves { @position.play(network, network.routes[id]) }
  if clearing.moves.last() is some(id) { @giving_way.note_booking(network.routes[id].train) }
  match clearing.new_haven {
    some(new_haven) => @move_haven(network, new_haven, clearing.way_out)
    none => @set_way_out(clearing.way_out)
  }
}
