// Says whether the line is open: whether the trains that are running could all go on making their
// calls for ever, if those that are parked never left.
//
// Like the lookahead, it searches for a way to a haven, but on the railway that's left to the
// running trains. A trap there shows that the line is closed. If the search finds neither, a small
// railway has all of its positions listed.
import graph
import ./network { Network, PlaceId, RouteId }
import ./plan { TrainId }
import ./position { Position }
import ./searcher { Searcher }

// A railway is small if its running trains have no more than this many combinations of places.
const max_positions = 20_000

// A search may take this many steps more than the railway has stages.
const spare_steps = 1_000

// The last two are for when the search couldn't tell.
pub type Verdict =
  | open
  | closed
  | may_be_trapped  // It has met traps on this railway.
  | no_trap_met     // It never has. The trains just chase each other, as on a one-way oval.

// Returns true if moves that lead to such a position have to be held back.
pub table counts_as_closed(verdict: Verdict) -> Bool {
  :closed or :may_be_trapped => true
  :open or :no_trap_met      => false
}

pub type Remainder {
  parked: List<PlaceId>,
  network: Network,
  ids: List<RouteId>,  // What its routes are called on the whole railway.
  running: List<TrainId>,
  is_small: Bool,
  max_steps: Int,
  has_traps: Bool = false,
  searcher: Searcher? = none,          // It's aimed at a haven.
  closed: Set<List<PlaceId>> = Set(),  // Positions that have been listed, and lead to no haven.
}

pub fn Remainder.new(whole: Network, parked: [PlaceId]) -> Remainder {
  (network, ids) = whole.around(parked)
  var running = List<TrainId>(), combinations = 1
  for train, places in whole.places.chunks_by(place => place.train) {
    if parked.any(place => whole.places[place].train == train) { continue }
    running.push(train)
    if combinations <= max_positions { combinations *= places.size }
  }

  Remainder {
    parked,
    network,
    ids,
    running,
    is_small: combinations <= max_positions,
    max_steps: whole.stage_count + spare_steps,
  }
}

// Judges a position, and looks for a new haven if it can't get to the one that's known.
pub fn Remainder.judge(edit self, position: Position) -> Verdict {
  verdict = @judge_quickly(position)
  if verdict is :may_be_trapped | :no_trap_met { @settle_at(position) } else { verdict }
}

// On a large railway, this only tries the haven that's known.
pub fn Remainder.judge_quickly(edit self, position: Position) -> Verdict {
  if @running.is_empty() { return :open }
  if @is_cut_off(position) or @closed.has(position.places) { return :closed }
  if edit @searcher is some(searcher) {
    refusal = searcher.find_way_out(@network, position, @max_steps) else return :open
    @has_traps |= searcher.has_traps()
    if refusal is :trap(_) { return :closed }
  }

  if not @is_small { return @cannot_tell() }
  haven = @list_for_haven(position.places) else return :closed
  @aim(haven)
  :open
}

// Returns moves to a haven that include one by the train, which makes it as early as it can.
pub fn Remainder.way_for(edit self, position: Position, train: TrainId) -> List<RouteId>? {
  if @judge_quickly(position) is not :open { return none }
  edit searcher = @searcher else panic("an open line has a haven")
  :found(moves) = searcher.find(@network, position, train, @max_steps) else return none
  moves.map(id => @ids[id])
}

fn Remainder.cannot_tell(self) -> Verdict {
  if @has_traps { :may_be_trapped } else { :no_trap_met }
}

// Some train couldn't keep going even if it had the remainder to itself.
fn Remainder.is_cut_off(self, position: Position) -> Bool {
  @running.any(train => @network.places[position.places[train]].routes.is_empty())
}

fn Remainder.aim(edit self, haven: [PlaceId]) {
  if @searcher is none { @searcher = Searcher.new(@network) }
  if edit @searcher is some(searcher) { searcher.aim(@network, haven) }
}

// Makes the position the haven, if every running train has a tour from there.
fn Remainder.settle_at(edit self, position: Position) -> Verdict {
  var searcher = Searcher.new(@network), has_toured = Set<TrainId>()
  searcher.aim(@network, position.places)
  for train in @running {
    if has_toured.has(train) { continue }
    outcome = searcher.find(@network, position, train, @max_steps)
    @has_traps |= searcher.has_traps()
    match outcome {
      :found(tour) => has_toured.extend(tour.map(id => @network.routes[id].train))
      :trapped(_) => return :closed
      :no_way | :out_of_steps => return @cannot_tell()
    }
  }

  @searcher = searcher
  :open
}

// Lists all the positions that the trains can get to, and returns the nearest haven. That's one of
// some positions that all lead to each other, among which every running train moves. A train can't
// come back to a place without making its calls.
fn Remainder.list_for_haven(edit self, start: [PlaceId]) -> List<PlaceId>? {
  var positions: List<List<PlaceId>> = [start], numbers = Map<List<PlaceId>, Int>()
  var edges = List<(Int, Int)>(), movers = List<TrainId>(), from = 0
  numbers[start] = 0
  while from < positions.size {
    for (train, next) in moves_from(@network, positions[from], @running) {
      if @closed.has(next) { continue }
      to = numbers.get_or_insert(next, positions.size)
      if to == positions.size { positions.push(next) }
      edges.push((from, to))
      movers.push(train)
    }

    from += 1
  }

  moves = graph.Graph.from_edges(positions.size, edges) else panic("a move joins two positions")
  groups = moves.strongly_connected_components().labels
  var moves_within = Set<(u32, TrainId)>()
  for n, (a, b) in edges {
    if groups[a] == groups[b] { moves_within.add((groups[a], movers[n])) }
  }

  haven = groups.find_where(group => @running.all(train => moves_within.has((group, train))))
  if haven is some(number) { return positions[number] }
  @closed.extend(positions)
  none
}

// Returns each move that one of these trains can make, as the train and the position after it.
fn moves_from(
  network: Network,
  places: [PlaceId],
  trains: [TrainId],
) -> List<(TrainId, List<PlaceId>)> {
  position = Position.at(network, places)
  var moves = List<(TrainId, List<PlaceId>)>()
  for train in trains {
    for id in network.places[places[train]].routes {
      if position.blocker(network.routes[id]) is not none { continue }
      var next = copy places
      next[train] = network.routes[id].to
      moves.push((train, next))
    }
  }

  moves
}

// Returns true if it's sure that the parked train's route would close the line, wherever the
// running trains got to first. The position is from before that route. If the train isn't yet where
// the route begins, it makes its own way there among them.
pub fn Remainder.is_always_closed_by(
  edit self,
  whole: Network,
  id: RouteId,
  position: Position,
) -> Bool {
  route = whole.routes[id]
  if @running.any(train => not @network.routes.any(other => other.train == train)) { return true }
  if not @is_small { return false }
  (running, all) = (copy @running, @running + [route.train])
  clear = graph.first_reachable(
    [position.places],
    places => {
      if places[route.train] != route.from { return false }
      var after = Position.at(whole, places)
      if after.blocker(route) is not none { return false }
      after.play(whole, route)
      @judge_quickly(after) is :open
    },
    places => {
      moves_from(whole, places, if places[route.train] == route.from { running } else { all })
        .filter(
          ((train, next)) => train != route.train or whole.places[next[train]].stage.action is none
        )
        .map(move => move.1)
    },
  )

  clear is none
}
