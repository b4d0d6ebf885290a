// The quick search's position, and its choice of a move there. Each choice is the one that
// search.stet makes, which explains the rules.
import masks { bitmask_x32 }
import ./key_set { KeySet }
import ./lanes { Lane, Tag, Tags, Trains, for_each, lane_count, lowest, only, without_lowest }
import ./network { Network, PlaceId, RouteId }
import ./position { hash }
import ./search { Target }
import ./shelves { Shelves }

// Sidings are numbered from 1, and no train ever stands in 0.
const siding_limit = 1_024
type SidingId = u16 where it < siding_limit

// What a search needs to know of a place.
type Square {
  // The train with the highest rank leads. The low bits are its lane, and the rest are 0 at the
  // target.
  rank: i32 = 0,
  first_move: u16 = 0,
  end_move: u16 = 0,
  siding: SidingId = 0,
  place: u16 = 0,
  next_place: u16 = 0,  // Where its best route goes.
  tag: Tag = 0,
}

inline fn Square.train(self) -> Lane { Int(@rank) & (lane_count - 1) }

// What a search needs to know of a route.
type Move {
  key_change: u64,
  to: Square,
  sidings: [SidingId; 2],  // The first two that it needs.
  from: u16,
  needs_more: Bool,
  setback: u8,  // For a train that isn't the leader.
}

// `disturbs` has the trains with a route that needs another siding after this one.
type Siding { occupant: Trains = 0, disturbs: Trains = 0 }

// A natural move is one that any search would choose here, wherever it had been before.
pub type Choice = natural(RouteId) | unnatural(RouteId) | stuck | all_tried

pub type Board {
  squares: List<Square> = [],
  moves: List<Move> = [],
  more_sidings: Map<RouteId, List<SidingId>> = Map(),
  shelves: Shelves,
  pub seen: KeySet = KeySet.new(),  // The positions that a move mustn't lead to.
  // The position.
  pub readonly trains: Trains = 0,  // Those that are on the board.
  at: [Square; lane_count] = [Square {}; lane_count],
  ranks: [i32; lane_count] = [0; lane_count],
  pub readonly tags: Tags = [lanes.nowhere; lane_count],
  pub readonly key: u64 = 0,
  sidings: [Siding; siding_limit] = [Siding {}; siding_limit],
  // The trains that closed each one's routes when it was last examined, and the first of them.
  waits_for: [Trains; lane_count] = [0; lane_count],
  first_closers: [Trains; lane_count] = [0; lane_count],
  jammed: Trains = 0,  // The trains that were then blocked by no more than two standing trains.
  moved: Trains = 0,   // The trains that have moved since.
  // The last choice's leader, followed by the trains that it's waiting for.
  group: [u8; lane_count] = [0; lane_count],
  group_size: Size = 0,
  queue: [Trains; lane_count + 2] = [0; lane_count + 2],
}

// Returns true if the railway is small enough for a board.
pub fn fits(network: Network) -> Bool {
  place_counts = network.places.chunks_by(place => place.train).map(places => places.size)
  network.homes.size <= lane_count
    and place_counts.all(count => count <= lanes.max_places_per_train)
    and number_sidings(network).all(id => id < siding_limit)
    and network.routes.size <= 65_535
}

// Numbers the sections that a train may stand in, and gives the others 0.
fn number_sidings(network: Network) -> List<Int> {
  var ids = List.filled(network.section_count, 0), count = 0
  for place in network.places {
    if ids[place.siding()] != 0 { continue }
    count += 1
    ids[place.siding()] = count
  }

  ids
}

// The board has to be aimed before it's used.
pub fn Board.new(network: Network) -> Board { Board { shelves: Shelves.new(network.places.size) } }

// Prepares for searches that end at the target.
pub fn Board.aim(edit self, network: Network, target: Target) {
  siding_ids = number_sidings(network)
  ranks = rank_places(network, target)
  @squares = List.filled_by(network.places.size, id => {
    place = network.places[id]
    best = place.routes.first() else 0  // A train that's parked has no routes.
    Square {
      rank: i32(ranks[id] * lane_count + place.train),
      first_move: u16(best),
      end_move: u16(best + place.routes.size),
      siding: u16(siding_ids[place.siding()]),
      place: u16(id),
      next_place: u16(if place.routes.is_empty() { id } else { network.routes[best].to }),
      tag: u8(id - network.homes[place.train] + 1),
    }
  })

  @moves.clear()
  @moves.reserve(network.routes.size)
  for id, route in network.routes {
    var sidings = route.course.sidings.map(section => SidingId(siding_ids[section]))
    sidings.retain(siding => siding != 0)
    for n in 1..sidings.size { @sidings[sidings[n - 1]].disturbs |= only(route.train) }
    if sidings.size > 2 { @more_sidings[id] = sidings[2..] }
    overshoots = target.distances[route.to] > target.distances[route.from]
    @moves.push(Move {
      key_change: hash(route.from) ^ hash(route.to),
      to: @squares[route.to],
      sidings: [sidings.get(0) else 0, sidings.get(1) else 0],
      from: u16(route.from),
      needs_more: sidings.size > 2,
      setback: if route.from == target.places[route.train] { 2 } else { u8(Int(overshoots)) },
    })
  }
}

// The farther a place is from the target, the higher it ranks. In a tie, the first train's does.
fn rank_places(network: Network, target: Target) -> List<Int> {
  var order = List.filled_by(network.places.size, id => network.places.size - 1 - id)
  order.sort_by_int(id => target.distances[id])
  var ranks = List.filled(order.size, 0)
  for rank, id in order {
    if target.distances[id] > 0 { ranks[id] = rank }
  }

  ranks
}

// Puts these trains at their places, and takes the others off the board.
pub inline fn Board.set_out(edit self, trains: Trains, places: [PlaceId]) {
  for_each(@trains, train => @sidings[@at[train].siding].occupant = 0)
  @trains = trains
  @ranks = [0; lane_count]
  @tags = [lanes.nowhere; lane_count]
  @key = 0
  @jammed = 0
  for_each(trains, train => {
    square = @squares[places[train]]
    @at[train] = square
    @ranks[train] = square.rank
    @tags[train] = square.tag
    @key ^= hash(square.place)
    @sidings[square.siding].occupant = only(train)
  })
}

pub inline fn Board.has_traps(self) -> Bool { not @shelves.is_empty() }

pub inline fn Board.key_change(self, id: RouteId) -> u64 { @moves[id].key_change }

// Returns the route's train, unless it only goes round an oval to where it was.
pub inline fn Board.displaced_by(self, id: RouteId) -> Trains {
  u32(@moves[id].from != @moves[id].to.place) << @mover_of(id)
}

pub inline fn Board.mover_of(self, id: RouteId) -> Lane { @moves[id].to.train() }

pub inline fn Board.play(edit self, id: RouteId) {
  @key ^= @moves[id].key_change
  @move_train(copy @moves[id].to)
}

pub inline fn Board.undo(edit self, id: RouteId) {
  @key ^= @moves[id].key_change
  @move_train(copy @squares[@moves[id].from])
}

// The rows are written whole, since a vector is slow to load just after one of its lanes is stored.
inline fn Board.move_train(edit self, to: Square) {
  train = to.train()
  @moved |= only(train)
  @jammed &= ~(@sidings[to.siding].disturbs | only(train))
  @sidings[@at[train].siding].occupant = 0
  @sidings[to.siding].occupant = only(train)
  @moves.prefetch(to.first_move)
  @shelves.prefetch(to.next_place)
  @at[train] = to
  for k in 0..lane_count {
    @tags[k] = if u8(k) == u8(train) { to.tag } else { @tags[k] }
  }

  for k in 0..lane_count {
    @ranks[k] = if i32(k) == i32(train) { to.rank } else { @ranks[k] }
  }
}

// Returns the train that has farthest to go, or none if they're all at the target.
pub inline fn Board.leader(self) -> Lane? {
  var highest: i32 = 0
  for k in 0..lane_count { highest = max(highest, @ranks[k]) }
  if highest < lane_count { none } else { Int(highest) & (lane_count - 1) }
}

// Returns the trains in a known trap that the route would complete, if there's one.
pub inline fn Board.trap_ahead(edit self, id: RouteId) -> Trains {
  @shelves.ahead(@moves[id].to.place, @moves[id].to.train(), @tags)
}

// Returns the leader's move if it can simply go on, as it most often can. It mustn't owe one.
pub inline fn Board.obvious_move(edit self, leader: Lane) -> RouteId? {
  if @jammed & only(leader) != 0 { return none }
  for id in Int(@at[leader].first_move)..Int(@at[leader].end_move) {
    move = @moves[id]
    if @sidings[move.sidings[0]].occupant | @sidings[move.sidings[1]].occupant != 0 { continue }
    if u8(move.needs_more) | move.setback != 0 { break }
    if @shelves.ahead(move.to.place, leader, @tags) == 0 { return id }
  }

  none
}

// `owes` says that the leader is the search's mover, and has yet to move.
pub inline fn Board.choose(edit self, leader: Lane, owes: Bool) -> Choice {
  @jammed &= bitmask_x32(k => @waits_for[k] & @moved == 0)
  @moved = 0

  // The queue has sets of trains, each of which is taken in order.
  var members = only(leader), current = members, head = 0, tail = 0, size = 0
  var best = -1, best_setback = 4, has_met_seen = false
  loop {
    train = lowest(current)
    @group[size] = u8(train)
    size += 1
    if @jammed & only(train) != 0 {
      enqueue(edit @queue, edit tail, edit members, @first_closers[train])
      enqueue(edit @queue, edit tail, edit members, @waits_for[train])
    } else {
      var first: Trains = 0, waits_for: Trains = 0, is_blocked = true
      for id in Int(@at[train].first_move)..Int(@at[train].end_move) {
        var closers = @blocker(id)
        if closers == 0 {
          is_blocked = false
          closers = @shelves.ahead(@moves[id].to.place, train, @tags)
        }

        if closers != 0 {
          first = if waits_for == 0 { closers } else { first }
          waits_for |= closers
          enqueue(edit @queue, edit tail, edit members, closers)
          continue
        }

        if @seen.has(@key ^ @moves[id].key_change ^ u64(owes & (train != leader))) {
          has_met_seen = true
          continue
        }

        setback = Int(@moves[id].setback) * (if train != leader { 1 } else if owes { 0 } else { 3 })
        if setback == 0 {
          return if has_met_seen { :unnatural(id) } else { :natural(id) }
        }

        if setback < best_setback { (best, best_setback) = (id, setback) }
      }

      @note_jam(train, first, waits_for, is_blocked)
    }

    current = without_lowest(current)
    is_spent = current == 0
    if is_spent & (head == tail) { break }
    current |= @queue[head] & (0 -% u32(is_spent))
    head += Int(is_spent)
  }

  @group_size = size
  if best >= 0 {
    return if has_met_seen { :unnatural(best) } else { :natural(best) }
  }

  if not has_met_seen { return :stuck }
  @any_new_move(@trains & ~members & ~@jammed, @key ^ u64(owes))
}

inline fn enqueue(
  edit queue: [Trains; lane_count + 2],
  edit tail: Int,
  edit members: Trains,
  trains: Trains,
) {
  newcomers = trains & ~members
  queue[tail] = newcomers
  tail += Int(newcomers != 0)
  members |= trains
}

// `is_blocked` says that a train stands on every one of its routes.
inline fn Board.note_jam(
  edit self,
  train: Lane,
  first: Trains,
  waits_for: Trains,
  is_blocked: Bool,
) {
  @first_closers[train] = first
  @waits_for[train] = waits_for
  @jammed |= u32(is_blocked & (waits_for.count_ones() <= 2)) << train
}

// Returns the first train that stands on the route, if there's one.
inline fn Board.blocker(self, id: RouteId) -> Trains {
  [near, far] = @moves[id].sidings
  (first, second) = (@sidings[near].occupant, @sidings[far].occupant)
  blocker = if first == 0 { second } else { first }
  if blocker == 0 and @moves[id].needs_more { @farther_blocker(id) } else { blocker }
}

fn Board.farther_blocker(self, id: RouteId) -> Trains {
  siding = @more_sidings[id].first_where(siding => @sidings[siding].occupant != 0) else return 0
  @sidings[siding].occupant
}

simd fn Board.any_new_move(edit self, trains: Trains, key: u64) -> Choice {
  var left = trains
  while left != 0 {
    train = lowest(left)
    left = without_lowest(left)
    var first: Trains = 0, waits_for: Trains = 0, is_blocked = true
    for id in Int(@at[train].first_move)..Int(@at[train].end_move) {
      blocker = @blocker(id)
      first = if waits_for == 0 { blocker } else { first }
      waits_for |= blocker
      if blocker != 0 { continue }
      is_blocked = false
      if @seen.has(key ^ @moves[id].key_change) { continue }
      if @shelves.ahead(@moves[id].to.place, train, @tags) == 0 { return :unnatural(id) }
    }

    @note_jam(train, first, waits_for, is_blocked)
  }

  :all_tried
}

// After a choice that was stuck, records the smallest part of the group that waits for nobody else,
// and returns it.
pub simd fn Board.learn(edit self) -> Trains {
  // This is Warshall's algorithm.
  var waits_for = [Trains(0); lane_count]
  for k in 0..lane_count { waits_for[k] = @waits_for[k] | (u32(1) << k) }
  for train in @group[..@group_size] {
    (bit, beyond) = (only(train), waits_for[train])
    for k in 0..lane_count {
      waits_for[k] |= if waits_for[k] & bit != 0 { beyond } else { 0 }
    }
  }

  var smallest = waits_for[@group[0]]
  for train in @group[..@group_size] {
    if waits_for[train].count_ones() < smallest.count_ones() { smallest = waits_for[train] }
  }

  @shelves.add(smallest, @tags, train => @at[train].place)
  smallest
}
