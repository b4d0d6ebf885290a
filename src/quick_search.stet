// The search of search.stet, for a railway that fits on a board. It takes the very same steps, so
// it has the same outcome and learns the same traps.
//
// It only skips steps whose result it knows. Until a trap is learned, natural moves from a position
// always go the same way. If they lead to the target they can't pass any position twice, so a
// search that has made only natural moves can't be turned aside from them by where it has been.
import ./board { Board, Choice }
import ./lanes { Lane, Trains, lane_count, only }
import ./memo { Landmark, Memo, Way }
import ./network { Network, PlaceId, RouteId }
import ./plan { TrainId }
import ./search { Outcome, Target }
import ./traps { Refusal, Trap }

// About one position in this many is looked up and remembered.
const landmark_spacing = 16

pub type QuickSearch {
  board: Board,
  memo: Memo,
  everyone: Trains,
  // Trains that never stand in each other's way are in different clusters, as are two shuttles that
  // share a junction but no siding. A cluster's natural moves are the same wherever the others are.
  clusters: List<Trains>,
  way_out: List<Way> = [],  // The last that `find_way_out` found, whole or for each cluster.
  next_way_out: List<Way> = [],
  // Where the way out is from, if it's for each cluster and nothing has been learned since.
  clusters_start: List<PlaceId> = [],
  // These are for the search that's going on.
  moves: List<u16> = [],
  landmarks: List<Landmark> = [],  // Those since the last step that wasn't natural.
}

type Ending = found(Way) | trapped(Trains) | no_way | out_of_steps | unnatural

pub fn QuickSearch.new(network: Network) -> QuickSearch {
  QuickSearch {
    board: Board.new(network),
    memo: Memo.new(),
    everyone: u32((1 << network.homes.size) - 1),
    clusters: find_clusters(network),
  }
}

fn find_clusters(network: Network) -> List<Trains> {
  var users = List.filled(network.section_count, Trains(0)), clusters = List<Trains>()
  for place in network.places { users[place.siding()] |= only(place.train) }
  for route in network.routes {
    for siding in route.course.sidings {
      if users[siding] != 0 { users[siding] |= only(route.train) }
    }
  }

  for trains in users {
    if trains == 0 { continue }
    var joined = trains
    for cluster in clusters {
      if cluster & trains != 0 { joined |= cluster }
    }

    clusters.retain(cluster => cluster & trains == 0)
    clusters.push(joined)
  }

  clusters
}

pub fn QuickSearch.aim(edit self, network: Network, target: Target) {
  @board.aim(network, target)
  @forget()
}

inline fn QuickSearch.forget(edit self) {
  @memo.forget()
  @clusters_start.clear()
}

pub fn QuickSearch.has_traps(self) -> Bool { @board.has_traps() }

// Returns a known trap that the route would complete.
pub simd fn QuickSearch.trap_ahead(
  edit self,
  network: Network,
  places: [PlaceId],
  id: RouteId,
) -> Trap? {
  if not @board.has_traps() { return none }
  @board.set_out(@everyone, places)
  members = @board.trap_ahead(id)
  if members == 0 { return none }
  route = network.routes[id]
  trap_of(members, places).map(place => if place == route.from { route.to } else { place })
}

fn trap_of(members: Trains, places: [PlaceId]) -> Trap {
  var trap = List<PlaceId>()
  for train, place in places {
    if members & only(train) != 0 { trap.push(place) }
  }

  trap
}

pub fn QuickSearch.find(edit self, places: [PlaceId], mover: TrainId?, max_steps: Int) -> Outcome {
  if @memo.is_full() { @forget() }
  match @search(@everyone, places, mover, max_steps) {
    :found(way) => :found(@memo.moves_of(way).map(id => RouteId(id)))
    :trapped(members) => :trapped(trap_of(members, places))
    :no_way => :no_way
    :out_of_steps => :out_of_steps
    :unnatural => panic("only a cluster's search gives up")
  }
}

// Searches with no mover, and keeps the moves for `way_out`.
pub fn QuickSearch.find_way_out(edit self, places: [PlaceId], max_steps: Int) -> Refusal? {
  if @memo.is_full() { @forget() }
  if @clusters.size > 1 and @count_moves_by_clusters(places, max_steps) is some(count) {
    if count >= max_steps { return :no_way_out }
    swap(edit @way_out, edit @next_way_out)
    @clusters_start.clear()
    @clusters_start.extend(places)
    return none
  }

  match @search(@everyone, places, none, max_steps) {
    :found(way) => {
      @way_out.clear()
      @way_out.push(way)
      @clusters_start.clear()
      none
    }
    :trapped(members) => :trap(trap_of(members, places))
    :no_way | :out_of_steps => :no_way_out
    :unnatural => panic("only a cluster's search gives up")
  }
}

// Returns how many moves the clusters need between them, or none unless all of those are natural.
inline fn QuickSearch.count_moves_by_clusters(
  edit self,
  places: [PlaceId],
  max_steps: Int,
) -> Int? {
  var count = 0, moved = @everyone
  for train, place in @clusters_start { moved ^= u32(places[train] == place) << train }
  @next_way_out.clear()
  for n in 0..@clusters.size {
    ending: Ending = if @clusters[n] & moved == 0 {
      :found(@way_out[n])
    } else {
      @search(@clusters[n], places, none, max_steps)
    }

    match ending {
      :found(way) => {
        count += way.size
        @next_way_out.push(way)
      }
      :out_of_steps => count += max_steps
      :unnatural | :trapped(_) | :no_way => return none
    }
  }

  count
}

// Lists the way out from these places. Each move is from the cluster that the leader is in.
pub fn QuickSearch.way_out(edit self, places: [PlaceId]) -> List<RouteId> {
  var ways = @way_out.map(way => @memo.moves_of(way).reversed()), moves = List<RouteId>()
  @board.set_out(@everyone, places)
  while @board.leader() is some(leader) {
    cluster = if ways.size == 1 {
      0
    } else {
      @clusters.find_where(trains => trains & only(leader) != 0)
        else panic("each train is in a cluster")
    }

    id = ways[cluster].pop() else panic("a way out ends at the target")
    @board.play(id)
    moves.push(id)
  }

  moves
}

// A search of just one cluster gives up at its first step that isn't natural.
simd fn QuickSearch.search(
  edit self,
  trains: Trains,
  places: [PlaceId],
  mover: TrainId?,
  max_steps: Int,
) -> Ending {
  @board.set_out(trains, places)
  if mover is none {
    match @memo.get(@board.tags, @board.key) {
      some(:way(way)) => return ending_of(way, max_steps)
      some(:fruitless(_)) if trains != @everyone => return :unnatural
      some(:fruitless(steps)) if steps >= max_steps => return :out_of_steps
      else => {}
    }
  }

  @moves.clear()
  @landmarks.clear()
  @board.seen.clear()
  if mover is some(train) {
    @board.seen.add(@board.key ^ 1)
    return @grope(Lane(train), max_steps)
  }

  start = @landmark()
  @landmarks.push(start)
  if trains != @everyone { return @coast(max_steps) else @give_up(max_steps) }

  // A railway with several clusters only gets a whole search when natural moves haven't been
  // enough.
  if @clusters.size == 1 and @coast(max_steps) is some(ending) { return ending }
  @memo.tidy(edit @way_out)
  @retrace()
  ending = @grope(none, max_steps)
  if ending is :out_of_steps { @memo.add_fruitless(start, max_steps) }
  ending
}

// Trains that chase each other will do so again. For a cluster, a fruitless landmark is only a
// reason to give up early. The later ones are left out, since they may be near the target.
fn QuickSearch.give_up(edit self, max_steps: Int) -> Ending {
  @memo.tidy(edit @way_out)
  for landmark in @landmarks[..@landmarks.size / 2] { @memo.add_fruitless(landmark, max_steps) }
  :unnatural
}

// Makes natural moves without noting where it has been, since they hardly ever go round in a
// circle. Returns none if they get stuck, are seen to go round, or don't end in time.
simd fn QuickSearch.coast(edit self, max_steps: Int) -> Ending? {
  var checkpoint = @board.key, next_checkpoint = 16
  while @moves.size < max_steps {
    leader = @board.leader() else return @remember(Way {}, max_steps)
    id = @board.obvious_move(leader) else {
      :natural(chosen) = @board.choose(leader, false) else return none
      chosen
    }

    @moves.push(u16(id))
    @board.play(id)
    if @board.key == checkpoint { return none }
    if @moves.size == next_checkpoint {
      (checkpoint, next_checkpoint) = (@board.key, 4 * next_checkpoint)
    }

    if @is_at_landmark() {
      match @memo.get(@board.tags, @board.key) {
        some(:way(rest)) => return @remember(rest, max_steps)
        some(:fruitless(_)) if @board.trains != @everyone => return :unnatural
        else => @landmarks.push(@landmark())
      }
    }
  }

  none
}

// Notes the positions that `coast` went through, and takes back its moves from the first repeat on.
fn QuickSearch.retrace(edit self) {
  var key = @board.key
  for id in @moves { key ^= @board.key_change(id) }
  @board.seen.add(key)
  for count in 0..@moves.size {
    key ^= @board.key_change(@moves[count])
    if @board.seen.has(key) {
      for id in reverse @moves[count..] { @board.undo(id) }
      @moves.truncate(count)
      return
    }

    @board.seen.add(key)
  }
}

// Takes the rest of the search's steps, in full.
simd fn QuickSearch.grope(edit self, mover: Lane?, max_steps: Int) -> Ending {
  @landmarks.clear()

  // The mover owes a move until there are more than this many.
  var owing_until = if mover is none { -1 } else { Int.max_value() }
  var is_all_natural = mover is not none
  debtor = mover else 0
  for _ in @moves.size..max_steps {
    owes = @moves.size <= owing_until
    leader = if owes { debtor } else { @board.leader() else return @remember(Way {}, max_steps) }
    if @is_at_landmark() and not owes {
      if is_all_natural and @memo.get(@board.tags, @board.key) is some(:way(rest)) {
        return @remember(rest, max_steps)
      }

      @landmarks.push(@landmark())
    }

    var choice = Choice.stuck
    if not owes
        and @board.obvious_move(leader) is some(id)
        and not @board.seen.has(@board.key ^ @board.key_change(id)) {
      choice = :natural(id)
    } else {
      choice = @board.choose(leader, owes)
    }

    if choice is not :natural(_) {
      is_all_natural = false
      @landmarks.clear()
    }

    match choice {
      :natural(id) | :unnatural(id) => {
        if owes {
          owing_until = if @board.mover_of(id) == debtor { @moves.size } else { Int.max_value() }
        }

        @moves.push(u16(id))
        @board.play(id)
        @board.seen.add(@board.key ^ u64(@moves.size <= owing_until))
      }
      :all_tried => @board.undo(@moves.pop() else return :no_way)
      :stuck => {
        members = @board.learn()
        @forget()
        loop {
          id = @moves.pop() else return :trapped(members)
          @board.undo(id)
          if @board.displaced_by(id) & members != 0 { break }
        }
      }
    }
  }

  :out_of_steps
}

inline fn QuickSearch.is_at_landmark(self) -> Bool { @board.key % landmark_spacing == 0 }

inline fn QuickSearch.landmark(self) -> Landmark {
  Landmark { tags: @board.tags, key: @board.key, moves_before: @moves.size }
}

// Ends a search whose moves lead to the start of a known way.
fn QuickSearch.remember(edit self, rest: Way, max_steps: Int) -> Ending {
  @memo.tidy(edit @way_out)
  ending_of(@memo.add(@moves, rest, @landmarks), max_steps)
}

// A search takes one more step to see that it has arrived.
inline fn ending_of(way: Way, max_steps: Int) -> Ending {
  if way.size < max_steps { :found(way) } else { :out_of_steps }
}
