// The search of search.stet, for a railway that fits on a board. It takes the very same steps, so
// it has the same outcome and learns the same traps.
import ./board { Board }
import ./key_set { KeySet }
import ./lanes { Lane, Trains, lane_count, only }
import ./network { Network, PlaceId, RouteId }
import ./plan { TrainId }
import ./search { Outcome, Target }
import ./traps { Trap }

type Played { route: u16, from: u16 }

pub type QuickSearch { board: Board, seen: KeySet = KeySet.new(), played: List<Played> = [] }

pub fn QuickSearch.new(network: Network) -> QuickSearch {
  QuickSearch { board: Board.new(network) }
}

pub fn QuickSearch.aim(edit self, network: Network, target: Target) { @board.aim(network, target) }

// Returns a known trap that the route would complete.
pub simd fn QuickSearch.trap_ahead(
  edit self,
  network: Network,
  places: [PlaceId],
  id: RouteId,
) -> Trap? {
  @board.place_all(places)
  members = @board.trap_ahead(id)
  if members == 0 { return none }
  route = network.routes[id]
  trap_of(members, places).map(place => if place == route.from { route.to } else { place })
}

fn trap_of(members: Trains, places: [PlaceId]) -> Trap {
  var trap = List<PlaceId>()
  for train, place in places {
    if members & only(train) != 0 { trap.push(place) }
  }

  trap
}

pub simd fn QuickSearch.find(
  edit self,
  places: [PlaceId],
  mover: TrainId?,
  max_steps: Int,
) -> Outcome {
  @board.place_all(places)
  @played.clear()
  @seen.clear()

  // The mover owes a move until there are more than this many.
  var owing_until = if mover is none { -1 } else { Int.max_value() }
  debtor = Lane(mover else 0)
  @seen.add(@board.key ^ u64(mover is not none))
  for _ in 0..max_steps {
    owes = @played.size <= owing_until
    leader = if owes {
      debtor
    } else {
      @board.leader() else return :found(@played.map(move => RouteId(move.route)))
    }

    match @board.choose(leader, owes, @seen) {
      :play(id) => {
        train = @board.mover_of(id)
        if owes {
          owing_until = if train == debtor { @played.size } else { Int.max_value() }
        }

        @played.push(Played { route: u16(id), from: u16(@board.place_of(train)) })
        @board.play(id)
        @seen.add(@board.key ^ u64(@played.size <= owing_until))
      }
      :all_tried => if @undo() is none { return :no_way }
      :stuck => {
        members = @board.learn()
        loop {
          moved = @undo() else return :trapped(trap_of(members, places))
          if moved & members != 0 { break }
        }
      }
    }
  }

  :out_of_steps
}

// Takes back the last move, if there's one. Returns its train, unless that only went round an oval.
inline fn QuickSearch.undo(edit self) -> Trains? {
  move = try @played.pop()
  train = @board.mover_of(move.route)
  has_moved = @board.place_of(train) != move.from
  @board.undo(move.route, move.from)
  u32(has_moved) << train
}
