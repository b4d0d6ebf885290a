// Remembers the ways that searches have found to the target, since the next search usually joins
// one of them.
import ./lanes { Tags, lane_count }

const first_size = 256

// When it has been given more than this, it's full, and ought to forget.
const max_landmarks = 1 << 16
const max_moves = 1 << 19

// The last `size` moves of a leg and those that follow it.
pub data Way { leg: u32 = 0, size: u32 = 0 }

// What happened to a search from a position.
pub type Known =
  | way(Way)
  | fruitless(steps: Int)  // It hadn't ended or learned anything after this many steps.

// A position, and how many moves the search had made when it got there.
pub data Landmark { tags: Tags, key: u64, moves_before: Int }

// The moves that one search added, which end at `end`, and the way that it then joined.
type Leg { end: Int, rest: Way }

// A way with this leg stands for a fruitless search.
const no_leg = u32.max_value()

type Entry { tags: Tags = [0; lane_count], hash: u32 = 0, way: Way = Way {} }

pub type Memo {
  // A position's key picks its entry, which the next to pick it replaces.
  entries: List<Entry> = List.filled(first_size, Entry {}),
  landmark_count: Int = 0,
  legs: List<Leg> = [],
  moves: List<u16> = [],
  is_forgotten: Bool = false,  // The entries are out of date.
}

pub fn Memo.new() -> Memo { Memo {} }

pub inline fn Memo.get(self, tags: Tags, key: u64) -> Known? {
  entry = @entries[Int(key >> 32) & (@entries.size - 1)]
  if entry.tags != tags or @is_forgotten { return none }
  if entry.way.leg == no_leg { :fruitless(entry.way.size) } else { :way(entry.way) }
}

pub fn Memo.moves_of(self, way: Way) -> List<u16> {
  var moves = List<u16>(), left = way
  while left.size > 0 {
    leg = @legs[left.leg]
    moves.extend(@moves[leg.end - (left.size - leg.rest.size)..leg.end])
    left = leg.rest
  }

  moves
}

// Adds the way that begins with `moves` and goes on with `rest`, and passes the landmarks.
pub fn Memo.add(edit self, moves: [u16], rest: Way, landmarks: [Landmark]) -> Way {
  require not @is_forgotten

  if moves.is_empty() { return rest }
  way = Way { leg: u32(@legs.size), size: u32(moves.size + rest.size) }
  @moves.extend(moves)
  @legs.push(Leg { end: @moves.size, rest })
  for landmark in landmarks {
    @put(landmark, Way { leg: way.leg, size: u32(way.size - landmark.moves_before) })
  }

  way
}

// Records that a search from the landmark was fruitless. That's lost if the memo has forgotten.
pub fn Memo.add_fruitless(edit self, landmark: Landmark, steps: Int) {
  @put(landmark, Way { leg: no_leg, size: u32(steps) })
}

inline fn Memo.put(edit self, landmark: Landmark, way: Way) {
  @landmark_count += 1
  if 2 * @landmark_count > @entries.size and @entries.size < max_landmarks { @grow() }
  hash = u32(landmark.key >> 32)
  @entries[Int(hash) & (@entries.size - 1)] = Entry { tags: landmark.tags, hash, way }
}

fn Memo.grow(edit self) {
  size = @entries.size
  @entries.grow_by(size, Entry {})
  for n in 0..size {
    if Int(@entries[n].hash) & size != 0 { @entries.swap(n, n + size) }
  }
}

// No position leads to a way that has been added so far, though `moves_of` still has it.
pub inline fn Memo.forget(edit self) { @is_forgotten = true }

pub inline fn Memo.is_full(self) -> Bool {
  @landmark_count > max_landmarks or @moves.size > max_moves
}

// Makes it ready to add to. If it has forgotten its ways, that frees all but these, which change.
pub inline fn Memo.tidy(edit self, edit kept: [Way]) {
  if @is_forgotten { @start_again(edit kept) }
}

fn Memo.start_again(edit self, edit kept: [Way]) {
  kept_moves = kept.map(way => @moves_of(way))
  @entries.truncate(first_size)
  @entries.fill(Entry {})
  @legs.clear()
  @moves.clear()
  (@landmark_count, @is_forgotten) = (0, false)
  for n, moves in kept_moves { kept[n] = @add(moves, Way {}, []) }
}
