// Remembers the ways that searches have found to the target, since the next search usually joins
// one of them.
import ./lanes { Tags, lane_count }

const first_size = 256

// When it has been given more than this, it's full, and ought to forget.
const max_landmarks = 1 << 16
const max_moves = 1 << 19

// The last `size` moves of a leg and those that follow it.
pub data Way { leg: u32 = 0, size: u32 = 0 }

// What happened to a search from a position.
pub type Known =
  | way(Way)
  | fruitless(steps: Int)  // It hadn't ended or learned anything after this many steps.

// A position, and how many moves the search had made when it got there.
pub data Landmark { tags: Tags, key: u64, moves_before: Int }

// The moves that one search added, which end at `end`, and the way that it then joined.
type Leg { end: Int, rest: Way }

// A way with this leg stands for a fruitless search.
const no_leg = u32.max_value()

type Entry { tags: Tags = [0; lane_count], hash: u32 = 0, way: Way = Way {} }

pub type Memo {
  // A position's key picks its entry, which the next to pick it replaces.
  entries: List<Entry> = List.filled(first_size, Entry {}),
  landmark_count: Int = 0,
  legs: List<Leg> = [],
  moves: List<u16> = [],
  is_forgotten: Bool = false,  // The entries are out of date.
}

// The moves that a way stands for, or none if it isn't one of this memo's.
spec fn listing(legs: [Leg], moves: [u16], way: Way) -> List<u16>? {
  decreases if way.size == 0 { 0 } else { way.leg + 1 }

  if way.size == 0 { return [] }
  leg = try legs.get(way.leg)
  start = leg.end - (way.size - leg.rest.size)
  if not 0 <= start <= leg.end <= moves.size or (leg.rest.size > 0 and leg.rest.leg >= way.leg) {
    return none
  }

  moves[start..leg.end] + try listing(legs, moves, leg.rest)
}

proof fn outlasts_additions(legs: [Leg], moves: [u16], leg: Leg, more: [u16], way: Way) {
  decreases if way.size == 0 { 0 } else { way.leg + 1 }
  claim if listing(legs, moves, way) is some(listed) {
    listing(legs + [leg], moves + more, way) == listed
  }

  if way.size > 0 and listing(legs, moves, way) is not none {
    outlasts_additions(legs, moves, leg, more, legs[way.leg].rest)
  }
}

// The memo has this way, or this fruitless search, for the position.
spec fn Memo.holds(self, tags: Tags, way: Way) -> Bool {
  (tags == Entry {}.tags and way == Way {})
    or any entry in @entries { entry.tags == tags and entry.way == way }
}

pub fn Memo.new() -> Memo { Memo {} }

pub inline fn Memo.get(self, tags: Tags, key: u64) -> Known? {
  // It never answers for another position, or with what it has forgotten.
  claim if result is some(:way(way)) { not @is_forgotten and @holds(tags, way) }

  entry = @entries[Int(key >> 32) & (@entries.size - 1)]
  if entry.tags != tags or @is_forgotten { return none }
  if entry.way.leg == no_leg { :fruitless(entry.way.size) } else { :way(entry.way) }
}

pub fn Memo.moves_of(self, way: Way) -> List<u16> {
  claim if listing(@legs, @moves, way) is some(listed) { result == listed }

  var moves = List<u16>(), left = way
  while left.size > 0 {
    leg = @legs[left.leg]
    moves.extend(@moves[leg.end - (left.size - leg.rest.size)..leg.end])
    left = leg.rest
  }

  moves
}

// Adds the way that begins with `moves` and goes on with `rest`, and passes the landmarks.
pub fn Memo.add(edit self, moves: [u16], rest: Way, landmarks: [Landmark]) -> Way {
  require not @is_forgotten
  claim if listing(old @legs, old @moves, rest) is some(after) {
    listing(@legs, @moves, result) == moves + after
  }

  // The ways that it had stand for the same moves.
  claim every way: Way {
    if listing(old @legs, old @moves, way) is some(listed) { listing(@legs, @moves, way) == listed }
  }

  // A position only gets a new way if it's a landmark, and that's the rest of this way from there.
  claim every entry in @entries {
    (old self).holds(entry.tags, entry.way)
      or any landmark in landmarks { is_from(landmark, entry, result) }
  }

  claim if listing(old @legs, old @moves, rest) is some(after) and not moves.is_empty() {
    every done in 0..=moves.size {
      listing(@legs, @moves, Way { leg: result.leg, size: u32(result.size - done) })
        == moves[done..] + after
    }
  }

  if moves.is_empty() { return rest }
  way = Way { leg: u32(@legs.size), size: u32(moves.size + rest.size) }
  @moves.extend(moves)
  @legs.push(Leg { end: @moves.size, rest })
  prove every earlier: Way {
    if listing(old @legs, old @moves, earlier) is some(listed) {
      listing(@legs, @moves, earlier) == listed
    }
  } by {
    outlasts_additions(old @legs, old @moves, Leg { end: @moves.size, rest }, moves, earlier)
  }

  for landmark in landmarks {
    @put(landmark, Way { leg: way.leg, size: u32(way.size - landmark.moves_before) })
  }

  way
}

spec fn is_from(landmark: Landmark, entry: Entry, way: Way) -> Bool {
  entry.tags == landmark.tags
    and entry.way.leg == way.leg
    and entry.way.size == way.size - landmark.moves_before
}

// Records that a search from the landmark was fruitless. That's lost if the memo has forgotten.
pub fn Memo.add_fruitless(edit self, landmark: Landmark, steps: Int) {
  @put(landmark, Way { leg: no_leg, size: u32(steps) })
}

inline fn Memo.put(edit self, landmark: Landmark, way: Way) {
  claim every entry in @entries {
    (old self).holds(entry.tags, entry.way) or (entry.tags == landmark.tags and entry.way == way)
  }

  @landmark_count += 1
  if 2 * @landmark_count > @entries.size and @entries.size < max_landmarks { @grow() }
  hash = u32(landmark.key >> 32)
  @entries[Int(hash) & (@entries.size - 1)] = Entry { tags: landmark.tags, hash, way }
}

fn Memo.grow(edit self) {
  claim every entry in @entries { (old self).holds(entry.tags, entry.way) }

  size = @entries.size
  @entries.grow_by(size, Entry {})
  for n in 0..size {
    if Int(@entries[n].hash) & size != 0 { @entries.swap(n, n + size) }
  }
}

// No position leads to a way that has been added so far, though `moves_of` still has it.
pub inline fn Memo.forget(edit self) { @is_forgotten = true }

pub inline fn Memo.is_full(self) -> Bool {
  @landmark_count > max_landmarks or @moves.size > max_moves
}

// Makes it ready to add to. If it has forgotten its ways, that frees all but these, which change.
pub inline fn Memo.tidy(edit self, edit kept: [Way]) {
  if @is_forgotten { @start_again(edit kept) }
}

fn Memo.start_again(edit self, edit kept: [Way]) {
  // No position has a way, and those that are kept stand for the same moves.
  claim every entry in @entries { entry.tags == Entry {}.tags and entry.way == Way {} }
  claim kept.size == (old kept).size and every n, way in old kept {
    if listing(old @legs, old @moves, way) is some(listed) {
      listing(@legs, @moves, kept[n]) == listed
    }
  }

  kept_moves = kept.map(way => @moves_of(way))
  @entries.truncate(first_size)
  @entries.fill(Entry {})
  @legs.clear()
  @moves.clear()
  (@landmark_count, @is_forgotten) = (0, false)
  for n, moves in kept_moves { kept[n] = @add(moves, Way {}, []) }
}
