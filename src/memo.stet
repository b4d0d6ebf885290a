// Remembers the ways that searches have found to the target, since the next search usually joins
// one of them.
import ./lanes { Tags, lane_count }

// When it has more moves than this, it starts again.
const max_moves = 1 << 18

// Some of the moves that the memo has been given, counting from the first ever.
pub data Way { start: Int = 0, size: Int = 0 }

// A position, and how many moves the search had made when it got there.
pub data Landmark { tags: Tags, key: u64, moves_before: Int }

type Entry { tags: Tags = [0; lane_count], way: Way = Way {} }

pub type Memo {
  entries: List<Entry>,  // A position's key picks its entry, which the next to pick it replaces.
  moves: List<u16> = [],
  dropped: Int = 0,     // How many moves came before those.
  valid_from: Int = 0,  // Earlier ways may no longer be the ones that a search would take.
}

pub fn Memo.new(place_count: Size) -> Memo {
  var size = 1
  while size < 2 * place_count { size *= 2 }
  Memo { entries: List.filled(size, Entry {}) }
}

pub inline fn Memo.way_from(self, tags: Tags, key: u64) -> Way? {
  entry = @entries[@index_for(key)]
  if entry.way.start >= @valid_from and entry.tags == tags { entry.way } else { none }
}

inline fn Memo.index_for(self, key: u64) -> Size { Int(key >> 32) & (@entries.size - 1) }

pub inline fn Memo.moves_of(self, way: Way) -> [u16] {
  if way.size == 0 { @moves[..0] } else { @moves[way.start - @dropped..][..way.size] }
}

// Adds the way that begins with `moves` and goes on with `rest`, and passes the landmarks.
pub inline fn Memo.add(edit self, moves: [u16], rest: Way, landmarks: [Landmark]) -> Way {
  if moves.is_empty() { return rest }
  way = Way { start: @dropped + @moves.size, size: moves.size + rest.size }
  @moves.extend(moves)
  @moves.grow_by(rest.size, 0)
  if rest.size > 0 {
    @moves.copy_items(rest.start - @dropped, @moves.size - rest.size, rest.size)
  }

  for landmark in landmarks {
    before = landmark.moves_before

    // An empty way at the very end of the moves would outlast `forget`.
    if before == way.size { continue }
    onward = Way { start: way.start + before, size: way.size - before }
    @entries[@index_for(landmark.key)] = Entry { tags: landmark.tags, way: onward }
  }

  way
}

// No position leads to a way that has been added so far, though `moves_of` still has it.
pub inline fn Memo.forget(edit self) { @valid_from = @dropped + @moves.size }

// Frees the moves of forgotten ways, apart from these.
pub inline fn Memo.tidy(edit self, kept: [Way]) {
  if @dropped + @moves.size - @valid_from > max_moves { @forget() }
  var first_needed = @valid_from
  for way in kept {
    if way.size > 0 { first_needed = min(first_needed, way.start) }
  }

  if first_needed - @dropped > @moves.size / 2 {
    @moves.remove_range(0, first_needed - @dropped)
    @dropped = first_needed
  }
}

test "every way is forgotten, even one from the target itself" {
  var memo = Memo.new(10)
  start = Landmark { tags: [1; lane_count], key: 1 << 32, moves_before: 0 }
  end = Landmark { tags: [2; lane_count], key: 2 << 32, moves_before: 2 }
  way = memo.add([7, 8], Way {}, [start, end])
  expect memo.way_from(start.tags, start.key) == way and memo.way_from(end.tags, start.key) is none

  memo.forget()
  expect memo.way_from(start.tags, start.key) is none and memo.way_from(end.tags, end.key) is none
  expect memo.moves_of(way) == [7, 8]
}
