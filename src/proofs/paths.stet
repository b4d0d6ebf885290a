// The steps by which `find` is proved to miss no way.
part of paths

spec fn is_onward(track: Track, start: Passage, before: [Passage], next: Passage) -> Bool {
  track.joins(before.last() else start, next)
    and every earlier in before { earlier.section != next.section }
}

spec fn count_in(paths: [Path], way: [Passage]) -> Int { paths.count(path => path.way() == way) }

spec fn visits_to(ways: [List<Passage>], passage: Passage) -> Int {
  ways.count(way => way.last() == passage)
}

// The way has been queued, since the search has gone on from the part before its last section.
spec fn is_due(
  track: Track,
  start: Passage,
  train_length: Int,
  extended: [List<Passage>],
  way: [Passage],
) -> Bool {
  opaque
  is_way(track, start, train_length, way) and extended.has(way[..way.size - 1])
}

spec fn is_child(track: Track, start: Passage, before: [Passage], way: [Passage]) -> Bool {
  opaque
  way.last() is some(last)
    and way[..way.size - 1] == before
    and is_onward(track, start, before, last)
}

proof fn crowds(
  track: Track,
  start: Passage,
  train_length: Int,
  popped: [List<Passage>],
  last: Passage,
) {
  require visits_to(popped, last) > 8
  require every way in popped {
    is_way(track, start, train_length, way) and popped.count_of(way) == 1
  }

  claim is_crowded(track, start, train_length, last)

  ways = popped.filter(way => way.last() == last)
  prove are_too_many(track, start, train_length, last, Ways { each: ways })
}

proof fn is_short(track: Track, start: Passage, way: [Passage]) {
  require is_along_rails(track, start, way)
  claim way.size <= track.sections.size

  pigeonhole_in_range(way, passage => passage.section, 0, track.sections.size)
}

proof fn next_ways(
  track: Track,
  start: Passage,
  train_length: Int,
  extended: [List<Passage>],
  before: [Passage],
  way: [Passage],
) {
  require is_way(track, start, train_length, before), not extended.has(before)
  require not track.has_room(before[before.size - 1].section, train_length)
  claim Int(is_due(track, start, train_length, extended + [before], way))
    == Int(is_due(track, start, train_length, extended, way))
      + Int(is_child(track, start, before, way))
}

// Once the queue is empty, each way has been through it, unless it was cut off for being crowded.
proof fn is_reached(
  track: Track,
  start: Passage,
  train_length: Int,
  popped: [List<Passage>],
  extended: [List<Passage>],
  way: List<Passage>,
) {
  require is_way(track, start, train_length, way), extended.has([])
  require every each: List<Passage> {
    if is_way(track, start, train_length, each) and extended.has(each[..each.size - 1]) {
      popped.has(each)
    }
  }

  require every each in popped {
    each.last() is some(last)
      and (is_crowded(track, start, train_length, last)
        or track.has_room(last.section, train_length)
        or extended.has(each))
  }

  require way.size <= 1 << 48
  decreases way.size
  claim popped.has(way) or any passage in way { is_crowded(track, start, train_length, passage) }

  if way.size > 1 {
    is_reached(track, start, train_length, popped, extended, way[..way.size - 1])
  }
}
