// Finds the ways from a siding to the next ones that are long enough for a train.
part proofs/paths

import big { Nat }
import ./interlocking { Request }
import ./pace { Pace }
import ./track { Mask, Passage, Track, clearance }
import ./units { Length }

// A row of short loops has exponentially many ways through it, so only the best few are kept.
const max_ways_through_a_section = 8

// The sections that follow a siding, up to and including `last`. The time is 0 if there's no pace.
pub data Path { before: List<Passage>, last: Passage, length: Int, time: Nat }

pub fn Path.passages(self) -> List<Passage> { @before + [@last] }

pub spec fn Path.way(self) -> [Passage] { @before + [@last] }

// The passages follow each other along the rails from `start`, and use no section twice.
pub spec fn is_along_rails(track: Track, start: Passage, way: [Passage]) -> Bool {
  way.size > 0
    and track.joins(start, way[0])
    and (every n in 1..way.size { track.joins(way[n - 1], way[n]) })
    and every n in 0..way.size {
      every earlier in 0..n { way[earlier].section != way[n].section }
    }
}

// It also goes past no siding that the train could wait in.
pub spec fn is_way(track: Track, start: Passage, train_length: Int, way: [Passage]) -> Bool {
  is_along_rails(track, start, way)
    and every n in 0..way.size - 1 { not track.has_room(way[n].section, train_length) }
}

spec fn is_measured(track: Track, path: Path) -> Bool {
  path.length == path.way().sum(passage => track.length_of(passage.section))
}

// The way ends where the train can wait, and the train doesn't meet its own tail there.
spec fn is_usable(track: Track, start: Passage, train_length: Int, way: [Passage]) -> Bool {
  last = way.last() else return false
  between = way.sum(passage => track.length_of(passage.section)) - track.length_of(last.section)
  track.has_room(last.section, train_length)
    and (last.section != start.section or between >= train_length)
}

spec data Ways { each: List<List<Passage>> }

// There are more than eight different ways from `start` through this passage.
spec fn is_crowded(track: Track, start: Passage, train_length: Int, passage: Passage) -> Bool {
  any ways: Ways { are_too_many(track, start, train_length, passage, ways) }
}

spec fn are_too_many(
  track: Track,
  start: Passage,
  train_length: Int,
  passage: Passage,
  ways: Ways,
) -> Bool {
  ways.each.size > 8 and every way in ways.each {
    ways.each.count_of(way) == 1
      and is_way(track, start, train_length, way)
      and way.last() == passage
  }
}

// Returns the paths for a train that leaves by `start`, shortest first, or quickest first at a
// pace.
pub fn find(track: Track, start: Passage, train_length: Length, pace: Pace? = none) -> List<Path> {
  // A path only ever ends in a siding that has room for the whole train.
  claim every path in result {
    path.last.section < track.sections.size
      and track.sections[path.last.section].kind is :siding
      and track.sections[path.last.section].length >= train_length + 40_000
  }

  claim every path in result {
    is_way(track, start, train_length, path.way()) and is_measured(track, path)
  }

  // No usable way is missed, unless it goes where too many others do.
  claim every way: List<Passage> {
    if is_way(track, start, train_length, way) and is_usable(track, start, train_length, way) {
      (any path in result { path.way() == way })
        or any passage in way { is_crowded(track, start, train_length, passage) }
    }
  }

  // The ways that have left the queue, and those of them that the search has gone on from.
  spec var popped = List<List<Passage>>()
  spec var extended: List<List<Passage>> = [[]]
  var found = List<Path>(), unfinished = Heap<Path>(), visits = Map<Passage, Int>()
  push_onward(edit unfinished, track, start, [], 0, Nat.zero(), pace)

  loop {
    invariant every each in unfinished.items() {
      is_way(track, start, train_length, each.way()) and is_measured(track, each)
    }

    // Each way is queued once, when the part before its last section is extended.
    invariant every way: List<Passage> {
      count_in(unfinished.items(), way) + popped.count_of(way)
        == Int(is_due(track, start, train_length, extended, way))
    }

    invariant extended.has([]) and every way in extended { way.is_empty() or popped.has(way) }
    invariant every way in popped {
      is_way(track, start, train_length, way) and popped.count_of(way) == 1
    }

    invariant every passage: Passage { (visits.get(passage) else 0) == visits_to(popped, passage) }

    invariant every way in popped {
      is_crowded(track, start, train_length, way[way.size - 1])
        or ((track.has_room(way[way.size - 1].section, train_length) or extended.has(way))
          and (not is_usable(track, start, train_length, way)
            or any each in found { each.way() == way }))
    }

    spec queued = unfinished.items()
    path = unfinished.pop(is_better) else break
    prove is_way(track, start, train_length, path.way())
    proof is_short(track, start, path.way())
    prove count_in(queued, path.way()) >= 1
    prove every way: List<Passage> {
      count_in(queued, way) == count_in(unfinished.items(), way) + Int(way == path.way())
    }

    prove popped.count_of(path.way()) == 0
    spec popped += [path.way()]
    visits[path.last] = (visits.get(path.last) else 0) + 1
    if visits[path.last] > max_ways_through_a_section {
      proof crowds(track, start, train_length, popped, path.last)
      continue
    }

    section = track.sections[path.last.section]
    if section.can_hold(train_length) {
      if not runs_into_itself(track, start, path.last, path.length, train_length) {
        found.push(path)
      }

      continue
    }

    push_onward(edit unfinished, track, start, path.passages(), path.length, path.time, pace)
    prove every way: List<Passage> {
      Int(is_due(track, start, train_length, extended + [path.way()], way))
        == Int(is_due(track, start, train_length, extended, way))
          + Int(is_child(track, start, path.way(), way))
    } by {
      next_ways(track, start, train_length, extended, path.way(), way)
    }

    spec extended += [path.way()]
  }

  prove every way: List<Passage> {
    if is_way(track, start, train_length, way) {
      popped.has(way) or any passage in way { is_crowded(track, start, train_length, passage) }
    }
  } by {
    is_reached(track, start, train_length, popped, extended, way)
  }

  found
}

// Adds the paths that go one section beyond `before`, which has this length and time.
fn push_onward(
  edit paths: Heap<Path>,
  track: Track,
  start: Passage,
  before: [Passage],
  length: Int,
  time: Nat,
  pace: Pace?,
) {
  claim every way: List<Passage> {
    count_in(paths.items(), way)
      == count_in((old paths).items(), way) + Int(is_child(track, start, before, way))
  }

  claim every path in paths.items() {
    (old paths).items().has(path)
      or (path.before == before
        and is_onward(track, start, before, path.last)
        and path.length == length + track.length_of(path.last.section))
  }

  ways = ways_after(track, before.last() else start)
  for done, way in ways {
    invariant every each: List<Passage> {
      count_in(paths.items(), each)
        == count_in((old paths).items(), each)
          + if each.last() is some(last)
              and each[..each.size - 1] == before
              and is_onward(track, start, before, last) {
                ways[..done].count_of(last)
              } else {
                0
              }
    }

    // A switch can't be moved partway through a route, so no path uses a section twice.
    if before.any(earlier => earlier.section == way.section) { continue }
    paths.push(
      Path {
        before,
        last: way,
        length: length + track.sections[way.section].length,
        time: if pace is some(known) { time.add(known.time_over(track, [way])) } else { time },
      },
      is_better,
    )
  }
}

// Returns true if a path comes back to the siding that it starts from before the train has left it.
pub fn runs_into_itself(
  track: Track,
  start: Passage,
  last: Passage,
  length: Int,
  train_length: Length,
) -> Bool {
  last.section == start.section and length - track.sections[start.section].length < train_length
}

// Returns the length of the shortest train that fits in just the same sidings as this one. Their
// paths are the same too, apart from those on which the longer would run into itself.
pub fn shortest_alike(track: Track, train_length: Length) -> Length {
  claim every section: Int {
    track.has_room(section, result) == track.has_room(section, train_length)
  }

  var shortest: Length = 1_000
  for section in track.sections {
    if section.kind is :siding and not section.can_hold(train_length) {
      shortest = max(shortest, section.length - 2 * clearance + 1)
    }
  }

  shortest
}

fn is_better(a: Path, b: Path) -> Bool {
  order = a.time.compare(b.time)
  order < 0 or (order == 0 and a.length < b.length)
}

fn ways_after(track: Track, passage: Passage) -> List<Passage> {
  claim every next: Passage { result.count_of(next) == Int(track.joins(passage, next)) }

  track.passages_from(track.beyond(passage) else return [])
}

// The request has just the sections of the way, apart from the one that it starts from, and sets
// each of their switches for it.
pub spec fn is_request_for(track: Track, start: Passage, way: [Passage], request: Request) -> Bool {
  (every passage in way {
    passage.section == start.section
      or (request.sections.has(passage.section)
        and request.branches.has(passage.section) == track.needs_branch(passage))
  })
    and every section: Int {
      if request.sections.has(section) {
        section != start.section and any passage in way { passage.section == section }
      }
    }
}

// Returns what a train needs for this path, besides the siding that it starts from.
pub fn Path.request(self, track: Track, start: Passage) -> Request {
  claim if is_along_rails(track, start, @way()) { is_request_for(track, start, @way(), result) }

  var sections = Mask.new(), branches = Mask.new()
  for done, passage in @passages() {
    invariant if is_along_rails(track, start, @way()) {
      is_request_for(track, start, @way()[..done], Request { sections, branches })
    }

    if passage.section == start.section { continue }
    sections.add(passage.section)
    if track.takes_branch(passage) { branches.add(passage.section) }
  }

  Request { sections, branches }
}
