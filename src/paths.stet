// Finds the ways from a siding to the next ones that are long enough for a train.
import ./interlocking { Request }
import ./track { Mask, Passage, Track, clearance }
import ./units { Length }

// A row of short loops has exponentially many ways through it, so only the shortest few are kept.
const max_ways_through_a_section = 8

// The sections that follow a siding, up to and including `last`.
pub data Path { before: List<Passage>, last: Passage, length: Int }

pub fn Path.passages(self) -> List<Passage> { @before + [@last] }

// Returns the paths for a train that leaves by `start`, shortest first.
pub fn find(track: Track, start: Passage, train_length: Length) -> List<Path> {
  // A path only ever ends in a siding that has room for the whole train.
  claim every path in result {
    path.last.section < track.sections.size
      and track.sections[path.last.section].kind is :siding
      and track.sections[path.last.section].length >= train_length + 40_000
  }

  var found = List<Path>(), unfinished = Heap<Path>(), visits = Map<Passage, Int>()
  for way in ways_after(track, start) {
    length = track.sections[way.section].length
    unfinished.push(Path { before: [], last: way, length }, is_shorter)
  }

  while unfinished.pop(is_shorter) is some(path) {
    visits.increment(path.last)
    if visits[path.last] > max_ways_through_a_section { continue }
    section = track.sections[path.last.section]
    if section.can_hold(train_length) {
      if not runs_into_itself(track, start, path.last, path.length, train_length) {
        found.push(path)
      }

      continue
    }

    // A switch can't be moved partway through a route, so no path uses a section twice.
    before = path.passages()
    for way in ways_after(track, path.last) {
      if before.any(earlier => earlier.section == way.section) { continue }
      length = path.length + track.sections[way.section].length
      unfinished.push(Path { before, last: way, length }, is_shorter)
    }
  }

  found
}

// Returns true if a path comes back to the siding that it starts from before the train has left it.
pub fn runs_into_itself(
  track: Track,
  start: Passage,
  last: Passage,
  length: Int,
  train_length: Length,
) -> Bool {
  last.section == start.section and length - track.sections[start.section].length < train_length
}

// Returns the length of the shortest train that fits in just the same sidings as this one. Their
// paths are the same too, apart from those on which the longer would run into itself.
pub fn shortest_alike(track: Track, train_length: Length) -> Length {
  var shortest: Length = 1_000
  for section in track.sections {
    if section.kind is :siding and not section.can_hold(train_length) {
      shortest = max(shortest, section.length - 2 * clearance + 1)
    }
  }

  shortest
}

fn is_shorter(a: Path, b: Path) -> Bool { a.length < b.length }

fn ways_after(track: Track, passage: Passage) -> List<Passage> {
  track.passages_from(track.beyond(passage) else return [])
}

// Returns what a train needs for this path, besides the siding that it starts from.
pub fn Path.request(self, track: Track, start: Passage) -> Request {
  var sections = Mask.new(), branches = Mask.new()
  for passage in @passages() {
    if passage.section == start.section { continue }
    sections.add(passage.section)
    if track.takes_branch(passage) { branches.add(passage.section) }
  }

  Request { sections, branches }
}
