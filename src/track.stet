// The track plan: sections, and how their ends are joined.
import bitset { BitSet }
import ./plan { TrainId }
import ./units { Delay, Length, Speed }

pub type SectionId = Size

// A set of sections, with one bit for each.
pub type Mask = BitSet

// A switch's ends are its toe, its straight leg and its branch. A crossing's are two pairs.
pub type EndId = Int where 0 <= it <= 3
pub const toe: EndId = 0
pub const straight: EndId = 1
pub const branch: EndId = 2

pub type Kind = track | siding | switch(throw_time: Delay) | crossing

pub data End { section: SectionId, end: EndId }

// A speed limit, which is the same in both directions.
pub data Limit {
  speed: Speed,
  is_branch_only: Bool,
  trains: List<TrainId>?,  // The trains that it's for, unless it's for them all.
} where speed >= 10

pub data Section {
  name: Text,
  kind: Kind,
  length: Length,
  is_one_way: Bool,       // Trains may only go from the first end to the second.
  joints: List<Text>,     // The name of the rail joint at each end.
  neighbors: List<End?>,  // What each end is joined to, or none at a buffer stop.
  limits: List<Limit> = [],
  mark: Length? = none,  // How far from the first end a train's middle should be when it stops.
}

// One way through a section.
pub data Passage { section: SectionId, entry: EndId, exit: EndId }

pub fn Passage.reversed(self) -> Passage {
  Passage { section: @section, entry: @exit, exit: @entry }
}

pub data Track { sections: List<Section> }

// A train may go through the section this way.
pub spec fn Track.allows(self, way: Passage) -> Bool {
  section = @sections.get(way.section) else return false
  if section.kind is :switch(_) {
    return if way.entry == toe {
      way.exit == straight or way.exit == branch
    } else {
      way.exit == toe
    }
  }

  (way.entry, way.exit) is (0, 1) | (1, 0) | (2, 3) | (3, 2)
    and (way.entry == 0 or not section.is_one_way)
}

// The rails lead from one passage straight into the next, which a train may take.
pub spec fn Track.joins(self, way: Passage, next: Passage) -> Bool {
  section = @sections.get(way.section) else return false
  section.neighbors.get(way.exit) is some(some(end))
    and end.section == next.section
    and end.end == next.entry
    and @allows(next)
}

pub spec fn Track.length_of(self, section: Int) -> Int {
  if @sections.get(section) is some(found) { found.length } else { 0 }
}

// The section is a siding with room for the train, and 2 cm at each end.
pub spec fn Track.has_room(self, section: Int, train_length: Int) -> Bool {
  @sections.get(section) is some(found)
    and found.kind is :siding
    and found.length >= train_length + 40_000
}

pub spec fn Track.needs_branch(self, way: Passage) -> Bool {
  @sections.get(way.section) is some(section)
    and section.kind is :switch(_)
    and (way.entry == branch or way.exit == branch)
}

// Returns the ways through a section that a train may take if it enters at this end.
pub fn Track.passages_from(self, at: End) -> List<Passage> {
  claim every way: Passage {
    result.count_of(way) == Int(way.section == at.section and way.entry == at.end and @allows(way))
  }

  section = @sections[at.section]
  exits: List<EndId> = match section.kind {
    :switch(_) => if at.end == toe { [straight, branch] } else { [toe] }
    :track | :siding | :crossing => if section.is_one_way and at.end != 0 {
      []
    } else {
      [at.end ^ 1]
    }
  }

  exits.map(exit => Passage { section: at.section, entry: at.end, exit })
}

// Returns the end that a train comes to after a passage, or none at a buffer stop.
pub fn Track.beyond(self, passage: Passage) -> End? {
  @sections[passage.section].neighbors[passage.exit]
}

// Returns true if the passage needs a switch to lie for its branch.
pub fn Track.takes_branch(self, passage: Passage) -> Bool {
  @sections[passage.section].kind is :switch(_)
    and (passage.entry == branch or passage.exit == branch)
}

pub fn Track.has_limits(self) -> Bool { @sections.any(section => not section.limits.is_empty()) }

// No limit that applies to the train, as it goes through the section this way, is below the speed.
pub spec fn Track.permits(self, way: Passage, train: Int, speed: Int) -> Bool {
  section = @sections.get(way.section) else return true
  every limit in section.limits {
    speed <= limit.speed
      or (limit.is_branch_only and not @needs_branch(way))
      or (limit.trains is some(named) and every other in named { other != train })
  }
}

// Returns how fast a train may go through a section this way, which is never above its own speed.
pub fn Track.speed_through(self, passage: Passage, train: TrainId, top_speed: Speed) -> Speed {
  claim result <= top_speed and @permits(passage, train, result)
  claim result == top_speed or (result >= 10 and not @permits(passage, train, result + 1))

  var speed = top_speed
  for limit in @sections[passage.section].limits {
    if limit.is_branch_only and not @takes_branch(passage) { continue }
    if limit.trains is some(trains) and not trains.has(train) { continue }
    speed = min(speed, limit.speed)
  }

  speed
}

// A standing train keeps this far from each end of its siding, which is 2 cm.
pub const clearance = 20_000

// Returns true if a train of this length may wait here.
pub fn Section.can_hold(self, train_length: Length) -> Bool {
  @kind is :siding and train_length + 2 * clearance <= @length
}

// Returns how much of a siding is left ahead of a train that comes in at this end and makes a stop.
// It keeps clear of both ends, even if its middle then misses the mark.
pub inline fn Section.room_at_stop(self, entry: EndId, train_length: Length) -> Int {
  mark = @mark else return clearance
  beyond_mark = if entry == 0 { @length - mark } else { mark }
  (beyond_mark - train_length / 2).clamp(clearance, @length - train_length - clearance)
}

pub fn Section.throw_time(self) -> Delay {
  if @kind is :switch(time) { time } else { 0 }
}

// A passage, and the odometer's reading when a train's head comes to its end.
pub spec data Stretch { passage: Passage, end: Int }

pub spec fn Stretch.start(self, track: Track) -> Int { @end - track.length_of(@passage.section) }

// A train that makes a stop in this stretch has its head at this point. Its middle is at the mark,
// or as near as 2 cm at each end allow. If there's no mark, it's at the far end.
pub spec fn Stretch.has_stop_at(self, track: Track, train_length: Int, head: Int) -> Bool {
  siding = track.sections.get(@passage.section) else return false
  (nearest, farthest) = (@start(track) + 20_000 + train_length, @end - 20_000)
  mark = siding.mark else return head == farthest
  mark_at = if @passage.entry == 0 { @start(track) + mark } else { @end - mark }
  overshoot = head - train_length / 2 - mark_at
  nearest <= head <= farthest
    and (overshoot <= 0 or head == nearest)
    and (overshoot >= 0 or head == farthest)
}

// Each stretch begins where the one before it ends, both on the rails and on the odometer.
pub spec fn is_road(track: Track, road: [Stretch]) -> Bool {
  road.size > 0
    and (every n in 1..road.size {
      track.joins(road[n - 1].passage, road[n].passage) and road[n].start(track) == road[n - 1].end
    })
    and every late in 0..road.size {
      every early in 0..late { road[early].end <= road[late].start(track) }
    }
}
