// The plain layout, which moves every train in every tick.
import ../layout { Accident }
import ../motion { Motor }
import ../plan { Train, TrainId }
import ../track { Mask, Passage, SectionId, Track, clearance }
import ../units { Length, Speed }

// A detector stays on for this many ticks after the last car has gone, to ride out dirty wheels.
pub const detector_lag = 30

pub type Locomotive {
  motor: Motor,
  length: Length,
  throttle: Speed = 0,
  pub readonly speed: Speed = 0,
  pub readonly odometer: Int = 0,  // It counts up whichever way the train goes.
  pub readonly head: Passage,
  pub readonly just_left: List<Passage> = [],  // What its tail left in the last tick.
  trailing: Deque<Passage> = Deque(),          // The other sections under the train, from its tail.
  // The odometer's readings when each end of the train leaves its section.
  pub readonly head_leaves_at: Int,
  tail_leaves_at: Int,
}

pub fn Locomotive.body(self) -> List<Passage> { @trailing.map(way => way) + [@head] }

fn Locomotive.is_past_a_joint(self) -> Bool { @odometer > min(@head_leaves_at, @tail_leaves_at) }

pub type Layout {
  track: Track,
  pub readonly now: Int = 0,  // The one clock, in ticks.
  pub readonly locomotives: List<Locomotive>,
  pub readonly occupants: List<TrainId?>,  // The controller can't see this, only the detectors.
  pub readonly detected: Mask,
  pub readonly moving: Mask = Mask.new(),  // The switches that are between their two positions.
  pub readonly throw_count: Int = 0,
  // The switches that lie for the branch, or are moving to it.
  pub readonly branches: Mask = Mask.new(),
  fading: Mask = Mask.new(),  // The detectors that are only on because of their lag.
  settles_at: List<Int>,      // For each section that's moving or fading, when that ends.
  next_settling: Int = Int.max_value(),
}

// Stands each train at the far end of its start. The starts have to be different sidings that fit.
pub fn Layout.new(track: Track, trains: [Train], starts: [Passage]) -> Layout {
  var occupants: List<TrainId?> = List.filled(track.sections.size, none)
  for train, start in starts { occupants[start.section] = train }
  Layout {
    track,
    locomotives: List.filled_by(trains.size, id => Locomotive {
      motor: trains[id].motor,
      length: trains[id].length,
      head: starts[id],
      head_leaves_at: clearance,
      tail_leaves_at: clearance + trains[id].length,
    }),
    occupants,
    detected: Mask.of(starts.map(start => start.section)),
    settles_at: List.filled(track.sections.size, 0),
  }
}

pub inline fn Layout.set_throttle(edit self, train: TrainId, throttle: Speed) {
  @locomotives[train].throttle = throttle
}

// Makes a standing train's tail its head.
pub fn Layout.reverse(edit self, train: TrainId) {
  edit engine = @locomotives[train]
  if engine.speed > 0 {
    fail Accident { mishap: :derailment, train, section: engine.head.section }
  }

  behind = @track.sections[engine.head.section].length - (engine.tail_leaves_at - engine.odometer)
  engine.head = engine.head.reversed()
  engine.head_leaves_at = engine.odometer + behind
  engine.tail_leaves_at = engine.head_leaves_at + engine.length
}

// Starts the motor of every switch that doesn't lie as `branches` says.
pub fn Layout.set_switches(edit self, branches: Mask) {
  var changed = copy @branches
  changed.toggle_all(branches)
  for section in changed.iter() {
    :switch(throw_time) = @track.sections[section].kind else panic("only a switch has a branch")
    if @occupants[section] is some(train) {
      fail Accident { mishap: :moved_switch, train, section }
    }

    @moving.add(section)
    @settle_after(section, throw_time)
    @throw_count += 1
  }

  @branches.toggle_all(changed)
}

// Moves everything on by one tick.
pub fn Layout.step(edit self) {
  @now += 1
  for train in 0..@locomotives.size {
    edit engine = @locomotives[train]
    engine.just_left.clear()
    if engine.speed == 0 and engine.throttle == 0 { continue }
    engine.speed = engine.motor.next_speed(engine.speed, engine.throttle)
    engine.odometer += engine.speed
    if engine.is_past_a_joint() or engine.speed == 0 { @follow_rails(train) }
  }

  if @now >= @next_settling { @settle() }
}

fn Layout.follow_rails(edit self, train: TrainId) {
  // The ends move on in the order that they came to their joints, since on a small oval the head
  // may enter the section that the tail has just left.
  while @locomotives[train].is_past_a_joint() {
    is_tail_first = @locomotives[train].tail_leaves_at <= @locomotives[train].head_leaves_at
    if is_tail_first { @advance_tail(train) } else { @advance_head(train) }
  }

  engine = @locomotives[train]
  is_in_siding = engine.trailing.size == 0 and @track.sections[engine.head.section].kind is :siding
  if engine.speed == 0 and not is_in_siding {
    fail Accident { mishap: :fouled_line, train, section: engine.head.section }
  }
}

fn Layout.advance_head(edit self, train: TrainId) {
  head = @locomotives[train].head
  entry = @track.beyond(head)
    else fail Accident { mishap: :buffer_stop, train, section: head.section }
  section = entry.section
  if @occupants[section] is not none { fail Accident { mishap: :collision, train, section } }
  ways = @track.passages_from(entry)
  way = ways.first_where(way => @track.takes_branch(way) == @branches.has(section))
  if @moving.has(section) { fail Accident { mishap: :derailment, train, section } }

  edit engine = @locomotives[train]
  engine.head = way else fail Accident { mishap: :derailment, train, section }
  engine.trailing.push_back(head)
  engine.head_leaves_at += @track.sections[section].length
  @occupants[section] = train
  @detected.add(section)
  @fading.remove(section)
}

fn Layout.advance_tail(edit self, train: TrainId) {
  edit engine = @locomotives[train]
  left = engine.trailing.pop_front() else panic("a train's tail is behind its head")
  engine.just_left.push(left)
  tail = engine.trailing.first() else engine.head
  engine.tail_leaves_at += @track.sections[tail.section].length
  @occupants[left.section] = none
  @fading.add(left.section)
  @settle_after(left.section, detector_lag)
}

fn Layout.settle_after(edit self, section: SectionId, ticks: Int) {
  @settles_at[section] = @now + ticks
  @next_settling = min(@next_settling, @now + ticks)
}

// Locks the switches that have arrived, and turns off the detectors whose lag has run out.
fn Layout.settle(edit self) {
  @next_settling = Int.max_value()
  for section in @moving.list() + @fading.list() {
    if @settles_at[section] > @now {
      @next_settling = min(@next_settling, @settles_at[section])
      continue
    }

    @moving.remove(section)
    if @fading.remove(section) { @detected.remove(section) }
  }
}
