// The railway itself: locomotives, switch motors and detectors. It knows nothing of routes or
// reservations. A train goes wherever the rails lead, and a bad command ends in an Accident, so the
// layout is also an independent check of the controller. A train's `road` is only for proofs.
//
// The clock skips the ticks in which no train passes a joint and no detector goes off.
import ./agenda { Agenda }
import ./motion { Motor }
import ./plan { Train, TrainId }
import ./track { EndId, Mask, Passage, SectionId, Stretch, Track, clearance, is_road }
import ./trip {
  Approach, Schedule, State, Trip, can_always_stop, can_follow, first_speed, length_of,
  never_goes_back, rests_at_its_end, stays_beyond,
}
import ./units { Length, Speed, never_tick }

// A detector stays on for this many ticks after the last car has gone, to ride out dirty wheels.
pub const detector_lag = 30

pub table Mishap | text: Str {
  collision      | "ran into another train in"
  derailment     | "derailed at"
  buffer_stop    | "hit the buffer stop in"
  moved_switch   | "had a switch move under it at"
  fouled_line    | "stood outside a siding, at"
  early_reverse  | "was reversed while it was moving in"
}

pub data Accident { mishap: Mishap, train: TrainId, section: SectionId }

pub type Locomotive {
  pub readonly motor: Motor,
  pub readonly length: Length,
  pub readonly trip: Trip,  // Its odometer counts up whichever way the train goes.
  pub readonly head: Passage,
  // The sections that the tail has yet to enter, each with the odometer's reading when it leaves.
  ahead_of_tail: Deque<Tail> = Deque(),
  pub readonly head_leaves_at: Int,  // The odometer's reading when the head leaves its section.
  tail: Tail,
  // The way that the controller means it to go, from the head's section on. Only proofs have this.
  pub readonly road: ProofOnly<List<Stretch>>,
}
  claim @trip.motor == @motor

  // The tail comes to the joints in order, and to the head's next one a train's length later.
  claim every tail in @ahead_of_tail.items() { @tail.leaves_at <= tail.leaves_at }
  claim is_in_order(@ahead_of_tail.items())
  claim (@ahead_of_tail.last() else @tail).leaves_at == @head_leaves_at + @length

pub spec fn Locomotive.is_new(self, train: Train, start: Passage) -> Bool {
  @motor == train.motor
    and @length == train.length
    and @trip.last_odometer() == 0
    and @trip.end() == 0
    and @head == start
    and @head_leaves_at == clearance
    and @road == [Stretch { passage: start, end: clearance }]
    and @spans_only_its_road()
}

pub spec fn Locomotive.spans_only_its_road(self) -> Bool {
  opaque
  every stretch: Stretch {
    if @spans(stretch) { @road.has(stretch) }
  }
}

fn Locomotive.new(train: Train, start: Passage) -> Locomotive {
  Locomotive {
    motor: train.motor,
    length: train.length,
    trip: Trip.at_rest(train.motor),
    head: start,
    head_leaves_at: clearance,
    tail: Tail {
      section: start.section,
      leaves_at: clearance + train.length,
      ends: proof_only((start.entry, start.exit)),
    },
    road: proof_only([Stretch { passage: start, end: clearance }]),
  }
}

spec fn is_in_order(tails: [Tail]) -> Bool {
  every late in 0..tails.size {
    every early in 0..late { tails[early].leaves_at <= tails[late].leaves_at }
  }
}

// The odometer's reading when either end of the train next comes to a joint.
inline fn Locomotive.next_joint(self) -> Int { min(@head_leaves_at, @tail.leaves_at) }

// The head is in the first stretch of its road, and the trip ends within the last.
pub spec fn Locomotive.is_on_road(self, track: Track) -> Bool {
  is_road(track, @road)
    and @road[0].passage == @head
    and @road[0].end == @head_leaves_at
    and @trip.last_odometer() <= @road[@road.size - 1].end
}

// It has only gone farther along the same road.
pub spec fn Locomotive.has_rolled_from(self, earlier: Locomotive) -> Bool {
  identical(@trip, earlier.trip)
    and @motor == earlier.motor
    and @length == earlier.length
    and @road.last() == earlier.road.last()
    and (every stretch in @road { earlier.road.has(stretch) })
    and every stretch in earlier.road { stretch.end < @trip.last_odometer() or @road.has(stretch) }
}

// The trip ends with all of the train in this stretch, which is a siding, and 2 cm from each end.
pub spec fn Locomotive.halts_in(self, stretch: Stretch, track: Track) -> Bool {
  track.has_room(stretch.passage.section, @length)
    and stretch.start(track) + 20_000 + @length <= @trip.last_odometer() <= stretch.end - 20_000
}

pub spec fn Locomotive.is_bound_for(self, section: Int) -> Bool {
  any stretch in @road { stretch.passage.section == section }
}

inline fn Locomotive.enter(edit self, passage: Passage, section_length: Length) {
  claim @road == if (old @road).is_empty() { old @road } else { (old @road)[1..] }
  claim identical(@trip, old @trip) and @next_joint() >= (old self).next_joint()

  @road = proof_only(if @road.is_empty() { @road } else { @road[1..] })
  @head = passage
  @head_leaves_at += section_length
  @ahead_of_tail.push_back(Tail {
    section: passage.section,
    leaves_at: @head_leaves_at + @length,
    ends: proof_only((passage.entry, passage.exit)),
  })
}

// Moves the tail on, and returns the section that it has left.
inline fn Locomotive.leave(edit self) -> SectionId {
  claim identical(@trip, old @trip) and @next_joint() >= (old self).next_joint()

  left = @tail.section
  @tail = @ahead_of_tail.pop_front() else panic("a train's tail is behind its head")
  left
}

// A train is only due on its way once it has passed a joint.
spec fn Locomotive.may_be_due(self, time: Int) -> Bool {
  time >= never_tick
    or time > @trip.end()
    or (@next_joint() < @trip.last_odometer() and @next_joint() < @trip.odometer_at(time))
}

// Neither end of the train passes a joint before this time.
spec fn Locomotive.is_quiet_until(self, time: Int) -> Bool {
  time > @trip.start() and @trip.odometer_at(time - 1) <= @next_joint()
}

type Tail {
  section: SectionId,
  leaves_at: Int,
  ends: ProofOnly<(EndId, EndId)>,  // Those by which the head went in, and on.
}

// Some of the train is in the stretch, or it's on the road ahead.
pub spec fn Locomotive.spans(self, stretch: Stretch) -> Bool {
  opaque
  @road.has(stretch) or any part in @body() {
    part.section == stretch.passage.section
      and part.ends == (stretch.passage.entry, stretch.passage.exit)
      and part.leaves_at == stretch.end + @length
  }
}

// In each tick after now, the train's trip is within the limits on every section that any part of
// it is in at some moment of that tick.
pub spec fn Locomotive.keeps_to_limits(self, track: Track, train: Int, now: Int) -> Bool {
  opaque
  every stretch: Stretch {
    every time: Int {
      has_entered = @trip.odometer_at(time) > stretch.start(track)
      had_left = @trip.odometer_at(time - 1) > stretch.end + @length
      if time > now and @spans(stretch) and has_entered and not had_left {
        track.permits(stretch.passage, train, @trip.speed_at(time))
      }
    }
  }
}

// No train spans anything that it didn't before.
pub spec fn span_no_more(engines: [Locomotive], earlier: [Locomotive]) -> Bool {
  opaque
  engines.size == earlier.size and every train, engine in engines {
    every stretch: Stretch {
      if engine.spans(stretch) { earlier[train].spans(stretch) }
    }
  }
}

// The sections under the train, from its tail to its head.
spec fn Locomotive.body(self) -> List<Tail> { [@tail] + @ahead_of_tail.items() }

// From this time on, no car is behind the first of those sections. Each is as long as the tail
// takes to go through it, the last is the head's, and they're all on record as this train's.
spec fn Locomotive.is_on_record(
  self,
  train: Int,
  track: Track,
  occupants: [TrainId?],
  now: Int,
) -> Bool {
  opaque
  body = @body()
  (every time: Int {
    time < now or @tail.leaves_at - track.length_of(@tail.section) <= @trip.odometer_at(time)
  })
    and (every n in 1..body.size {
      body[n].leaves_at - track.length_of(body[n].section) == body[n - 1].leaves_at
    })
    and body[body.size - 1].section == @head.section
    and every n in 0..body.size {
      occupants.get(body[n].section) is some(some(occupant))
        and occupant == train
        and every earlier in 0..n { body[earlier].section != body[n].section }
    }
}

// What a train comes to at a joint, and its exit if a switch there lies straight or for the branch.
type Onward { section: SectionId, length: Length, entry: EndId, exits: [EndId?; 2] }

type Fade { section: SectionId, at: Int }

pub type Layout {
  pub readonly track: Track,
  onward: List<Onward?>,      // Four for each section, by the end that a train leaves it at.
  pub readonly now: Int = 0,  // The one clock, in ticks.
  pub readonly locomotives: List<Locomotive>,
  agenda: Agenda,                          // When each train next passes a joint.
  pub readonly occupants: List<TrainId?>,  // The controller can't see this, only the detectors.
  pub readonly detected: Mask,
  pub readonly gone_off: List<SectionId> = [],  // The detectors that went off in this tick.
  fades: Deque<Fade> = Deque(),                 // The lags that have yet to run out, in order.
  vacated_at: List<Int>,                        // When the last car left each section.
  pub readonly throw_count: Int = 0,
  // The switches that lie for the branch, or are moving to it.
  pub readonly branches: Mask = Mask.new(),
  pub readonly locks_at: List<Int>,  // When each switch stops moving.
}
  // A detector is on whenever there's a car in its section.
  claim every section, occupant in @occupants { occupant is none or @detected.has(section) }
  claim @locks_at.size == @track.sections.size and @onward.size == 4 * @track.sections.size
  claim every n, onward in @onward { is_onward(@track, n / 4, n % 4, onward) }
  claim every onward in @onward { is_measured(@track, onward) }

spec fn is_measured(track: Track, onward: Onward?) -> Bool {
  if onward is some(found) { found.length == track.length_of(found.section) }
}

// If the rails lead on from this end of the section, that's where, and how its switch has to lie.
spec fn is_onward(track: Track, section: Int, exit: Int, onward: Onward?) -> Bool {
  opaque
  every way: Passage {
    every next: Passage {
      if way.section == section and way.exit == exit and track.joins(way, next) {
        onward is some(found)
          and found.section == next.section
          and found.entry == next.entry
          and found.length == track.length_of(next.section)
          and found.exits[Int(track.needs_branch(next))] == next.exit
      }
    }
  }
}

pub spec fn Layout.lock_time(self, section: Int) -> Int { @locks_at.get(section) else 0 }

// As far as the train's trip goes, its road is set for it, and every switch there has locked.
pub spec fn Layout.is_clear_for(self, engine: Locomotive, now: Int) -> Bool {
  engine.is_on_road(@track) and every stretch in engine.road {
    stretch.start(@track) >= engine.trip.last_odometer()
      or (@branches.has(stretch.passage.section) == @track.needs_branch(stretch.passage)
        and @lock_time(stretch.passage.section) <= now)
  }
}

// Nothing that was due by now has been skipped, and every car is on record.
pub spec fn Layout.is_up_to_date(self) -> Bool {
  0 <= @now < never_tick and @has_done_all_before(@now + 1) and @has_all_on_record()
}

spec fn Layout.has_all_on_record(self) -> Bool {
  every train, engine in @locomotives { engine.is_on_record(train, @track, @occupants, @now) }
}

spec fn Layout.has_done_all_before(self, time: Int) -> Bool {
  (every train, engine in @locomotives {
    engine.trip.start() < time <= @agenda.time_of(train)
      and engine.is_quiet_until(@agenda.time_of(train))
      and engine.may_be_due(@agenda.time_of(train))
  }) and are_due(@fades.items(), time, @now + detector_lag)
}

// The fades are in order, from the first of these times to the last.
spec fn are_due(fades: [Fade], first: Int, last: Int) -> Bool {
  every n in 0..fades.size {
    first <= fades[n].at <= last and every earlier in 0..n { fades[earlier].at <= fades[n].at }
  }
}

// Though the clock skips ticks, neither end of a train has left the section that it's thought to be
// in.
pub proof fn no_joint_is_skipped(layout: Layout, train: TrainId) {
  require layout.is_up_to_date(), train < layout.locomotives.size

  spec engine = layout.locomotives[train]
  claim engine.trip.start() <= layout.now
  claim engine.trip.odometer_at(layout.now) <= min(engine.head_leaves_at, engine.tail.leaves_at)

  never_goes_back(engine.trip, layout.now, layout.agenda.time_of(train) - 1)
}

// A train's tail hasn't left anything that it spans.
pub proof fn has_yet_to_leave(layout: Layout, train: TrainId) {
  require layout.is_up_to_date(), train < layout.locomotives.size

  spec engine = layout.locomotives[train]

  require engine.is_on_road(layout.track)

  claim every stretch: Stretch {
    if engine.spans(stretch) {
      engine.trip.odometer_at(layout.now) <= stretch.end + engine.length
    }
  }

  no_joint_is_skipped(layout, train)
}

// The part of the train that's this far ahead of its tail is in the section.
pub spec fn Layout.has_car_in(self, train: Int, from_tail: Int, section: Int) -> Bool {
  engine = @locomotives.get(train) else return false
  point = engine.trip.odometer_at(@now) + from_tail
  any part in engine.body() {
    part.section == section
      and part.leaves_at - @track.length_of(section) <= point <= part.leaves_at
  }
}

// The record of which sections have cars in them misses none, from a train's tail to its head.
pub proof fn no_car_is_missed(layout: Layout, train: TrainId, from_tail: Int) {
  require layout.is_up_to_date(), train < layout.locomotives.size
  require 0 <= from_tail <= layout.locomotives[train].length
  claim any section: Int {
    layout.has_car_in(train, from_tail, section)
      and layout.occupants.get(section) == some(some(train))
  }

  no_joint_is_skipped(layout, train)
}

// Stands each train at the far end of its start. The starts have to be different sidings that fit.
pub fn Layout.new(track: Track, trains: [Train], starts: [Passage]) -> Layout {
  proved require starts.size == trains.size and every train, start in starts {
    track.has_room(start.section, trains[train].length)
      and every other in 0..train { starts[other].section != start.section }
  }

  claim result.is_up_to_date() and result.now == 0 and identical(result.track, track)
  claim result.locomotives.size == trains.size and every train, engine in result.locomotives {
    train < starts.size and engine.is_new(trains[train], starts[train])
  }

  claim every section: Int {
    not result.branches.has(section) and result.lock_time(section) == 0
  }

  claim every section, occupant in result.occupants {
    if occupant is some(train) { train < starts.size and starts[train].section == section }
  }

  var occupants: List<TrainId?> = List.filled(track.sections.size, none)
  var detected = Mask.new()
  for train, start in starts {
    invariant every done in 0..train { occupants.get(starts[done].section) == some(some(done)) }

    occupants[start.section] = train
    detected.add(start.section)
  }

  Layout {
    track,
    onward: List.filled_by(4 * track.sections.size, n => onward_from(track, n / 4, n % 4)),
    locomotives: List.filled_by(trains.size, id => Locomotive.new(trains[id], starts[id])),
    agenda: Agenda.new(trains.size),
    occupants,
    detected,
    vacated_at: List.filled(track.sections.size, 0),
    locks_at: List.filled(track.sections.size, 0),
  }
}

fn onward_from(track: Track, section: SectionId, exit: Int) -> Onward? {
  claim is_onward(track, section, exit, result) and is_measured(track, result)

  entry = try try track.sections[section].neighbors.get(exit)
  var exits: [EndId?; 2] = [none, none]
  for way in track.passages_from(entry) { exits[Int(track.takes_branch(way))] = way.exit }
  length = track.sections[entry.section].length
  Onward { section: entry.section, length, entry: entry.end, exits }
}

pub inline fn Layout.speed(self, train: TrainId) -> Speed { @locomotives[train].trip.at(@now).0 }

pub inline fn Layout.odometer(self, train: TrainId) -> Int { @locomotives[train].trip.at(@now).1 }

// Returns true if the section is a switch that's between its two positions.
pub inline fn Layout.is_moving(self, section: SectionId) -> Bool { @now < @locks_at[section] }

pub inline fn Layout.state_of(self, train: TrainId) -> State {
  (speed, odometer) = @locomotives[train].trip.at(@now)
  State { now: @now, speed, odometer }
}

// Has a locomotive follow an approach and then a schedule from the next tick on, in place of the
// trip that it had.
pub inline fn Layout.drive(edit self, train: TrainId, approach: Approach, schedule: Schedule) {
  proved require @locomotives.get(train) is some(found)
    and approach.motor == found.motor
    and approach.first.now == @now
    and approach.first.speed == found.trip.speed_at(@now)
    and approach.first.odometer == found.trip.odometer_at(@now)
  proved require first_speed(schedule) == approach.last.speed
  proved require @is_up_to_date()
  spec was = (old @locomotives)[train]
  claim @is_up_to_date() and @is_same_but_for(old self, train)
  claim @locomotives[train].is_like(was) and @locomotives[train].road == was.road
  claim @locomotives[train].trip.follows(approach) and @locomotives[train].trip.start() == @now

  proof no_joint_is_skipped(self, train)
  edit engine = @locomotives[train]
  if not can_follow(engine.motor, approach.last.speed, schedule) {
    panic("a motor can't keep to its schedule")
  }

  engine.trip.begin(approach, schedule)
  proof stays_beyond(engine.trip, @now)
  @agenda.set(train, engine.next_event(@track, proof_only(@now + 1)))
}

// Tells the proofs which way a train is meant to go. It does nothing in a run.
pub inline fn Layout.foresee(edit self, train: TrainId, road: ProofOnly<List<Stretch>>) {
  proved require @is_up_to_date() and train < @locomotives.size
  claim @is_up_to_date() and @is_same_but_for(old self, train)
  claim @locomotives[train].road == road and @locomotives[train].is_like((old @locomotives)[train])
  claim identical(@locomotives[train].trip, (old @locomotives)[train].trip)

  @locomotives[train].road = road
}

pub spec fn Locomotive.is_like(self, other: Locomotive) -> Bool {
  @motor == other.motor
    and @length == other.length
    and @head == other.head
    and @head_leaves_at == other.head_leaves_at
    and identical(@tail, other.tail)
    and identical(@ahead_of_tail, other.ahead_of_tail)
}

// Nothing that the controller relies on has changed, apart from one locomotive.
pub spec fn Layout.is_same_but_for(self, earlier: Layout, train: Int) -> Bool {
  identical(@track, earlier.track)
    and @now == earlier.now
    and @occupants == earlier.occupants
    and identical(@branches, earlier.branches)
    and @locks_at == earlier.locks_at
    and @locomotives.size == earlier.locomotives.size
    and every other, engine in @locomotives {
      other == train or identical(engine, earlier.locomotives[other])
    }
}

// The train faces the other way, and has as much of its siding ahead as it had behind its tail.
pub spec fn Locomotive.has_reversed(self, earlier: Locomotive, track: Track) -> Bool {
  odometer = earlier.trip.last_odometer()
  behind_tail = track.length_of(@head.section) - @length - (earlier.head_leaves_at - odometer)
  identical(@trip, earlier.trip)
    and @motor == earlier.motor
    and @length == earlier.length
    and @head == earlier.head.reversed()
    and @head_leaves_at == odometer + behind_tail
    and @road == [Stretch { passage: @head, end: @head_leaves_at }]
    and @spans_only_its_road()
}

// Makes a standing train's tail its head.
pub fn Layout.reverse(edit self, train: TrainId) {
  proved require train < @locomotives.size
  spec was = (old @locomotives)[train]
  claim @is_same_but_for(old self, train)
  claim never fails Accident { mishap: :collision | :derailment | :buffer_stop | :moved_switch, .. }
  claim if succeeds {
    @locomotives[train].has_reversed(was, @track)
      and was.trip.last_odometer() <= was.head_leaves_at
      and was.trip.end() <= @now
  }

  proved require @is_up_to_date()
  claim @is_up_to_date()

  edit engine = @locomotives[train]
  if @now <= engine.trip.end() and engine.trip.end() > 0 {
    fail Accident { mishap: :early_reverse, train, section: engine.head.section }
  }

  proof rests_at_its_end(engine.trip, @now)
  odometer = engine.trip.last_odometer()
  behind = @track.sections[engine.head.section].length - (engine.tail.leaves_at - odometer)
  if behind < 0 or not engine.ahead_of_tail.is_empty() {
    fail Accident { mishap: :fouled_line, train, section: engine.head.section }
  }

  engine.road = proof_only([Stretch { passage: engine.head.reversed(), end: odometer + behind }])
  engine.head = engine.head.reversed()
  engine.head_leaves_at = odometer + behind
  engine.tail.leaves_at = engine.head_leaves_at + engine.length
  engine.tail.ends = proof_only((engine.head.entry, engine.head.exit))
}

// Starts a switch's motor, unless it already lies that way.
pub inline fn Layout.set_switch(edit self, section: SectionId, takes_branch: Bool) {
  if @branches.has(section) == takes_branch { return }
  :switch(throw_time) = @track.sections[section].kind else panic("only a switch has a branch")
  if @occupants[section] is some(train) { fail Accident { mishap: :moved_switch, train, section } }
  if takes_branch { @branches.add(section) } else { @branches.remove(section) }
  @locks_at[section] = @now + throw_time
  @throw_count += 1
}

// The trains have only gone along their roads, and have entered no other sections.
pub spec fn Layout.has_rolled_from(self, earlier: Layout) -> Bool {
  identical(@track, earlier.track)
    and identical(@branches, earlier.branches)
    and @locks_at == earlier.locks_at
    and @locomotives.size == earlier.locomotives.size
    and (every train, engine in @locomotives {
      engine.is_on_road(@track) and engine.has_rolled_from(earlier.locomotives[train])
    })
    and every section, occupant in @occupants {
      if occupant is some(train) {
        earlier.occupants.get(section) == some(occupant)
          or (train < @locomotives.size and earlier.locomotives[train].is_bound_for(section))
      }
    }
}

proof fn rolls_on(first: Layout, second: Layout, third: Layout) {
  require second.has_rolled_from(first), third.has_rolled_from(second)
  claim third.has_rolled_from(first)

  prove every train, engine in second.locomotives {
    every section: Int {
      if engine.is_bound_for(section) { first.locomotives[train].is_bound_for(section) }
    }
  }
}

proof fn stays_clear(earlier: Layout, layout: Layout, train: TrainId) {
  require layout.has_rolled_from(earlier), train < layout.locomotives.size
  require earlier.is_clear_for(earlier.locomotives[train], earlier.now)
  claim layout.is_clear_for(layout.locomotives[train], earlier.now)

  // These two steps only keep the proof quick.
  prove layout.locomotives[train].is_on_road(layout.track)
  prove layout.locomotives[train].has_rolled_from(earlier.locomotives[train])
}

// Moves everything on to `end`, or to the first tick before it in which a detector goes off.
pub inline fn Layout.run_until(edit self, end: Int) {
  require @now < end < never_tick
  proved require @is_up_to_date()
  spec was = old self
  spec is_clear = every engine in was.locomotives { was.is_clear_for(engine, was.now) }
  claim if succeeds { @is_up_to_date() and old @now < @now <= end }

  // Trains whose roads are clear keep to them.
  claim if is_clear {
    @has_rolled_from(was) and span_no_more(@locomotives, was.locomotives)
  }

  claim if is_clear {
    never fails Accident { mishap: :derailment | :buffer_stop | :moved_switch, .. }
  }

  claim if is_clear and fails Accident { mishap: :collision, train, section } {
    was.locomotives.get(train) is some(engine)
      and engine.is_bound_for(section)
      and @occupants.get(section) is some(some(_))
  }

  var stop = if @fades.first() is some(fade) { min(fade.at, end) } else { end }
  while @agenda.first_time() <= stop {
    invariant old @now <= @now <= stop
      and old @now < stop <= end
      and @has_done_all_before(max(@now, old @now + 1))
    invariant every fade in @fades.items() { stop <= fade.at }

    // Each joint that's passed only takes a train along its road.
    invariant if is_clear { @has_rolled_from(was) }

    @now = @agenda.first_time()
    train = @agenda.first_train()
    engine = @locomotives[train]
    if @now > engine.trip.end() {
      fail Accident { mishap: :fouled_line, train, section: engine.head.section }
    }

    spec before = self
    prove if is_clear { @is_clear_for(engine, was.now) } by { stays_clear(was, self, train) }
    prove @agenda.time_of(train) == @now
      and engine.may_be_due(@now)
      and engine.next_joint() < engine.trip.last_odometer()

    // The ends move on in the order that they came to their joints, since on a small oval the head
    // may enter the section that the tail has just left.
    if engine.tail.leaves_at <= engine.head_leaves_at {
      @advance_tail(train)
      stop = min(stop, @now + detector_lag)
    } else {
      @advance_head(train)
    }

    @agenda.set(train, @locomotives[train].next_event(@track, proof_only(@now)))
    prove if is_clear { @has_rolled_from(was) } by { rolls_on(was, before, self) }
  }

  @now = stop
  @turn_off_detectors()
}

// Returns when the train next passes a joint. One that's going to stand outside a siding is due
// when it does.
inline fn Locomotive.next_event(self, track: Track, from: ProofOnly<Int>) -> Int {
  proved require @is_quiet_until(from) and from <= min(@trip.end() + 1, never_tick)
  claim result >= from and @may_be_due(result) and @is_quiet_until(min(result, never_tick))

  proof never_goes_back(@trip, @trip.start(), from - 1)
  var time = @trip.passes(@next_joint())
  prove if time < from { false } by { never_goes_back(@trip, time, from - 1) }
  prove if time > never_tick { @is_quiet_until(never_tick) } by {
    never_goes_back(@trip, never_tick - 1, time - 1)
  }

  proof can_always_stop(@trip, never_tick - 1)
  if time == never_tick {
    is_in_siding = @ahead_of_tail.is_empty() and track.sections[@head.section].kind is :siding
    if not is_in_siding { time = @trip.end() + 1 }
  }

  time
}

inline fn Layout.advance_head(edit self, train: TrainId) {
  proved require train < @locomotives.size and @has_all_on_record()
  claim @has_all_on_record()
  claim if fails { identical(self, old self) }
  spec was = old @locomotives[train]
  spec is_clear =
    (old self).is_clear_for(was, old @now - 1) and was.head_leaves_at < was.trip.last_odometer()
  claim @locomotives.size == (old @locomotives).size and every other in 0..@locomotives.size {
    other == train or identical(@locomotives[other], (old @locomotives)[other])
  }

  claim identical(@locomotives[train].trip, was.trip)
    and @locomotives[train].next_joint() >= was.next_joint()
  claim if is_clear {
    @locomotives[train].is_on_road(@track) and @locomotives[train].has_rolled_from(was)
  }

  claim if is_clear {
    every section, occupant in @occupants {
      (old @occupants).get(section) == some(occupant)
        or (occupant == train and was.is_bound_for(section))
    }
  }

  claim if is_clear { span_no_more(@locomotives, old @locomotives) }
  claim if is_clear and fails Accident { mishap, train: culprit, section } {
    mishap is :collision
      and culprit == train
      and was.is_bound_for(section)
      and @occupants.get(section) is some(some(_))
  }

  prove if is_clear {
    was.road.size > 1
      and @track.joins(was.head, was.road[1].passage)
      and is_road(@track, was.road[1..])
  }

  prove if is_clear {
    is_onward(
      @track,
      was.head.section,
      was.head.exit,
      @onward[4 * was.head.section + was.head.exit],
    )
  }

  edit engine = @locomotives[train]
  onward = @onward[4 * engine.head.section + engine.head.exit]
    else fail Accident { mishap: :buffer_stop, train, section: engine.head.section }
  section = onward.section
  if @occupants[section] is not none { fail Accident { mishap: :collision, train, section } }
  if @now <= @locks_at[section] { fail Accident { mishap: :derailment, train, section } }
  exit = onward.exits[Int(@branches.has(section))]
    else fail Accident { mishap: :derailment, train, section }

  engine.enter(Passage { section, entry: onward.entry, exit }, onward.length)
  @occupants[section] = train
  @detected.add(section)
}

inline fn Layout.advance_tail(edit self, train: TrainId) {
  proved require @has_all_on_record()
    and @locomotives.get(train) is some(engine)
    and engine.trip.start() <= @now
    and engine.tail.leaves_at < engine.trip.odometer_at(@now)
  claim @has_all_on_record() and span_no_more(@locomotives, old @locomotives)

  spec was = @locomotives[train]
  proof stays_beyond(was.trip, @now)
  left = @locomotives[train].leave()
  @occupants[left] = none
  @vacated_at[left] = @now
  @fades.push_back(Fade { section: left, at: @now + detector_lag })
}

// A detector stays on if a car has come back since its lag began.
inline fn Layout.turn_off_detectors(edit self) {
  proved require @has_done_all_before(@now)
  claim are_due(@fades.items(), @now + 1, @now + detector_lag)

  @gone_off.clear()
  while @fades.first() is some(fade) and fade.at == @now {
    section = fade.section
    _ = @fades.pop_front()
    if @occupants[section] is none and @vacated_at[section] + detector_lag == @now {
      @detected.remove(section)
      @gone_off.push(section)
    }
  }
}
