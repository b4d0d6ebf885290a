// Drives the trains. From the layout it reads only the clock, the detectors, when switches will
// have moved, and each locomotive's speed and odometer, now and as they will be. A point along a
// train's way is given as the odometer's reading when the train's head gets there.
part proofs/controller

import ./agenda { Agenda }
import ./dispatcher { Dispatcher }
import ./logbook { Logbook, Obstacle }
import ./layout { Accident, Layout, Locomotive, no_joint_is_skipped, span_no_more }
import ./liveness { is_live, is_open, played, was_always_live }
import ./motion { Governor }
import ./network { Network, PlaceId, RouteId }
import ./paths { is_along_rails }
import ./plan { Plan, TrainId }
import ./restrictions {
  Restrictions, are_obeyed, can_all_be_kept, govern_a_longer_road, govern_a_new_trip,
  govern_as_it_rolls, govern_at_rest, grow_on,
}
import ./track { Mask, Passage, SectionId, Stretch, Track, clearance, is_road }
import ./trip { can_always_stop }
import ./units { Delay, Length, never_tick }

pub type Phase =
  | running  // It will need another route.
  | asking
  | setting  // It has the route, whose switches may still be moving.
  | stopping(dwell: Delay)
  | dwelling(until: Int)

// A section to be given up, and the point at which the train's tail leaves it.
type Release { section: SectionId, left_at: Int }

pub type Driver {
  governor: Governor,
  length: Length,
  pub readonly phase: Phase = :running,
  pub readonly place: PlaceId,  // Where its reservation ends.
  reserved_to: Int = clearance,  // The far end of that siding.
  stop_at: Int = 0,  // How far it may go. This never moves back, or beyond the reservation.
  releases: Deque<Release> = Deque(),  // The rest of its reservation, from its tail.
  pub readonly restrictions: Restrictions,
  pub readonly stop_count: Int = 0,
}

pub type Controller {
  track: Track,
  pub readonly network: Network,
  pub readonly dispatcher: Dispatcher,
  pub readonly drivers: List<Driver>,
  agenda: Agenda,  // When each driver's phase ends.
  // All the routes that trains have been given.
  history: ProofOnly<List<RouteId>> = proof_only([]),
}

// Each one makes the network larger, and a plan that needs more is very rare.
const max_spare_detours = 2

// Trains are only sent the long way round for each other if they can't be kept running without
// that.
pub fn Controller.new(plan: Plan) -> Controller {
  claim if succeeds { result.is_new(plan) and result.has_done_all_before(0) }

  for spare_detours in 0..max_spare_detours {
    network = Network.new(plan, spare_detours)
    if not network.omits_detours { return Controller.on(plan, network) }
    return Controller.on(plan, network) catch _ { continue }
  }

  Controller.on(plan, Network.new(plan, max_spare_detours))
}

fn Controller.on(plan: Plan, take network: Network) -> Controller {
  proved require identical(network.plan, plan) and network.homes.size == plan.trains.size
  claim if succeeds { result.is_new(plan) and result.has_done_all_before(0) }

  drivers = List.filled_by(plan.trains.size, id => Driver {
    governor: Governor.new(plan.trains[id].motor),
    length: plan.trains[id].length,
    place: network.homes[id],
    restrictions: Restrictions.new(plan, id, network.places[network.homes[id]].stage.departure),
  })

  var agenda = Agenda.new(drivers.size)
  for train in 0..drivers.size { agenda.set(train, 0) }
  dispatcher = Dispatcher.new(plan, network)
  Controller { track: plan.track, dispatcher, network, drivers, agenda }
}

// No driver's phase is due to end before this time.
pub spec fn Controller.has_done_all_before(self, time: Int) -> Bool {
  every train: Int { @agenda.time_of(train) >= time }
}

// Gives the layout its commands for the next tick. Returns when it next has to be called, which it
// also has to be whenever a detector goes off.
pub inline fn Controller.step(edit self, edit layout: Layout, edit logbook: Logbook) -> Int {
  proved require @commands(layout)
  claim if succeeds { @commands(layout) and layout.now == old layout.now }
  claim never fails Accident { mishap: :collision | :derailment | :buffer_stop | :moved_switch, .. }

  // All that was due has been done, and nothing more is until the time that it returns.
  proved require @has_done_all_before(layout.now)
  claim if succeeds { result > layout.now and @has_done_all_before(result) }
  claim if succeeds {
    every time: Int {
      if layout.now < time < result { not @dispatcher.is_review_due(time) }
    }
  }

  claim if succeeds { @dispatcher.has_answered_all(@network) }
  claim if succeeds { @only_drives_routed(layout, old self, old layout) }

  // The dispatcher is always offered a review, and is told the true time.
  claim if succeeds { Dispatcher.review called }
  claim before Dispatcher.review(_, _, time) { time == old layout.now }
  claim before Dispatcher.ask(_, _, _, time) { time == old layout.now }

  now = layout.now
  for section in layout.gone_off { @release_behind(@dispatcher.owners[section], layout) }

  while @agenda.first_time() == now {
    invariant @has_done_all_before(now)
    invariant @only_drives_routed(layout, old self, old layout)

    train = @agenda.first_train()
    next = @advance_phase(train, edit layout, edit logbook)
    spec before = self
    @agenda.set(train, max(next, now + 1))
    proof ignores_the_rest(before, self, layout, train)
  }

  spec before = self
  @dispatcher.review(@network, now)
  proof ignores_the_rest(before, self, layout, -1)
  loop {
    invariant @has_done_all_before(now + 1)
    invariant @only_drives_routed(layout, old self, old layout)

    spec unrecalled = self
    @dispatcher.recall(@network, now)
    proof ignores_the_rest(unrecalled, self, layout, -1)
    spec ungranted = self
    route = @dispatcher.grant(@network, layout.detected, now, edit logbook) else {
      proof ignores_the_rest(ungranted, self, layout, -1)
      break
    }

    @extend_reservation(route, edit layout, edit logbook, proof_only(ungranted))
  }

  min(@agenda.first_time(), @dispatcher.next_review(now))
}

// A section is given up once the odometer and its detector agree that the train has left it.
inline fn Controller.release_behind(edit self, train: TrainId, layout: Layout) {
  proved require @commands(layout)
  claim @commands(layout) and identical(@agenda, old @agenda)
  claim @only_drives_routed(layout, old self, layout)

  odometer = layout.odometer(train)
  proof no_joint_is_skipped(layout, train)
  while @drivers[train].releases.first() is some(rear) and odometer > rear.left_at {
    // Giving up one section leaves the rest of the picture true.
    invariant @commands(layout) and identical(@agenda, old @agenda)

    spec before = self
    section = rear.section
    if not @dispatcher.release(proof_only(@network), train, section, layout.detected) { return }

    _ = @drivers[train].releases.pop_front()

    // Some of the parts are proved first, to keep the search short.
    spec engine = layout.locomotives[train]
    prove before.is_in_hand(train, layout) and @drivers[train].matches(@network, train, engine)
    prove @is_in_hand(train, layout)
    prove every other in 0..@drivers.size {
      other == train or (before.is_in_hand(other, layout) and @is_in_hand(other, layout))
    }
  }
}

// Returns when the new phase ends.
inline fn Controller.advance_phase(
  edit self,
  train: TrainId,
  edit layout: Layout,
  edit logbook: Logbook,
) -> Int {
  proved require @commands(layout) and @agenda.time_of(train) == layout.now
  claim if succeeds { @commands(layout) and layout.now == old layout.now }
  claim never fails Accident { mishap: :collision | :derailment | :buffer_stop | :moved_switch, .. }
  claim if succeeds {
    @drivers.get(train) is some(driver) and driver.phase is not :setting
  }

  claim identical(@agenda, old @agenda)
  claim if succeeds { @only_drives_routed(layout, old self, old layout) }

  match @drivers[train].phase {
    :running => {}
    :asking => panic("only a route ends a train's asking")
    :setting => return @clear_to_go(train, edit layout, edit logbook)
    :stopping(dwell) => {
      @drivers[train].phase = :dwelling(layout.now + dwell)
      @drivers[train].stop_count += 1
      return layout.now + dwell
    }
    :dwelling(_) => @finish_stop(train, edit layout, edit logbook)
  }

  spec before = self
  @drivers[train].phase = :asking
  @dispatcher.ask(@network, train, layout.now)
  proof leaves_the_others(before, layout, self, layout, train)
  never_tick
}

inline fn Controller.extend_reservation(
  edit self,
  id: RouteId,
  edit layout: Layout,
  edit logbook: Logbook,
  earlier: ProofOnly<Controller>,
) {
  proved require earlier.commands(layout) and @has_granted(earlier, id, layout.detected)
  claim succeeds and @commands(layout) and layout.now == old layout.now
  claim if (old self).has_done_all_before(layout.now + 1) { @has_done_all_before(layout.now + 1) }
  claim @only_drives_routed(layout, old self, old layout)

  route = @network.routes[id]
  train = route.train
  if @drivers[train].phase is not :asking or @drivers[train].place != route.from {
    panic("a train only gets a route that it has asked for")
  }

  spec was = layout
  spec reservation = @dispatcher.locks.reservations[train]
  from = @network.places[route.from].siding()
  destination = @network.places[route.to].siding()
  proof can_extend(earlier, self, layout, id)
  proof is_a_move(earlier, self, layout, id)
  ready_at = set_switches(edit layout, route.course.passages, @dispatcher.locks.branches)
  var road = copy layout.locomotives[train].road
  edit driver = @drivers[train]
  driver.take_on(@track, route.course.passages, from, destination, edit road)
  driver.place = route.to
  driver.phase = :setting
  @history = proof_only(@history + [id])
  layout.foresee(train, road)
  @agenda.set(train, ready_at)
  logbook.note(train, Obstacle { cause: :switches_moving, section: destination }, layout.now)
  prove @history[..@history.size - 1] == earlier.history
  prove @has_played()
  prove @drivers[train].matches(@network, train, layout.locomotives[train])
  prove @drivers[train].is_within(
    @track,
    layout.locomotives[train].road,
    reservation,
    @dispatcher.locks.branches,
  )
  prove every section: Int {
    if earlier.dispatcher.locks.reserved.has(section) {
      layout.lock_time(section) == was.lock_time(section)
    }
  }

  prove @drivers[train].waits_for_switches(
    layout,
    layout.locomotives[train].road,
    @agenda.time_of(train),
  )
  proof govern_a_longer_road(
    earlier.drivers[train].restrictions,
    @drivers[train].restrictions,
    @track,
    train,
    was.locomotives[train],
    layout.locomotives[train],
    layout.now,
    earlier.drivers[train].reserved_to,
  )
  prove @is_in_hand(train, layout)
  prove every other in 0..@drivers.size {
    other == train or (earlier.is_in_hand(other, was) and @is_in_hand(other, layout))
  }
}

// Sets the layout's switches along a route as the interlocking says, and returns when they'll all
// have locked.
inline fn set_switches(edit layout: Layout, passages: [Passage], branches: Mask) -> Int {
  spec was = old layout
  proved require layout.is_up_to_date()
  proved require every section: Int {
    layout.branches.has(section) == branches.has(section)
      or (not layout.detected.has(section)
        and any passage in passages { passage.section == section })
  }

  claim succeeds and layout.is_up_to_date() and has_only_switched(was, layout, branches)
  claim every section: Int { layout.branches.has(section) == branches.has(section) }
  claim succeeds
    and result > layout.now
    and every passage in passages { layout.lock_time(passage.section) <= result }

  var ready_at = layout.now + 1
  for done, passage in passages {
    invariant layout.is_up_to_date()
      and has_only_switched(was, layout, branches)
      and ready_at > layout.now
    invariant every n in 0..done {
      layout.branches.has(passages[n].section) == branches.has(passages[n].section)
        and layout.lock_time(passages[n].section) <= ready_at
    }

    layout.set_switch(passage.section, branches.has(passage.section))
    ready_at = max(ready_at, layout.locks_at[passage.section])
  }

  ready_at
}

// Adds a route from one siding to another to the reservation, and to the road ahead of the train.
inline fn Driver.take_on(
  edit self,
  track: Track,
  passages: [Passage],
  from: SectionId,
  destination: SectionId,
  edit road: ProofOnly<List<Stretch>>,
) {
  spec was = old self
  spec first_road = old road
  proved require can_take_on(self, track, passages, from, destination, road)
  claim @has_taken_on(was, track, passages, from, first_road, road, passages.size)
  claim @has_looked_ahead(was, track, first_road, road)

  var section = from
  for done, passage in passages {
    invariant @has_taken_on(was, track, passages, from, first_road, road, done)
    invariant section == road[road.size - 1].passage.section

    // Each section's limit is added along with its stretch of road.
    invariant @has_looked_ahead(was, track, first_road, road)

    spec before = self

    // A route round an oval may end in the siding that it starts from, which then stays reserved.
    if section != destination {
      @releases.push_back(Release { section, left_at: @reserved_to + @length })
    }

    section = passage.section
    @reserved_to += track.sections[section].length
    @restrictions.add(track, passage, @reserved_to)
    proof grow_on(
      was.restrictions, before.restrictions, @restrictions, track, was.reserved_to,
      before.reserved_to,
    )
    road = proof_only(road + [Stretch { passage, end: @reserved_to }])
  }
}

// Lets a train use its new route, now that all of the switches have locked. Returns when it will
// have stopped, or has to ask for the next.
inline fn Controller.clear_to_go(
  edit self,
  train: TrainId,
  edit layout: Layout,
  edit logbook: Logbook,
) -> Int {
  proved require @commands(layout) and @agenda.time_of(train) == layout.now
  proved require @drivers.get(train) is some(found) and found.phase is :setting
  claim if succeeds { @commands(layout) and layout.now == old layout.now }
  claim @drivers.get(train) is some(found) and found.phase is not :setting

  // It makes a stop just if its place calls for one. If not, it's bound for the siding's far end.
  claim @drivers.get(train) is some(found) and match @network.places[found.place].dwell() {
    some(dwell) => found.phase == :stopping(dwell)
    none => found.phase is :running and found.stop_at == found.reserved_to - 20_000
  }

  prove @is_in_hand(train, layout)
  proof no_joint_is_skipped(layout, train)
  proof can_always_stop(layout.locomotives[train].trip, layout.now)
  spec limits = @drivers[train].restrictions
  proof can_all_be_kept(limits, @track, train, layout.locomotives[train], layout.now)
  edit driver = @drivers[train]
  place = @network.places[driver.place]
  driver.stop_at = driver.reserved_to - place.room_ahead(@track, driver.length)
  state = layout.state_of(train)
  logbook.limit_times.add(
    train,
    driver.restrictions.items,
    layout.locomotives[train].trip,
    layout.now,
  )
  approach = driver.restrictions.approach(driver.governor.motor, state, driver.stop_at)
  room = driver.stop_at - approach.last.odometer
  layout.drive(train, approach, trip.quickest(driver.governor, approach.last.speed, room))
  begun = layout.locomotives[train].trip
  if begun.last_odometer() != driver.stop_at { panic("a trip ends at the end of its room") }
  proof govern_a_new_trip(
    limits,
    driver.restrictions,
    old layout,
    train,
    layout.locomotives[train],
    approach,
  )
  logbook.set_off(train, layout.now, begun.end(), place.siding())
  if place.dwell() is some(dwell) {
    driver.phase = :stopping(dwell)
    prove @is_in_hand(train, layout)
    proof leaves_the_others(old self, old layout, self, layout, train)
    return begun.end() + 1
  }

  // It asks in time for the next switches to have moved before it would have to brake.
  driver.phase = :running
  lead = @network.routes[place.routes[0]].course.throw_time + ticks_to_answer
  ask_at = driver.stop_at - driver.governor.braking_point - lead * driver.governor.motor.top_speed
  prove @is_in_hand(train, layout)
  if ask_at <= state.odometer { layout.now } else { begun.passes(ask_at - 1) }
}

// From asking for a route that's free and already set, to the first tick that can use it.
const ticks_to_answer = 3

inline fn Controller.finish_stop(
  edit self,
  train: TrainId,
  edit layout: Layout,
  edit logbook: Logbook,
) {
  proved require @commands(layout)
  proved require @drivers.get(train) is some(found) and found.phase is :dwelling(_)
  claim if succeeds { @commands(layout) and layout.now == old layout.now }
  claim never fails Accident { mishap: :collision | :derailment | :buffer_stop | :moved_switch, .. }
  claim if succeeds {
    @drivers.get(train) is some(found) and found.phase is :running
  }

  prove @is_in_hand(train, layout)
  edit driver = @drivers[train]
  place = @network.places[driver.place]
  if place.stage.action is some(:stop_and_reverse(_)) {
    layout.reverse(train)
    prove (old layout).locomotives[train].road.size == 1
    ahead = driver.reserved_to - driver.stop_at
    behind_tail = @track.sections[place.siding()].length - ahead - driver.length
    driver.reserved_to = driver.stop_at + behind_tail

    // The limit that it came in under would last until it had left by the siding's other end.
    logbook.limit_times.add(
      train,
      driver.restrictions.items,
      layout.locomotives[train].trip,
      layout.now,
    )
    driver.restrictions.clear()
    driver.restrictions.add(@track, place.stage.departure, driver.reserved_to)
    proof govern_at_rest(driver.restrictions, @track, train, layout.locomotives[train], layout.now)
  }

  driver.phase = :running
  prove @is_in_hand(train, layout)
  proof leaves_the_others(old self, old layout, self, layout, train)
}

// At no time so far has any train been locked in.
pub spec fn Controller.was_always_live(self) -> Bool {
  every count in 0..=@history.size {
    played(@network, @network.homes, @history[..count]) is some(places)
      and is_live(@network, places)
  }
}

// Checks the dispatcher's way to keep every train running. One check covers the whole run so far.
pub fn Controller.check_live(edit self, layout: ProofOnly<Layout>) {
  proved require @commands(layout)
  claim @commands(layout) and @was_always_live()

  (approach, round) = @dispatcher.future(proof_only(@network))
  places = @drivers.map(driver => driver.place)
  if not liveness.shows_live(@network, places, approach, round) {
    panic("a train may be locked in")
  }

  prove every count in 0..=@history.size {
    played(@network, @network.homes, @history[..count]) is some(earlier)
      and is_live(@network, earlier)
  } by {
    was_always_live(@network, @network.homes, @history, count)
  }
}
