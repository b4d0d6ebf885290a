// Drives the trains. From the layout it reads only the clock, the detectors, when switches will
// have moved, and each locomotive's speed and odometer, now and as they will be. A point along a
// train's way is given as the odometer's reading when the train's head gets there.
import ./agenda { Agenda }
import ./dispatcher { Dispatcher }
import ./logbook { Logbook, Obstacle }
import ./layout { Layout }
import ./motion { Governor }
import ./network { Network, PlaceId, RouteId }
import ./plan { Plan, TrainId }
import ./track { SectionId, Track, clearance }
import ./trip
import ./units { Delay, Length, never_tick }

pub type Phase =
  | running  // It will need another route.
  | asking
  | setting  // It has the route, whose switches may still be moving.
  | stopping(dwell: Delay)
  | dwelling(until: Int)

// A reserved section, and the point at which the train's tail leaves it.
type Holding { section: SectionId, left_at: Int }

pub type Driver {
  governor: Governor,
  length: Length,
  pub readonly phase: Phase = :running,
  pub readonly place: PlaceId,  // Where its reservation ends.
  reserved_to: Int = clearance,  // The far end of that siding.
  stop_at: Int = 0,  // How far it may go. This never moves back, or beyond the reservation.
  holdings: Deque<Holding> = Deque(),  // The rest of its reservation, from its tail.
  pub readonly stop_count: Int = 0,
}

pub type Controller {
  track: Track,
  pub readonly network: Network,
  pub readonly dispatcher: Dispatcher,
  pub readonly drivers: List<Driver>,
  agenda: Agenda,  // When each driver's phase ends.
}

pub fn Controller.new(plan: Plan) -> Controller {
  network = Network.new(plan)
  drivers = List.filled_by(plan.trains.size, id => Driver {
    governor: Governor.new(plan.trains[id].motor),
    length: plan.trains[id].length,
    place: network.homes[id],
  })

  var agenda = Agenda.new(drivers.size)
  for train in 0..drivers.size { agenda.set(train, 0) }
  dispatcher = Dispatcher.new(plan, network)
  Controller { track: plan.track, dispatcher, network, drivers, agenda }
}

// Gives the layout its commands for the next tick. Returns when it next has to be called, which it
// also has to be whenever a detector goes off.
pub inline fn Controller.step(edit self, edit layout: Layout, edit logbook: Logbook) -> Int {
  proved require layout.is_up_to_date()
  claim layout.is_up_to_date() and layout.now == old layout.now

  now = layout.now
  for section in layout.gone_off { @release_behind(@dispatcher.holders[section], layout) }
  while @agenda.first_time() == now {
    train = @agenda.first_train()
    next = @advance_phase(train, edit layout, edit logbook)
    @agenda.set(train, max(next, now + 1))
  }

  @dispatcher.review(@network, now)
  while @dispatcher.grant(@network, layout.detected, now, edit logbook) is some(route) {
    @extend_reservation(route, edit layout, edit logbook)
  }

  min(@agenda.first_time(), @dispatcher.next_review(now))
}

// A section is given up once the odometer and its detector agree that the train has left it.
inline fn Controller.release_behind(edit self, train: TrainId, layout: Layout) {
  edit holdings = @drivers[train].holdings
  odometer = layout.odometer(train)
  while holdings.first() is some(rear) and odometer > rear.left_at {
    if not @dispatcher.release(train, rear.section, layout.detected) { return }
    _ = holdings.pop_front()
  }
}

// Returns when the new phase ends.
inline fn Controller.advance_phase(
  edit self,
  train: TrainId,
  edit layout: Layout,
  edit logbook: Logbook,
) -> Int {
  proved require layout.is_up_to_date()
  claim layout.is_up_to_date() and layout.now == old layout.now

  match @drivers[train].phase {
    :running => {}
    :asking => panic("only a route ends a train's asking")
    :setting => return @clear_to_go(train, edit layout, edit logbook)
    :stopping(dwell) => {
      @drivers[train].phase = :dwelling(layout.now + dwell)
      @drivers[train].stop_count += 1
      return layout.now + dwell
    }
    :dwelling(_) => @finish_stop(train, edit layout)
  }

  @drivers[train].phase = :asking
  @dispatcher.ask(train, layout.now)
  never_tick
}

fn Controller.extend_reservation(
  edit self,
  id: RouteId,
  edit layout: Layout,
  edit logbook: Logbook,
) {
  proved require layout.is_up_to_date()
  claim layout.is_up_to_date() and layout.now == old layout.now

  route = @network.routes[id]
  edit driver = @drivers[route.train]
  destination = @network.places[route.to].siding()
  var section = @network.places[route.from].siding(), ready_at = layout.now + 1
  for passage in route.course.passages {
    // A route round an oval may end in the siding that it starts from, which then stays reserved.
    if section != destination {
      driver.holdings.push_back(Holding { section, left_at: driver.reserved_to + driver.length })
    }

    section = passage.section
    driver.reserved_to += @track.sections[section].length
    layout.set_switch(section, @dispatcher.locks.branches.has(section))
    ready_at = max(ready_at, layout.locks_at[section])
  }

  driver.place = route.to
  driver.phase = :setting
  @agenda.set(route.train, ready_at)
  logbook.note(route.train, Obstacle { cause: :switches_moving, section: destination }, layout.now)
}

// Lets a train use its new route, now that all of the switches have locked. Returns when it will
// have stopped, or has to ask for the next.
fn Controller.clear_to_go(
  edit self,
  train: TrainId,
  edit layout: Layout,
  edit logbook: Logbook,
) -> Int {
  proved require layout.is_up_to_date()
  claim layout.is_up_to_date() and layout.now == old layout.now

  edit driver = @drivers[train]
  place = @network.places[driver.place]
  driver.stop_at = driver.reserved_to - clearance
  (speed, odometer) = layout.locomotives[train].trip.at(layout.now)
  layout.drive(train, trip.quickest(driver.governor, speed, driver.stop_at - odometer))
  begun = layout.locomotives[train].trip
  if begun.last_odometer() != driver.stop_at { panic("a trip ends at the end of its room") }
  logbook.set_off(train, layout.now, begun.end(), place.siding())
  if place.dwell() is some(dwell) {
    driver.phase = :stopping(dwell)
    return begun.end() + 1
  }

  // It asks in time for the next switches to have moved before it would have to brake.
  driver.phase = :running
  lead = @network.routes[place.routes[0]].course.throw_time + ticks_to_answer
  ask_at = driver.stop_at - driver.governor.braking_point - lead * driver.governor.motor.top_speed
  if ask_at <= odometer { layout.now } else { begun.passes(ask_at - 1) }
}

// From asking for a route that's free and already set, to the first tick that can use it.
const ticks_to_answer = 3

fn Controller.finish_stop(edit self, train: TrainId, edit layout: Layout) {
  proved require layout.is_up_to_date()
  claim layout.is_up_to_date() and layout.now == old layout.now

  edit driver = @drivers[train]
  place = @network.places[driver.place]
  if place.stage.action is some(:stop_and_reverse(_)) {
    layout.reverse(train)
    behind_tail = @track.sections[place.siding()].length - clearance - driver.length
    driver.reserved_to = driver.stop_at + behind_tail
  }
}
