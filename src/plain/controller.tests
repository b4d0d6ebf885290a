// The plain controller, which looks at every train in every tick.
import ../logbook { Obstacle }
import ./dispatcher { Dispatcher }
import ./layout { Layout }
import ./limits
import ../motion { Governor }
import ../network { Network, PlaceId, RouteId }
import ../plan { Plan, TrainId }
import ../track { Passage, Section, SectionId, Track, clearance }
import ../units { Delay, Length, Speed }

pub type Phase =
  | running(ask_at: Int)  // It will need another route.
  | asking
  | setting(RouteId)  // It has the route, whose switches may still be moving.
  | stopping(dwell: Delay)
  | dwelling(until: Int)

// A section to be given up, and the point at which the train's tail leaves it.
type Release { section: SectionId, left_at: Int }

pub type Driver {
  governor: Governor,
  length: Length,
  pub readonly phase: Phase = :running(0),
  pub readonly place: PlaceId,  // Where its reservation ends.
  reserved_to: Int = clearance,  // The far end of that siding.
  stop_at: Int = 0,  // How far it may go. This never moves back, or beyond the reservation.
  releases: Deque<Release> = Deque(),  // The rest of its reservation, from its tail.
  pub readonly stop_count: Int = 0,
}

pub type Controller {
  pub readonly plan: Plan,
  track: Track,
  pub readonly has_limits: Bool,
  pub readonly network: Network,
  pub readonly dispatcher: Dispatcher,
  pub readonly drivers: List<Driver>,
}

pub fn Controller.new(plan: Plan) -> Controller {
  for spare_detours in 0..2 {
    return Controller.on(plan, Network.new(plan, spare_detours)) catch _ { continue }
  }

  Controller.on(plan, Network.new(plan, spare_detours: 2))
}

fn Controller.on(plan: Plan, take network: Network) -> Controller {
  drivers = List.filled_by(plan.trains.size, id => Driver {
    governor: Governor.new(plan.trains[id].motor),
    length: plan.trains[id].length,
    place: network.homes[id],
  })

  dispatcher = Dispatcher.new(plan, network)
  has_limits = plan.track.sections.any(section => not section.limits.is_empty())
  Controller { plan, track: plan.track, has_limits, dispatcher, network, drivers }
}

// Gives the layout its commands for the next tick.
pub fn Controller.step(edit self, edit layout: Layout) {
  for train in 0..@drivers.size {
    @release_behind(train, layout)
    @advance_phase(train, edit layout)
    engine = layout.locomotives[train]
    room = @drivers[train].stop_at - engine.odometer
    throttle = @drivers[train].governor.throttle(engine.speed, room)
    layout.set_throttle(train, @within_limits(train, layout, throttle))
  }

  while @dispatcher.grant(@network, layout.detected, layout.now) is some(route) {
    layout.set_switches(@dispatcher.locks.branches)
    @extend_reservation(route)
  }
}

// Lowers a throttle for the sections under a train, and for those that the rails lead it into.
fn Controller.within_limits(self, train: TrainId, layout: Layout, throttle: Speed) -> Speed {
  if throttle == 0 or not @has_limits { return throttle }
  engine = layout.locomotives[train]
  var speed: Int = throttle, way = engine.head, joint = engine.head_leaves_at
  for under in engine.body() { speed = min(speed, @speed_in(train, under)) }
  while joint < @drivers[train].stop_at {
    entry = @track.beyond(way) else panic("a train is bound for a buffer stop")
    ways = @track.passages_from(entry)
    way = ways[Int(ways.size == 2 and layout.branches.has(entry.section))]
    limit = @speed_in(train, way)
    braking = @plan.trains[train].motor.braking
    while limits.distance_above(limit, speed, braking) > joint - engine.odometer { speed -= 1 }

    joint += @track.sections[way.section].length
  }

  Speed(speed)
}

pub fn Controller.speed_in(self, train: TrainId, way: Passage) -> Int {
  limits.speed_in(@plan, train, way.section, @track.takes_branch(way))
}

// Returns why a train can't go beyond the route that it's on, or none if it doesn't want to yet.
pub fn Controller.obstacle(self, train: TrainId) -> Obstacle? {
  match @drivers[train].phase {
    :asking => @dispatcher.obstacles[train]
    :setting(_) => Obstacle {
      cause: :switches_moving,
      section: @network.places[@drivers[train].place].siding(),
    }
    :running(_) | :stopping(_) | :dwelling(_) => none
  }
}

// A section is given up once the odometer and its detector agree that the train has left it.
inline fn Controller.release_behind(edit self, train: TrainId, layout: Layout) {
  edit releases = @drivers[train].releases
  while releases.first() is some(rear) and layout.locomotives[train].odometer > rear.left_at {
    if not @dispatcher.release(train, rear.section, layout.detected) { return }
    _ = releases.pop_front()
  }
}

inline fn Controller.advance_phase(edit self, train: TrainId, edit layout: Layout) {
  odometer = layout.locomotives[train].odometer
  match @drivers[train].phase {
    :running(ask_at) => if odometer >= ask_at { @ask(train, layout.now) }
    :asking => {}
    :setting(route) => if not layout.moving.has_any(
      @network.routes[route].course.request.sections
    ) {
      @clear_to_go(train, route)
    }
    :stopping(dwell) => if odometer == @drivers[train].stop_at
        and layout.locomotives[train].speed == 0 {
      @drivers[train].phase = :dwelling(layout.now + dwell)
      @drivers[train].stop_count += 1
    }
    :dwelling(until) => if layout.now >= until { @finish_stop(train, edit layout) }
  }
}

fn Controller.ask(edit self, train: TrainId, now: Int) {
  @drivers[train].phase = :asking
  @dispatcher.ask(train, now)
}

fn Controller.extend_reservation(edit self, id: RouteId) {
  route = @network.routes[id]
  edit driver = @drivers[route.train]
  destination = @network.places[route.to].siding()
  var section = @network.places[route.from].siding()
  for passage in route.course.passages {
    // A route round an oval may end in the siding that it starts from, which then stays reserved.
    if section != destination {
      driver.releases.push_back(Release { section, left_at: driver.reserved_to + driver.length })
    }

    section = passage.section
    driver.reserved_to += @track.sections[section].length
  }

  driver.place = route.to
  driver.phase = :setting(id)
}

// Lets a train use its new route, now that all of the switches have locked.
fn Controller.clear_to_go(edit self, train: TrainId, route: RouteId) {
  edit driver = @drivers[train]
  place = @network.places[driver.place]
  driver.stop_at = driver.reserved_to - clearance
  driver.phase = match place.dwell() {
    some(dwell) => {
      way = @network.routes[route].course.passages.last() else panic("a route ends in a siding")
      driver.aim_at_mark(@track.sections[way.section], way)
      :stopping(dwell)
    }
    none => {
      // It asks in time for the next switches to have moved before it would have to brake.
      lead = @network.routes[place.routes[0]].course.throw_time + ticks_to_answer
      :running(
        driver.stop_at - driver.governor.braking_point - lead * driver.governor.motor.top_speed
      )
    }
  }
}

// The train's middle is to be at any mark, so far as that leaves its ends clear of the joints.
fn Driver.aim_at_mark(edit self, siding: Section, way: Passage) {
  mark = siding.mark else return
  enters_at = @reserved_to - siding.length
  middle = if way.exit == 1 { enters_at + mark } else { @reserved_to - mark }
  @stop_at = min(@stop_at, middle + @length / 2)
  if @stop_at - @length < enters_at + clearance { @stop_at = enters_at + clearance + @length }
}

// From asking for a route that's free and already set, to the first tick that can use it.
const ticks_to_answer = 3

fn Controller.finish_stop(edit self, train: TrainId, edit layout: Layout) {
  edit driver = @drivers[train]
  place = @network.places[driver.place]
  if place.stage.action is some(:stop_and_reverse(_)) {
    layout.reverse(train)
    driver.reserved_to = layout.locomotives[train].head_leaves_at
  }

  @ask(train, layout.now)
}
