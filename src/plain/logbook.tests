// The plain logbook, which counts a tick at a time.
import ../limit_times { LimitTime }
import ../logbook { Obstacle, Share, Spot, Timesheet, Wait }
import ./controller { Controller }
import ./layout { Layout }
import ../plan { TrainId }
import ../track { SectionId }

type Spots = Map<(TrainId, SectionId), Spot>

pub type Logbook {
  pub readonly long_wait: Int,
  pub readonly timesheets: List<Timesheet>,
  waits: List<Wait?>,  // The wait that each train is in now.
  spots: Spots = Map(),
  at_limits: Map<(SectionId, TrainId), Int> = Map(),  // The ticks spent at each speed limit.
}

pub fn Logbook.new(train_count: Size, long_wait: Int) -> Logbook {
  Logbook {
    long_wait,
    timesheets: List.filled(train_count, Timesheet {}),
    waits: List.filled(train_count, none),
  }
}

// Records the tick that has just ended.
pub fn Logbook.record(edit self, controller: Controller, layout: Layout) {
  for train, engine in layout.locomotives {
    if engine.speed > 0 {
      if @waits[train] is not none { @end_wait(train) }
      if controller.has_limits { @record_limit_times(train, controller, layout) }
    } else if controller.obstacle(train) is some(obstacle) {
      if @waits[train] is none {
        @waits[train] = Wait { train, siding: engine.head.section, start: layout.now - 1 }
      }

      @record_waiting(train, obstacle)
    } else {
      @timesheets[train].at_stops += 1
    }
  }
}

fn Logbook.record_limit_times(edit self, train: TrainId, controller: Controller, layout: Layout) {
  engine = layout.locomotives[train]
  if engine.speed == controller.plan.trains[train].motor.top_speed { return }
  ways = (engine.just_left + engine.body()).filter(way => {
    controller.speed_in(train, way) == engine.speed
  })

  for section in Set.of(ways.map(way => way.section)) { @at_limits.increment((section, train)) }
}

pub fn Logbook.limit_times(self) -> List<LimitTime> {
  @at_limits.keys().sorted().chunks_by(key => key.0).map(keys => LimitTime {
    section: keys[0].0,
    trains: keys.map(key => key.1),
    ticks: keys.sum(key => @at_limits[key]),
  })
}

fn Logbook.record_waiting(edit self, train: TrainId, obstacle: Obstacle) {
  edit wait = @waits[train] else panic("the wait has begun")
  at = wait.shares.find_last_where(share => share.cause == obstacle.cause) else wait.shares.size
  if at == wait.shares.size { wait.shares.push(Share { cause: obstacle.cause }) }
  wait.shares[at].sections.push_unique(obstacle.section)
  wait.shares[at].ticks += 1
  wait.ticks += 1

  edit sheet = @timesheets[train]
  sheet.waiting += 1
  sheet.longest_wait = max(sheet.longest_wait, wait.ticks)
}

fn Logbook.end_wait(edit self, train: TrainId) {
  if @waits[train].take() is some(wait) and wait.ticks >= @long_wait { add_wait(edit @spots, wait) }
}

fn add_wait(edit spots: Spots, wait: Wait) {
  edit spot =
    spots.get_or_insert_by((wait.train, wait.siding), () => Spot { count: 0, longest: wait })
  spot.count += 1
  if wait.ticks > spot.longest.ticks { spot.longest = wait }
}

// Returns the places with long waits, worst first. It counts those that haven't ended.
pub fn Logbook.worst_spots(self) -> List<Spot> {
  var spots = copy @spots
  for current in @waits {
    if current is some(wait) and wait.ticks >= @long_wait { add_wait(edit spots, wait) }
  }

  spots.values().sorted_by(spot => -spot.longest.ticks)
}
