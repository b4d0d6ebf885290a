// The layout and its controller, running together.
import ./controller {
  Controller, drives_as_planned, limits_are_kept, roads_are_clear, starts_in_command,
  stays_in_command,
}
import ./limit_times { LimitTime }
import ./layout { Accident, Layout, no_car_is_missed, no_joint_is_skipped }
import ./logbook { Logbook }
import ./motion { braking_run }
import ./plan { Plan, TrainId }
import ./trip { can_always_stop, rests_at_its_end, obeys_momentum }

pub type Railway {
  pub readonly plan: Plan,
  pub readonly layout: Layout,
  pub readonly controller: Controller,
  pub readonly logbook: Logbook,
}

// This holds from the start of a run, until any accident.
pub spec fn Railway.is_sound(self) -> Bool {
  @controller.commands(@layout)
    and @controller.has_done_all_before(@layout.now)
    and identical(@controller.network.plan, @plan)
}

// The train's trip is over, and it hasn't been given another route.
pub spec fn Railway.has_pulled_up(self, train: Int) -> Bool {
  driver = @controller.drivers.get(train) else return false
  engine = @layout.locomotives.get(train) else return false
  @layout.now > engine.trip.end() and driver.phase is not :setting
}

// The logbook keeps the reasons for waits of at least `long_wait` ticks, at the worst `explained`
// places.
pub fn Railway.new(plan: Plan, long_wait: Int = 6_000, explained: Size = 5) -> Railway {
  claim if succeeds { result.is_sound() }

  controller = Controller.new(plan)
  starts = controller.network.starts()
  layout = Layout.new(plan.track, plan.trains, starts)
  logbook = Logbook.new(starts.map(start => start.section), long_wait, explained)
  proof starts_in_command(controller, layout, plan)
  Railway { plan, layout, controller, logbook }
}

// Runs until the clock shows `end`.
pub fn Railway.run_until(edit self, end: Int) {
  proved require @is_sound()
  claim if succeeds { @is_sound() }

  // No switch moves under a car, and no train derails, hits a buffer stop or runs into another.
  claim never fails Accident { mishap: :moved_switch | :derailment | :buffer_stop, .. }
  claim if fails Accident { mishap: :collision, train, section } {
    @layout.occupants.get(section) == some(some(train))
  }

  // Whenever the clock runs, every train is on a trip that keeps to the plan's speed limits.
  claim before Layout.run_until(layout, _) {
    every train, engine in layout.locomotives {
      engine.keeps_to_limits((old @plan).track, train, layout.now)
    }
  }

  // A train that has pulled up stays just where it is, until it's given its next route.
  claim if succeeds {
    every train in 0..@controller.drivers.size {
      if (old self).has_pulled_up(train)
          and @controller.routes_given(train) == (old @controller).routes_given(train) {
        @has_pulled_up(train)
          and identical(@layout.locomotives[train].trip, (old @layout).locomotives[train].trip)
      }
    }
  }

  while @layout.now < end {
    // Only the controller changes a trip, and only for a train that it has given a route.
    invariant @controller.only_drives_routed(@layout, old @controller, old @layout)

    next = @controller.step(edit @layout, edit @logbook)
    spec was = @layout
    proof roads_are_clear(@controller, was)
    proof limits_are_kept(@controller, was)
    @layout.run_until(min(next, end))
    proof stays_in_command(@controller, was, @layout)
  }
}

// Returns the time spent so far at each section's speed limit, in the plan's order.
pub fn Railway.limit_times(self) -> List<LimitTime> {
  var times = copy @logbook.limit_times
  for train, driver in @controller.drivers {
    times.add(train, driver.restrictions.items, @layout.locomotives[train].trip, @layout.now)
  }

  times.by_section()
}

// Panics unless there's a way for every train to keep running, which would be a bug in the search.
pub fn Railway.check_live(edit self) {
  proved require @is_sound()
  claim @is_sound() and @controller.was_always_live()

  @controller.check_live(proof_only(@layout))
}

// If a train braked now, it would stop on track that's reserved for it, without meeting a switch
// that's moving or set against it. The road is the track ahead of it, from where its head is.
pub proof fn can_stop_in_its_reservation(railway: Railway, train: TrainId) {
  require railway.is_sound(), train < railway.layout.locomotives.size

  spec layout = railway.layout
  spec track = railway.plan.track
  spec engine = layout.locomotives[train]
  spec odometer = engine.trip.odometer_at(layout.now)
  spec stop = odometer
    + braking_run(engine.trip.speed_at(layout.now), railway.plan.trains[train].motor.braking)
  claim engine.is_on_road(track) and odometer <= engine.road[0].end
  claim stop <= engine.road[engine.road.size - 1].end
  claim every stretch in engine.road {
    section = stretch.passage.section
    stretch.start(track) >= stop
      or (railway.controller.dispatcher.locks.reservations[train].has(section)
        and layout.branches.has(section) == track.needs_branch(stretch.passage)
        and layout.lock_time(section) <= layout.now)
  }

  roads_are_clear(railway.controller, layout)
  drives_as_planned(railway.controller, layout, train)
  no_joint_is_skipped(layout, train)
  can_always_stop(engine.trip, layout.now)
}

// A train that's standing has all of its length in one siding, with 2 cm to spare at each end.
pub proof fn only_stands_in_a_siding(railway: Railway, train: TrainId) {
  require railway.is_sound(), train < railway.layout.locomotives.size

  spec engine = railway.layout.locomotives[train]
  spec now = railway.layout.now

  require engine.trip.speed_at(now) == 0, now > engine.trip.start()

  claim engine.length == railway.plan.trains[train].length
  claim engine.trip.odometer_at(now) == engine.trip.last_odometer()
  claim any stretch in engine.road { engine.halts_in(stretch, railway.plan.track) }

  obeys_momentum(engine.trip, now - 1)
}

// A train that's making a stop, or running up to one, ends its trip at its siding's mark.
pub proof fn stops_at_the_mark(railway: Railway, train: TrainId) {
  require railway.is_sound(), train < railway.layout.locomotives.size
  require railway.controller.drivers[train].phase is :stopping(_) | :dwelling(_)

  spec engine = railway.layout.locomotives[train]
  spec length = railway.plan.trains[train].length
  claim engine.road.last() is some(siding)
    and siding.has_stop_at(railway.plan.track, length, engine.trip.last_odometer())
}

// Every part of a train, to the end of its last car, is in a section that shows on its detector and
// is reserved for that train. So that section's switch can't move.
pub proof fn every_car_is_protected(railway: Railway, train: TrainId, from_tail: Int) {
  require railway.is_sound(), train < railway.layout.locomotives.size
  require 0 <= from_tail <= railway.plan.trains[train].length
  claim any section: Int {
    railway.layout.has_car_in(train, from_tail, section)
      and railway.layout.detected.has(section)
      and railway.controller.dispatcher.locks.reservations[train].has(section)
  }

  no_car_is_missed(railway.layout, train, from_tail)
}

// A section that's on record as having a car is reserved for its train, and the switches lie as the
// interlocking says.
pub proof fn agrees_with_the_interlocking(railway: Railway) {
  require railway.is_sound()

  spec locks = railway.controller.dispatcher.locks
  claim every section, occupant in railway.layout.occupants {
    if occupant is some(train) { locks.reservations[train].has(section) }
  }

  claim every section: Int {
    railway.layout.branches.has(section) == locks.branches.has(section)
  }
}
