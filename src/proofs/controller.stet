// What the controller keeps true of the layout, and the steps by which that's proved.
part of controller

// The controller's picture of the railway is true, and every train is within its reservation.
pub spec fn Controller.commands(self, layout: Layout) -> Bool {
  locks = @dispatcher.locks
  layout.is_up_to_date()
    and identical(layout.track, @track)
    and identical(@network.plan.track, @track)
    and layout.locomotives.size == @drivers.size
    and locks.reservations.size == @drivers.size
    and (every section: Int { layout.branches.has(section) == locks.branches.has(section) })
    and (every section, occupant in layout.occupants {
      if occupant is some(train) {
        train < locks.reservations.size and locks.reservations[train].has(section)
      }
    })
    and @has_played()
    and @is_heard()
    and every train in 0..@drivers.size { @is_in_hand(train, layout) }
}

// The dispatcher's queue has just the trains that are asking, and it overlooks none of them.
spec fn Controller.is_heard(self) -> Bool {
  @dispatcher.is_alert(@network)
    and @network.homes.size == @drivers.size
    and every train, driver in @drivers {
      @dispatcher.is_queued(train) == (driver.phase is :asking)
    }
}

// Each route so far was an open move, and they lead to where the reservations end.
spec fn Controller.has_played(self) -> Bool {
  places = played(@network, @network.homes, @history) else return false
  places.size == @drivers.size and every train, driver in @drivers { places[train] == driver.place }
}

spec fn Controller.is_in_hand(self, train: Int, layout: Layout) -> Bool {
  opaque
  driver = @drivers.get(train) else return false
  engine = layout.locomotives.get(train) else return false
  reservation = @dispatcher.locks.reservations.get(train) else return false
  driver.matches(@network, train, engine)
    and driver.is_within(@track, engine.road, reservation, @dispatcher.locks.branches)
    and driver.waits_for_switches(layout, engine.road, @agenda.time_of(train))
    and driver.restrictions.govern(@track, train, engine, layout.now)
}

// The driver is right about its train. The road ends with the driver's siding, and the trip ends
// short of that.
spec fn Driver.matches(self, network: Network, train: Int, engine: Locomotive) -> Bool {
  place = network.places.get(@place) else return false
  last = engine.road.last() else return false
  planned = network.plan.trains.get(train) else return false
  way = if @phase is :running | :asking { place.stage.departure } else { place.stage.arrival() }
  place.train == train
    and @length == planned.length
    and engine.length == planned.length
    and @governor.motor == planned.motor
    and engine.motor == planned.motor
    and engine.is_on_road(network.plan.track)
    and (any stretch in engine.road { engine.halts_in(stretch, network.plan.track) })
    and last.passage == way
    and last.end == @reserved_to
    and engine.trip.last_odometer() == @stop_at
    and @stop_at <= @reserved_to - clearance
    and (@phase is not :setting or @stop_at <= last.start(network.plan.track))
    and (@phase is :running | :asking | :setting
      or last.has_stop_at(network.plan.track, @length, @stop_at))
}

// The train has reserved all of its road, with the switches set for it, and all that it's going to
// give up.
spec fn Driver.is_within(
  self,
  track: Track,
  road: [Stretch],
  reservation: Mask,
  branches: Mask,
) -> Bool {
  (every stretch in road {
    reservation.has(stretch.passage.section)
      and branches.has(stretch.passage.section) == track.needs_branch(stretch.passage)
  })
    and (every release in @releases.items() { reservation.has(release.section) })
    and are_left_in_time(@releases.items(), road)
}

// No section is given up twice, or before the head has been through it. The last is never given up.
spec fn are_left_in_time(releases: [Release], road: [Stretch]) -> Bool {
  last = road.last() else return false
  (every late in 0..releases.size {
    every early in 0..late { releases[early].section != releases[late].section }
  })
    and every release in releases {
      release.section != last.passage.section and every stretch in road {
        stretch.passage.section != release.section or stretch.end <= release.left_at
      }
    }
}

// Any switch that's still moving is beyond the train's room, which won't grow until it has locked.
spec fn Driver.waits_for_switches(self, layout: Layout, road: [Stretch], due: Int) -> Bool {
  every stretch in road {
    layout.lock_time(stretch.passage.section) <= layout.now
      or (@phase is :setting
        and stretch.start(layout.track) >= @stop_at
        and min(layout.lock_time(stretch.passage.section), never_tick) <= due)
  }
}

pub spec fn Controller.is_new(self, plan: Plan) -> Bool {
  locks = @dispatcher.locks
  identical(@track, plan.track)
    and identical(@network.plan, plan)
    and @history.is_empty()
    and @is_heard()
    and @drivers.size == plan.trains.size
    and @network.homes.size == plan.trains.size
    and locks.reservations.size == plan.trains.size
    and (every section: Int { not locks.branches.has(section) })
    and every train, driver in @drivers {
      driver.governor.motor == plan.trains[train].motor
        and driver.length == plan.trains[train].length
        and driver.place == @network.homes[train]
        and driver.phase is :running
        and driver.reserved_to == clearance
        and driver.stop_at == 0
        and driver.releases.is_empty()
        and driver.restrictions.are_for(train, driver.length, plan.trains[train].motor)
        and driver.restrictions.cover(plan.track, Stretch {
          passage: @network.places[driver.place].stage.departure,
          end: clearance,
        })
        and locks.reservations[train].has(@network.places[driver.place].siding())
    }
}

// How many routes the train has been given so far.
pub spec fn Controller.routes_given(self, train: Int) -> Int {
  routes_for(@network, @history, train)
}

spec fn routes_for(network: Network, history: [RouteId], train: Int) -> Int {
  history.count(id => network.routes.get(id) is some(route) and route.train == train)
}

// A train that had no route to begin on keeps the trip that it had, until it's given one.
pub spec fn Controller.only_drives_routed(
  self,
  layout: Layout,
  earlier: Controller,
  was: Layout,
) -> Bool {
  @drivers.size == earlier.drivers.size
    and layout.locomotives.size == @drivers.size
    and was.locomotives.size == @drivers.size
    and every train in 0..@drivers.size {
      given = @routes_given(train) - earlier.routes_given(train)
      is_kept = @drivers[train].phase is not :setting
        and identical(layout.locomotives[train].trip, was.locomotives[train].trip)
      given >= 0 and (given > 0 or earlier.drivers[train].phase is :setting or is_kept)
    }
}

spec fn Controller.is_like(self, earlier: Controller) -> Bool {
  identical(@track, earlier.track)
    and identical(@network, earlier.network)
    and @history == earlier.history
    and @drivers.size == earlier.drivers.size
}

// The dispatcher has just reserved the route.
spec fn Controller.has_granted(self, earlier: Controller, id: Int, occupied: Mask) -> Bool {
  route = @network.routes.get(id) else return false
  @is_like(earlier)
    and @dispatcher.is_alert(@network)
    and @dispatcher.has_served(earlier.dispatcher, @network, id)
    and identical(@drivers, earlier.drivers)
    and identical(@agenda, earlier.agenda)
    and @dispatcher.locks.has_granted(
      earlier.dispatcher.locks, route.train, route.course.request, occupied,
    )
}

// A change to the dispatcher's queue does no harm, and nor does a new time for a train that isn't
// waiting for switches.
proof fn ignores_the_rest(earlier: Controller, later: Controller, layout: Layout, train: Int) {
  require earlier.commands(layout),
    later.is_like(earlier),
    identical(later.drivers, earlier.drivers)
  require later.is_heard()
  require identical(later.dispatcher.locks, earlier.dispatcher.locks)
  require every other, driver in later.drivers {
    later.agenda.time_of(other) == earlier.agenda.time_of(other)
      or (other == train and driver.phase is not :setting)
  }

  claim later.commands(layout)
}

// Nor does a change to one train, if that's still in hand.
proof fn leaves_the_others(
  earlier: Controller,
  was: Layout,
  later: Controller,
  layout: Layout,
  train: Int,
) {
  require earlier.commands(was), later.is_like(earlier), later.is_in_hand(train, layout)
  require layout.is_up_to_date(), layout.is_same_but_for(was, train)
  require later.is_heard()
  require identical(later.dispatcher.locks, earlier.dispatcher.locks),
    identical(later.agenda, earlier.agenda)
  require every other, driver in later.drivers {
    driver.place == earlier.drivers[other].place
      and (other == train or identical(driver, earlier.drivers[other]))
  }

  claim later.commands(layout)

  prove every other in 0..later.drivers.size {
    other == train or (earlier.is_in_hand(other, was) and later.is_in_hand(other, layout))
  }
}

// Only switches have changed, and only those that didn't lie as `branches` says.
spec fn has_only_switched(was: Layout, layout: Layout, branches: Mask) -> Bool {
  identical(layout.track, was.track)
    and layout.now == was.now
    and layout.occupants == was.occupants
    and identical(layout.detected, was.detected)
    and identical(layout.locomotives, was.locomotives)
    and every section: Int {
      was.branches.has(section) != branches.has(section)
        or (layout.branches.has(section) == branches.has(section)
          and layout.lock_time(section) == was.lock_time(section))
    }
}

// The passages go on from the end of the road, and over nothing that the train is going to give up.
spec fn can_take_on(
  driver: Driver,
  track: Track,
  passages: [Passage],
  from: Int,
  destination: Int,
  road: [Stretch],
) -> Bool {
  last = road.last() else return false
  is_road(track, road)
    and last.end == driver.reserved_to
    and last.passage.section == from
    and is_along_rails(track, last.passage, passages)
    and passages[passages.size - 1].section == destination
    and (every n in 0..passages.size - 1 { passages[n].section != from })
    and are_left_in_time(driver.releases.items(), road)
    and every release in driver.releases.items() {
      every passage in passages { passage.section != release.section }
    }
}

// The road has grown by the first `count` passages, and the releases by the sections before those.
spec fn Driver.has_taken_on(
  self,
  was: Driver,
  track: Track,
  passages: [Passage],
  from: Int,
  first_road: [Stretch],
  road: [Stretch],
  count: Int,
) -> Bool {
  identical(@governor, was.governor)
    and @length == was.length
    and @stop_at == was.stop_at
    and 0 <= count <= passages.size
    and road.size == first_road.size + count
    and is_road(track, road)
    and road[road.size - 1].end == @reserved_to
    and @reserved_to >= was.reserved_to
    and (every n, stretch in road {
      if n < first_road.size {
        stretch == first_road[n]
      } else {
        stretch.passage == passages[n - first_road.size] and stretch.start(track) >= was.reserved_to
      }
    })
    and are_left_in_time(@releases.items(), road)
    and every release in @releases.items() {
      (every n in count..passages.size { passages[n].section != release.section })
        and (was.releases.items().has(release)
          or release.section == from
          or any passage in passages { passage.section == release.section })
    }
}

// The restrictions have grown to cover the new part of the road.
spec fn Driver.has_looked_ahead(
  self,
  was: Driver,
  track: Track,
  first_road: [Stretch],
  road: [Stretch],
) -> Bool {
  @restrictions.have_grown(was.restrictions, track, was.reserved_to) and every stretch in road {
    first_road.has(stretch) or @restrictions.cover(track, stretch)
  }
}

proof fn can_extend(earlier: Controller, granted: Controller, layout: Layout, id: RouteId) {
  require earlier.commands(layout), granted.has_granted(earlier, id, layout.detected)

  spec network = granted.network
  spec route = network.routes[id]
  spec driver = granted.drivers[route.train]
  spec from = network.places[route.from].siding()

  require driver.phase is :asking, driver.place == route.from

  claim earlier.is_in_hand(route.train, layout)
  claim route.course.is_from(
    granted.track,
    network.places[route.from].stage.departure,
    driver.length,
  )
  claim route.course.passages.last() == network.places[route.to].stage.arrival()
  claim can_take_on(
    driver,
    granted.track,
    route.course.passages,
    from,
    network.places[route.to].siding(),
    layout.locomotives[route.train].road,
  )

  prove earlier.is_in_hand(route.train, layout)
  prove route.course.links(
    granted.track,
    network.places[route.from].stage,
    network.places[route.to].stage,
    driver.length,
  )
}

// No other train waits on a route that could be reserved, since each has its own siding.
proof fn is_a_move(earlier: Controller, granted: Controller, layout: Layout, id: RouteId) {
  require earlier.commands(layout), granted.has_granted(earlier, id, layout.detected)

  spec network = granted.network
  spec route = network.routes[id]
  spec driver = granted.drivers[route.train]

  require driver.phase is :asking, driver.place == route.from

  claim played(network, network.homes, earlier.history) is some(places)
    and is_open(network, places, id)

  can_extend(earlier, granted, layout, id)
  prove every train, each in earlier.drivers {
    earlier.is_in_hand(train, layout)
      and each.place < network.places.size
      and earlier.dispatcher.locks.reservations[train].has(network.places[each.place].siding())
  }
}

pub proof fn starts_in_command(controller: Controller, layout: Layout, plan: Plan) {
  require controller.is_new(plan),
    layout.is_up_to_date(),
    layout.now == 0,
    identical(layout.track, plan.track)

  spec network = controller.network

  require layout.locomotives.size == plan.trains.size
  require every train, engine in layout.locomotives {
    engine.is_new(plan.trains[train], network.places[network.homes[train]].stage.departure)
  }

  require every section: Int {
    not layout.branches.has(section) and layout.lock_time(section) == 0
  }

  require every section, occupant in layout.occupants {
    if occupant is some(train) {
      train < network.homes.size and network.places[network.homes[train]].siding() == section
    }
  }

  claim controller.commands(layout)

  prove every train, driver in controller.drivers {
    driver.restrictions.govern(plan.track, train, layout.locomotives[train], 0)
  } by {
    govern_at_rest(driver.restrictions, plan.track, train, layout.locomotives[train], 0)
  }
}

pub proof fn roads_are_clear(controller: Controller, layout: Layout) {
  require controller.commands(layout)
  claim every engine in layout.locomotives { layout.is_clear_for(engine, layout.now) }
  claim every train, engine in layout.locomotives {
    every section: Int {
      if engine.is_bound_for(section) {
        controller.dispatcher.locks.reservations[train].has(section)
      }
    }
  }

  prove every train, engine in layout.locomotives {
    controller.is_in_hand(train, layout) and layout.is_clear_for(engine, layout.now)
  }
}

proof fn stays_in_hand(controller: Controller, was: Layout, layout: Layout, train: Int) {
  require controller.is_in_hand(train, was), layout.has_rolled_from(was), layout.now >= was.now
  require identical(was.track, controller.network.plan.track), 0 <= train < layout.locomotives.size
  require identical(was.track, controller.track), span_no_more(layout.locomotives, was.locomotives)

  spec driver = controller.drivers[train]
  spec engine = layout.locomotives[train]
  claim controller.is_in_hand(train, layout)

  // The parts are proved one at a time, to keep the search short.
  unfold controller.is_in_hand(train, was)
  prove engine.has_rolled_from(was.locomotives[train]) and engine.is_on_road(was.track)
  prove are_left_in_time(driver.releases.items(), engine.road)
  govern_as_it_rolls(driver.restrictions, train, was, layout)
}

pub proof fn stays_in_command(controller: Controller, was: Layout, layout: Layout) {
  require controller.commands(was),
    layout.has_rolled_from(was),
    span_no_more(layout.locomotives, was.locomotives),
    layout.is_up_to_date(),
    layout.now >= was.now
  claim controller.commands(layout)

  roads_are_clear(controller, was)
  prove every train in 0..controller.drivers.size { controller.is_in_hand(train, layout) } by {
    stays_in_hand(controller, was, layout, train)
  }
}

pub proof fn drives_as_planned(controller: Controller, layout: Layout, train: TrainId) {
  require controller.commands(layout), train < layout.locomotives.size

  spec engine = layout.locomotives[train]
  claim engine.motor == controller.network.plan.trains[train].motor
  claim engine.length == controller.network.plan.trains[train].length
  claim any stretch in engine.road { engine.halts_in(stretch, layout.track) }
}

pub proof fn limits_are_kept(controller: Controller, layout: Layout) {
  require controller.commands(layout)
  claim every train, engine in layout.locomotives {
    engine.keeps_to_limits(layout.track, train, layout.now)
  }

  prove every train, engine in layout.locomotives {
    engine.keeps_to_limits(layout.track, train, layout.now)
  } by {
    are_obeyed(controller.drivers[train].restrictions, layout.track, train, engine, layout.now)
  }
}
