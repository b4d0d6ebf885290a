// The steps by which a train's restrictions are proved to go on governing it.
part of restrictions

pub proof fn grow_on(
  first: Restrictions,
  second: Restrictions,
  third: Restrictions,
  track: Track,
  from: Int,
  next: Int,
) {
  require second.have_grown(first, track, from), third.have_grown(second, track, next), from <= next
  claim third.have_grown(first, track, from)
  claim every stretch: Stretch {
    if second.cover(track, stretch) { third.cover(track, stretch) }
  }
}

// A train that's standing is governed by any restrictions that cover its one siding.
pub proof fn govern_at_rest(
  limits: Restrictions,
  track: Track,
  id: Int,
  engine: Locomotive,
  now: Int,
) {
  require limits.are_for(id, engine.length, engine.motor)
  require now >= engine.trip.start(), now >= engine.trip.end()
  require engine.spans_only_its_road(),
    every stretch in engine.road { limits.cover(track, stretch) }
  claim limits.govern(track, id, engine, now)
}

// The train's road has grown beyond the end of its trip.
pub proof fn govern_a_longer_road(
  earlier: Restrictions,
  limits: Restrictions,
  track: Track,
  id: Int,
  was: Locomotive,
  engine: Locomotive,
  now: Int,
  from: Int,
) {
  require earlier.govern(track, id, was, now), limits.have_grown(earlier, track, from)
  require engine.is_like(was), identical(engine.trip, was.trip)
  require now >= was.trip.start(), from >= was.trip.last_odometer()
  require every stretch in engine.road { was.road.has(stretch) or limits.cover(track, stretch) }
  claim limits.govern(track, id, engine, now)

  prove every item in limits.items { item.zone.is_kept_by(engine.trip, now) } by {
    if item.zone.start >= from { is_out_of_reach(item.zone, engine.trip, now) }
  }
}

pub proof fn can_all_be_kept(
  limits: Restrictions,
  track: Track,
  id: Int,
  engine: Locomotive,
  now: Int,
) {
  require limits.govern(track, id, engine, now), now >= engine.trip.start()

  spec trip = engine.trip
  claim every item in limits.items {
    item.zone.can_be_kept(trip.odometer_at(now), trip.speed_at(now), engine.motor.braking)
  }

  prove every item in limits.items {
    item.zone.can_be_kept(trip.odometer_at(now), trip.speed_at(now), engine.motor.braking)
  } by {
    can_still_be_kept(item.zone, trip, now)
  }
}

// The train has begun a trip with this approach.
pub proof fn govern_a_new_trip(
  earlier: Restrictions,
  limits: Restrictions,
  layout: Layout,
  id: TrainId,
  engine: Locomotive,
  run: Approach,
) {
  require layout.is_up_to_date(), id < layout.locomotives.size

  spec was = layout.locomotives[id]
  spec track = layout.track

  require was.is_on_road(track), earlier.govern(track, id, was, layout.now)
  require engine.is_like(was), engine.road == was.road
  require engine.trip.follows(run), engine.trip.start() == layout.now
  require run.first.odometer == was.trip.odometer_at(layout.now)
  require limits.are_kept_in(run, earlier, engine.trip.last_odometer())

  claim limits.govern(track, id, engine, layout.now)

  prove every item in limits.items { item.zone.is_kept_by(engine.trip, layout.now) } by {
    is_kept_by_its_approach(item.zone, engine.trip, run)
  }

  has_yet_to_leave(layout, id)
  prove every stretch: Stretch {
    if engine.spans(stretch) { was.spans(stretch) and limits.cover(track, stretch) }
  }
}

pub proof fn govern_as_it_rolls(
  limits: Restrictions,
  id: TrainId,
  earlier: Layout,
  layout: Layout,
) {
  require span_no_more(layout.locomotives, earlier.locomotives), layout.now >= earlier.now
  require id < layout.locomotives.size, id < earlier.locomotives.size
  require layout.locomotives[id].has_rolled_from(earlier.locomotives[id])
  require limits.govern(earlier.track, id, earlier.locomotives[id], earlier.now)
  claim limits.govern(earlier.track, id, layout.locomotives[id], layout.now)
}

pub proof fn are_obeyed(limits: Restrictions, track: Track, id: Int, engine: Locomotive, now: Int) {
  require limits.govern(track, id, engine, now), now >= engine.trip.start()
  claim engine.keeps_to_limits(track, id, now)

  prove every time: Int {
    if time > now { engine.trip.speed_at(time) <= engine.motor.top_speed }
  } by {
    obeys_momentum(engine.trip, time - 1)
  }
}
