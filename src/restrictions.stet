// The speed limits on a train's way, from its tail to the end of its reservation.
part proofs/restrictions

import ./layout { Layout, Locomotive, has_yet_to_leave, span_no_more }
import ./motion { Motor, braking_run }
import ./plan { Plan, TrainId }
import ./track { Passage, SectionId, Stretch, Track, clearance }
import ./trip { Approach, State, obeys_momentum }
import ./units { Length, Speed }
import ./zones { Zone, can_still_be_kept, is_kept_by_its_approach, is_out_of_reach }

pub data Restriction { section: SectionId, zone: Zone }

// It only has the limits that are below the train's own speed.
pub type Restrictions {
  train: TrainId,
  length: Length,
  top_speed: Speed,
  pub readonly items: List<Restriction> = [],
}
  claim every item in @items { item.zone.limit > 0 and item.zone.start <= item.zone.end }

pub spec fn Restrictions.are_for(self, id: Int, length: Int, motor: Motor) -> Bool {
  @train == id and @length == length and @top_speed == motor.top_speed
}

// They keep the train to the limits on the stretch, from when its front enters until its last car
// has left.
pub spec fn Restrictions.cover(self, track: Track, stretch: Stretch) -> Bool {
  opaque
  track.permits(stretch.passage, @train, @top_speed) or any item in @items {
    item.zone.start == stretch.start(track)
      and item.zone.end == stretch.end + @length
      and track.permits(stretch.passage, @train, item.zone.limit)
  }
}

// They cover all the track that's under the train or on its road, and its trip keeps to them.
pub spec fn Restrictions.govern(self, track: Track, id: Int, engine: Locomotive, now: Int) -> Bool {
  opaque
  @are_for(id, engine.length, engine.motor)
    and (every item in @items { item.zone.is_kept_by(engine.trip, now) })
    and every stretch: Stretch {
      if engine.spans(stretch) { @cover(track, stretch) }
    }
}

pub spec fn Restrictions.is_like(self, other: Restrictions) -> Bool {
  @train == other.train and @length == other.length and @top_speed == other.top_speed
}

// All that has been added begins at this point or beyond it.
pub spec fn Restrictions.have_grown(self, earlier: Restrictions, track: Track, from: Int) -> Bool {
  opaque
  @is_like(earlier)
    and (every item in @items { item.zone.start >= from or earlier.items.has(item) })
    and every stretch: Stretch {
      if earlier.cover(track, stretch) { @cover(track, stretch) }
    }
}

// The train stands at the far end of its start.
pub fn Restrictions.new(plan: Plan, id: TrainId, start: Passage) -> Restrictions {
  claim plan.trains.get(id) is some(train) and result.are_for(id, train.length, train.motor)
  claim result.cover(plan.track, Stretch { passage: start, end: clearance })

  train = plan.trains[id]
  var limits = Restrictions { train: id, length: train.length, top_speed: train.motor.top_speed }
  limits.add(plan.track, start, clearance)
  limits
}

pub inline fn Restrictions.clear(edit self) { @items.clear() }

// Adds any limit on a passage, whose far end the train's head gets to at `end`.
pub inline fn Restrictions.add(edit self, track: Track, passage: Passage, end: Int) {
  claim @cover(track, Stretch { passage, end })
  claim @have_grown(old self, track, end - track.length_of(passage.section))

  if not track.sections[passage.section].limits.is_empty() { @add_limited(track, passage, end) }
}

fn Restrictions.add_limited(edit self, track: Track, passage: Passage, end: Int) {
  limit = track.speed_through(passage, @train, @top_speed)
  if limit == @top_speed { return }
  zone = Zone { limit, start: end - track.sections[passage.section].length, end: end + @length }
  @items.push(Restriction { section: passage.section, zone })
}

// Forgets the limits that the train has left, and returns its approach through the others.
pub inline fn Restrictions.approach(
  edit self,
  motor: Motor,
  first: State,
  stop_at: Int,
) -> Approach {
  proved require braking_run(first.speed, motor.braking) <= stop_at - first.odometer
  proved require every item in @items {
    item.zone.can_be_kept(first.odometer, first.speed, motor.braking)
  }

  claim result.motor == motor and result.first == first
  claim braking_run(result.last.speed, motor.braking) <= stop_at - result.last.odometer
  claim @are_kept_in(result, old self, stop_at)

  if @items.is_empty() { return Approach.new(motor, first) }
  @items.retain(item => first.odometer <= item.zone.end)
  zones.approach(motor, @items.map(item => item.zone), first, stop_at)
}

// These are the ones that were left when the approach began, and it takes the train through them.
pub spec fn Restrictions.are_kept_in(
  self,
  run: Approach,
  earlier: Restrictions,
  stop_at: Int,
) -> Bool {
  opaque
  @is_like(earlier)
    and (every item in earlier.items { item.zone.end < run.first.odometer or @items.has(item) })
    and every item in @items {
      item.zone.is_kept_in(run.legs)
        and (run.last.odometer > item.zone.end or run.last.odometer == stop_at)
    }
}
