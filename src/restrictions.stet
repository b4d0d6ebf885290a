// The speed limits on a train's way, from its tail to the end of its reservation.
import ./motion { Motor }
import ./plan { Train, TrainId }
import ./track { Passage, SectionId, Track }
import ./trip { Approach, State }
import ./units { Length, Speed }
import ./zones { Zone }

pub data Restriction { section: SectionId, zone: Zone }

// It only has the limits that are below the train's own speed.
pub type Restrictions {
  train: TrainId,
  length: Length,
  top_speed: Speed,
  pub readonly items: List<Restriction> = [],
}

pub fn Restrictions.new(id: TrainId, train: Train) -> Restrictions {
  Restrictions { train: id, length: train.length, top_speed: train.motor.top_speed }
}

// Adds any limit on a passage, whose far end the train's head gets to at `end`.
pub inline fn Restrictions.add(edit self, track: Track, passage: Passage, end: Int) {
  if not track.sections[passage.section].limits.is_empty() { @add_limited(track, passage, end) }
}

fn Restrictions.add_limited(edit self, track: Track, passage: Passage, end: Int) {
  limit = track.speed_through(passage, @train, @top_speed)
  if limit == @top_speed { return }
  zone = Zone { limit, start: end - track.sections[passage.section].length, end: end + @length }
  @items.push(Restriction { section: passage.section, zone })
}

// Forgets the limits that the train has left, and returns its approach through the others.
pub inline fn Restrictions.approach(
  edit self,
  motor: Motor,
  first: State,
  stop_at: Int,
) -> Approach {
  if @items.is_empty() { return Approach.new(motor, first) }
  @items.retain(item => first.odometer <= item.zone.end)
  zones.approach(motor, @items.map(item => item.zone), first, stop_at)
}
