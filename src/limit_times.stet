// Adds up how long each train has gone at exactly each section's speed limit.
import ./plan { TrainId }
import ./restrictions { Restriction }
import ./track { SectionId }
import ./trip { Leg, Trip }

// A train may be in two zones of one section, as it is after reversing. So that no tick counts
// twice, `until` is the last that has been looked at.
type Tally { ticks: Int = 0, until: Int = 0 }

pub type LimitTimes { tallies: Map<(SectionId, TrainId), Tally> }

// The time that trains have spent at one section's limit. They're in the plan's order.
pub data LimitTime { section: SectionId, trains: List<TrainId> = [], ticks: Int = 0 }

pub fn LimitTimes.new() -> LimitTimes { LimitTimes { tallies: Map() } }

// Adds the part of a trip that has been run by now. No limit binds a train after its approach.
pub inline fn LimitTimes.add(
  edit self,
  train: TrainId,
  restrictions: [Restriction],
  trip: Trip,
  now: Int,
) {
  begun = trip.approach.first() else return
  for restriction in restrictions {
    zone = restriction.zone
    first = if zone.start < begun.odometer { begun.start + 1 } else { trip.passes(zone.start) }
    if first > now { continue }
    last = min(trip.passes(zone.end), now)
    edit tally = @tallies.get_or_insert((restriction.section, train), Tally {})
    tally.ticks += ticks_at(trip.approach, zone.limit, max(first, tally.until + 1), last)
    tally.until = max(tally.until, last)
  }
}

// Counts the ticks from `first` to `last` in which a train goes at exactly this speed.
fn ticks_at(legs: [Leg], speed: Int, first: Int, last: Int) -> Int {
  var count = 0
  for leg in legs[legs.partition_point(each => each.start + each.ramp.ticks < first)..] {
    (from, to) = (max(first - leg.start, 1), min(last - leg.start, leg.ramp.ticks))
    if from > to { break }
    gap = speed - leg.ramp.speed_after(from)
    if leg.ramp.change == 0 {
      if gap == 0 { count += to - from + 1 }
    } else if gap % leg.ramp.change == 0 and 0 <= gap / leg.ramp.change <= to - from {
      count += 1
    }
  }

  count
}

// Returns the sections whose limits a train has gone at, in the plan's order.
pub fn LimitTimes.by_section(self) -> List<LimitTime> {
  var times = List<LimitTime>()
  for (section, train) in @tallies.keys().sorted() {
    ticks = @tallies[(section, train)].ticks
    if ticks == 0 { continue }
    if times.last()?.section != section { times.push(LimitTime { section }) }
    edit time = times[times.size - 1]
    time.trains.push(train)
    time.ticks += ticks
  }

  times
}
