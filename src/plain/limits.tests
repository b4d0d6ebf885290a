// The rules on speed limits, in the words of the README.
import ../plan { Plan, TrainId }
import ../track { SectionId }

// The lowest limit that applies to a train in a section, or else its own speed.
pub fn speed_in(plan: Plan, train: TrainId, section: SectionId, is_on_branch: Bool) -> Int {
  var lowest: Int = plan.trains[train].motor.top_speed
  for limit in plan.track.sections[section].limits {
    is_for_it = limit.trains is none or (limit.trains is some(named) and named.has(train))
    if is_for_it and (is_on_branch or not limit.is_branch_only) and limit.speed < lowest {
      lowest = limit.speed
    }
  }

  lowest
}

// How far a train goes faster than the limit, if it has a tick at this speed and then brakes.
pub fn distance_above(limit: Int, speed: Int, braking: Int) -> Int {
  if speed <= limit { return 0 }
  last = limit + 1 + (speed - limit - 1) % braking
  (speed + last) * ((speed - last) / braking + 1) / 2
}
