// Checks the rules of NOTES.md in the slow and obvious way, from where the trains really are.
import ./network { Network, PlaceId, Route, RouteId }
import ./plain/limits
import ./plan { TrainId }
import ./railway { Railway }

// Runs a plan, and checks every rule after every tick.
pub fn run_inspected(text: Str, seconds: Int) -> Railway {
  var railway = Railway.new(plan.parse(text))
  for tick in 1..=seconds * 100 {
    railway.run_until(tick)
    inspect(railway)
  }

  railway.check_live()
  railway
}

pub fn stop_counts(railway: Railway) -> List<Int> {
  railway.controller.drivers.map(driver => driver.stop_count)
}

pub fn inspect(railway: Railway) {
  reservations = railway.controller.dispatcher.locks.reservations
  for section, occupant in railway.layout.occupants {
    expect reservations.count(mask => mask.has(section)) <= 1
    train = occupant else continue
    expect reservations[train].has(section) and not railway.layout.is_moving(section)
    is_on_branch = railway.layout.branches.has(section)
    expect railway.layout.speed(train)
      <= limits.speed_in(railway.plan, train, section, is_on_branch)
  }

  for train in 0..reservations.size {
    if railway.layout.speed(train) > 0 {
      inspect_braking(railway, train)
    } else {
      inspect_standing(railway, train)
    }
  }
}

// Follows the rails as far as the train would go if it braked now.
fn inspect_braking(railway: Railway, train: TrainId) {
  engine = railway.layout.locomotives[train]
  braking = railway.plan.trains[train].motor.braking
  (now_speed, odometer) = engine.trip.at(railway.layout.now)
  var overrun = odometer - engine.head_leaves_at, way = engine.head
  for speed in now_speed % braking..now_speed by braking { overrun += speed }
  while overrun > 0 {
    entry = railway.plan.track.beyond(way) else panic("a train can't stop before a buffer stop")
    expect railway.controller.dispatcher.locks.reservations[train].has(entry.section)
    expect not railway.layout.is_moving(entry.section)
    ways = railway.plan.track.passages_from(entry)
    way = ways[if ways.size == 2 and railway.layout.branches.has(entry.section) { 1 } else { 0 }]
    overrun -= railway.plan.track.sections[entry.section].length
  }
}

fn inspect_standing(railway: Railway, train: TrainId) {
  expect railway.layout.occupants.count(occupant => occupant == train) == 1
  siding = railway.plan.track.sections[railway.layout.locomotives[train].head.section]
  expect siding.kind is :siding and siding.length >= railway.plan.trains[train].length + 40_000
}

// The plain version of a move's rule, which uses no masks.
pub fn is_open(network: Network, places: [PlaceId], route: Route) -> Bool {
  places[route.train] == route.from and places.all(place => {
    place == route.from
      or route.course.passages.all(way => way.section != network.places[place].siding())
  })
}

// Plays the moves by that rule, and returns true if they end at `end`.
pub fn leads_to(network: Network, start: [PlaceId], moves: [RouteId], end: [PlaceId]) -> Bool {
  var places = copy start
  for id in moves {
    if not is_open(network, places, network.routes[id]) { return false }
    places[network.routes[id].train] = network.routes[id].to
  }

  places == end
}
