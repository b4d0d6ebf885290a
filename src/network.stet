// The graph that the trains run on. Its nodes are the places where a train may wait, and its edges
// are the routes between them, each of which is reserved as a whole. survey.stet finds them.
import ./interlocking { Request }
import ./paths { is_request_for, is_way }
import ./plan { Action, Mistake, Plan, TrainId }
import ./split
import ./survey { Atlas, Survey, check_sidings, home_of }
import ./track { Mask, Passage, SectionId, Stretch, Track, clearance }
import ./units { Delay, Length }

pub type PlaceId = Size
pub type RouteId = Size

// One train in one siding, at one point in its itinerary.
pub data Stage {
  departure: Passage,  // The siding, and the way that the train will leave it.
  action: Action?,     // What it does there, if the itinerary calls at this siding.
  next_call: Size,
}

// The way that a train comes through the siding, before any reversing.
pub fn Stage.arrival(self) -> Passage {
  if @action is some(:stop_and_reverse(_)) { @departure.reversed() } else { @departure }
}

pub data Place {
  train: TrainId,
  stage: Stage,
  routes: List<RouteId> = [],  // The best comes first.
}

pub fn Place.siding(self) -> SectionId { @stage.departure.section }

// Returns how long the train stands here, or none if it needn't stop.
pub fn Place.dwell(self) -> Delay? {
  match try @stage.action {
    :stop(dwell) | :stop_and_reverse(dwell) => dwell
    :pass => none
  }
}

// Returns how much of the siding is left ahead of the train when it comes to a stand here.
pub inline fn Place.room_ahead(self, track: Track, train_length: Length) -> Int {
  proved require track.has_room(@siding(), train_length)
  claim clearance <= result <= track.length_of(@siding()) - train_length - clearance
  claim if @dwell() is none {
    result == clearance
  } else {
    every end: Int {
      Stretch { passage: @stage.arrival(), end }.has_stop_at(track, train_length, end - result)
    }
  }

  if @dwell() is none { return clearance }
  track.sections[@siding()].room_at_stop(@stage.arrival().entry, train_length)
}

// The track that a route goes over. All of the routes that go that way share it.
pub data Course {
  passages: List<Passage>,  // They begin after the siding that it's from.
  request: Request,
  sidings: List<SectionId>,  // The sections of its request where another train could be standing.
  length: Int,
  throw_time: Int,  // How long its slowest switch takes.
}

// The course follows the rails from `start` to the first siding that has room for the train, and
// its request covers all of it.
pub spec fn Course.is_from(self, track: Track, start: Passage, train_length: Int) -> Bool {
  is_way(track, start, train_length, @passages)
    and track.has_room(@passages[@passages.size - 1].section, train_length)
    and is_request_for(track, start, @passages, @request)
}

pub spec fn Course.links(self, track: Track, from: Stage, to: Stage, train_length: Int) -> Bool {
  opaque
  @is_from(track, from.departure, train_length) and @passages.last() == to.arrival()
}

pub spec fn Course.goes_through(self, section: Int) -> Bool {
  any way in @passages { way.section == section }
}

pub data Route { train: TrainId, from: PlaceId, to: PlaceId, course: Frozen<Course> }

// Returns the first section of the mask that a train would need for this route.
pub fn Route.first_section_in(self, mask: Mask) -> SectionId? {
  claim match result {
    some(section) =>
      mask.has(section) and @course.request.sections.has(section) and @course.goes_through(section)
    none => every way in @course.passages {
      not (mask.has(way.section) and @course.request.sections.has(way.section))
    }
  }

  if not mask.has_any(@course.request.sections) { return none }
  @course.passages.first_where(
    way => mask.has(way.section) and @course.request.sections.has(way.section)
  )?.section
}

// It only has the places that a train can get to by its routes. Each train's are together, and so
// are each place's routes.
pub type Network {
  pub readonly plan: ProofOnly<Plan>,
  pub readonly section_count: Size,
  // How many stages were explored, which is the measure of a railway's size for the searches.
  pub readonly stage_count: Size = 0,
  pub readonly places: List<Place> = [],
  pub readonly routes: List<Route> = [],
  pub readonly homes: List<PlaceId> = [],  // Where each train starts.
  pub readonly lines: List<Size>,          // The line that each train is on.
  pub readonly spare_detours: Size,
  pub readonly omits_detours: Bool = false,  // Some train could make more than it's allowed to.
}
  // A train's places are all in sidings that have room for it.
  claim every place in @places {
    place.train < @plan.trains.size
      and @plan.track.has_room(place.siding(), @plan.trains[place.train].length)
  }
  claim every route in @routes { is_route_of(@plan, @places, route) }
  claim every from, place in @places {
    every id in place.routes { id < @routes.size and @routes[id].from == from }
  }
  claim every train, home in @homes { home < @places.size and @places[home].train == train }

// The route leads along the rails from one of its train's places to another.
pub spec fn is_route_of(plan: Plan, places: [Place], route: Route) -> Bool {
  route.from < places.size
    and route.to < places.size
    and route.train < plan.trains.size
    and places[route.from].train == route.train
    and places[route.to].train == route.train
    and route.course.links(
      plan.track,
      places[route.from].stage,
      places[route.to].stage,
      plan.trains[route.train].length,
    )
}

// Each train may make `spare_detours` more between two calls than it would need by itself.
pub fn Network.new(plan: Plan, spare_detours: Size = 0) -> Network {
  claim if succeeds {
    identical(result.plan, plan) and result.homes.size == plan.trains.size
  }

  section_count = plan.track.sections.size
  var network = Network {
    plan: proof_only(plan),
    section_count,
    lines: split.lines_of(plan),
    spare_detours,
  }

  var atlas: Atlas = Map()
  for id, train in plan.trains {
    check_sidings(plan.track, train)
    home = home_of(plan.track, train)
    siding = home.departure.section
    if network.homes.find_where(other => network.places[other].siding() == siding) is some(other) {
      name = plan.track.sections[siding].name
      fail Mistake {
        line_number: train.calls[0].line_number,
        message: "{plan.trains[other].name} already starts in {name}",
      }
    }

    network.add(id, Survey.new(plan.track, id, train, home, spare_detours, edit atlas))
  }

  network
}

pub fn Network.line_count(self) -> Size { (@lines.max() else 0) + 1 }

pub inline fn Network.line_of(self, id: RouteId) -> Size { @lines[@routes[id].train] }

// Returns the longest that any train stops for, in ticks.
pub fn Network.longest_stop(self) -> Int { @places.filter_map(place => place.dwell()).max() else 0 }

// Returns how each train stands at the start of the day.
pub fn Network.starts(self) -> List<Passage> { @homes.map(home => @places[home].stage.departure) }

// Returns the id here of each route of the same plan's network without its speed limits.
pub fn Network.ids_of(self, other: Network) -> List<RouteId> {
  other.routes.map(route => {
    @places[route.from].routes.first_where(
      id => @routes[id].course.passages == route.course.passages
    ) else panic("limits take no route away")
  })
}

// Returns the railway that's left to the other trains if some stay at these places for good, and
// the id that each of its routes has here. Its places are the same, but it only has the routes
// after which a train could keep going, so a place may have none.
pub fn Network.around(self, parked: [PlaceId]) -> (Network, List<RouteId>) {
  taken = Mask.of(parked.map(place => @places[place].siding()))
  trains = parked.map(place => @places[place].train)
  var is_usable = @routes.map(route => {
    not (trains.has(route.train) or route.course.request.sections.has_any(taken))
  })

  var has_changed = true
  while has_changed {
    has_changed = false
    for id, route in reverse @routes {
      if not is_usable[id] or @places[route.to].routes.any(next => is_usable[next]) { continue }
      is_usable[id] = false
      has_changed = true
    }
  }

  var rest = Network {
    ..self,
    places: @places.map(place => Place { train: place.train, stage: place.stage }),
    routes: [],
  }

  var ids = List<RouteId>()
  for id, route in @routes {
    if not is_usable[id] { continue }
    rest.places[route.from].routes.push(rest.routes.size)
    rest.routes.push(route)
    ids.push(id)
  }

  (rest, ids)
}

fn Network.add(edit self, train: TrainId, survey: Survey) {
  proved require train == @homes.size and train < @plan.trains.size
  proved require survey.is_sound(@plan.track, @plan.trains[train].length)
  claim identical(@plan, old @plan) and @homes.size == train + 1

  @homes.push(@places.size)
  @stage_count += survey.stages.size
  is_reached = survey.reached()
  if not is_reached[0] { panic("a train starts at home") }
  @omits_detours |= survey.at_limit.any(stage => is_reached[stage])
  var ids = List<PlaceId>()
  for n, stage in survey.stages {
    invariant ids.size == n and (old @places).is_prefix_of(@places)
    invariant if n == 0 { @places.size == old @places.size } else { ids[0] == old @places.size }

    invariant every k in 0..n {
      if is_reached[k] {
        ids[k] < @places.size
          and @places[ids[k]].train == train
          and @places[ids[k]].stage == survey.stages[k]
      }
    }

    ids.push(@places.size)
    if is_reached[n] { @places.push(Place { train, stage }) }
  }

  for link in survey.links {
    if not is_reached[link.from] { continue }
    if not is_reached[link.to] { panic("a train gets to where its links lead") }
    @places[ids[link.from]].routes.push(@routes.size)
    @routes.push(Route { train, from: ids[link.from], to: ids[link.to], course: link.course })
  }
}
