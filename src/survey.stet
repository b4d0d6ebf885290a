// Turns one train's itinerary into its places and routes in the network, or says why it can't be
// followed.
import big { Nat }
import graph
import ./network { Course, Stage }
import ./pace { Pace }
import ./paths { Path, is_request_for }
import ./plan { Mistake, Train, TrainId }
import ./track { End, Passage, SectionId, Track }
import ./units { Length }

// The stages become places, and the links become routes. The train's home is stage 0.
pub data Survey {
  stages: List<Stage>,
  links: List<Link>,
  at_limit: List<Size> = [],  // The stages from which a detour has been left out.
}

pub data Link { from: Size, to: Size, course: Frozen<Course> }

pub spec fn Survey.is_sound(self, track: Track, train_length: Int) -> Bool {
  @stages.size > 0
    and (every stage in @stages { track.has_room(stage.departure.section, train_length) })
    and every link in @links {
      link.from < @stages.size
        and link.to < @stages.size
        and link.course.links(track, @stages[link.from], @stages[link.to], train_length)
    }
}

// The courses from each start, by the length of train that they were found for.
pub type Atlas = Map<(Passage, Length), List<Frozen<Course>>>

pub spec fn is_atlas_of(track: Track, atlas: Atlas) -> Bool {
  every key, courses in atlas {
    every course in courses { course.is_from(track, key.0, key.1) }
  }
}

fn course_along(track: Track, start: Passage, path: Path) -> Course {
  claim result.passages == path.way()
  claim if paths.is_along_rails(track, start, path.way()) {
    is_request_for(track, start, path.way(), result.request)
  }

  request = path.request(track, start)
  sections = request.sections.list()
  Course {
    passages: path.passages(),
    request,
    sidings: sections.filter(id => track.sections[id].kind is :siding),
    length: path.length,
    throw_time: sections.map(id => track.sections[id].throw_time()).max() else 0,
  }
}

fn find_courses(track: Track, start: Passage, length: Length) -> List<Frozen<Course>> {
  claim every course in result { course.is_from(track, start, length) }

  paths.find(track, start, length).map(path => Frozen.of(course_along(track, start, path)))
}

pub fn check_sidings(track: Track, train: Train) {
  claim if succeeds {
    every call in train.calls {
      every id in call.sidings { track.has_room(id, train.length) }
    }
  }

  for call in train.calls {
    for id in call.sidings {
      if track.sections[id].can_hold(train.length) { continue }
      message = "{track.sections[id].name} is too short for {train.name}, with 2cm at each end"
      fail Mistake { line_number: call.line_number, message }
    }
  }
}

// A train starts in the first siding of its itinerary. It faces that siding's second joint, unless
// the plan says otherwise or there's a buffer stop.
pub fn home_of(track: Track, train: Train) -> Stage {
  claim if succeeds {
    train.calls.size > 0 and train.calls[0].sidings.has(result.departure.section)
  }

  call = train.calls[0]
  section = track.sections[call.sidings[0]]
  forward = Passage { section: call.sidings[0], entry: 0, exit: 1 }
  departure = [forward, forward.reversed()].first_where(way => {
    is_wanted = train.toward is none or train.toward == section.joints[way.exit]
    is_wanted and is_allowed(track, way) and track.beyond(way) is not none
  })

  Stage {
    departure: departure else {
      message = "{train.name} can't leave {section.name} toward {train.toward else "either end"}"
      fail Mistake { line_number: train.line_number, message }
    },
    action: call.action,
    next_call: 1 % train.calls.size,
  }
}

fn is_allowed(track: Track, way: Passage) -> Bool {
  track.passages_from(End { section: way.section, end: way.entry }).has(way)
}

pub fn Survey.new(
  track: Track,
  id: TrainId,
  train: Train,
  home: Stage,
  spare_detours: Size,
  edit atlas: Atlas,
) -> Survey {
  proved require is_atlas_of(track, atlas), track.has_room(home.departure.section, train.length)
  claim is_atlas_of(track, atlas)
  claim if succeeds { result.is_sound(track, train.length) }

  // A call that's out of reach also cuts off the way home. It's the more useful mistake to report,
  // so it's looked for first.
  var survey = explore(track, train, home, edit atlas)
  survey.check_calls(track, train, sidings_needed: :any)
  distances = survey.distances_home()
  if distances[0] is none {
    name = track.sections[home.departure.section].name
    message = "{train.name} can't get back to {name} facing the way that it started"
    fail Mistake { line_number: train.calls[0].line_number, message }
  }

  // A train never runs into a dead end, so those go before it's checked that every siding is in
  // reach. Without that check, no number of detours might be enough.
  survey.links.retain(link => distances[link.to] is not none)
  survey.check_calls(track, train, sidings_needed: :every)
  detours = survey.detours_needed(track, train, distances) + spare_detours

  // Speed limits only come in now, so that they can't change a mistake, a distance or a detour.
  var time_ranks = List<Size>.filled(survey.links.size, 0)
  if track.has_limits() {
    pace = Pace.new(track, id, train)
    survey.add_quickest(track, train, pace)
    time_ranks = survey.time_ranks(track, pace, distances)
  }

  // The detours are last, since there are no distances for the stages that they add.
  survey.sort_links(track, train, distances, time_ranks)
  survey.with_detours(track, train, distances, detours)
}

// Finds every stage that the train can get to.
fn explore(track: Track, train: Train, home: Stage, edit atlas: Atlas) -> Survey {
  proved require is_atlas_of(track, atlas), track.has_room(home.departure.section, train.length)
  claim is_atlas_of(track, atlas)
  claim result.is_sound(track, train.length)

  var survey = Survey { stages: [home], links: [] }, ids = Map.of_pairs([(home, 0)])
  var from = 0
  alike = paths.shortest_alike(track, train.length)
  while from < survey.stages.size {
    invariant is_atlas_of(track, atlas) and survey.is_sound(track, train.length)
    invariant every known, id in ids { survey.stages.get(id) == known }

    stage = copy survey.stages[from]
    start = stage.departure
    courses = atlas.get_or_insert_by((start, alike), () => find_courses(track, start, alike))
    prove every course in courses { course.is_from(track, start, alike) }
    for course in courses {
      invariant survey.is_sound(track, train.length) and survey.stages.get(from) == stage
      invariant every known, id in ids { survey.stages.get(id) == known }

      last = course.passages[course.passages.size - 1]
      if paths.runs_into_itself(track, start, last, course.length, train.length) { continue }
      next = stage_after(train, stage.next_call, last)
      if not is_allowed(track, next.departure) { continue }
      prove course.links(track, stage, next, train.length)
        and track.has_room(next.departure.section, train.length)
      to = ids.get_or_insert(next, survey.stages.size)
      if to == survey.stages.size { survey.stages.push(next) }
      survey.links.push(Link { from, to, course })
    }

    from += 1
  }

  survey
}

fn stage_after(train: Train, next_call: Size, arrival: Passage) -> Stage {
  call = train.calls[next_call]
  if not call.sidings.has(arrival.section) {
    return Stage { departure: arrival, action: none, next_call }
  }

  Stage {
    departure: if call.action is :stop_and_reverse(_) { arrival.reversed() } else { arrival },
    action: call.action,
    next_call: (next_call + 1) % train.calls.size,
  }
}

// Returns the fewest detours between two calls with which the train can get to all of its sidings.
fn Survey.detours_needed(self, track: Track, train: Train, distances: [Int?]) -> Size {
  proved require @is_sound(track, train.length)

  var detours = 0
  while @with_detours(track, train, distances, detours).missed_call(train, :every) is not none {
    detours += 1
  }

  detours
}

// Allows only so many detours between two calls, so that the train can't go round in circles.
// There's a copy of the stages for each number that it may have made. Its links keep their order.
fn Survey.with_detours(
  self,
  track: Track,
  train: Train,
  distances: [Int?],
  detours: Size,
) -> Survey {
  proved require @is_sound(track, train.length)
  claim result.is_sound(track, train.length)

  count = @stages.size
  stages = List.filled_by((detours + 1) * count, n => @stages[n % count])
  var links = List<Link>(), at_limit = List<Size>()
  for made in 0..=detours {
    invariant Survey { stages, links }.is_sound(track, train.length)

    for link in @links {
      next = if @makes_call(link) { 0 } else { made + Int(@is_detour(distances, link)) }
      (from, to) = (made * count + link.from, next * count + link.to)
      if next > detours {
        at_limit.push(from)
        continue
      }

      // Each end is a copy of the stage that the link was found for, so its course still fits.
      prove from % count == link.from and to % count == link.to
      links.push(Link { from, to, course: link.course })
    }
  }

  Survey { stages, links, at_limit }
}

fn Survey.makes_call(self, link: Link) -> Bool { @stages[link.to].action is not none }

// A detour neither makes a call nor brings the train nearer home.
fn Survey.is_detour(self, distances: [Int?], link: Link) -> Bool {
  not @makes_call(link) and distance_from(distances, link.to) >= distance_from(distances, link.from)
}

// Puts each stage's best link first. That gives the quickest way home, or in a tie the shortest.
// But running through a siding is worse than any that doesn't, since it ties up the line on both
// sides of a station, and a detour is worst of all.
fn Survey.sort_links(edit self, track: Track, train: Train, distances: [Int?], time_ranks: [Size]) {
  proved require @is_sound(track, train.length)
  claim @is_sound(track, train.length)

  order = List.filled_by(@links.size, n => n).sorted_by(n => {
    link = @links[n]
    sidings = link.course.passages.count(way => track.sections[way.section].kind is :siding)
    rest = if link.to == 0 { 0 } else { distance_from(distances, link.to) }
    (link.from, @is_detour(distances, link), sidings, time_ranks[n], link.course.length + rest)
  })

  @links = order.map(n => @links[n])
}

// The shortest ways between two stages may all be slow ones, so this adds the quickest. It joins no
// stages that weren't joined, so the distances and the detours stay as they are.
fn Survey.add_quickest(edit self, track: Track, train: Train, pace: Pace) {
  proved require @is_sound(track, train.length)
  claim @is_sound(track, train.length)

  for (from, to), links in @links.group_by(link => (link.from, link.to)) {
    start = @stages[from].departure
    found = paths.find(track, start, train.length, pace)
    path = found.first_where(path => path.last == @stages[to].arrival()) else continue
    if links.all(link => path.time.compare(pace.time_over(track, link.course.passages)) < 0) {
      @links.push(Link { from, to, course: Frozen.of(course_along(track, start, path)) })
    }
  }
}

// Returns, for each link, how many give a quicker way home. Detours are a last choice, so it
// doesn't count on any after the link itself.
fn Survey.time_ranks(self, track: Track, pace: Pace, distances: [Int?]) -> List<Size> {
  own = @links.map(link => pace.time_over(track, link.course.passages))
  var rests: List<Nat?> = List.filled(@stages.size, none), has_changed = true
  rests[0] = Nat.zero()
  while has_changed {
    has_changed = false
    for n, link in reverse @links {
      if @is_detour(distances, link) { continue }
      time = (rests[link.to] else continue).add(own[n])
      if rests[link.from] is some(known) and known.compare(time) <= 0 { continue }
      rests[link.from] = time
      has_changed = true
    }
  }

  times = List.filled_by(own.size, n => {
    own[n].add(rests[@links[n].to] else panic("the shortest way home has no detour"))
  })

  var in_order = copy times
  in_order.sort_with((a, b) => a.compare(b) < 0)
  times.map(time => in_order.partition_point(other => other.compare(time) < 0))
}

fn distance_from(distances: [Int?], stage: Size) -> Int {
  distances[stage] else panic("dead ends have been left out")
}

// Returns how far each stage is from next being home, so home's own distance is a whole lap.
fn Survey.distances_home(self) -> List<Int?> {
  var distances: List<Int?> = List.filled(@stages.size, none), has_changed = true
  while has_changed {
    has_changed = false
    for link in reverse @links {
      rest = if link.to == 0 { 0 } else { distances[link.to] else continue }
      if distances[link.from] is some(known) and known <= link.course.length + rest { continue }
      distances[link.from] = link.course.length + rest
      has_changed = true
    }
  }

  distances
}

type Needed = any | every

// Says which stages the links lead to from home.
pub fn Survey.reached(self) -> List<Bool> {
  edges = @links.map(link => (Int(link.from), Int(link.to)))
  stages = graph.Graph.from_edges(@stages.size, edges) else panic("a link joins two stages")

  // allow(slow-guard): the list that's checked has one item
  stages.reached([0])
}

fn Survey.check_calls(self, track: Track, train: Train, sidings_needed: Needed) {
  (line_number, siding) = @missed_call(train, sidings_needed) else return
  message = "{train.name} has no way to make this call at {track.sections[siding].name}"
  fail Mistake { line_number, message }
}

// Returns the line number of the first call whose sidings the train can't get to, and one of those.
fn Survey.missed_call(self, train: Train, sidings_needed: Needed) -> (Int, SectionId)? {
  is_reached = @reached()
  var made = Set<(Int, SectionId)>()
  for link in @links {
    if is_reached[link.from] and @makes_call(link) {
      made.add((@stages[link.from].next_call, @stages[link.to].departure.section))
    }
  }

  for turn in 1..=train.calls.size {
    index = turn % train.calls.size
    call = train.calls[index]
    missed = call.sidings.filter(siding => not made.has((index, siding)))
    if missed.is_empty() or (sidings_needed is :any and missed.size < call.sidings.size) {
      continue
    }

    return (call.line_number, missed[0])
  }

  none
}
