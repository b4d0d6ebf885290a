// Takes a plan apart into lines, each of which has a plan of its own.
import graph { UnionFind }
import ./plan { Plan, TrainId }
import ./track { SectionId, Track }

// Some of a plan's trains and sections, in the same order. The lists have their ids in the whole.
pub data Part { plan: Plan, trains: List<TrainId>, sections: List<SectionId> }

// Returns the lines that no section joins, not even a crossing. Those with no trains are left out.
pub fn separate(plan: Plan) -> List<Part> {
  var joined = UnionFind.new()
  for id, section in plan.track.sections {
    for neighbor in section.neighbors {
      if neighbor is some(end) { _ = joined.union(id, end.section) }
    }
  }

  // An itinerary that names two lines keeps them together, so that it's refused in the usual way.
  for train in plan.trains {
    for call in train.calls {
      for siding in call.sidings { _ = joined.union(train.start(), siding) }
    }
  }

  lines = joined.labels(plan.track.sections.size)
  sections = ids_below(lines.size).group_by(id => lines[id])
  ids_below(plan.trains.size)
    .group_by(id => lines[plan.trains[id].start()])
    .map((line, trains) => part_of(plan, trains, sections[line]))
}

// Numbers each train's line, from 0. Lines that only meet at crossings are different ones.
pub fn lines_of(plan: Plan) -> List<Size> {
  var joined = UnionFind.new(), numbers = Map<Int, Size>()
  for id, section in plan.track.sections {
    for end, neighbor in section.neighbors {
      if neighbor is some(other) {
        _ = joined.union(
          rails_at(plan.track, id, end),
          rails_at(plan.track, other.section, other.end),
        )
      }
    }
  }

  labels = joined.labels(2 * plan.track.sections.size)
  plan.trains.map(train => numbers.get_or_insert(labels[2 * train.start()], numbers.size))
}

// Each section has two numbers, but only a crossing has a second pair of rails.
fn rails_at(track: Track, section: SectionId, end: Size) -> Int {
  2 * section + Int(track.sections[section].kind is :crossing and end >= 2)
}

// Returns the plan with all of its track, but only these trains.
pub fn with_trains(plan: Plan, trains: [TrainId]) -> Plan {
  part_of(plan, trains, ids_below(plan.track.sections.size)).plan
}

pub fn ids_below(count: Size) -> List<Size> { List.filled_by(count, id => id) }

// The ids have to be in order, and nothing may lead from these trains or sections to another
// section.
fn part_of(plan: Plan, trains: [TrainId], sections: [SectionId]) -> Part {
  var part = Plan {
    track: Track { sections: sections.map(id => plan.track.sections[id]) },
    trains: trains.map(id => plan.trains[id]),
  }

  for edit section in part.track.sections {
    for edit neighbor in section.neighbors {
      if edit neighbor is some(end) { end.section = new_section_id(sections, end.section) }
    }

    for edit limit in section.limits {
      if edit limit.trains is some(named) { named = named.filter_map(id => new_id(trains, id)) }
    }
  }

  for edit train in part.trains {
    for edit call in train.calls {
      call.sidings = call.sidings.map(id => new_section_id(sections, id))
    }
  }

  Part { plan: part, trains, sections }
}

fn new_section_id(sections: [SectionId], id: SectionId) -> SectionId {
  new_id(sections, id) else panic("a part has all the sections that it leads to")
}

// Returns where an id is among those that are kept, which have to be in order.
pub fn new_id(kept: [Size], id: Size) -> Size? {
  at = kept.partition_point(other => other < id)
  if kept.get(at) == id { at } else { none }
}
