// Splits a plan into railways, and a railway into lines.
//
// A *line* is all the track that's joined by its rails, so two lines can only meet at a crossing. A
// *railway* is all the lines that are linked by crossings, so two railways share no section.
import graph { UnionFind }
import ./plan { Plan, TrainId }
import ./track { SectionId, Track }

// Some of a plan's trains and sections, in the same order. The lists have their ids in the whole.
pub data Subplan { plan: Plan, trains: List<TrainId>, sections: List<SectionId> }

// Returns a plan for each railway. Those with no trains are left out.
pub fn into_railways(plan: Plan) -> List<Subplan> {
  var joined = UnionFind.new()
  for id, section in plan.track.sections {
    for neighbor in section.neighbors {
      if neighbor is some(end) { _ = joined.union(id, end.section) }
    }
  }

  // An itinerary that names two railways keeps them together, so that it's refused in the usual
  // way.
  for train in plan.trains {
    for call in train.calls {
      for siding in call.sidings { _ = joined.union(train.start(), siding) }
    }
  }

  labels = joined.labels(plan.track.sections.size)
  sections = ids_below(labels.size).group_by(id => labels[id])
  ids_below(plan.trains.size)
    .group_by(id => labels[plan.trains[id].start()])
    .map((label, trains) => subplan_of(plan, trains, sections[label]))
}

// Numbers each train's line, from 0.
pub fn lines_of(plan: Plan) -> List<Size> {
  var joined = UnionFind.new(), numbers = Map<Int, Size>()
  for id, section in plan.track.sections {
    for end, neighbor in section.neighbors {
      if neighbor is some(other) {
        _ = joined.union(
          rails_at(plan.track, id, end),
          rails_at(plan.track, other.section, other.end),
        )
      }
    }
  }

  labels = joined.labels(2 * plan.track.sections.size)
  plan.trains.map(train => numbers.get_or_insert(labels[2 * train.start()], numbers.size))
}

// Each section has two numbers, but only a crossing has a second pair of rails.
fn rails_at(track: Track, section: SectionId, end: Size) -> Int {
  2 * section + Int(track.sections[section].kind is :crossing and end >= 2)
}

// Returns the plan with all of its track, but only these trains.
pub fn with_trains(plan: Plan, trains: [TrainId]) -> Plan {
  subplan_of(plan, trains, ids_below(plan.track.sections.size)).plan
}

pub fn ids_below(count: Size) -> List<Size> { List.filled_by(count, id => id) }

// The ids have to be in order, and nothing may lead from these trains or sections to another
// section.
fn subplan_of(plan: Plan, trains: [TrainId], sections: [SectionId]) -> Subplan {
  var kept = Plan {
    track: Track { sections: sections.map(id => plan.track.sections[id]) },
    trains: trains.map(id => plan.trains[id]),
  }

  for edit section in kept.track.sections {
    for edit neighbor in section.neighbors {
      if edit neighbor is some(end) { end.section = new_section_id(sections, end.section) }
    }

    for edit limit in section.limits {
      if edit limit.trains is some(named) { named = named.filter_map(id => new_id(trains, id)) }
    }
  }

  for edit train in kept.trains {
    for edit call in train.calls {
      call.sidings = call.sidings.map(id => new_section_id(sections, id))
    }
  }

  Subplan { plan: kept, trains, sections }
}

fn new_section_id(sections: [SectionId], id: SectionId) -> SectionId {
  new_id(sections, id) else panic("a subplan has all the sections that it leads to")
}

// Returns where an id is among those that are kept, which have to be in order.
pub fn new_id(kept: [Size], id: Size) -> Size? {
  at = kept.partition_point(other => other < id)
  if kept.get(at) == id { at } else { none }
}
