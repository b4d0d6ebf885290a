// Where a train could go by the rules of README.md, if it might take any way at all. It knows
// nothing of the network, which leaves some ways out.
import graph
import ../paths
import ../plan { Plan, Train }
import ../track { Passage, SectionId, Track }

// A train in a siding, the way that it will leave, and whether it has made a call there.
pub data Halt { way: Passage, next_call: Int, is_call: Bool }

data Hop { to: Halt, sections: List<SectionId> }

fn may_take(track: Track, way: Passage) -> Bool {
  way.entry == 0 or not track.sections[way.section].is_one_way
}

fn first_halt(track: Track, train: Train) -> Halt? {
  section = train.calls[0].sidings[0]
  for exit in [1, 0] {
    way = Passage { section, entry: 1 - exit, exit }
    joint = track.sections[section].joints[exit]
    if joint == "-" or not may_take(track, way) { continue }
    if train.toward is none or train.toward == joint {
      return Halt { way, next_call: 1 % train.calls.size, is_call: true }
    }
  }

  none
}

fn hops(track: Track, train: Train, from: Halt) -> List<Hop> {
  call = train.calls[from.next_call]
  paths.find(track, from.way, train.length).filter_map(path => {
    is_call = call.sidings.has(path.last.section)
    way = if is_call and call.action is :stop_and_reverse(_) {
      path.last.reversed()
    } else {
      path.last
    }

    if not may_take(track, way) { return none }
    Hop {
      to: Halt { way, next_call: (from.next_call + Int(is_call)) % train.calls.size, is_call },
      sections: path.passages().map(passage => passage.section),
    }
  })
}

fn halts_after(track: Track, train: Train, from: Halt) -> List<Halt> {
  next = hops(track, train, from).map(hop => hop.to)
  graph.reachable(next, halt => hops(track, train, halt).map(hop => hop.to)).keys()
}

// By itself, the train could call at each siding of its itinerary, and get back to its start.
pub fn can_be_followed(track: Track, train: Train) -> Bool {
  home = first_halt(track, train) else return false
  if not track.sections[home.way.section].can_hold(train.length) { return false }
  halts = halts_after(track, train, home)
  for n, call in train.calls {
    for siding in call.sidings {
      is_made = halts.any(halt => {
        halt.is_call
          and halt.way.section == siding
          and halt.next_call == (n + 1) % train.calls.size
          and halts_after(track, train, halt).has(home)
      })

      if not is_made { return false }
    }
  }

  true
}

// The trains can run for ever if they can get to some positions that all lead to each other, among
// which every train makes a call. None may have gone where it has no way back to its start.
pub fn can_run_for_ever(plan: Plan) -> Bool {
  start = plan.trains.map(train => first_halt(plan.track, train) else panic("it can set off"))
  positions = graph.reachable([start], halts => moves_from(plan, halts).map(move => move.to)).keys()
  moves = positions.flat_map(halts => moves_from(plan, halts))
  edges = moves.map(move => (move.from, move.to))
  graph.strongly_connected_components(positions, edges).any(group => {
    inside = Set.of(group)
    calls = moves.filter(move => {
      move.to[move.train].is_call and inside.has(move.from) and inside.has(move.to)
    })

    Set.of(calls.map(move => move.train)).size == plan.trains.size and calls.all(move => {
      halts_after(plan.track, plan.trains[move.train], move.to[move.train]).has(start[move.train])
    })
  })
}

data Move { train: Size, from: List<Halt>, to: List<Halt> }

fn moves_from(plan: Plan, halts: [Halt]) -> List<Move> {
  var moves = List<Move>()
  for train, halt in halts {
    for hop in hops(plan.track, plan.trains[train], halt) {
      if halts.any(other => other != halt and hop.sections.has(other.way.section)) { continue }
      var to = copy halts
      to[train] = hop.to
      moves.push(Move { train, from: halts, to })
    }
  }

  moves
}
