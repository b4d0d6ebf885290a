// Says what it is for no train to be locked in, and checks that a way which a search has found
// shows it. It shares no code with the searches, so nothing rests on their being right.
import ./network { Network, PlaceId, RouteId }

// The route's train is at its start, and no other train stands anywhere on it.
pub spec fn is_open(network: Network, places: [PlaceId], id: Int) -> Bool {
  route = network.routes.get(id) else return false
  places.get(route.train) == route.from and every train, place in places {
    train == route.train
      or (network.places.get(place) is some(other)
        and every passage in route.course.passages { passage.section != other.siding() })
  }
}

// Where the trains are after these moves, or none if one of them isn't open when its turn comes.
pub spec fn played(network: Network, start: [PlaceId], moves: [RouteId]) -> List<PlaceId>? {
  id = moves.last() else return start
  places = try played(network, start, moves[..moves.size - 1])
  if not is_open(network, places, id) { return none }
  places.with_item_at(network.routes[id].train, network.routes[id].to)
}

spec fn makes_a_call(network: Network, train: Int, id: Int) -> Bool {
  network.routes.get(id) is some(route)
    and route.train == train
    and network.places[route.to].stage.action is not none
}

// Some moves, and then a round of moves that can be repeated for ever.
spec data Future { approach: List<RouteId>, round: List<RouteId> }

spec fn Future.is_from(self, network: Network, start: [PlaceId]) -> Bool {
  haven = played(network, start, @approach) else return false
  played(network, haven, @round) == haven and every train in 0..network.homes.size {
    any id in @round { makes_a_call(network, train, id) }
  }
}

// From these places, there's a way for every train to go on making its calls for ever.
pub spec fn is_live(network: Network, places: [PlaceId]) -> Bool {
  any future: Future { future.is_from(network, places) }
}

// Returns true if the approach leads to a round that shows this.
pub fn shows_live(
  network: Network,
  start: [PlaceId],
  approach: [RouteId],
  round: [RouteId],
) -> Bool {
  claim if result { is_live(network, start) }

  haven = play(network, start, approach) else return false
  if play(network, haven, round) != haven { return false }
  for train in 0..network.homes.size {
    has_call = round.any(id => {
      route = network.routes[id]
      route.train == train and network.places[route.to].stage.action is not none
    })

    if not has_call { return false }
  }

  prove Future { approach, round }.is_from(network, start)
  true
}

fn play(network: Network, start: [PlaceId], moves: [RouteId]) -> List<PlaceId>? {
  claim if result is not none { result == played(network, start, moves) }

  var places = copy start
  for done, id in moves {
    invariant played(network, start, moves[..done]) == places

    route = network.routes[id]
    if places[route.train] != route.from { return none }
    for train, place in places {
      siding = network.places[place].siding()
      if train != route.train and route.course.passages.any(way => way.section == siding) {
        return none
      }
    }

    places[route.train] = route.to
  }

  places
}

proof fn plays_on(network: Network, start: [PlaceId], first: [RouteId], second: [RouteId]) {
  decreases second.size
  claim played(network, start, first + second)
    == if played(network, start, first) is some(middle) {
      played(network, middle, second)
    } else {
      none
    }

  if second.size > 0 { plays_on(network, start, first, second[..second.size - 1]) }
}

// A train that's locked in stays so. So if none is after some moves, none was after any of them.
pub proof fn was_always_live(network: Network, start: [PlaceId], moves: [RouteId], count: Int) {
  require played(network, start, moves) is some(end) and is_live(network, end),
    0 <= count <= moves.size
  claim played(network, start, moves[..count]) is some(places) and is_live(network, places)

  plays_on(network, start, moves[..count], moves[count..])
  if played(network, start, moves[..count]) is some(places)
      and played(network, start, moves) is some(end) {
    prove every future: Future {
      if future.is_from(network, end) { is_live(network, places) }
    } by {
      prove Future { approach: moves[count..] + future.approach, round: future.round }.is_from(
        network, places,
      )
    }
  }
}
