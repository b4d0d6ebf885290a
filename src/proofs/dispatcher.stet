// The terms of the dispatcher's claims: first why it can leave most of its queue unanswered, and
// then what a review has to do. The steps of the proofs come last.
part of dispatcher

// Each train in the queue is either going to be answered, or has cause to wait.
pub spec fn Dispatcher.is_alert(self, network: Network) -> Bool {
  @is_consistent(network)
    and every asker in @queue { @is_awake(asker.train) or @has_cause(network, asker.train) }
}

pub spec fn Dispatcher.is_queued(self, train: Int) -> Bool {
  any asker in @queue { asker.train == train }
}

pub spec fn Dispatcher.has_answered_all(self, network: Network) -> Bool {
  every asker in @queue { @has_cause(network, asker.train) }
}

spec fn Dispatcher.is_awake(self, train: TrainId) -> Bool {
  @has_news and has_train(@unanswered, train)
}

spec fn Dispatcher.watches(self, train: TrainId, section: Int) -> Bool {
  @watchers.get(section) is some(trains) and has_train(trains, train)
}

// If the train has a booking, that route is blocked. Otherwise all of its routes are, unless its
// planner has refused one.
spec fn Dispatcher.has_cause(self, network: Network, train: TrainId) -> Bool {
  opaque
  if @bookings.routes.get(turn_of(network, @bookings.routes, train)) is some(id) {
    return @is_blocked(network, id, train)
  }

  at = @places.get(train) else return false
  place = network.places.get(at) else return false
  has_train(@refused, train) or every id in place.routes { @is_blocked(network, id, train) }
}

spec fn Dispatcher.is_blocked(self, network: Network, id: Int, train: TrainId) -> Bool {
  opaque
  any section: Int { @is_blocked_at(network, id, train, section) }
}

// The route needs a section that's reserved, or booked ahead of the train, which is watching it.
spec fn Dispatcher.is_blocked_at(
  self,
  network: Network,
  id: Int,
  train: TrainId,
  section: Int,
) -> Bool {
  needs(network, id, section)
    and @watches(train, section)
    and (@locks.reserved.has(section)
      or is_booked(network, @bookings.routes[..turn_of(network, @bookings.routes, train)], section))
}

spec fn needs(network: Network, id: Int, section: Int) -> Bool {
  network.routes.get(id) is some(route) and route.course.request.sections.has(section)
}

spec fn is_booked(network: Network, bookings: [RouteId], section: Int) -> Bool {
  any id in bookings { needs(network, id, section) }
}

// The route crosses one of the first `count` bookings, other than one of another line that may be
// waiting for a layover.
spec fn crosses(network: Network, id: Int, bookings: [RouteId], count: Int) -> Bool {
  any turn, other in bookings {
    turn < count
      and (are_on_one_line(network, id, other) or not follows_layover(network, bookings, turn))
      and any section: Int {
        needs(network, id, section) and needs(network, other, section)
      }
  }
}

spec fn are_on_one_line(network: Network, a: Int, b: Int) -> Bool {
  network.routes.get(a) is some(first)
    and network.routes.get(b) is some(second)
    and network.lines.get(first.train) == network.lines.get(second.train)
}

// The booking, or an earlier one on its line, starts from a stop of 5 minutes or more.
spec fn follows_layover(network: Network, bookings: [RouteId], turn: Int) -> Bool {
  bookings.get(turn) is some(own) and any n, id in bookings {
    n <= turn
      and are_on_one_line(network, id, own)
      and network.routes.get(id) is some(route)
      and (network.places[route.from].dwell() else 0) >= 30_000
  }
}

spec fn Dispatcher.is_consistent(self, network: Network) -> Bool {
  @bookings.are_counted(network)
    and @places.size == network.homes.size
    and (every train, at in @places {
      network.places.get(at) is some(place) and place.train == train
    })
    and every late, asker in @queue {
      asker.train < network.homes.size
        and every early in 0..late { @queue[early].train != asker.train }
    }
}

// The route's train has left the queue. Its route was its first booking, or it had none, and the
// route crosses no booking that came before.
pub spec fn Dispatcher.has_served(self, earlier: Dispatcher, network: Network, id: Int) -> Bool {
  route = network.routes.get(id) else return false
  @has_taken(earlier, network, id) and any position in 0..earlier.queue.size {
    earlier.queue[position].train == route.train and @queue == earlier.queue.without(position)
  }
}

spec fn Dispatcher.has_taken(self, earlier: Dispatcher, network: Network, id: Int) -> Bool {
  route = network.routes.get(id) else return false
  turn = turn_of(network, earlier.bookings.routes, route.train)
  not crosses(network, id, earlier.bookings.routes, turn)
    and if turn < earlier.bookings.routes.size {
      earlier.bookings.routes[turn] == id
        and @bookings.routes == earlier.bookings.routes.without(turn)
    } else {
      @bookings.routes == earlier.bookings.routes
    }
}

spec fn Dispatcher.has_same_state(self, earlier: Dispatcher) -> Bool {
  identical(@locks, earlier.locks)
    and @places == earlier.places
    and @queue == earlier.queue
    and identical(@bookings, earlier.bookings)
}

// Trains have only been added to the sets.
spec fn Dispatcher.has_noted(self, earlier: Dispatcher) -> Bool {
  identical(@locks, earlier.locks)
    and @places == earlier.places
    and @queue == earlier.queue
    and @has_news == earlier.has_news
    and every train: TrainId {
      (has_train(@unanswered, train) or not has_train(earlier.unanswered, train))
        and (has_train(@refused, train) or not has_train(earlier.refused, train))
        and every section: Int {
          @watches(train, section) or not earlier.watches(train, section)
        }
    }
}

// Any train that has stopped watching a section is going to be answered.
spec fn Dispatcher.has_woken(self, earlier: Dispatcher) -> Bool {
  @has_same_state(earlier)
    and @has_news == earlier.has_news
    and @refused == earlier.refused
    and every train: TrainId {
      has_train(@unanswered, train)
        or (not has_train(earlier.unanswered, train) and every section: Int {
          @watches(train, section) or not earlier.watches(train, section)
        })
    }
}

// The train watches all that it did, and none of that has been freed.
spec fn Dispatcher.keeps_watch(self, earlier: Dispatcher, train: TrainId) -> Bool {
  every section: Int {
    if earlier.watches(train, section) {
      @watches(train, section)
        and (@locks.reserved.has(section) or not earlier.locks.reserved.has(section))
    }
  }
}

spec fn Dispatcher.is_unchanged_for(self, earlier: Dispatcher, train: TrainId) -> Bool {
  @keeps_watch(earlier, train)
    and @places.get(train) == earlier.places.get(train)
    and (has_train(@refused, train) or not has_train(earlier.refused, train))
}

// Nothing is booked, the first train in the queue has waited for a minute, and it's one of the
// reviews that come every 5 s.
pub spec fn Dispatcher.is_review_due(self, time: Int) -> Bool {
  @bookings.routes.is_empty()
    and time % 500 == 0
    and @queue.first() is some(first)
    and time - first.since >= 6_000
}

// The booked moves end with one by the first train in the queue.
spec fn Dispatcher.is_clearing_for_first(self, network: Network) -> Bool {
  @queue.first() is some(first)
    and @bookings.routes.last() is some(id)
    and is_for(network, id, first.train)
}

// A booking on the line has been put off for a layover.
spec fn Dispatcher.has_put_off(self, earlier: Dispatcher, line: Int, now: Int) -> Bool {
  before = earlier.planners.get(line) else return false
  after = @planners.get(line) else return false
  after.has_put_off(before, now)
}

// One has been put off on the line of the first train in the queue.
spec fn Dispatcher.has_put_off_first(
  self,
  earlier: Dispatcher,
  network: Network,
  now: Int,
) -> Bool {
  @queue.first() is some(first)
    and network.lines.get(first.train) is some(line)
    and @has_put_off(earlier, line, now)
}

// Bookings are never dropped once the line's first train in the queue is overdue.
spec fn Dispatcher.may_have_dropped(
  self,
  earlier: Dispatcher,
  network: Network,
  line: Int,
  now: Int,
) -> Bool {
  earlier.planners.get(line) is some(planner)
    and planner.layovers.are_planned
    and ((every asker in @queue { network.lines.get(asker.train) != line })
      or @has_put_off(earlier, line, now))
}

// No line's deadline has been moved back.
spec fn Dispatcher.keeps_deadlines(self, earlier: Dispatcher) -> Bool {
  @planners.size == earlier.planners.size
    and every line, planner in @planners { planner.keeps_deadline(earlier.planners[line]) }
}

// The earlier bookings are all still there. Any that come after them are for a line that had none,
// and are worth making.
spec fn Dispatcher.has_only_added(self, earlier: [RouteId], network: Network, now: Int) -> Bool {
  earlier.is_prefix_of(@bookings.routes)
    and needs_no_long_stop(@queue, network, @bookings.routes[earlier.size..], now)
    and (@bookings.routes.size == earlier.size
      or (@bookings.routes.last() is some(last)
        and every id in earlier { not are_on_one_line(network, id, last) }))
}

proof fn keeps_cause(earlier: Dispatcher, later: Dispatcher, network: Network, train: TrainId) {
  require later.bookings.routes == earlier.bookings.routes
  claim if earlier.has_cause(network, train) and later.is_unchanged_for(earlier, train) {
    later.has_cause(network, train)
  }
}

proof fn stays_alert(earlier: Dispatcher, later: Dispatcher, network: Network) {
  require earlier.is_alert(network),
    later.is_consistent(network),
    later.bookings.routes == earlier.bookings.routes
  require every asker in later.queue {
    later.is_awake(asker.train)
      or (earlier.queue.has(asker)
        and not earlier.is_awake(asker.train)
        and later.is_unchanged_for(earlier, asker.train))
  }

  claim later.is_alert(network)

  prove every asker in later.queue {
    later.is_awake(asker.train) or later.has_cause(network, asker.train)
  } by {
    keeps_cause(earlier, later, network, asker.train)
  }
}

// A booking only ends when its sections are reserved, so what it blocked stays blocked.
proof fn survives_grant(
  earlier: Dispatcher,
  later: Dispatcher,
  network: Network,
  id: Int,
  train: TrainId,
) {
  require later.has_taken(earlier, network, id), not is_for(network, id, train)
  require every section: Int {
    if needs(network, id, section) { later.locks.reserved.has(section) }
  }

  claim if earlier.has_cause(network, train) and later.is_unchanged_for(earlier, train) {
    later.has_cause(network, train)
  }

  before = turn_of(network, earlier.bookings.routes, train)
  after = turn_of(network, later.bookings.routes, train)

  prove every section: Int {
    if is_booked(network, earlier.bookings.routes[..before], section) {
      later.locks.reserved.has(section)
        or is_booked(network, later.bookings.routes[..after], section)
    }
  }
}

proof fn meets_none(dispatcher: Dispatcher, network: Network, id: RouteId, count: Size) {
  require dispatcher.is_consistent(network),
    id < network.routes.size,
    count <= dispatcher.bookings.routes.size
  require every way in network.routes[id].course.passages {
    dispatcher.bookings.by_section.get(way.section) == 0
  }

  claim not crosses(network, id, dispatcher.bookings.routes, count)

  prove every other: Int {
    every section: Int {
      if needs(network, other, section) { load_of(network, other, section) > 0 }
    }
  }

  prove every section: Int {
    if needs(network, id, section) { dispatcher.bookings.by_section.get(section) == 0 }
  }
}
