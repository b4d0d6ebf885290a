// The terms of the planner's claims.
part of planner

// The first train in the queue has waited for as long as any train ever stops.
pub spec fn has_outwaited_stops(queue: [Asker], network: Network, now: Int) -> Bool {
  queue.first() is some(first)
    and every place in network.places { (place.dwell() else 0) <= now - first.since }
}

// No move comes after a stop that's still to be made, and is longer than any train has waited.
pub spec fn needs_no_long_stop(
  queue: [Asker],
  network: Network,
  moves: [RouteId],
  now: Int,
) -> Bool {
  every n, id in moves {
    network.routes.get(id) is some(route)
      and (((any asker in queue { asker.train == route.train })
          and turn_of(network, moves, route.train) == n)
        or any asker in queue {
          (network.places[route.from].dwell() else 0) <= now - asker.since
        })
  }
}

// A booking has been put off for a layover, which can't go on for longer than the grace.
pub spec fn Planner.has_put_off(self, earlier: Planner, now: Int) -> Bool {
  earlier.layovers.are_planned
    and now < earlier.layovers.overdue_at
    and @layovers.overdue_at <= now + earlier.layovers.grace
}

// The line's deadline hasn't been moved back.
pub spec fn Planner.keeps_deadline(self, earlier: Planner) -> Bool {
  @layovers.overdue_at <= earlier.layovers.overdue_at
    and @layovers.grace == earlier.layovers.grace
    and @layovers.are_planned == earlier.layovers.are_planned
}
