// The queue lists the trains that want a route, in the order that they asked. Their stops are over,
// so it also tells which moves would have to wait for a stop.
import ./network { Network, RouteId }
import ./plan { TrainId }

pub data Asker { train: TrainId, since: Int }

// Returns the first of a line's trains in the queue.
pub fn first_on(queue: [Asker], network: Network, line: Size) -> TrainId? {
  queue.first_where(asker => network.lines[asker.train] == line)?.train
}

// Returns true if a train may have to stop for longer than this before one of its moves.
pub fn has_longer_stop(queue: [Asker], network: Network, moves: [RouteId], ticks: Int) -> Bool {
  for n in 0..moves.size {
    if follows_longer_stop(queue, network, moves, n, ticks) { return true }
  }

  false
}

// A train in the queue is ready for its first move, but may come round to the same stop again.
pub inline fn follows_longer_stop(
  queue: [Asker],
  network: Network,
  moves: [RouteId],
  n: Size,
  ticks: Int,
) -> Bool {
  route = network.routes[moves[n]]
  (network.places[route.from].dwell() else 0) > ticks
    and not (queue.any(asker => asker.train == route.train)
      and moves[..n].all(earlier => network.routes[earlier].train != route.train))
}
