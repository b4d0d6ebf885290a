// Says which train is due next. Of those that are due in the same tick, the lowest comes first.
import ./plan { TrainId }
import ./units { never_tick }

// An entry is a time with a train in its low bits. The masks of 2^23 trains would take terabytes.
const train_bits = 23
const idle = never_tick << train_bits

// A tournament. Node n has the least of nodes 2n and 2n + 1, and the second half has the trains.
pub type Agenda { nodes: List<Int> }

pub fn Agenda.new(train_count: Size) -> Agenda {
  require train_count <= 1 << train_bits

  var leaves = 1
  while leaves < train_count { leaves *= 2 }
  Agenda { nodes: List.filled(2 * leaves, idle) }
}

pub inline fn Agenda.first_time(self) -> Int { @nodes[1] >> train_bits }

pub inline fn Agenda.first_train(self) -> TrainId { @nodes[1] & ((1 << train_bits) - 1) }

// Replaces the train's time.
pub inline fn Agenda.set(edit self, train: TrainId, time: Int) {
  require time >= 0

  var node = @nodes.size / 2 + train, least = (min(time, never_tick) << train_bits) | train
  @nodes[node] = least
  while node > 1 {
    least = min(least, @nodes[node ^ 1])
    node >>= 1
    @nodes[node] = least
  }
}

test "the earliest train comes first, and the lowest of those" (changes: List<(u8, u8)>) {
  var agenda = Agenda.new(5), times = List.filled(5, never_tick)
  expect agenda.first_time() == never_tick
  for (train, time) in changes {
    times[train % 5] = time % 4
    agenda.set(train % 5, time % 4)
    expect agenda.first_time() == times.min()
    expect agenda.first_train() == times.find(agenda.first_time())
  }
}
