// Says which train is due next. Of those that are due in the same tick, the lowest comes first.
import ./plan { TrainId }
import ./units { never_tick }

// An entry is a time with a train in its low bits. The masks of 2^23 trains would take terabytes.
const train_bits = 23
const idle = never_tick << train_bits

// A tournament. Node n has the least of nodes 2n and 2n + 1, and the second half has the trains.
pub type Agenda { nodes: List<Int> }
  claim @nodes.size >= 2 and @nodes.size % 2 == 0 and @nodes.size <= 2 << train_bits
  claim every node in 1..@nodes.size / 2 {
    @nodes[node] == min(@nodes[2 * node], @nodes[2 * node + 1])
  }
  claim every node in @nodes.size / 2..@nodes.size {
    @nodes[node] == idle
      or (0 <= @nodes[node]
        and @nodes[node] % (1 << train_bits) == node - @nodes.size / 2
        and @nodes[node] >> train_bits <= never_tick)
  }

pub spec fn Agenda.has_room_for(self, train: Int) -> Bool { 0 <= train < @nodes.size / 2 }

pub spec fn Agenda.time_of(self, train: Int) -> Int {
  if @has_room_for(train) { @nodes[@nodes.size / 2 + train] >> train_bits } else { never_tick }
}

// Returns a leaf that has the same entry as the node.
spec fn Agenda.winner(self, node: Int) -> Int {
  require 1 <= node < @nodes.size
  decreases @nodes.size - node
  claim @nodes.size / 2 <= result < @nodes.size and @nodes[result] == @nodes[node]

  if node >= @nodes.size / 2 { return node }
  if @nodes[2 * node] == @nodes[node] { @winner(2 * node) } else { @winner(2 * node + 1) }
}

pub fn Agenda.new(train_count: Size) -> Agenda {
  require train_count <= 1 << train_bits
  claim every train: Int { result.time_of(train) == never_tick }

  var leaves = 1
  while leaves < train_count { leaves *= 2 }

  Agenda { nodes: List.filled(2 * leaves, idle) }
}

pub inline fn Agenda.first_time(self) -> Int {
  // No train is due before then.
  claim every train: Int { result <= @time_of(train) }
  claim result == never_tick or any train: Int { @time_of(train) == result }
  claim result == @nodes[1] >> train_bits and 0 <= result <= never_tick

  prove @nodes[@winner(1)] == @nodes[1]
  prove every node in 1..@nodes.size { @nodes[1] <= @nodes[node] }
  @nodes[1] >> train_bits
}

pub inline fn Agenda.first_train(self) -> TrainId {
  claim @first_time() == never_tick or @time_of(result) == @first_time()

  prove @nodes[@winner(1)] == @nodes[1]
  @nodes[1] & ((1 << train_bits) - 1)
}

// Replaces the train's time.
pub inline fn Agenda.set(edit self, train: TrainId, time: Int) {
  require time >= 0
  claim every other: Int {
    @time_of(other)
      == if other == train { min(time, never_tick) } else { (old self).time_of(other) }
  }

  var node = @nodes.size / 2 + train, least = (min(time, never_tick) << train_bits) | train
  @nodes[node] = least
  spec leaves = @nodes
  while node > 1 {
    invariant @nodes.size == leaves.size and 1 <= node < @nodes.size and least == @nodes[node]
    invariant every n in 1..@nodes.size / 2 {
      n == node / 2 or @nodes[n] == min(@nodes[2 * n], @nodes[2 * n + 1])
    }

    least = min(least, @nodes[node ^ 1])
    node >>= 1
    @nodes[node] = least
  }
}

test "the earliest train comes first, and the lowest of those" (changes: List<(u8, u8)>) {
  var agenda = Agenda.new(5), times = List.filled(5, never_tick)
  expect agenda.first_time() == never_tick
  for (train, time) in changes {
    times[train % 5] = time % 4
    agenda.set(train % 5, time % 4)
    expect agenda.first_time() == times.min()
    expect agenda.first_train() == times.find(agenda.first_time())
  }
}
