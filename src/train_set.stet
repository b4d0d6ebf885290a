// A set of trains in one word. The 64th and later ones share a bit, so a set may seem to have more
// trains than were added, but never fewer.
import ./plan { TrainId }

const shared_bit: u64 = 1 << 63

pub type TrainSet { bits: u64 }

pub inline fn TrainSet.new() -> TrainSet { TrainSet { bits: 0 } }

pub inline fn TrainSet.everyone() -> TrainSet {
  claim every train: TrainId { has_train(result, train) }

  TrainSet { bits: ~u64(0) }
}

inline fn bit_of(train: TrainId) -> u64 {
  claim has_train(TrainSet { bits: result }, train)

  u64(1) << min(train, 63)
}

pub inline fn TrainSet.is_empty(self) -> Bool {
  claim if result {
    every train: TrainId { not has_train(self, train) }
  }

  @bits == 0
}

pub inline fn TrainSet.has(self, train: TrainId) -> Bool {
  claim result == has_train(self, train)

  @bits & bit_of(train) != 0
}

pub inline fn TrainSet.add(edit self, train: TrainId) { @add_all(TrainSet { bits: bit_of(train) }) }

pub inline fn TrainSet.add_all(edit self, others: TrainSet) {
  claim every train: TrainId {
    has_train(self, train) == (has_train(old self, train) or has_train(others, train))
  }

  @bits |= others.bits
}

pub inline fn TrainSet.remove(edit self, train: TrainId) {
  claim every other: TrainId {
    other == train or has_train(self, other) == has_train(old self, other)
  }

  @bits &= ~bit_of(train) | shared_bit
}

pub inline fn TrainSet.keep_only(edit self, others: TrainSet) { @bits &= others.bits }

pub spec fn has_train(trains: TrainSet, train: TrainId) -> Bool {
  opaque
  trains.bits & (u64(1) << min(train, 63)) != 0
}

test "a set keeps every train that was added and not removed" {
  (kept, removed) = each((0, 1), (62, 63), (63, 62), (63, 64), (200, 63))
  var trains = TrainSet.new()
  expect trains.is_empty() and not trains.has(kept)
  trains.add(kept)
  trains.add(removed)
  trains.remove(removed)
  expect trains.has(kept) and trains.has(removed) == (removed >= 63)
}
