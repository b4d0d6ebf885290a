// The hashes of the positions that a search has been to.

import hint

const first_size = 2_048

// An open-addressed table, in which 0 marks an empty slot. Most searches are short, so each begins
// with only the first few slots, which stay in the processor's cache.
pub type KeySet { slots: List<u64> = [], mask: Size = 0, keys: List<u64> = [] }

pub fn KeySet.new() -> KeySet { KeySet {} }

pub fn KeySet.clear(edit self) {
  @keys.clear()
  @use_slots(first_size)
}

pub inline fn KeySet.has(self, key: u64) -> Bool { @slots[@slot_for(key)] != 0 }

pub inline fn KeySet.add(edit self, key: u64) {
  @slots[@slot_for(key)] = key
  @keys.push(key)
  if @keys.size > @mask / 4 { @use_slots(8 * (@mask + 1)) }
}

inline fn KeySet.slot_for(self, key: u64) -> Size {
  var slot = Int(key >> 32) & @mask
  while (@slots[slot] != 0) & (@slots[slot] != key) { slot = (slot + 1) & @mask }
  slot
}

fn KeySet.use_slots(edit self, count: Size) {
  hint.no_inline()
  @slots.grow_to(count, 0)
  @slots[..count].fill(0)
  @mask = count - 1
  for key in @keys { @slots[@slot_for(key)] = key }
}

test "it has the keys that were added since it was cleared, however many" {
  var set = KeySet.new()
  for count in [5_000, 10, 600] {
    set.clear()
    for n in 1..=count { set.add(u64(n) *% 0x9e37_79b9_7f4a_7c15) }
    for n in 1..=6_000 {
      expect set.has(u64(n) *% 0x9e37_79b9_7f4a_7c15) == (n <= count)
    }
  }
}
