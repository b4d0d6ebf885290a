// The hashes of the positions that a search has been to.

const first_size = 2_048

// An open-addressed table, in which 0 marks an empty slot, so the key 0 is never in it. Most
// searches are short, so each begins with only the first few slots, which stay in the processor's
// cache.
pub type KeySet { slots: List<u64> = [0], mask: Size = 0, room: Int = 0, spare: List<u64> = [] }

pub fn KeySet.new() -> KeySet { KeySet {} }

// This takes no time, since the slots are only cleared when a key is added.
pub inline fn KeySet.clear(edit self) { (@slots[0], @mask, @room) = (0, 0, 0) }

pub inline fn KeySet.has(self, key: u64) -> Bool { @slots[@slot_for(key)] != 0 }

pub inline fn KeySet.add(edit self, key: u64) {
  if @room == 0 { @grow() }
  @room -%= 1
  @slots[@slot_for(key)] = key
}

inline fn KeySet.home_of(self, key: u64) -> Size { Int(key >> 32) & @mask }

inline fn KeySet.slot_for(self, key: u64) -> Size {
  var slot = @home_of(key)
  while @slots[slot] != 0 and @slots[slot] != key { slot = (slot + 1) & @mask }
  slot
}

// Makes room for more keys, and leaves at least three quarters of the slots empty.
fn KeySet.grow(edit self) {
  var size = 0
  @spare.grow_to(@mask / 4 + 2, 0)
  for key in @slots[..=@mask] {
    @spare[size] = key
    size += Int(key != 0)
  }

  count = max(8 * (@mask + 1), first_size)
  @slots.grow_to(count, 0)
  @slots[..count].fill(0)
  (@mask, @room) = (count - 1, count / 4 - size)
  for key in @spare[..size] { @slots[@slot_for(key)] = key }
}

test "a key set has the keys that were added since it was cleared, however many" {
  var set = KeySet.new()
  for count in [5_000, 10, 600] {
    set.clear()
    for n in 1..=count { set.add(u64(n) *% 0x9e37_79b9_7f4a_7c15) }
    for n in 1..=6_000 {
      expect set.has(u64(n) *% 0x9e37_79b9_7f4a_7c15) == (n <= count)
    }
  }
}
