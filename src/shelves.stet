// The quick search's traps. It keeps and forgets the same ones as traps.stet, but can look at all
// of a place's traps at once.
import masks { bitmask_x32 }
import ./lanes { Lane, Tag, Tags, Trains, lane_count, lowest, only, tags_of, without_lowest }
import ./network { PlaceId }

const slot_count = 32  // This has to be the limit in traps.stet.

type StoredLane = u8 where it < lane_count

// For each of a place's traps, a train that was last seen away from its place in it, and that
// place. Until the train gets there, the trap can't be complete. An empty slot has the tag 0.
type Witnesses {
  trains: [StoredLane; slot_count] = [0; slot_count],
  tags: [Tag; slot_count] = [0; slot_count],
}

// A slot's priority for being replaced has three parts. From the top, they're the size of its trap,
// how many traps have come since, and the slot's own number. An empty slot counts as the largest.
const age_unit: u16 = 32
const size_unit: u16 = 1_024
const slot_bits: u16 = age_unit - 1
const age_bits: u16 = size_unit - age_unit

type Shelf {
  priorities: [u16; slot_count],
  traps: [Tags; slot_count] = [[0; lane_count]; slot_count],
}

fn Shelf.new() -> Shelf {
  var priorities = [u16(0); slot_count]
  for slot in 0..slot_count {
    priorities[slot] = (lane_count + 1) * size_unit + u16(slot) * (age_unit + 1)
  }

  Shelf { priorities }
}

pub type Shelves {
  place_count: Size,
  // These two have an item for each place, once there's a trap.
  witnesses: List<Witnesses> = [],
  shelves: List<Shelf> = [],
}

pub fn Shelves.new(place_count: Size) -> Shelves { Shelves { place_count } }

pub inline fn Shelves.is_empty(self) -> Bool { @shelves.is_empty() }

pub inline fn Shelves.prefetch(self, place: PlaceId) { @witnesses.prefetch(place) }

// Returns the trains in the oldest trap that `mover` would complete by going to the place, or none
// of them if there's no such trap.
pub inline fn Shelves.ahead(edit self, place: PlaceId, mover: Lane, tags: Tags) -> Trains {
  edit witnesses = @witnesses.get(place) else return 0
  var found = [Tag(0); slot_count]
  for slot in 0..slot_count { found[slot] = tags[witnesses.trains[slot]] }
  var suspects = bitmask_x32(slot => found[slot] == witnesses.tags[slot])
  var oldest: Trains = 0, oldest_age = -1
  while suspects != 0 {
    slot = lowest(suspects)
    suspects = without_lowest(suspects)
    shelf = @shelves[place]
    trap = shelf.traps[slot]
    members = bitmask_x32(k => trap[k] != 0)
    absent = bitmask_x32(k => trap[k] != tags[k]) & members & ~only(mover)
    if absent != 0 {
      witnesses.trains[slot] = u8(lowest(absent))
      witnesses.tags[slot] = trap[lowest(absent)]
    } else if Int(shelf.priorities[slot] & age_bits) > oldest_age {
      oldest = members
      oldest_age = Int(shelf.priorities[slot] & age_bits)
    }
  }

  oldest
}

// Records that these trains are a trap where they stand. There have to be at least two.
pub inline fn Shelves.add(edit self, members: Trains, tags: Tags, place_of: fn(Lane) -> PlaceId) {
  if @shelves.is_empty() { @put_up() }
  trap = tags_of(members, tags)
  size = u16(members.count_ones()) * size_unit
  var left = members
  while left != 0 {
    train = lowest(left)
    left = without_lowest(left)
    place = place_of(train)
    edit shelf = @shelves[place]
    slot = shelf.make_way(size)
    shelf.traps[slot] = trap

    witness = lowest(members & ~only(train))
    @witnesses[place].trains[slot] = u8(witness)
    @witnesses[place].tags[slot] = tags[witness]
  }
}

// Gives the slot of the oldest of the largest traps to a new one, and returns that slot.
inline fn Shelf.make_way(edit self, size: u16) -> Lane {
  var highest: u16 = 0
  for slot in 0..slot_count { highest = max(highest, @priorities[slot]) }
  newcomer = size | (highest & slot_bits)
  for slot in 0..slot_count {
    priority = @priorities[slot]
    is_younger = priority & age_bits < highest & age_bits
    aged = priority +% (if is_younger { age_unit } else { 0 })
    @priorities[slot] = if priority == highest { newcomer } else { aged }
  }

  Lane(highest & slot_bits)
}

fn Shelves.put_up(edit self) {
  @witnesses = List.filled(@place_count, Witnesses {})
  @shelves = List.filled(@place_count, Shelf.new())
}
