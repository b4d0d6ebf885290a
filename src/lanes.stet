// The quick search gives each train one lane of a vector, and one bit of a word.

pub const lane_count = 32

pub type Lane = Int where 0 <= it < lane_count

// A set of trains.
pub type Trains = u32

// Tells one of a train's places from the others. No place has 0 or `nowhere`.
pub type Tag = u8
pub const max_places_per_train = 254
pub const nowhere: Tag = 255

// Where each train is, or 0 for a train that doesn't matter.
pub type Tags = [Tag; lane_count]

pub inline fn only(train: Lane) -> Trains { u32(1) << train }

// Returns the lowest train of a set that isn't empty.
pub inline fn lowest(trains: Trains) -> Lane { Lane(trains.trailing_zeros()) }

pub inline fn without_lowest(trains: Trains) -> Trains { trains & (trains -% 1) }

pub inline fn for_each(trains: Trains, visit: fn(Lane)) {
  var left = trains
  while left != 0 {
    visit(lowest(left))
    left = without_lowest(left)
  }
}

pub inline fn tags_of(trains: Trains, tags: Tags) -> Tags {
  var kept = [Tag(0); lane_count]
  for k in 0..lane_count {
    kept[k] = if trains & (u32(1) << k) != 0 { tags[k] } else { 0 }
  }

  kept
}
