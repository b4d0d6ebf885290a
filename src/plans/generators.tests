// Makes up plans at random.
import random { Rng }
import ./alterations { renamed }
import ./builders { crowded_oval }

// Makes up a line or a circle of stations, with trains that run both ways on it. Each itinerary
// can be followed, but the trains may not be able to get past each other.
pub fn random_plan(seed: u64, max_stations: Int, max_trains: Int) -> Text {
  var rng = random.new(seed), text = "", stations = List<List<Text>>()
  count = rng.between(3, max_stations)
  is_circle = rng.chance(0.5)
  for n in 0..count {
    stations.push(add_station(edit text, edit rng, n))
    next = if is_circle or n < count - 1 { "w{(n + 1) % count}" } else { "-" }
    text.add("track line{n} {rng.between(1, 300)}cm e{n} {next}\n")
  }

  if not is_circle { text.add("track stub 10cm - w0\n") }

  var homes = stations.flat_map(sidings => sidings)
  rng.shuffle(edit homes)
  for n, home in homes.first_items(rng.between(2, max_trains)) {
    add_train(edit text, edit rng, n, home, stations, is_circle)
  }

  text
}

// Returns the station's sidings. One whose name begins with "short" only holds a short train.
fn add_station(edit text: Text, edit rng: Rng, n: Int) -> List<Text> {
  (west, east) = ("w{n}", "e{n}")
  if rng.chance(0.2) {
    text.add("siding main{n} 154cm {west} {east}\n")
    return ["main{n}"]
  }

  (loop_name, loop_length) = if rng.chance(0.5) { ("short{n}", 54) } else { ("loop{n}", 200) }
  text.add(
    "siding main{n} 154cm {west}m {east}m\nsiding {loop_name} {loop_length}cm {west}l {east}l\n"
  )
  for joint in [west, east] {
    text.add("switch at_{joint} 20cm {joint} {joint}m {joint}l throw {rng.below(6)}s\n")
  }

  ["main{n}", loop_name]
}

fn add_train(
  edit text: Text,
  edit rng: Rng,
  n: Int,
  home: Str,
  stations: [List<Text>],
  is_circle: Bool,
) {
  is_long = not home.starts_with("short") and rng.chance(0.5)
  from = stations.find_where(sidings => sidings.any(name => name == home)) else panic("it's in one")
  to = (from + rng.between(1, stations.size - 1)) % stations.size
  turn = if is_circle and rng.chance(0.7) { "" } else { "reverse" }
  is_westward = if is_circle { rng.chance(0.5) } else { to < from }
  leg = if stations[from].size == 1 { "" } else if home.starts_with("main") { "m" } else { "l" }
  text.add("train t{n} {if is_long { 150 } else { 50 }}cm speed {rng.between(20, 90)}cm/s ")
  text.add("accel {rng.between(3, 40)}cm/s2 brake {rng.between(3, 40)}cm/s2 ")
  text.add("toward {if is_westward { "w" } else { "e" }}{from}{leg}\n")

  for (first, station) in [("{home}", from), ("main{to}", to)] {
    others = stations[station].filter(
      name => not (is_long and name.starts_with("short")) and rng.chance(0.7)
    )
    text.add("stop {(["{first}"] + others).join(",")} {rng.below(3) * rng.below(10)}s {turn}\n")
  }
}

// Puts two random plans side by side, with no track between them.
pub fn two_railways(seed: u64) -> Text {
  second = random_plan(seed +% 1, max_stations: 7, max_trains: 4)
  random_plan(seed, max_stations: 7, max_trains: 4) + renamed(second, "x")
}

// Trains start in different blocks of that oval, and each stops at one or two platforms.
pub fn random_crowded_oval(seed: u64, train_count: Int = 8, block_count: Int = 12) -> Text {
  var rng = random.new(seed), itineraries = List<Text>()
  var blocks = List.filled_by(block_count, n => n)
  rng.shuffle(edit blocks)
  for block in blocks[..train_count] {
    var itinerary = if rng.chance(0.5) { "via block{block}" } else { "stop block{block} 10s" }
    for _ in 0..rng.between(1, 2) {
      itinerary.add("; stop platform{4 * rng.below(block_count / 4)} {10 * rng.between(1, 3)}s")
    }

    itineraries.push(itinerary)
  }

  crowded_oval(itineraries, block_count)
}

// A one-way oval of 4 to 7 stations, each with 1 to 4 roads. Most of those are too short for the
// first train, and for some of the others. There may not be room for them all to get round.
pub fn uneven_oval(seed: u64) -> Text {
  var rng = random.new(seed), text = "", sidings = List<(Text, Int)>()
  count = rng.between(4, 7)
  for n in 0..count {
    var from = "j{n}", to = "j{(n + 1) % count}"
    for road in reverse 0..[1, 1, 2, 2, 2, 3, 3, 4][rng.below(8)] {
      name = "s{n}_{road}"
      length = if sidings.is_empty() { 300 } else { [100, 100, 100, 170, 300][rng.below(5)] }
      sidings.push((name, length))
      if road == 0 {
        text.add("siding {name} {length}cm {from} {to} oneway\n")
        continue
      }

      text.add("""
        switch {name}_in 20cm {from} {name}a {name}b throw 3s
        siding {name} {length}cm {name}a {name}c oneway
        switch {name}_out 20cm {to} {name}c {name}d throw 3s

        """)
      (from, to) = ("{name}b", "{name}d")
    }
  }

  rng.shuffle(edit sidings[1..])
  for n, (home, room) in sidings.first_items(max(2, min(rng.between(7, 9), sidings.size - 3))) {
    length = if n == 0 or (room > 100 and rng.chance(0.4)) { min(200, room - 10) } else { 50 }
    text.add("train t{n} {length}cm speed 30cm/s accel 5cm/s2 brake 8cm/s2\nstop {home} 30s\n")
    (away, room_there) = sidings[rng.below(sidings.size)]
    if rng.chance(0.2) and room_there > length { text.add("stop {away} 30s\n") }
  }

  text
}

// Joins sections at random, which makes wyes, reversing loops and figures of eight, and gives
// trains random itineraries. Most of these plans can't be run.
pub fn tangle(edit rng: Rng) -> Text {
  siding_count = rng.between(2, 6)
  switch_count = 2 * rng.below(3)
  crossing_count = rng.below(2)
  end_count = 2 * siding_count + 3 * switch_count + 4 * crossing_count
  buffer_count = 2 * rng.below(2)
  var joints = List.filled_by(end_count, n => if n < buffer_count { "-" } else { "j{n / 2}" })
  rng.shuffle(edit joints)

  var text = ""
  for n in 0..siding_count {
    text.add("siding s{n} {rng.between(30, 150)}cm {take_joints(edit joints, 2)}\n")
  }

  for n in 0..switch_count {
    text.add("switch p{n} {rng.between(1, 300)}mm {take_joints(edit joints, 3)} throw {n}s\n")
  }

  for n in 0..crossing_count {
    text.add("crossing x{n} 10cm {take_joints(edit joints, 4)}\n")
  }

  for n in 0..rng.between(1, 2) {
    text.add("train t{n} {rng.between(1, 60)}cm speed {rng.between(20, 900)}cm/s ")
    text.add("accel {rng.between(5, 900)}cm/s2 brake {rng.between(5, 900)}cm/s2\n")
    for _ in 0..rng.between(1, 2) {
      if rng.chance(0.3) { text.add("via s{rng.below(siding_count)}\n") }
      turn = if rng.chance(0.4) { "reverse" } else { "" }
      choice = if rng.chance(0.3) { ",s{rng.below(siding_count)}" } else { "" }
      text.add("stop s{rng.below(siding_count)}{choice} {rng.below(2)}s {turn}\n")
    }
  }

  text
}

fn take_joints(edit joints: List<Text>, count: Int) -> Text {
  joints.split_off(joints.size - count).join(" ")
}
