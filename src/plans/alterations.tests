// Ways to alter the text of a plan.
import random
import ../units

// Makes some of a plan's stops into layovers, each in just one siding unless it's to keep the
// choice. If the unit is seconds, it's the same plan with no layovers.
pub fn with_layovers(text: Str, seed: u64, unit: Str = "m", keeps_choice: Bool = false) -> Text {
  var rng = random.new(seed), lines = List<Text>()
  for line in text.lines() {
    var words: List<Text> = line.words().map(word => "{word}")
    if words.first() == "stop" and rng.chance(0.3) {
      if not keeps_choice { words[1] = "{words[1].cut(',').0}" }
      words[2] = "{5 + rng.below(2) * rng.below(10)}{unit}"
    }

    lines.push(words.join(" "))
  }

  lines.join("\n")
}

// Adds a few limits to a plan, each on about a third of its sections or its switches' branches.
pub fn with_limits(text: Str, seed: u64) -> Text {
  var rng = random.new(seed), limited = "{text}\n"
  for _ in 0..rng.between(1, 4) {
    is_branch_only = rng.chance(0.3)
    kinds = if is_branch_only { "switch" } else { "track siding switch crossing" }
    sections = names_in(text, kinds).filter(_ => rng.chance(0.4))
    trains = names_in(text, "train").filter(_ => rng.chance(0.3))
    if sections.is_empty() { continue }
    limited.add("limit {sections.join(",")} {rng.between(100, 600)}mm/s")
    if is_branch_only { limited.add(" branch") }
    limited.add(if trains.is_empty() { "\n" } else { " for {trains.join(",")}\n" })
  }

  limited
}

// Lists the names of the sections or trains whose lines begin with one of these words.
fn names_in(text: Str, keywords: Str) -> List<Text> {
  var names = List<Text>()
  for line in text.lines() {
    [keyword, name, ..] = line.words().list() else continue
    if keywords.words().has(keyword) { names.push(name) }
  }

  names
}

// Marks most of a plan's sidings, often too near an end for a train's middle to get there.
pub fn with_marks(text: Str, seed: u64) -> Text {
  var rng = random.new(seed), marked = "{text}\n"
  for line in text.lines() {
    ["siding", name, length, ..] = line.words().list() else continue
    millimetres = (units.parse(length, :length) else panic("a siding has a length")) / 1_000
    if rng.chance(0.8) {
      marked.add("mark {name} {rng.between(1, millimetres - 1)}mm\n")
    }
  }

  marked
}

// Puts a prefix on every name in a plan, so that it shares no track with another.
pub fn renamed(text: Str, prefix: Str) -> Text {
  keywords = "oneway throw speed accel brake toward reverse branch for -"
  var output = ""
  for line in text.lines() {
    for n, word in line.cut('#').0.words().list() {
      is_name = n > 0 and not word[0].is_digit() and not keywords.words().has(word)
      output.add(if is_name { "{prefix}{word.replace(",", ",{prefix}")} " } else { "{word} " })
    }

    output.add("\n")
  }

  output
}

// Puts two plans together, where each has a track of this name. That becomes a crossing, as long as
// the first's, and the second's other names get an "x".
pub fn crossed(first: Str, second: Str, name: Str = "line0") -> Text {
  other = renamed(second, "x")
  (track, other_track) = (track_named(first, name), track_named(other, "x{name}"))
  crossing = "crossing{track.trim_prefix("track")} {other_track.words().list()[3..].join(" ")}"
  "{first.replace(track, crossing)}\n{other.replace(other_track, "")}"
}

fn track_named(text: Str, name: Str) -> Text {
  line = text.lines().first_where(line => line.starts_with("track {name} "))
  "{line else panic("the plan has that track")}"
}
