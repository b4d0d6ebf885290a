// Puts a run into words.
import unicode
import ./exhibition { Exhibition }
import ./limit_times { LimitTime }
import ./logbook { Share, Spot }
import ./plan { Plan, TrainId }
import ./units { clock_text }

// Returns the letter that stands for a train. They begin again after Z.
pub fn letter_of(train: TrainId) -> u8 { 'A' + u8(train % 26) }

pub fn summary(exhibition: Exhibition) -> Text {
  var rows = List<List<Text>>.filled(1 + exhibition.plan.trains.size, []), throw_count = 0
  rows[0] = ["", "train", "stops", "metres", "moving", "at stops", "waiting", "longest wait"]
  for exhibit in exhibition.exhibits {
    railway = exhibit.railway
    throw_count += railway.layout.throw_count
    for train, sheet in railway.logbook.timesheets(exhibition.now) {
      rows[1 + exhibit.trains[train]] = [
        "{Char(letter_of(exhibit.trains[train]))}",
        railway.plan.trains[train].name,
        railway.controller.drivers[train].stop_count.with_commas(),
        (railway.layout.odometer(train) / units.metre).with_commas(),
        clock_text(exhibition.now - sheet.at_stops - sheet.waiting),
        clock_text(sheet.at_stops),
        clock_text(sheet.waiting),
        clock_text(sheet.longest_wait),
      ]
    }
  }

  trains = exhibition.plan.trains.size.with_noun("train", "trains")
  throws = throw_count.with_noun("switch throw", "switch throws")
  columns =
    unicode.format_table(rows, [:left, :left, :right, :right, :right, :right, :right, :right])
  "Ran {trains} for {clock_text(exhibition.now)}, with {throws}.\n\n{columns}"
}

// Lists up to `count` of the sections at whose speed limits trains spent longest.
pub fn speed_limits(exhibition: Exhibition, count: Size) -> Text {
  times = limit_times_in(exhibition)
    .filter(time => time.ticks >= units.ticks_per_second)
    .sorted_by(time => (-(time.ticks / units.ticks_per_second), time.section))
  if times.is_empty() { return "No train was held to a speed limit.\n" }

  var text = "Time held to a speed limit:\n"
  for time in times.first_items(count) {
    section = exhibition.plan.track.sections[time.section].name
    text.add(
      "  {clock_text(time.ticks)}  {section} held {names_of(exhibition.plan, time.trains)}\n"
    )
  }

  if times.size > count {
    others = (times.size - count).with_noun("more section", "more sections")
    text.add("\nFor {others}, raise --limits.\n")
  }

  text
}

// These have the whole plan's ids.
fn limit_times_in(exhibition: Exhibition) -> List<LimitTime> {
  exhibition.exhibits.flat_map(exhibit => exhibit.railway.limit_times().map(time => LimitTime {
    section: exhibit.sections[time.section],
    trains: time.trains.map(train => exhibit.trains[train]),
    ticks: time.ticks,
  }))
}

// Explains the longest wait at each of the worst places.
pub fn long_waits(exhibition: Exhibition) -> Text {
  var explanations = List<(Int, Text)>(), place_count = 0
  for exhibit in exhibition.exhibits {
    (spots, unexplained) = exhibit.railway.logbook.worst_spots(exhibition.now)
    place_count += spots.size + unexplained
    for spot in spots {
      explanations.push(
        (spot.longest.ticks, explanation(exhibit.railway.plan, spot, exhibition.now))
      )
    }
  }

  threshold = clock_text(exhibition.long_wait)
  if place_count == 0 { return "No train waited for {threshold} or more.\n" }

  var text = "Waits of {threshold} or more, with the longest at each place explained:\n"
  explanations.sort_by(((ticks, _)) => -ticks)
  for (_, words) in explanations.first_items(exhibition.explained) { text.add("\n{words}") }
  if place_count > exhibition.explained {
    others = (place_count - exhibition.explained).with_noun("more place", "more places")
    text.add("\nFor {others}, raise --waits.\n")
  }

  text
}

fn explanation(plan: Plan, spot: Spot, now: Int) -> Text {
  wait = spot.longest
  train = plan.trains[wait.train].name
  siding = plan.track.sections[wait.siding].name
  unfinished = if wait.start + wait.ticks == now { ", and still waiting" } else { "" }
  var text = "{train} in {siding}, {spot.count.with_noun("time", "times")}. "
  text.add("The longest was {clock_text(wait.ticks)} from {clock_text(wait.start)}{unfinished}:\n")
  for share in wait.shares {
    if share.ticks < units.ticks_per_second { continue }
    text.add("  {clock_text(share.ticks)}  {reason(plan, share)}\n")
  }

  text
}

fn names_of(plan: Plan, trains: [TrainId]) -> Text {
  trains.map(train => plan.trains[train].name).join(", ")
}

fn reason(plan: Plan, share: Share) -> Text {
  sections = share.sections.map(id => plan.track.sections[id].name).join(", ")
  match share.cause {
    :reserved(train) => "{plan.trains[train].name} had reserved {sections}"
    :booked(train) =>
      "{plan.trains[train].name} had booked {sections}, so that a long wait could end"
    :deadlock(trains) =>
      "going on to {sections} would have led to a deadlock with {names_of(plan, trains)}"
    :no_way_out => "going on to {sections} might have led to a deadlock"
    :layover(trains) => {
      names = names_of(plan, trains)
      "going on to {sections} would have blocked the line during a layover by {names}"
    }
    :switches_moving => "the switches were being set for {sections}"
  }
}
