// Puts a run into words.
import unicode
import ./logbook { Share }
import ./plan { Plan, TrainId }
import ./railway { Railway }
import ./units { clock_text }

// Returns the letter that stands for a train. They begin again after Z.
pub fn letter_of(train: TrainId) -> u8 { 'A' + u8(train % 26) }

pub fn summary(railway: Railway) -> Text {
  var rows: List<List<Text>> = [
    ["", "train", "stops", "metres", "moving", "at stops", "waiting", "longest wait"],
  ]
  for train, sheet in railway.logbook.timesheets(railway.layout.now) {
    rows.push([
      "{Char(letter_of(train))}",
      railway.plan.trains[train].name,
      railway.controller.drivers[train].stop_count.with_commas(),
      (railway.layout.odometer(train) / units.metre).with_commas(),
      clock_text(railway.layout.now - sheet.at_stops - sheet.waiting),
      clock_text(sheet.at_stops),
      clock_text(sheet.waiting),
      clock_text(sheet.longest_wait),
    ])
  }

  trains = railway.plan.trains.size.with_noun("train", "trains")
  throws = railway.layout.throw_count.with_noun("switch throw", "switch throws")
  columns =
    unicode.format_table(rows, [:left, :left, :right, :right, :right, :right, :right, :right])
  "Ran {trains} for {clock_text(railway.layout.now)}, with {throws}.\n\n{columns}"
}

// Lists up to `count` of the sections whose speed limits held trains for longest.
pub fn speed_limits(railway: Railway, count: Size) -> Text {
  holds = railway.holds()
    .filter(hold => hold.ticks >= units.ticks_per_second)
    .sorted_by(hold => -(hold.ticks / units.ticks_per_second))
  if holds.is_empty() { return "No train was held to a speed limit.\n" }

  var text = "Time held to a speed limit:\n"
  for hold in holds.first_items(count) {
    section = railway.plan.track.sections[hold.section].name
    text.add("  {clock_text(hold.ticks)}  {section} held {names_of(railway.plan, hold.trains)}\n")
  }

  if holds.size > count {
    others = (holds.size - count).with_noun("more section", "more sections")
    text.add("\nFor {others}, raise --limits.\n")
  }

  text
}

// Explains the longest wait at each of the worst places.
pub fn long_waits(railway: Railway) -> Text {
  threshold = clock_text(railway.logbook.long_wait)
  (spots, others) = railway.logbook.worst_spots(railway.layout.now)
  if spots.is_empty() and others == 0 { return "No train waited for {threshold} or more.\n" }

  var text = "Waits of {threshold} or more, with the longest at each place explained:\n"
  for spot in spots {
    wait = spot.longest
    train = railway.plan.trains[wait.train].name
    siding = railway.plan.track.sections[wait.siding].name
    unfinished = if wait.start + wait.ticks == railway.layout.now {
      ", and still waiting"
    } else {
      ""
    }

    text.add("\n{train} in {siding}, {spot.count.with_noun("time", "times")}. ")
    text.add(
      "The longest was {clock_text(wait.ticks)} from {clock_text(wait.start)}{unfinished}:\n"
    )
    for share in wait.shares {
      if share.ticks < units.ticks_per_second { continue }
      text.add("  {clock_text(share.ticks)}  {reason(railway.plan, share)}\n")
    }
  }

  if others > 0 {
    text.add("\nFor {others.with_noun("more place", "more places")}, raise --waits.\n")
  }

  text
}

fn names_of(plan: Plan, trains: [TrainId]) -> Text {
  trains.map(train => plan.trains[train].name).join(", ")
}

fn reason(plan: Plan, share: Share) -> Text {
  sections = share.sections.map(id => plan.track.sections[id].name).join(", ")
  match share.cause {
    :reserved(train) => "{plan.trains[train].name} had reserved {sections}"
    :booked(train) =>
      "{plan.trains[train].name} had booked {sections}, so that a long wait could end"
    :deadlock(trains) =>
      "going on to {sections} would have led to a deadlock with {names_of(plan, trains)}"
    :no_way_out => "going on to {sections} might have led to a deadlock"
    :layover(trains) => {
      names = names_of(plan, trains)
      "going on to {sections} would have blocked the line during a layover by {names}"
    }
    :switches_moving => "the switches were being set for {sections}"
  }
}
