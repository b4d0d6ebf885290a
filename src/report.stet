// Puts a run into words.
import unicode
import ./plan { TrainId }
import ./railway { Railway }
import ./units { clock_text }

// Returns the letter that stands for a train. They begin again after Z.
pub fn letter_of(train: TrainId) -> u8 { 'A' + u8(train % 26) }

pub fn summary(railway: Railway) -> Text {
  var rows: List<List<Text>> = [
    ["", "train", "stops", "metres", "moving", "at stops", "waiting", "longest wait"],
  ]
  for train, sheet in railway.logbook.timesheets {
    rows.push([
      "{Char(letter_of(train))}",
      railway.plan.trains[train].name,
      railway.controller.drivers[train].stop_count.with_commas(),
      (railway.layout.locomotives[train].odometer / units.metre).with_commas(),
      clock_text(railway.layout.now - sheet.at_stops - sheet.waiting),
      clock_text(sheet.at_stops),
      clock_text(sheet.waiting),
      clock_text(sheet.longest_wait),
    ])
  }

  trains = railway.plan.trains.size.with_noun("train", "trains")
  throws = railway.layout.throw_count.with_noun("switch throw", "switch throws")
  columns =
    unicode.format_table(rows, [:left, :left, :right, :right, :right, :right, :right, :right])
  "Ran {trains} for {clock_text(railway.layout.now)}, with {throws}.\n\n{columns}"
}
