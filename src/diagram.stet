// The movement diagram, which has a row for each section and a column for each moment.
import unicode
import ./exhibition { Exhibition, Exhibit }
import ./report { letter_of }
import ./track { SectionId, Track }
import ./units { clock_text }

const columns_per_band = 80
const columns_per_label = 20

// The part of the day to draw, in ticks.
pub data Window { start: Int, span: Int, step: Int } where start >= 0, span >= 0, step > 0

pub type Diagram { window: Window, column_count: Size = 0, rows: List<Text> }

// Runs the trains through the window, or as much of it as comes before `end`.
pub fn record(edit exhibition: Exhibition, window: Window, end: Int) -> Diagram {
  proved require exhibition.is_sound()
  claim if succeeds { exhibition.is_sound() }

  var diagram = Diagram { window, rows: List.filled(exhibition.plan.track.sections.size, "") }
  for moment in window.start..min(window.start + window.span, end) by window.step {
    exhibition.run_until(moment)
    for exhibit in exhibition.exhibits {
      for section, row in exhibit.sections { diagram.rows[row].push(symbol(exhibit, section)) }
    }

    diagram.column_count += 1
  }

  // These are the sections of any railway that has no trains.
  for edit row in diagram.rows {
    if row.is_empty() { row = " ".repeat(diagram.column_count) }
  }

  diagram
}

fn symbol(exhibit: Exhibit, section: SectionId) -> u8 {
  railway = exhibit.railway
  if railway.layout.occupants[section] is some(train) {
    letter = letter_of(exhibit.trains[train])
    return if railway.layout.speed(train) > 0 { letter } else { letter.lower_ascii() }
  }

  if railway.layout.is_moving(section) { return '~' }
  if railway.controller.dispatcher.locks.reserved.has(section) { '.' } else { ' ' }
}

pub fn Diagram.is_empty(self) -> Bool { @column_count == 0 }

pub fn Diagram.text(self, track: Track) -> Text {
  var text = "A = train A moving, a = standing, . = reserved, ~ = switch moving\n"
  for first in 0..@column_count by columns_per_band {
    last = min(first + columns_per_band, @column_count)
    var lines: List<List<Text>> = [["", @time_labels(first, last)]]
    for section, row in @rows {
      lines.push([track.sections[section].name, "|{row[first..last]}|"])
    }

    text.add("\n{unicode.format_table(lines, [:right])}")
  }

  text
}

// Each label begins above the column that it's for.
fn Diagram.time_labels(self, first: Int, last: Int) -> Text {
  var labels = " "
  for column in first..last by columns_per_label {
    labels = labels.pad_end(1 + column - first)
    labels.add(clock_text(@window.start + column * @window.step))
  }

  labels
}
