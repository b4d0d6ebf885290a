// railway PLAN
//
// Exits with 1 for a plan that can't be run, with 2 for a wrong option or a file that can't be read
// or written, and with 3 for an accident, which would be a bug in the controller.
import cli
import io
import system
import ./diagram { Window }
import ./exhibition { Exhibition }
import ./plan
import ./report
import ./units

// A century at top speed still fits an odometer.
type Time = Duration where 0s <= it <= 876_000h, "has to be from 0s to 100 years"
type Period = Duration where 1s <= it <= 876_000h, "has to be from 1s to 100 years"
type Step = Duration where 10ms <= it <= 876_000h, "has to be from 10ms to 100 years"

// Runs an exhibition railway, and reports on its day.
data Options {
  plan: cli.File,
  duration: Period = 24h,  // how long to run the trains for
  from: Time = 0s,         // when the diagram begins
  span: Time = 8m,         // how much time the diagram covers
  step: Step = 3s,         // the time between its columns
  long: Period = 1m,       // how long a wait has to be, to be explained
  waits: Size = 5,         // how many places to explain a wait at
  limits: Size = 5,        // how many sections to list the time held to a speed limit for
} where from < duration, "--from has to be before the end of the run"

Options is cli.Cli {
  plan as "PLAN",
  duration as "--for TIME",
  from as "--from TIME",
  span as "--show TIME",
  step as "--step TIME",
  long as "--long TIME"
}

fn ticks_in(time: Duration) -> Int { time.ms() * units.ticks_per_second / 1_000 }

// Runs the trains, and returns the report.
fn run(edit exhibition: Exhibition, options: Options) -> Text {
  proved require exhibition.is_sound()

  // There's no report of a run in which a train was ever locked in.
  claim if succeeds { exhibition.was_always_live() }

  end = ticks_in(options.duration)
  window = Window {
    start: ticks_in(options.from),
    span: ticks_in(options.span),
    step: ticks_in(options.step),
  }

  drawing = diagram.record(edit exhibition, window, end)
  exhibition.run_until(end)
  exhibition.check_live()

  var paragraphs: List<Text> = [report.summary(exhibition)]
  if options.limits > 0 and exhibition.plan.track.has_limits() {
    paragraphs.push(report.speed_limits(exhibition, options.limits))
  }

  if not drawing.is_empty() { paragraphs.push(drawing.text(exhibition.plan.track)) }
  if options.waits > 0 { paragraphs.push(report.long_waits(exhibition)) }
  paragraphs.join("\n")
}

fn report_error(exit_code: u8, message: Str) -> u8 {
  io.report(exit_code, "railway: {system.unquoted_line(message)}")
}

fn main() -> u8 {
  options = cli.read<Options>("railway") catch e { return cli.report(e) }
  text = io.read_text(options.plan.path()) catch e { return report_error(2, "{e}") }
  var exhibition = Exhibition.new(plan.parse(text), ticks_in(options.long), options.waits) catch e {
    return report_error(1, "{options.plan.text()}:{e.line_number}: {e.message}")
  }

  output = run(edit exhibition, options) catch e { return report_error(3, e.message) }

  io.write_stdout(output) catch e { return report_error(2, "the report is incomplete: {e}") }
  0
}
