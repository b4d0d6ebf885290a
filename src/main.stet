// railway PLAN
//
// Reads a plan, and says what's in it.
import cli
import io
import system
import ./plan

// Runs an exhibition railway.
data Options { plan: cli.File }

Options is cli.Cli { plan as "PLAN" }

fn report_error(exit_code: u8, message: Str) -> u8 {
  io.report(exit_code, "railway: {system.unquoted_line(message)}")
}

fn main() -> u8 {
  options = cli.read<Options>("railway") catch e { return cli.report(e) }
  text = io.read_text(options.plan.path()) catch e { return report_error(2, "{e}") }
  parsed = plan.parse(text) catch e {
    return report_error(1, "{options.plan.text()}:{e.line}: {e.message}")
  }

  report =
    "{parsed.trains.size.with_noun("train", "trains")} on {parsed.track.sections.size} sections\n"
  io.write_stdout(report) catch e { return report_error(2, "the report is incomplete: {e}") }
  0
}
