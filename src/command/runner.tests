// Runs the real main on a simulated machine, for main.tests and the tests in this folder.
import server/scenarios { CommandResult, run_command }
import ../main

// Runs `railway ARGUMENTS` on a machine whose only file is test.plan, which has this text.
pub fn run_with_plan(text: Str, arguments: Str) -> CommandResult {
  var outcome = CommandResult {}
  scenarios.run(main.main, autostart: false, files: [("test.plan", text.bytes)], () => {
    outcome = run_command(arguments)
  })

  outcome
}

pub fn run_plan(text: Str, options: Str = "") -> CommandResult {
  run_with_plan(text, "test.plan {options}")
}

pub fn expect_report(text: Str, options: Str, expected: Str) {
  expect run_plan(text, options) == CommandResult { stdout: expected }
}

// `expected` is the number of a line in the plan, a colon and the message.
pub fn expect_mistake(text: Str, expected: Str) {
  expect run_plan(text) == CommandResult { exit_code: 1, stderr: "railway: test.plan:{expected}\n" }
}
