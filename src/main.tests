// These tests run the real main on a simulated machine.
import server/scenarios { CommandResult, run_command }

const shuttle = """
  siding west 1m - a
  track line 2m a b
  siding east 1m b -
  train tram 30cm speed 20cm/s accel 10cm/s2 brake 10cm/s2
    stop west 10s reverse
    stop east 10s reverse
  """

fn with_tool(scene: fn()) {
  files = [("shuttle", shuttle), ("bad", "\nsiding west")]
  scenarios.run(main, autostart: false, files: files.map(x => (x.0, x.1.bytes)), scene)
}

test "a plan is read" with scenarios {
  with_tool(() => {
    expect run_command("shuttle") == CommandResult { stdout: "1 train on 3 sections\n" }
  })
}

test "a bad plan exits with 1, and a missing one with 2" with scenarios {
  with_tool(() => {
    expect run_command("bad") == CommandResult {
      exit_code: 1,
      stderr: "railway: bad:2: expected siding NAME LENGTH JOINT JOINT [oneway]\n",
    }

    expect run_command("x")
      == CommandResult { exit_code: 2, stderr: "railway: \"x\": no such file or folder\n" }
  })
}
