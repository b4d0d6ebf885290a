// These tests run the real main on a simulated machine.
import server/scenarios { CommandResult, run_command }
import ./samples

fn with_tool(scene: fn()) {
  files = [("shuttle", samples.shuttle), ("bad", "\nsiding west")]
  scenarios.run(main, autostart: false, files: files.map(x => (x.0, x.1.bytes)), scene)
}

// The tram takes 19 s to go out, stops for 10 s, takes 20.65 s to come back, and stops again.
test "the summary accounts for a train's time" with scenarios {
  expected = """
    Ran 1 train for 0:00:55, with 0 switch throws.

       train  stops  metres   moving  at stops  waiting  longest wait
    A  tram       2      10  0:00:39   0:00:15  0:00:00       0:00:00

    No train waited for 0:01:00 or more.

    """
  with_tool(() => {
    expect run_command("shuttle --for 55s --show 0s") == CommandResult { stdout: expected }
  })
}

// The tram enters the east siding at 14.05 s, and its tail leaves the line at 14.8 s, but that
// stays reserved until the detector goes off at 15.1 s.
test "the diagram shows where the trains were, and ends with the run" with scenarios {
  expected = """
    A = train A moving, a = standing, . = reserved, ~ = switch moving

           0:00:10             0:00:30             0:00:50
    west  |                    ...............AAAAAaaaaa|
    line  |AAAAA.              .....AAAAAAAAAAA         |
    east  |.....AAAAAaaaaaaaaaaAAAAAA                   |

    """
  with_tool(() => {
    expect run_command("shuttle --for 55s --from 10s --step 1s").stdout.contains(expected)
  })
}

test "a time has to be in range" with scenarios {
  with_tool(() => {
    expect run_command("shuttle --for {each("0s", "-1s", "999999h", "soon")}").exit_code == 2
    expect run_command("shuttle {each("--step 9ms", "--from 24h", "--show -1s")}").exit_code == 2
  })
}

test "a bad plan exits with 1, and a missing one with 2" with scenarios {
  with_tool(() => {
    expect run_command("bad") == CommandResult {
      exit_code: 1,
      stderr: "railway: bad:2: expected siding NAME LENGTH JOINT JOINT [oneway]\n",
    }

    expect run_command("x")
      == CommandResult { exit_code: 2, stderr: "railway: \"x\": no such file or folder\n" }
  })
}
