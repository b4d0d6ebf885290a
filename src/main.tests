// Tests of the whole command. Those of layovers, limits, marks and several lines are in command/.
import server/scenarios { CommandResult }
import ./command/runner { expect_mistake, expect_report, run_plan, run_with_plan }
import ./samples

// The tram takes 19 s to go out, stops for 10 s, takes 20.65 s to come back, and stops again.
test "the summary accounts for a train's time" with scenarios {
  expected = """
    Ran 1 train for 0:00:55, with 0 switch throws.

       train  stops  metres   moving  at stops  waiting  longest wait
    A  tram       2      10  0:00:39   0:00:15  0:00:00       0:00:00

    No train waited for 0:01:00 or more.

    """
  expect_report(samples.shuttle, "--for 55s --show 0s", expected)
}

// The tram enters the east siding at 14.05 s, and its tail leaves the line at 14.8 s, but that
// stays reserved until the detector goes off at 15.1 s.
test "the diagram shows where the trains were, and ends with the run" with scenarios {
  expected = """
    A = train A moving, a = standing, . = reserved, ~ = switch moving

           0:00:10             0:00:30             0:00:50
    west  |                    ...............AAAAAaaaaa|
    line  |AAAAA.              .....AAAAAAAAAAA         |
    east  |.....AAAAAaaaaaaaaaaAAAAAA                   |

    """
  expect run_plan(samples.shuttle, "--for 55s --from 10s --step 1s").stdout.contains(expected)
}

test "a time has to be in range" with scenarios {
  options = each(
    "--for 0s",
    "--for -1s",
    "--for 999999h",
    "--for soon",
    "--step 9ms",
    "--from 24h",
    "--show -1s",
  )
  expect run_plan(samples.shuttle, options).exit_code == 2
}

test "a bad plan exits with 1" with scenarios {
  expect_mistake("\nsiding west", "2: expected siding NAME LENGTH JOINT JOINT [oneway]")
}

test "a missing plan exits with 2" with scenarios {
  expect run_with_plan(samples.shuttle, "x")
    == CommandResult { exit_code: 2, stderr: "railway: \"x\": no such file or folder\n" }
}
