import ./samples

const ten_seconds = 1_000

fn waits_after(text: Str, seconds: Int, count: Size = 5) -> Text {
  var railway = Railway.new(plan.parse(text), ten_seconds, count)
  railway.run_until(seconds * 100)
  long_waits(railway)
}

// The down train clears the east switch after 11.6 s, and is ready to come back after 19.5 s. The
// up train clears the halt after 32.5 s, but then it's standing in the only platform that down can
// use.
test "a wait is split among its causes" {
  expect waits_after(samples.single_line, 40) == """
    Waits of 0:00:10 or more, with the longest at each place explained:

    down in east_1, 1 time. The longest was 0:00:20 from 0:00:19, and still waiting:
      0:00:12  up had reserved halt
      0:00:07  going on to halt would have led to a deadlock with up

    up in east_2, 1 time. The longest was 0:00:12 from 0:00:00:
      0:00:11  down had reserved halt, east
      0:00:01  the switches were being set for halt

    """
}

test "a train that gives way to a booking is told whose it is" {
  expect waits_after(samples.busy_crossings(), 600).contains("express had booked x")
}

test "a wait for a layover names every train that's on one, in the plan's order" {
  expect waits_after(samples.parked_circle(), 600)
    .contains("going on to main3 would have blocked the line during a layover by t0, t1\n")
}

test "only the worst places are explained" {
  text = waits_after(samples.branch_line, 3_600, count: 1)
  expect text.count("The longest was") == 1 and text.ends_with("more places, raise --waits.\n")
}
