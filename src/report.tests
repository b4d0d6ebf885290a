import ./plans/samples

const ten_seconds = 1_000

fn waits_after(text: Str, seconds: Int, count: Size = 5) -> Text {
  var exhibition = Exhibition.new(plan.parse(text), ten_seconds, count)
  exhibition.run_until(seconds * 100)
  long_waits(exhibition)
}

// The down train clears the east switch after 11.6 s, and is ready to come back after 19.5 s. The
// up train clears the halt after 32.5 s, but then it's standing in the only platform that down can
// use.
test "a wait is split among its causes" {
  expect waits_after(samples.single_line, 40) == """
    Waits of 0:00:10 or more, with the longest at each place explained:

    down in east_1, 1 time. The longest was 0:00:20 from 0:00:19, and still waiting:
      0:00:12  up had reserved halt
      0:00:07  going on to halt would have led to a deadlock with up

    up in east_2, 1 time. The longest was 0:00:12 from 0:00:00:
      0:00:11  down had reserved halt, east
      0:00:01  the switches were being set for halt

    """
}

test "a train that gives way to a booking is told whose it is" {
  expect waits_after(samples.busy_crossings(), 600).contains("express had booked x")
}

test "a wait for a layover names every train that's on one, in the plan's order" {
  expect waits_after(samples.parked_circle(), 600)
    .contains("going on to main3 would have blocked the line during a layover by t0, t1\n")
}

test "only the worst places are explained" {
  text = waits_after(samples.branch_line, 3_600, count: 1)
  expect text.count("The longest was") == 1 and text.ends_with("more places, raise --waits.\n")
}

// The tram goes at 10 cm/s for each section's length and its own.
fn limit_times_over(lengths: [Str], count: Size) -> Text {
  var rails = "track in 2m a j0\ntrack out 2m j{lengths.size} b\n"
  for n, length in lengths {
    rails.add("track s{n} {length} j{n} j{n + 1}\nlimit s{n} 10cm/s\n")
  }

  text = samples.shuttle.replace("track line 4m a b", rails).replace("30cm", "5cm")
  var exhibition =
    Exhibition.new(plan.parse(text.replace("east 10s", "east 1h")), ten_seconds, count)
  exhibition.run_until(60_000)
  speed_limits(exhibition, count)
}

test "the longest time at a limit comes first, and equal printed times go in the plan's order" {
  expect limit_times_over(["16cm", "4cm", "24cm", "60cm", "6cm"], count: each(4, 5)) == """
    Time held to a speed limit:
      0:00:06  s3 held tram
      0:00:02  s0 held tram
      0:00:02  s2 held tram
      0:00:01  s4 held tram

    """
}

test "under a second at a limit isn't listed or counted" {
  expect limit_times_over(["4cm", "4cm"], count: 5) == "No train was held to a speed limit.\n"
  expect limit_times_over(["20cm", "4cm", "20cm"], count: 1)
    .ends_with("s0 held tram\n\nFor 1 more section, raise --limits.\n")
}
