// What the command prints for plans with several lines.
import server/scenarios
import ./runner { expect_mistake, expect_report, run_plan }
import ../plans/alterations
import ../plans/samples

test "a tram's layover on its own track doesn't touch the main line" with scenarios {
  expected = """
    Ran 5 trains for 24:00:00, with 3,182 switch throws.

       train  stops  metres    moving  at stops   waiting  longest wait
    A  t0       223   4,162   4:27:36   1:14:32  18:17:51       0:06:22
    B  t1       225   4,507   6:39:46   1:33:52  15:46:21       0:03:58
    C  t2       513  10,282  11:07:24   2:51:05  10:01:30       0:02:33
    D  t3       446   8,908   7:00:03   2:28:44  14:31:12       0:03:26
    E  tram       5      14   0:02:08  23:57:51   0:00:00       0:00:00

    Waits of 0:01:00 or more, with the longest at each place explained:

    t0 in s29, 223 times. The longest was 0:06:22 from 0:13:30:
      0:01:39  t3 had reserved s34, p28
      0:01:26  t2 had reserved s34, p28
      0:01:19  t2 had booked s34, so that a long wait could end
      0:00:36  t1 had booked p28, so that a long wait could end
      0:01:18  t1 had reserved p28
      0:00:03  the switches were being set for s34

    t1 in s19, 112 times. The longest was 0:03:58 from 1:05:29:
      0:02:43  t2 had reserved l32, p28, s30, p10, p7, l3, s37, l36, s34
      0:00:07  t2 had booked p10, so that a long wait could end
      0:01:04  t3 had reserved p7, l3, s37, l36, s34, l32
      0:00:03  the switches were being set for s30

    For 8 more places, raise --waits.

    """
  expect_report("{samples.roomy_circle}{samples.tramway}", "--show 0s --waits 2", expected)
}

fn doubled(text: Str) -> Text { "{text}{alterations.renamed(text, "x")}" }

test "two circles in one plan each run as they do alone" with scenarios {
  expected = """
    Ran 8 trains for 24:00:00, with 6,364 switch throws.

       train  stops  metres    moving  at stops   waiting  longest wait
    A  t0       223   4,162   4:27:36   1:14:32  18:17:51       0:06:22
    B  t1       225   4,507   6:39:46   1:33:52  15:46:21       0:03:58
    C  t2       513  10,282  11:07:24   2:51:05  10:01:30       0:02:33
    D  t3       446   8,908   7:00:03   2:28:44  14:31:12       0:03:26
    E  xt0      223   4,162   4:27:36   1:14:32  18:17:51       0:06:22
    F  xt1      225   4,507   6:39:46   1:33:52  15:46:21       0:03:58
    G  xt2      513  10,282  11:07:24   2:51:05  10:01:30       0:02:33
    H  xt3      446   8,908   7:00:03   2:28:44  14:31:12       0:03:26

    """
  expect_report(doubled(samples.roomy_circle), "--show 0s --waits 0", expected)
}

test "two crowded circles in one plan each run as they do alone" with scenarios {
  expected = """
    Ran 10 trains for 24:00:00, with 13,338 switch throws.

       train  stops  metres   moving  at stops   waiting  longest wait
    A  t0       666   7,145  8:15:32   5:32:58  10:11:29       0:01:11
    B  t1       444   5,537  9:09:20   3:41:52  11:08:47       0:02:33
    C  t2       591   5,592  6:46:53   1:38:35  15:34:30       0:02:24
    D  t3       443   4,762  6:32:48   3:41:34  13:45:36       0:02:17
    E  t4       148   2,116  3:32:16   0:49:21  19:38:21       0:04:12
    F  xt0      666   7,145  8:15:32   5:32:58  10:11:29       0:01:11
    G  xt1      444   5,537  9:09:20   3:41:52  11:08:47       0:02:33
    H  xt2      591   5,592  6:46:53   1:38:35  15:34:30       0:02:24
    I  xt3      443   4,762  6:32:48   3:41:34  13:45:36       0:02:17
    J  xt4      148   2,116  3:32:16   0:49:21  19:38:21       0:04:12

    """
  expect_report(doubled(samples.busy_circle), "--show 0s --waits 0", expected)
}

test "separate railways share one report, in the plan's order" with scenarios {
  text = """
    siding quay_1   150cm  -  q1
    siding market    60cm  -  x1
    siding quay_2   150cm  -  q2
    switch points    20cm  q0 q1 q2  throw 3s
    track  street     2m   x1 x2
    track  bank       4m   q0 h0
    siding halt     150cm  h0 -
    siding pier      60cm  x2 -

    train goods 100cm speed 20cm/s accel 4cm/s2 brake 6cm/s2
      stop quay_1 10s reverse
      stop halt 20s reverse

    train tram 20cm speed 12cm/s accel 6cm/s2 brake 10cm/s2
      stop market 15s reverse
      stop pier 20m reverse

    train railcar 40cm speed 40cm/s accel 8cm/s2 brake 10cm/s2
      stop quay_2 10s reverse
      stop halt 5s reverse
    """
  expected = """
    Ran 3 trains for 2:00:00, with 106 switch throws.

       train    stops  metres   moving  at stops  waiting  longest wait
    A  goods      106     655  1:02:02   0:26:31  0:31:26       0:00:35
    B  tram        11      32  0:04:45   1:55:14  0:00:00       0:00:00
    C  railcar    106     715  0:37:44   0:13:16  1:08:59       0:01:26

    A = train A moving, a = standing, . = reserved, ~ = switch moving

             0:00:00             0:00:40             0:01:20             0:02:00
    quay_1  |aAAA                       .............AAAAaaaaaaaaaaaaaaaaaaaaaaAAAAA         |
    market  |bB                                                                              |
    quay_2  |ccccccccccccccccccccccccccccccccccccccccccccCC          ........CCCccccccccccccc|
    points  | AAAA                      ............AAA~~CC          .......C~~..AAA         |
    street  | BBBBBBBBB                                                                      |
      bank  | .AAAAAAAAAAAAA            ..AAAAAAAAAAAAA...CCCCCC     ..CCCCCC.....AAAAAAAAAAA|
      halt  | ...........AAAAAaaaaaaaaaaAAAAA          ........CCCcccCCC     ...............A|
      pier  | ........BBBbbbbbbbbbbbbbbbbbbbbbbbbbbbbbbbbbbbbbbbbbbbbbbbbbbbbbbbbbbbbbbbbbbbb|

    Waits of 0:00:20 or more, with the longest at each place explained:

    railcar in quay_2, 53 times. The longest was 0:01:26 from 0:00:00:
      0:01:23  goods had reserved points, bank, halt
      0:00:03  the switches were being set for halt

    goods in quay_1, 53 times. The longest was 0:00:35 from 0:03:50:
      0:00:32  railcar had reserved bank, halt, points
      0:00:03  the switches were being set for halt

    """
  expect_report(text, "--for 2h --show 160s --step 2s --long 20s --waits 3", expected)
}

test "a plan is refused with the message of the railway that can't run" with scenarios {
  head_on = """
    siding west 1m - y1
    track single 3m y1 y2
    siding east 1m y2 -
    train up 50cm speed 30cm/s accel 5cm/s2 brake 8cm/s2
    stop west 10s reverse
    stop east 10s reverse
    train down 50cm speed 30cm/s accel 5cm/s2 brake 8cm/s2
    stop east 10s reverse
    stop west 10s reverse
    """
  expect_mistake(
    "{samples.busy_circle}{head_on}",
    "29: these trains would lock each other in, whichever went first: up, down",
  )
}

test "an itinerary that names two separate railways is a mistake" with scenarios {
  text = "{alterations.renamed(samples.shuttle, "x")}{samples.shuttle.replace("stop east", "stop xeast")}"
  expect_mistake(text, "12: tram has no way to make this call at xeast")
}

test "a railway with no trains has empty rows in the diagram" with scenarios {
  text = "siding spare 1m - -\n{samples.shuttle}"
  expect run_plan(text, "--for 9s").stdout.contains("spare  |   |\n west  |aA |\n")
}

test "a train and a tram take turns at a level crossing" with scenarios {
  text = """
    siding west 150cm - a
    track bank 2m a b
    crossing street 30cm b c x1 x2
    siding east 150cm c -
    siding market 60cm - x1
    siding pier 60cm x2 -

    train local 90cm speed 35cm/s accel 6cm/s2 brake 9cm/s2
      stop west 10s reverse
      stop east 10s reverse

    train tram 20cm speed 12cm/s accel 6cm/s2 brake 10cm/s2
      stop market 15s reverse
      stop pier 6m reverse
    """
  expected = """
    Ran 2 trains for 0:30:00, with 0 switch throws.

       train  stops  metres   moving  at stops  waiting  longest wait
    A  local     66     287  0:19:00   0:10:58  0:00:00       0:00:00
    B  tram       9      10  0:01:45   0:27:15  0:00:58       0:00:13

    A = train A moving, a = standing, . = reserved, ~ = switch moving

             0:06:00             0:06:20             0:06:40             0:07:00
      west  |.....AAAAAAAaaaaaaaaaaAAAAAAA                    ...........AAAAAAaaaaaaaaaaAAAA|
      bank  |AAAAAAAA              ....AAAAAAAA.              .....AAAAAAAAA             ....|
    street  |AA.                   ..........AAA.....BBBB     ....AAAA      ....BBBB     ....|
      east  |A.                    ...........AAAAAAaaaaaaaaaaAAAAAAA                    ....|
    market  |                                    ......BBBBBBbbbbbbbbbbbbbbbBBBBBB           |
      pier  |bbbbbbbbbbbbbbbbbbbbbbbbbbbbbbbbbbbbBBBBB.                     ......BBBBBBbbbbb|

    """
  expect_report(text, "--for 30m --from 6m --show 80s --step 1s --waits 0", expected)
}

test "of equal waits on separate railways, the one with the plan's earlier train comes first"
    with scenarios {
  text = """
    siding quay_1 150cm - quay1
    siding quay_2 150cm - quay2
    switch quay_points 20cm quay0 quay1 quay2 throw 3s
    siding quay_halt 150cm quay0 -
    siding hill_1 150cm - hill1
    siding hill_2 150cm - hill2
    switch hill_points 20cm hill0 hill1 hill2 throw 3s
    siding hill_halt 150cm hill0 -

    train stone 50cm speed 30cm/s accel 5cm/s2 brake 8cm/s2
      stop hill_1 10s reverse
      stop hill_halt 1m reverse

    train fish 50cm speed 30cm/s accel 5cm/s2 brake 8cm/s2
      stop quay_1 10s reverse
      stop quay_halt 1m reverse

    train boat 50cm speed 30cm/s accel 5cm/s2 brake 8cm/s2
      stop quay_2 10s reverse
      stop quay_halt 1m reverse

    train railcar 50cm speed 30cm/s accel 5cm/s2 brake 8cm/s2
      stop hill_2 10s reverse
      stop hill_halt 1m reverse
    """
  expected = """
    Ran 4 trains for 0:00:45, with 0 switch throws.

       train    stops  metres   moving  at stops  waiting  longest wait
    A  stone        1       1  0:00:10   0:00:34  0:00:00       0:00:00
    B  fish         1       1  0:00:10   0:00:34  0:00:00       0:00:00
    C  boat         0       0  0:00:00   0:00:00  0:00:45       0:00:45
    D  railcar      0       0  0:00:00   0:00:00  0:00:45       0:00:45

    Waits of 0:00:30 or more, with the longest at each place explained:

    railcar in hill_2, 1 time. The longest was 0:00:45 from 0:00:00, and still waiting:
      0:00:45  stone had reserved hill_points, hill_halt

    boat in quay_2, 1 time. The longest was 0:00:45 from 0:00:00, and still waiting:
      0:00:45  fish had reserved quay_points, quay_halt

    """
  expect_report(text, "--for 45s --show 0s --long 30s", expected)
}
