// What the command prints for plans with layovers.
import server/scenarios
import ./runner { expect_report }
import ../plans/samples

test "trains keep running past a layover" with scenarios {
  expected = """
    Ran 3 trains for 0:30:00, with 198 switch throws.

       train  stops  metres   moving  at stops  waiting  longest wait
    A  goods      1       1  0:00:09   0:29:48  0:00:02       0:00:02
    B  up        49     257  0:18:21   0:08:10  0:03:28       0:00:06
    C  down      49     252  0:15:49   0:12:14  0:01:56       0:00:20

    No train waited for 0:01:00 or more.

    """
  expect_report(samples.mill, "--for 30m --show 0s", expected)
}

test "a wait for a layover is explained" with scenarios {
  expected = """
    Ran 3 trains for 0:00:40, with 5 switch throws.

       train  stops  metres   moving  at stops  waiting  longest wait
    A  goods      1       1  0:00:09   0:00:28  0:00:02       0:00:02
    B  up         1       6  0:00:27   0:00:10  0:00:02       0:00:02
    C  down       1       4  0:00:18   0:00:01  0:00:20       0:00:20

    A = train A moving, a = standing, . = reserved, ~ = switch moving

                  0:00:00             0:00:20
         west_1  |bBBBB.                                  |
         west_2  |                         .........CCCCCc|
    west_points  | BBBBB.                  ~~.......CC    |
           line  | ..BBBBBBB               ......CCCC.    |
      mill_west  | .......BB.              ......CC       |
      mill_main  | .......BBBBBB       .......CCCC     ...|
           shed  |aaaAAAA                                 |
    shed_points  | ~.AAAAA                                |
      mill_loop  | ....AAAAAAAaaaaaaaaaaaaaaaaaaaaaaaaaaaa|
      mill_east  |        ....BB.      .......CC       ...|
           halt  |        ....BBBBBB .....CCCCC  .......BB|
    east_points  |            ~~..BB.~~CCCCC.    ~~....BBB|
         east_1  |cccccccccccccccccccccCCCCC              |
         east_2  |            ....BBBBBbbbbbbbbbbbbBBBBBBB|

    Waits of 0:00:05 or more, with the longest at each place explained:

    down in east_1, 1 time. The longest was 0:00:20 from 0:00:00:
      0:00:07  going on to halt would have blocked the line during a layover by goods
      0:00:11  up had reserved halt, east_points
      0:00:02  the switches were being set for halt

    """
  expect_report(samples.mill, "--for 40s --show 40s --step 1s --long 5s", expected)
}

test "a train waits for the others to be clear before it begins its layover" with scenarios {
  expected = """
    Ran 3 trains for 0:00:32, with 6 switch throws.

       train  stops  metres   moving  at stops  waiting  longest wait
    A  up         1       4  0:00:23   0:00:08  0:00:00       0:00:00
    B  down       1       5  0:00:24   0:00:07  0:00:00       0:00:00
    C  goods      1       1  0:00:09   0:00:02  0:00:19       0:00:19

    A = train A moving, a = standing, . = reserved, ~ = switch moving

                  0:00:00             0:00:20
         west_1  |aAAAA.                          |
         west_2  |           .........BBBBBbbbbbbb|
    west_points  | AAAAA.    ~~.......BB          |
           line  | ..AAAAAAA .....BBBBB           |
      mill_west  | .......AA.~~..BBB.             |
      mill_main  | .......AAAAAAAA                |
           shed  |ccccccccccccccccccccCCCCC       |
    shed_points  |           ..BBBBB~~.CCCCC      |
      mill_loop  | .......BBBBBBBBB .....CCCCCCCcc|
      mill_east  | ~~....BBB~~.AAAA               |
           halt  | ..BBBBBB ....AAAAAA            |
    east_points  | BBBBB.      ~~...AAA           |
         east_1  |bBBBB.                          |
         east_2  |             ......AAAAAaaaaaaaa|

    """
  text = "{samples.mill_track}{samples.mill_passengers}{samples.mill_goods}"
  expect_report(text, "--for 32s --show 32s --step 1s --waits 0", expected)
}

test "a stop of 5 minutes is a layover" with scenarios {
  expected = """
    Ran 3 trains for 0:04:00, with 27 switch throws.

       train  stops  metres   moving  at stops  waiting  longest wait
    A  goods      1       1  0:00:09   0:03:48  0:00:02       0:00:02
    B  up         7      35  0:02:33   0:01:02  0:00:24       0:00:06
    C  down       6      30  0:01:57   0:01:30  0:00:32       0:00:20

    No train waited for 0:01:00 or more.

    """
  text = samples.mill.replace("1h", "5m")
  expect_report(text, "--for 4m --show 0s", expected)
}

test "a stop of under 5 minutes isn't a layover" with scenarios {
  expected = """
    Ran 3 trains for 0:04:00, with 1 switch throw.

       train  stops  metres   moving  at stops  waiting  longest wait
    A  goods      1       1  0:00:09   0:03:48  0:00:02       0:00:02
    B  up         0       2  0:00:12   0:00:00  0:03:47       0:03:47
    C  down       0       1  0:00:08   0:00:00  0:03:51       0:03:51

    Waits of 0:01:00 or more, with the longest at each place explained:

    down in halt, 1 time. The longest was 0:03:51 from 0:00:08, and still waiting:
      0:03:51  up had reserved mill_main

    up in mill_main, 1 time. The longest was 0:03:47 from 0:00:12, and still waiting:
      0:03:47  down had reserved halt

    """
  text = samples.mill.replace("1h", "299s")
  expect_report(text, "--for 4m --show 0s", expected)
}

test "a train isn't held back from a layover in a siding that another has to call at"
    with scenarios {
  expected = """
    Ran 3 trains for 0:30:00, with 2 switch throws.

       train  stops  metres   moving  at stops  waiting  longest wait
    A  goods      1       1  0:00:09   0:29:48  0:00:02       0:00:02
    B  up         0       0  0:00:00   0:00:00  0:30:00       0:30:00
    C  down      52     270  0:16:58   0:13:00  0:00:00       0:00:00

    Waits of 0:01:00 or more, with the longest at each place explained:

    up in west_1, 1 time. The longest was 0:30:00 from 0:00:00, and still waiting:
      0:20:55  goods had reserved shed_points, mill_loop
      0:09:04  down had reserved west_points, line, mill_west

    """
  text = samples.mill.replace("stop east_2", "stop mill_loop 10s\nstop east_2")
  expect_report(text, "--for 30m --show 0s", expected)
}

test "a train lays over in its second choice, if its first would close the line" with scenarios {
  text = """
    switch yard_in 20cm y0 a1 a2 throw 2s
    siding yard_1 150cm a1 b1 oneway
    siding yard_2 150cm a2 b2 oneway
    switch yard_out 20cm y1 b1 b2 throw 2s
    track west_curve 2m y1 t0
    switch town_in 20cm t0 c1 c2 throw 2s
    siding platform 150cm c1 d1 oneway
    siding refuge 180cm c2 d2 oneway
    switch town_out 20cm t1 d1 d2 throw 2s
    track east_curve 2m t1 y0

    train goods 100cm speed 20cm/s accel 3cm/s2 brake 4cm/s2
      stop yard_2 20s
      stop platform,refuge 10m

    train express 120cm speed 45cm/s accel 5cm/s2 brake 8cm/s2
      stop yard_1 20s
      stop platform 20s
    """
  expected = """
    Ran 2 trains for 0:08:00, with 4 switch throws.

       train    stops  metres   moving  at stops  waiting  longest wait
    A  goods        1       4  0:00:26   0:07:31  0:00:02       0:00:02
    B  express     13      50  0:03:27   0:04:07  0:00:24       0:00:24

    A = train A moving, a = standing, . = reserved, ~ = switch moving

                 0:00:00             0:00:40             0:01:20             0:02:00
       yard_in  |                               .....BB                             .....BB      |
        yard_1  |bbbbbbbbbbbbbBBB.              .....BBBbbbbbbbbbbBBB.              .....BBBbbbbb|
        yard_2  |aaAAAA                                                                          |
      yard_out  | .AAAA      ~BBBB                                BBBB                           |
    west_curve  | ..AAAAAAAA ..BBBBB                              .BBBBB                         |
       town_in  | ........AAA~.....BB                             .....BB                        |
      platform  |            ......BBBbbbbbbbbbbBBB.              .....BBBbbbbbbbbbbBBB          |
        refuge  | ........AAAAAAaaaaaaaaaaaaaaaaaaaaaaaaaaaaaaaaaaaaaaaaaaaaaaaaaaaaaaaaaaaaaaaaa|
      town_out  |                               BBBB                                BBBB         |
    east_curve  |                               .BBBBB                              .BBBBB       |

    """
  expect_report(text, "--for 480s --show 160s --step 2s --waits 0", expected)
}
