// Tests of the whole command.
import server/scenarios { CommandResult }
import ./command/runner { expect_mistake, expect_report, run_plan, run_with_plan }
import ./samples

// The tram takes 19 s to go out, stops for 10 s, takes 20.65 s to come back, and stops again.
test "the summary accounts for a train's time" with scenarios {
  expected = """
    Ran 1 train for 0:00:55, with 0 switch throws.

       train  stops  metres   moving  at stops  waiting  longest wait
    A  tram       2      10  0:00:39   0:00:15  0:00:00       0:00:00

    No train waited for 0:01:00 or more.

    """
  expect_report(samples.shuttle, "--for 55s --show 0s", expected)
}

// The tram enters the east siding at 14.05 s, and its tail leaves the line at 14.8 s, but that
// stays reserved until the detector goes off at 15.1 s.
test "the diagram shows where the trains were, and ends with the run" with scenarios {
  expected = """
    A = train A moving, a = standing, . = reserved, ~ = switch moving

           0:00:10             0:00:30             0:00:50
    west  |                    ...............AAAAAaaaaa|
    line  |AAAAA.              .....AAAAAAAAAAA         |
    east  |.....AAAAAaaaaaaaaaaAAAAAA                   |

    """
  expect run_plan(samples.shuttle, "--for 55s --from 10s --step 1s").stdout.contains(expected)
}

test "a time has to be in range" with scenarios {
  options = each(
    "--for 0s",
    "--for -1s",
    "--for 999999h",
    "--for soon",
    "--step 9ms",
    "--from 24h",
    "--show -1s",
  )
  expect run_plan(samples.shuttle, options).exit_code == 2
}

test "a bad plan exits with 1" with scenarios {
  expect_mistake("\nsiding west", "2: expected siding NAME LENGTH JOINT JOINT [oneway]")
}

test "a missing plan exits with 2" with scenarios {
  expect run_with_plan(samples.shuttle, "x")
    == CommandResult { exit_code: 2, stderr: "railway: \"x\": no such file or folder\n" }
}

test "trains keep running past a layover" with scenarios {
  expected = """
    Ran 3 trains for 0:30:00, with 198 switch throws.

       train  stops  metres   moving  at stops  waiting  longest wait
    A  goods      1       1  0:00:09   0:29:48  0:00:02       0:00:02
    B  up        49     257  0:18:21   0:08:10  0:03:28       0:00:06
    C  down      49     252  0:15:49   0:12:14  0:01:56       0:00:20

    No train waited for 0:01:00 or more.

    """
  expect_report(samples.mill, "--for 30m --show 0s", expected)
}

test "a wait for a layover is explained" with scenarios {
  expected = """
    Ran 3 trains for 0:00:40, with 5 switch throws.

       train  stops  metres   moving  at stops  waiting  longest wait
    A  goods      1       1  0:00:09   0:00:28  0:00:02       0:00:02
    B  up         1       6  0:00:27   0:00:10  0:00:02       0:00:02
    C  down       1       4  0:00:18   0:00:01  0:00:20       0:00:20

    A = train A moving, a = standing, . = reserved, ~ = switch moving

                  0:00:00             0:00:20
         west_1  |bBBBB.                                  |
         west_2  |                         .........CCCCCc|
    west_points  | BBBBB.                  ~~.......CC    |
           line  | ..BBBBBBB               ......CCCC.    |
      mill_west  | .......BB.              ......CC       |
      mill_main  | .......BBBBBB       .......CCCC     ...|
           shed  |aaaAAAA                                 |
    shed_points  | ~.AAAAA                                |
      mill_loop  | ....AAAAAAAaaaaaaaaaaaaaaaaaaaaaaaaaaaa|
      mill_east  |        ....BB.      .......CC       ...|
           halt  |        ....BBBBBB .....CCCCC  .......BB|
    east_points  |            ~~..BB.~~CCCCC.    ~~....BBB|
         east_1  |cccccccccccccccccccccCCCCC              |
         east_2  |            ....BBBBBbbbbbbbbbbbbBBBBBBB|

    Waits of 0:00:05 or more, with the longest at each place explained:

    down in east_1, 1 time. The longest was 0:00:20 from 0:00:00:
      0:00:07  going on to halt would have blocked the line during a layover by goods
      0:00:11  up had reserved halt, east_points
      0:00:02  the switches were being set for halt

    """
  expect_report(samples.mill, "--for 40s --show 40s --step 1s --long 5s", expected)
}

test "a train waits for the others to be clear before it begins its layover" with scenarios {
  expected = """
    Ran 3 trains for 0:00:32, with 6 switch throws.

       train  stops  metres   moving  at stops  waiting  longest wait
    A  up         1       4  0:00:23   0:00:08  0:00:00       0:00:00
    B  down       1       5  0:00:24   0:00:07  0:00:00       0:00:00
    C  goods      1       1  0:00:09   0:00:02  0:00:19       0:00:19

    A = train A moving, a = standing, . = reserved, ~ = switch moving

                  0:00:00             0:00:20
         west_1  |aAAAA.                          |
         west_2  |           .........BBBBBbbbbbbb|
    west_points  | AAAAA.    ~~.......BB          |
           line  | ..AAAAAAA .....BBBBB           |
      mill_west  | .......AA.~~..BBB.             |
      mill_main  | .......AAAAAAAA                |
           shed  |ccccccccccccccccccccCCCCC       |
    shed_points  |           ..BBBBB~~.CCCCC      |
      mill_loop  | .......BBBBBBBBB .....CCCCCCCcc|
      mill_east  | ~~....BBB~~.AAAA               |
           halt  | ..BBBBBB ....AAAAAA            |
    east_points  | BBBBB.      ~~...AAA           |
         east_1  |bBBBB.                          |
         east_2  |             ......AAAAAaaaaaaaa|

    """
  text = "{samples.mill_track}{samples.mill_passengers}{samples.mill_goods}"
  expect_report(text, "--for 32s --show 32s --step 1s --waits 0", expected)
}

test "a stop of 5 minutes is a layover" with scenarios {
  expected = """
    Ran 3 trains for 0:04:00, with 27 switch throws.

       train  stops  metres   moving  at stops  waiting  longest wait
    A  goods      1       1  0:00:09   0:03:48  0:00:02       0:00:02
    B  up         7      35  0:02:33   0:01:02  0:00:24       0:00:06
    C  down       6      30  0:01:57   0:01:30  0:00:32       0:00:20

    No train waited for 0:01:00 or more.

    """
  text = samples.mill.replace("1h", "5m")
  expect_report(text, "--for 4m --show 0s", expected)
}

test "a stop of under 5 minutes isn't a layover" with scenarios {
  expected = """
    Ran 3 trains for 0:04:00, with 1 switch throw.

       train  stops  metres   moving  at stops  waiting  longest wait
    A  goods      1       1  0:00:09   0:03:48  0:00:02       0:00:02
    B  up         0       2  0:00:12   0:00:00  0:03:47       0:03:47
    C  down       0       1  0:00:08   0:00:00  0:03:51       0:03:51

    Waits of 0:01:00 or more, with the longest at each place explained:

    down in halt, 1 time. The longest was 0:03:51 from 0:00:08, and still waiting:
      0:03:51  up had reserved mill_main

    up in mill_main, 1 time. The longest was 0:03:47 from 0:00:12, and still waiting:
      0:03:47  down had reserved halt

    """
  text = samples.mill.replace("1h", "299s")
  expect_report(text, "--for 4m --show 0s", expected)
}

test "a train isn't held back from a layover in a siding that another has to call at"
    with scenarios {
  expected = """
    Ran 3 trains for 0:30:00, with 2 switch throws.

       train  stops  metres   moving  at stops  waiting  longest wait
    A  goods      1       1  0:00:09   0:29:48  0:00:02       0:00:02
    B  up         0       0  0:00:00   0:00:00  0:30:00       0:30:00
    C  down      52     270  0:16:58   0:13:00  0:00:00       0:00:00

    Waits of 0:01:00 or more, with the longest at each place explained:

    up in west_1, 1 time. The longest was 0:30:00 from 0:00:00, and still waiting:
      0:20:55  goods had reserved shed_points, mill_loop
      0:09:04  down had reserved west_points, line, mill_west

    """
  text = samples.mill.replace("stop east_2", "stop mill_loop 10s\nstop east_2")
  expect_report(text, "--for 30m --show 0s", expected)
}

test "a train slows down for a curve" with scenarios {
  text = """
    siding west 120cm - a
    track approach 4m a b
    track curve 122cm b c
    track straight 4m c d
    siding east 120cm d -
    limit curve 10cm/s

    train express 80cm speed 50cm/s accel 5cm/s2 brake 8cm/s2
      stop west 10s reverse
      stop east 10s reverse
    """
  expected = """
    Ran 1 train for 0:02:40, with 0 switch throws.

       train    stops  metres   moving  at stops  waiting  longest wait
    A  express      2      28  0:02:19   0:00:20  0:00:00       0:00:00

    Time held to a speed limit:
      0:01:00  curve held express

    A = train A moving, a = standing, . = reserved, ~ = switch moving

               0:00:00             0:00:40             0:01:20             0:02:00
        west  |aAA.                           ......................AAAaaaaaAAAA               |
    approach  | AAAAAAAAAAA                   ..............AAAAAAAAAA      ..AAAAAAAAAA       |
       curve  | .......AAAAAAAAAA             ........AAAAAAAAAA            ........AAAAAAAAAA |
    straight  | .............AAAAAAAAAA       ..AAAAAAAAAA                  ..............AAAAA|
        east  | ......................AAAaaaaaAAA                           ...................|

    """
  expect_report(text, "--for 160s --show 160s --step 2s --waits 0", expected)
}

test "a limit on a branch doesn't slow a train on the straight leg" with scenarios {
  text = """
    siding yard 150cm - a
    track line 295cm a b
    switch points 25cm b m n throw 3s
    siding main 150cm m -
    siding bay 150cm n -

    train local 90cm speed 40cm/s accel 6cm/s2 brake 9cm/s2
      stop yard 10s reverse
      stop main 10s reverse
      stop yard 10s reverse
      stop bay 10s reverse

    limit points 12cm/s branch
    limit line 40cm/s
    """
  expected = """
    Ran 1 train for 0:02:40, with 2 switch throws.

       train  stops  metres   moving  at stops  waiting  longest wait
    A  local      5      25  0:01:48   0:00:45  0:00:06       0:00:03

    Time held to a speed limit:
      0:00:19  points held local

    A = train A moving, a = standing, . = reserved, ~ = switch moving

             0:00:00             0:00:40             0:01:20             0:02:00
      yard  |aAA           .......AAAaaaaaaAAAA               ..........AAAaaaaaaaAAA        |
      line  | AAAAAA       ...AAAAA       ...AAAAAAAA.        ...AAAAAAAA       ....AAAAA    |
    points  | .....A.      ..AA           ~.......AAAA.       ..AAAAA           ~~......A    |
      main  | .....AAAaaaaaAAAA                                                 ........AAAaa|
       bay  |                             .........AAAAAAaaaaaAAAAAA                         |

    """
  expect_report(text, "--for 160s --show 160s --step 2s --waits 0", expected)
}

test "each train is held to the lowest limit that applies to it" with scenarios {
  text = """
    siding yard_1 150cm - y1
    siding yard_2 150cm - y2
    switch throat 20cm a y1 y2 throw 2s
    track bridge 2m a b
    switch junction 20cm b p1 p2 throw 2s
    siding platform_1 150cm p1 -
    siding platform_2 150cm p2 -

    train pullman 120cm speed 45cm/s accel 5cm/s2 brake 7cm/s2
      stop yard_1 40s reverse
      stop platform_1 40s reverse

    train railcar 40cm speed 35cm/s accel 8cm/s2 brake 10cm/s2
      stop yard_2 40s reverse
      stop platform_2 40s reverse

    limit bridge 9cm/s for pullman
    limit bridge,throat 25cm/s
    limit platform_1,platform_2 15cm/s
    """
  expected = """
    Ran 2 trains for 0:05:00, with 12 switch throws.

       train    stops  metres   moving  at stops  waiting  longest wait
    A  pullman      3      15  0:02:53   0:02:00  0:00:06       0:00:02
    B  railcar      3      13  0:01:13   0:02:00  0:01:46       0:00:42

    Time held to a speed limit:
      0:02:45  bridge held pullman, railcar
      0:00:27  platform_2 held railcar

    For 2 more sections, raise --limits.

    A = train A moving, a = standing, . = reserved, ~ = switch moving

                 0:00:00             0:01:00             0:02:00             0:03:00
        yard_1  |aAAAA                       ...........AAAAAaaaaaaaaaaaaaaAAAAA                 |
        yard_2  |bbbbbbbbbbbbbbbB                           .......BBbbbbbbbbbbbbbbbbbbbbbBB     |
        throat  | AAAAA        ~B            ~.........AAAAA~......B      ~.AAAAA        ~.B     |
        bridge  | .AAAAAAAAAAA .BBBB         ...AAAAAAAAAAA ....BBB       ..AAAAAAAAAAAA ...BBB  |
      junction  | ........AAAAA~...B         ~.AAAAA        ~..BB         ~.........AAAAA~....BB |
    platform_1  | .........AAAAAaaaaaaaaaaaaaaAAAAA                       ...........AAAAAaaaaaaa|
    platform_2  |              ....BBBBbbbbbbbbbbbbbbbbbbbbbbBBB                         ......BB|

    """
  expect_report(text, "--for 300s --show 240s --step 3s --waits 0 --limits 2", expected)
}

test "the time held to speed limits can be left out" with scenarios {
  text = "{samples.shuttle}\nlimit line 10cm/s"
  expect run_plan(text, "--limits 1").stdout.contains("line held tram")
  expect not run_plan(text, "--limits 0").stdout.contains("held")
  expect run_plan(text, "--limits -1").exit_code == 2
}

test "a mistake in a limit exits with 1" with scenarios {
  (limit, message) = each(
    ("line 10cm/s branch", "line isn't a switch, so it has no branch"),
    ("line 10cm/s for tram,goods", "no train above is called \"goods\""),
  )
  expect_mistake("{samples.shuttle}\nlimit {limit}", "7: {message}")
}

test "an express keeps to the main line, though the loop is shorter" with scenarios {
  text = """
    siding west 150cm - a
    track west_line 3m a b
    switch west_points 25cm b m1 l1 throw 3s
    siding main 200cm m1 m2
    siding loop 180cm l1 l2
    switch east_points 25cm c m2 l2 throw 3s
    track east_line 320cm c d
    siding east 150cm d -
    limit west_points,east_points 15cm/s branch

    train express 120cm speed 45cm/s accel 5cm/s2 brake 8cm/s2
      stop west 15s reverse
      stop east 15s reverse
    """
  expected = """
    Ran 1 train for 0:02:00, with 0 switch throws.

       train    stops  metres   moving  at stops  waiting  longest wait
    A  express      2      31  0:01:29   0:00:30  0:00:00       0:00:00

    No train was held to a speed limit.

    A = train A moving, a = standing, . = reserved, ~ = switch moving

                  0:00:00             0:00:40             0:01:20
           west  |aAAA                         ......AAAaaaaaaaaAAAA          |
      west_line  | AAAAAA.                     ...AAAAA         .AAAAAA       |
    west_points  | .....AA                     ...A             ......A       |
           main  | .....AAAA             ......AAAA             ......AAAA    |
           loop  |                                                            |
    east_points  |      ...A             ......AA                    ...AA    |
      east_line  |      ...AAAAA         ..AAAAA.                    ...AAAAAA|
           east  |      ......AAAaaaaaaaaAAAA                        .......AA|

    """
  expect_report(text, "--for 120s --show 120s --step 2s --waits 0", expected)
}

test "a train takes the slower way when the quicker is taken" with scenarios {
  text = """
    siding west 150cm - a
    track west_line 3m a b
    switch west_points 25cm b m1 l1 throw 3s
    siding main 200cm m1 m2
    siding loop 180cm l1 l2
    switch east_points 25cm c m2 l2 throw 3s
    track east_line 320cm c d
    siding east 150cm d -
    limit west_points,east_points 15cm/s branch

    train express 120cm speed 45cm/s accel 5cm/s2 brake 8cm/s2
      stop west 15s reverse
      stop east 15s reverse

    train goods 100cm speed 25cm/s accel 3cm/s2 brake 4cm/s2
      stop east 15s reverse
      stop west 15s reverse
    """
  expected = """
    Ran 2 trains for 0:02:00, with 5 switch throws.

       train    stops  metres   moving  at stops  waiting  longest wait
    A  express      1      20  0:01:12   0:00:15  0:00:32       0:00:18
    B  goods        1      18  0:01:41   0:00:15  0:00:03       0:00:03

    Time held to a speed limit:
      0:00:16  west_points held goods
      0:00:16  east_points held goods

    A = train A moving, a = standing, . = reserved, ~ = switch moving

                  0:00:00             0:00:40             0:01:20
           west  |aAAA        ..............BBBBbbbbbbbbBBBBB        ........A|
      west_line  | AAAAAA.    ......BBBBBBBBBB          ..BBBBBBBBBB ...AAAAAA|
    west_points  | .....AA    ~~...BBBB                 .........BBBB~~AAAA   |
           main  | .....AAAAaaaaaaaAAA             .......AAAaaaaaaaaaaAAA    |
           loop  | ...........BBBBBBBB.                 ..........BBBBBBBBB   |
    east_points  | ~.........BBBB~~AAA.            ......AA        ~...BBBB.  |
      east_line  | ..BBBBBBBBBBB ...AAAAAA.        ..AAAAAA        .....BBBBBB|
           east  |bbBBBB         ........AAAaaaaaaaAAAA            ...........|

    """
  expect_report(text, "--for 120s --show 120s --step 2s --waits 0", expected)
}

test "a train lays over in its second choice, if its first would close the line" with scenarios {
  text = """
    switch yard_in 20cm y0 a1 a2 throw 2s
    siding yard_1 150cm a1 b1 oneway
    siding yard_2 150cm a2 b2 oneway
    switch yard_out 20cm y1 b1 b2 throw 2s
    track west_curve 2m y1 t0
    switch town_in 20cm t0 c1 c2 throw 2s
    siding platform 150cm c1 d1 oneway
    siding refuge 180cm c2 d2 oneway
    switch town_out 20cm t1 d1 d2 throw 2s
    track east_curve 2m t1 y0

    train goods 100cm speed 20cm/s accel 3cm/s2 brake 4cm/s2
      stop yard_2 20s
      stop platform,refuge 10m

    train express 120cm speed 45cm/s accel 5cm/s2 brake 8cm/s2
      stop yard_1 20s
      stop platform 20s
    """
  expected = """
    Ran 2 trains for 0:08:00, with 4 switch throws.

       train    stops  metres   moving  at stops  waiting  longest wait
    A  goods        1       4  0:00:26   0:07:31  0:00:02       0:00:02
    B  express     13      50  0:03:27   0:04:07  0:00:24       0:00:24

    A = train A moving, a = standing, . = reserved, ~ = switch moving

                 0:00:00             0:00:40             0:01:20             0:02:00
       yard_in  |                               .....BB                             .....BB      |
        yard_1  |bbbbbbbbbbbbbBBB.              .....BBBbbbbbbbbbbBBB.              .....BBBbbbbb|
        yard_2  |aaAAAA                                                                          |
      yard_out  | .AAAA      ~BBBB                                BBBB                           |
    west_curve  | ..AAAAAAAA ..BBBBB                              .BBBBB                         |
       town_in  | ........AAA~.....BB                             .....BB                        |
      platform  |            ......BBBbbbbbbbbbbBBB.              .....BBBbbbbbbbbbbBBB          |
        refuge  | ........AAAAAAaaaaaaaaaaaaaaaaaaaaaaaaaaaaaaaaaaaaaaaaaaaaaaaaaaaaaaaaaaaaaaaaa|
      town_out  |                               BBBB                                BBBB         |
    east_curve  |                               .BBBBB                              .BBBBB       |

    """
  expect_report(text, "--for 480s --show 160s --step 2s --waits 0", expected)
}

test "a mark on plain track, beyond its siding or beside another is a mistake" with scenarios {
  rails = "siding west 2m - a\ntrack causeway 4m a b\nsiding harbour 3m b -"
  tram = """
    train tram 30cm speed 40cm/s accel 5cm/s2 brake 8cm/s2
      stop west 10s reverse
      stop harbour 10s reverse
    """
  (above, below, expected) = each(
    ("mark causeway 1m", "", "4: causeway isn't a siding"),
    ("mark harbour 3m", "", "4: harbour is too short for a mark at 3m"),
    ("mark harbour 1m", "mark harbour 2m", "8: harbour already has a mark"),
  )
  expect_mistake("{rails}\n{above}\n{tram}\n{below}", expected)
}

test "a shuttle reverses at its marks" with scenarios {
  text = """
    siding west  2m  - a
    track  line  4m  a b
    siding east  3m  b -
    mark west 150cm
    mark east 60cm

    train tram 30cm speed 40cm/s accel 5cm/s2 brake 8cm/s2
      stop west 10s reverse
      stop east 10s reverse
    """
  expected = """
    Ran 1 train for 1:00:00, with 0 switch throws.

       train  stops  metres   moving  at stops  waiting  longest wait
    A  tram     123     627  0:39:27   0:20:31  0:00:01       0:00:00

    A = train A moving, a = standing, . = reserved, ~ = switch moving

           0:00:00             0:00:20             0:00:40             0:01:00
    west  |aAAA                         ...............AAAAaaaaaaaaaaAAAAA.                |
    line  | AAAAAAAAAAAAAAA             ....AAAAAAAAAAAA.            ....AAAAAAAAAAAA      |
    east  | ..............AAAAaaaaaaaaaaAAAAA.                       ...............AAAAaaa|

    """
  expect_report(text, "--for 1h --show 80s --step 1s --waits 0", expected)
}

test "a railcar stops at a halt's mark both ways" with scenarios {
  text = """
    siding west  1m  - a
    track  down  2m  a b
    siding halt  3m  b c
    track  up    2m  c d
    siding east  1m  d -

    train railcar 35cm speed 30cm/s accel 8cm/s2 brake 10cm/s2
      stop west 5s reverse
      stop halt 10s
      stop east 5s reverse
      stop halt 10s

    mark halt 70cm
    """
  expected = """
    Ran 1 train for 0:10:00, with 0 switch throws.

       train    stops  metres   moving  at stops  waiting  longest wait
    A  railcar     24     102  0:07:03   0:02:56  0:00:00       0:00:00

    A = train A moving, a = standing, . = reserved, ~ = switch moving

           0:00:00             0:00:40             0:01:20             0:02:00
    west  |aA                                      .....AAaaaAAA                           |
    down  | AAAA.                                  ..AAAA    ..AAAA                        |
    halt  | ....AAaaaaaAAAAA        .....AAAAAaaaaaAA        .....AAaaaaaaAAAAA       .....|
      up  |            .....AAA.    ..AAAA                                ....AAAA    ..AAA|
    east  |            ........AAaaaAA                                    .......AAAaaAAA  |

    """
  expect_report(text, "--for 10m --show 160s --step 2s --waits 0", expected)
}

test "a train runs past the mark in a via, and keeps to a limit at another" with scenarios {
  text = """
    siding home   150cm  a b
    track  north  2m     b c
    siding farm   2m     c d
    track  south  2m     d e
    siding town   240cm  e a oneway
    mark farm 50cm
    mark town 1m

    train local 81cm speed 35cm/s accel 7cm/s2 brake 9cm/s2
      stop home 10s
      via farm
      stop town 15s

    limit town 20cm/s
    """
  expected = """
    Ran 1 train for 0:10:00, with 0 switch throws.

       train  stops  metres   moving  at stops  waiting  longest wait
    A  local     17      89  0:06:24   0:03:35  0:00:00       0:00:00

    Time held to a speed limit:
      0:02:01  town held local

    A = train A moving, a = standing, . = reserved, ~ = switch moving

            0:00:00             0:00:20             0:00:40             0:01:00
     home  |aAAAA.                                      ......AAAAAAAAaaaaaaaaaaAAAAA       |
    north  | AAAAAAAAAA                                                         .AAAAAAAAAA |
     farm  | ........AAAAAAAA                                                   .........AAA|
    south  |            ..AAAAAAAAAAA                                                       |
     town  |            .........AAAAAAAAaaaaaaaaaaaaaaaAAAAAAAAAA                          |

    """
  expect_report(text, "--for 10m --show 80s --step 1s --waits 0", expected)
}

test "a train that only waits draws up to the end, and one that has stopped stays put"
    with scenarios {
  text = """
    siding yard    2m  a b oneway
    siding signal  3m  b c oneway
    siding town    3m  c d oneway
    siding beyond  2m  d e oneway
    track  back    1m  e a oneway
    mark signal 1m
    mark town 80cm

    train goods 120cm speed 20cm/s accel 4cm/s2 brake 5cm/s2
      stop beyond 40s

    train railcar 40cm speed 40cm/s accel 8cm/s2 brake 10cm/s2
      via signal
      stop town 5s

    train parcels 60cm speed 30cm/s accel 6cm/s2 brake 8cm/s2
      stop yard 5s
    """
  expected = """
    Ran 3 trains for 0:02:40, with 0 switch throws.

       train    stops  metres   moving  at stops  waiting  longest wait
    A  goods        1      17  0:01:45   0:00:40  0:00:14       0:00:08
    B  railcar      2      18  0:01:17   0:00:10  0:01:12       0:00:42
    C  parcels      1      18  0:01:30   0:00:05  0:01:04       0:00:41

    A = train A moving, a = standing, . = reserved, ~ = switch moving

             0:00:00             0:00:40             0:01:20             0:02:00
      yard  |ccCCC....AAAAAaaAAAA...BBBbbBB...CCCCcccCC                 ....AAAAAAaAAAAA..BBB|
    signal  |bB.CCCCCCcccccCCAAAAAAAAAAAA.BBBBBbbBB  CCCCCCCcccccccccccccccccccccCC.AAAAAAAAA|
      town  | BBBbbbbbBBBB.CCCCCCCcCCCAAAAAAAAAAA.BBBbbbbbbbbbbbbbbbbbbbbbbbbBBBBCCCCCCCccCC.|
    beyond  |aaaaaAAAA....BBBbbbbBB.CCCCCccCC.AAAAAAaaaaaaaaaaaaaaaaaaaaAAAA....BBBBbbbbBBCCC|
      back  |     AAAAAAA        .BB.      .CCC                         .AAAAAA         BBB  |

    """
  expect_report(text, "--for 160s --show 160s --step 2s --waits 0", expected)
}

test "a mark doesn't change which bay a train prefers" with scenarios {
  text = """
    siding bay_1   250cm  -  p1
    siding bay_2   250cm  -  p2
    switch points   25cm  p0 p1 p2  throw 3s
    track  line    3m     p0 q0
    switch fork     25cm  q0 q1 q2  throw 2s
    siding quay    150cm  q1 -
    siding depot   150cm  q2 -
    mark bay_2 190cm

    train goods 100cm speed 25cm/s accel 4cm/s2 brake 5cm/s2
      stop bay_1 45s reverse
      stop quay 5s reverse

    train railcar 35cm speed 30cm/s accel 8cm/s2 brake 10cm/s2
      stop depot 5s reverse
      stop bay_1,bay_2 10s reverse
    """
  expected = """
    Ran 2 trains for 0:05:20, with 10 switch throws.

       train    stops  metres   moving  at stops  waiting  longest wait
    A  goods        4      24  0:02:00   0:01:32  0:01:47       0:00:54
    B  railcar      7      46  0:02:59   0:00:55  0:01:25       0:00:24

    A = train A moving, a = standing, . = reserved, ~ = switch moving

             0:00:00             0:00:40             0:01:20             0:02:00
     bay_1  |aAAA       ........BBBBBbbbbbBBBBB      ...........AAAAAAaaaaaaaaaaaaaaaaaaaaaaa|
     bay_2  |                                                     ..........BBbbbbbBB        |
    points  | AAAA      ........B         ....B.     ..........AAA~........B.      ..B      ~|
      line  | .AAAAAAAAA...BBBBB          .....BBBBB.....AAAAAAAA ....BBBBBB       ..BBBBBB .|
      fork  | ........AA~.B               ..........B~..AAA       ~...B            .......B ~|
      quay  | ........AAAAaaaaaaaaaaaaaaaaaaaaaaaaaaaaAAAAA                                 .|
     depot  |bbbbbbbbbbbbBB               ..........BBBBbbbbbbbbbbbBBBB            .......BBB|

    """
  expect_report(text, "--for 320s --show 160s --step 2s --waits 0", expected)
}

test "a tram's layover on its own track doesn't touch the main line" with scenarios {
  expected = """
    Ran 5 trains for 24:00:00, with 3,182 switch throws.

       train  stops  metres    moving  at stops   waiting  longest wait
    A  t0       223   4,162   4:27:36   1:14:32  18:17:51       0:06:22
    B  t1       225   4,507   6:39:46   1:33:52  15:46:21       0:03:58
    C  t2       513  10,282  11:07:24   2:51:05  10:01:30       0:02:33
    D  t3       446   8,908   7:00:03   2:28:44  14:31:12       0:03:26
    E  tram       5      14   0:02:08  23:57:51   0:00:00       0:00:00

    Waits of 0:01:00 or more, with the longest at each place explained:

    t0 in s29, 223 times. The longest was 0:06:22 from 0:13:30:
      0:01:39  t3 had reserved s34, p28
      0:01:26  t2 had reserved s34, p28
      0:01:19  t2 had booked s34, so that a long wait could end
      0:00:36  t1 had booked p28, so that a long wait could end
      0:01:18  t1 had reserved p28
      0:00:03  the switches were being set for s34

    t1 in s19, 112 times. The longest was 0:03:58 from 1:05:29:
      0:02:43  t2 had reserved l32, p28, s30, p10, p7, l3, s37, l36, s34
      0:00:07  t2 had booked p10, so that a long wait could end
      0:01:04  t3 had reserved p7, l3, s37, l36, s34, l32
      0:00:03  the switches were being set for s30

    For 8 more places, raise --waits.

    """
  expect_report("{samples.roomy_circle}{samples.tramway}", "--show 0s --waits 2", expected)
}

fn doubled(text: Str) -> Text { "{text}{samples.renamed(text, "x")}" }

test "two circles in one plan each run as they do alone" with scenarios {
  expected = """
    Ran 8 trains for 24:00:00, with 6,364 switch throws.

       train  stops  metres    moving  at stops   waiting  longest wait
    A  t0       223   4,162   4:27:36   1:14:32  18:17:51       0:06:22
    B  t1       225   4,507   6:39:46   1:33:52  15:46:21       0:03:58
    C  t2       513  10,282  11:07:24   2:51:05  10:01:30       0:02:33
    D  t3       446   8,908   7:00:03   2:28:44  14:31:12       0:03:26
    E  xt0      223   4,162   4:27:36   1:14:32  18:17:51       0:06:22
    F  xt1      225   4,507   6:39:46   1:33:52  15:46:21       0:03:58
    G  xt2      513  10,282  11:07:24   2:51:05  10:01:30       0:02:33
    H  xt3      446   8,908   7:00:03   2:28:44  14:31:12       0:03:26

    """
  expect_report(doubled(samples.roomy_circle), "--show 0s --waits 0", expected)
}

test "so do two that are crowded" with scenarios {
  expected = """
    Ran 10 trains for 24:00:00, with 13,338 switch throws.

       train  stops  metres   moving  at stops   waiting  longest wait
    A  t0       666   7,145  8:15:32   5:32:58  10:11:29       0:01:11
    B  t1       444   5,537  9:09:20   3:41:52  11:08:47       0:02:33
    C  t2       591   5,592  6:46:53   1:38:35  15:34:30       0:02:24
    D  t3       443   4,762  6:32:48   3:41:34  13:45:36       0:02:17
    E  t4       148   2,116  3:32:16   0:49:21  19:38:21       0:04:12
    F  xt0      666   7,145  8:15:32   5:32:58  10:11:29       0:01:11
    G  xt1      444   5,537  9:09:20   3:41:52  11:08:47       0:02:33
    H  xt2      591   5,592  6:46:53   1:38:35  15:34:30       0:02:24
    I  xt3      443   4,762  6:32:48   3:41:34  13:45:36       0:02:17
    J  xt4      148   2,116  3:32:16   0:49:21  19:38:21       0:04:12

    """
  expect_report(doubled(samples.busy_circle), "--show 0s --waits 0", expected)
}

test "separate lines share one report, in the plan's order" with scenarios {
  text = """
    siding quay_1   150cm  -  q1
    siding market    60cm  -  x1
    siding quay_2   150cm  -  q2
    switch points    20cm  q0 q1 q2  throw 3s
    track  street     2m   x1 x2
    track  bank       4m   q0 h0
    siding halt     150cm  h0 -
    siding pier      60cm  x2 -

    train goods 100cm speed 20cm/s accel 4cm/s2 brake 6cm/s2
      stop quay_1 10s reverse
      stop halt 20s reverse

    train tram 20cm speed 12cm/s accel 6cm/s2 brake 10cm/s2
      stop market 15s reverse
      stop pier 20m reverse

    train railcar 40cm speed 40cm/s accel 8cm/s2 brake 10cm/s2
      stop quay_2 10s reverse
      stop halt 5s reverse
    """
  expected = """
    Ran 3 trains for 2:00:00, with 106 switch throws.

       train    stops  metres   moving  at stops  waiting  longest wait
    A  goods      106     655  1:02:02   0:26:31  0:31:26       0:00:35
    B  tram        11      32  0:04:45   1:55:14  0:00:00       0:00:00
    C  railcar    106     715  0:37:44   0:13:16  1:08:59       0:01:26

    A = train A moving, a = standing, . = reserved, ~ = switch moving

             0:00:00             0:00:40             0:01:20             0:02:00
    quay_1  |aAAA                       .............AAAAaaaaaaaaaaaaaaaaaaaaaaAAAAA         |
    market  |bB                                                                              |
    quay_2  |ccccccccccccccccccccccccccccccccccccccccccccCC          ........CCCccccccccccccc|
    points  | AAAA                      ............AAA~~CC          .......C~~..AAA         |
    street  | BBBBBBBBB                                                                      |
      bank  | .AAAAAAAAAAAAA            ..AAAAAAAAAAAAA...CCCCCC     ..CCCCCC.....AAAAAAAAAAA|
      halt  | ...........AAAAAaaaaaaaaaaAAAAA          ........CCCcccCCC     ...............A|
      pier  | ........BBBbbbbbbbbbbbbbbbbbbbbbbbbbbbbbbbbbbbbbbbbbbbbbbbbbbbbbbbbbbbbbbbbbbbb|

    Waits of 0:00:20 or more, with the longest at each place explained:

    railcar in quay_2, 53 times. The longest was 0:01:26 from 0:00:00:
      0:01:23  goods had reserved points, bank, halt
      0:00:03  the switches were being set for halt

    goods in quay_1, 53 times. The longest was 0:00:35 from 0:03:50:
      0:00:32  railcar had reserved bank, halt, points
      0:00:03  the switches were being set for halt

    """
  expect_report(text, "--for 2h --show 160s --step 2s --long 20s --waits 3", expected)
}

test "a plan is refused with the message of the line that can't run" with scenarios {
  head_on = """
    siding west 1m - y1
    track single 3m y1 y2
    siding east 1m y2 -
    train up 50cm speed 30cm/s accel 5cm/s2 brake 8cm/s2
    stop west 10s reverse
    stop east 10s reverse
    train down 50cm speed 30cm/s accel 5cm/s2 brake 8cm/s2
    stop east 10s reverse
    stop west 10s reverse
    """
  expect_mistake(
    "{samples.busy_circle}{head_on}",
    "29: these trains would lock each other in, whichever went first: up, down",
  )
}

test "an itinerary that names two separate lines is a mistake" with scenarios {
  text =
    "{samples.renamed(samples.shuttle, "x")}{samples.shuttle.replace("stop east", "stop xeast")}"
  expect_mistake(text, "12: tram has no way to make this call at xeast")
}

test "a line with no trains has empty rows in the diagram" with scenarios {
  text = "siding spare 1m - -\n{samples.shuttle}"
  expect run_plan(text, "--for 9s").stdout.contains("spare  |   |\n west  |aA |\n")
}

// The express is too long for every station, and the shortest ways are through the loops.
fn express_line(station_count: Size, limits: Str) -> Text {
  rails = samples.row_of_loops(List.filled(station_count, (150, 140)))
  train = "train express 2m speed 50cm/s accel 5cm/s2 brake 8cm/s2"
  "{rails}{train}\nstop west 10s reverse\nstop east 10s reverse\n{limits}"
}

test "an express keeps to the main line, though more than eight ways are shorter" with scenarios {
  expected = """
    Ran 1 train for 1:00:00, with 0 switch throws.

       train    stops  metres   moving  at stops  waiting  longest wait
    A  express     63   1,231  0:49:34   0:10:25  0:00:00       0:00:00

    No train was held to a speed limit.

    A = train A moving, a = standing, . = reserved, ~ = switch moving

            0:00:00             0:00:20             0:00:40             0:01:00
     west  |aAAAAAAAA.                                              ........................|
    line0  | AAAAAAAAAAAAA                                          ........................|
       w0  | ........AAAAA                                          ........................|
    main0  | .........AAAAAAA                                       ........................|
    loop0  |                                                                                |
       e0  | ............AAAA.                                      ........................|
    line1  | ............AAAAAAAA.                                  ........................|
       w1  | ................AAAAA                                  ........................|
    main1  | .................AAAAAAA                               .......................A|
    loop1  |                                                                                |
       e1  | ....................AAAA                               ......................AA|
    line2  | ....................AAAAAAAA                           ..................AAAAAA|
       w2  | ........................AAAAA                          ..................AAAA. |
    main2  | .........................AAAAAAA                       ...............AAAAAAA  |
    loop2  |                                                                                |
       e2  | ............................AAAA                       ...............AAAA     |
    line3  | ............................AAAAAAAA                   ...........AAAAAAAA     |
       w3  | ................................AAAA.                  ..........AAAAA         |
    main3  | ................................AAAAAAA.               .......AAAAAAA.         |
    loop3  |                                                                                |
       e3  | ...................................AAAAA               ......AAAAA.            |
     east  | ....................................AAAAAAAAAaaaaaaaaaaAAAAAAAAAAA             |

    """
  text = express_line(4, "limit loop0,loop1,loop2,loop3 5cm/s")
  expect_report(text, "--for 1h --show 80s --step 1s --waits 0", expected)
}

test "it takes just the one loop that's quicker than the main line" with scenarios {
  expected = """
    Ran 1 train for 1:00:00, with 2 switch throws.

       train    stops  metres   moving  at stops  waiting  longest wait
    A  express     45   1,252  0:52:26   0:07:30  0:00:03       0:00:03

    Time held to a speed limit:
      0:08:41  loop2 held express

    A = train A moving, a = standing, . = reserved, ~ = switch moving

            0:00:00             0:00:20             0:00:40             0:01:00
     west  |aaaaAAAAAAAA.                                                                   |
    line0  | ...AAAAAAAAAAAAA                                                               |
       w0  | ...........AAAAA                                                               |
    main0  | ............AAAAAAA                                                            |
    loop0  |                                                                                |
       e0  | ...............AAAA.                                                           |
    line1  | ...............AAAAAAAA.                                                       |
       w1  | ...................AAAAA                                                       |
    main1  | ....................AAAAAAA                                                    |
    loop1  |                                                                                |
       e1  | .......................AAAA.                                                   |
    line2  | .......................AAAAAAAAAAA                                             |
       w2  | ~~.........................AAAAAAAA                                            |
    main2  |                                                                                |
    loop2  | ............................AAAAAAAAAAA.                                       |
       e2  | ~~...............................AAAAAAA                                       |
    line3  | .................................AAAAAAAAAAAA                                  |
       w3  | ........................................AAAAA                                  |
    main3  | .........................................AAAAAAA                               |
    loop3  |                                                                                |
       e3  | ............................................AAAA.                              |
    line4  | ............................................AAAAAAAA.                          |
       w4  | ................................................AAAAA                          |
    main4  | .................................................AAAAAAA                       |
    loop4  |                                                                                |
       e4  | ....................................................AAAA                       |
    line5  | ....................................................AAAAAAAA                   |
       w5  | ........................................................AAAAA                  |
    main5  | .........................................................AAAAAAA               |
    loop5  |                                                                                |
       e5  | ............................................................AAAA               |
     east  | ............................................................AAAAAAAAAaaaaaaaaaa|

    """
  text = express_line(6, "limit loop0,loop1,main2,loop3,loop4,loop5 5cm/s\nlimit loop2 30cm/s")
  expect_report(text, "--for 1h --show 80s --step 1s --waits 0", expected)
}
