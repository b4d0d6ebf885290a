// What the command prints for plans with speed limits.
import server/scenarios
import ./runner { expect_mistake, expect_report, run_plan }
import ../plans/builders
import ../plans/samples

test "a train slows down for a curve" with scenarios {
  text = """
    siding west 120cm - a
    track approach 4m a b
    track curve 122cm b c
    track straight 4m c d
    siding east 120cm d -
    limit curve 10cm/s

    train express 80cm speed 50cm/s accel 5cm/s2 brake 8cm/s2
      stop west 10s reverse
      stop east 10s reverse
    """
  expected = """
    Ran 1 train for 0:02:40, with 0 switch throws.

       train    stops  metres   moving  at stops  waiting  longest wait
    A  express      2      28  0:02:19   0:00:20  0:00:00       0:00:00

    Time held to a speed limit:
      0:01:00  curve held express

    A = train A moving, a = standing, . = reserved, ~ = switch moving

               0:00:00             0:00:40             0:01:20             0:02:00
        west  |aAA.                           ......................AAAaaaaaAAAA               |
    approach  | AAAAAAAAAAA                   ..............AAAAAAAAAA      ..AAAAAAAAAA       |
       curve  | .......AAAAAAAAAA             ........AAAAAAAAAA            ........AAAAAAAAAA |
    straight  | .............AAAAAAAAAA       ..AAAAAAAAAA                  ..............AAAAA|
        east  | ......................AAAaaaaaAAA                           ...................|

    """
  expect_report(text, "--for 160s --show 160s --step 2s --waits 0", expected)
}

test "a limit on a branch doesn't slow a train on the straight leg" with scenarios {
  text = """
    siding yard 150cm - a
    track line 295cm a b
    switch points 25cm b m n throw 3s
    siding main 150cm m -
    siding bay 150cm n -

    train local 90cm speed 40cm/s accel 6cm/s2 brake 9cm/s2
      stop yard 10s reverse
      stop main 10s reverse
      stop yard 10s reverse
      stop bay 10s reverse

    limit points 12cm/s branch
    limit line 40cm/s
    """
  expected = """
    Ran 1 train for 0:02:40, with 2 switch throws.

       train  stops  metres   moving  at stops  waiting  longest wait
    A  local      5      25  0:01:48   0:00:45  0:00:06       0:00:03

    Time held to a speed limit:
      0:00:19  points held local

    A = train A moving, a = standing, . = reserved, ~ = switch moving

             0:00:00             0:00:40             0:01:20             0:02:00
      yard  |aAA           .......AAAaaaaaaAAAA               ..........AAAaaaaaaaAAA        |
      line  | AAAAAA       ...AAAAA       ...AAAAAAAA.        ...AAAAAAAA       ....AAAAA    |
    points  | .....A.      ..AA           ~.......AAAA.       ..AAAAA           ~~......A    |
      main  | .....AAAaaaaaAAAA                                                 ........AAAaa|
       bay  |                             .........AAAAAAaaaaaAAAAAA                         |

    """
  expect_report(text, "--for 160s --show 160s --step 2s --waits 0", expected)
}

test "each train is held to the lowest limit that applies to it" with scenarios {
  text = """
    siding yard_1 150cm - y1
    siding yard_2 150cm - y2
    switch throat 20cm a y1 y2 throw 2s
    track bridge 2m a b
    switch junction 20cm b p1 p2 throw 2s
    siding platform_1 150cm p1 -
    siding platform_2 150cm p2 -

    train pullman 120cm speed 45cm/s accel 5cm/s2 brake 7cm/s2
      stop yard_1 40s reverse
      stop platform_1 40s reverse

    train railcar 40cm speed 35cm/s accel 8cm/s2 brake 10cm/s2
      stop yard_2 40s reverse
      stop platform_2 40s reverse

    limit bridge 9cm/s for pullman
    limit bridge,throat 25cm/s
    limit platform_1,platform_2 15cm/s
    """
  expected = """
    Ran 2 trains for 0:05:00, with 12 switch throws.

       train    stops  metres   moving  at stops  waiting  longest wait
    A  pullman      3      15  0:02:53   0:02:00  0:00:06       0:00:02
    B  railcar      3      13  0:01:13   0:02:00  0:01:46       0:00:42

    Time held to a speed limit:
      0:02:45  bridge held pullman, railcar
      0:00:27  platform_2 held railcar

    For 2 more sections, raise --limits.

    A = train A moving, a = standing, . = reserved, ~ = switch moving

                 0:00:00             0:01:00             0:02:00             0:03:00
        yard_1  |aAAAA                       ...........AAAAAaaaaaaaaaaaaaaAAAAA                 |
        yard_2  |bbbbbbbbbbbbbbbB                           .......BBbbbbbbbbbbbbbbbbbbbbbBB     |
        throat  | AAAAA        ~B            ~.........AAAAA~......B      ~.AAAAA        ~.B     |
        bridge  | .AAAAAAAAAAA .BBBB         ...AAAAAAAAAAA ....BBB       ..AAAAAAAAAAAA ...BBB  |
      junction  | ........AAAAA~...B         ~.AAAAA        ~..BB         ~.........AAAAA~....BB |
    platform_1  | .........AAAAAaaaaaaaaaaaaaaAAAAA                       ...........AAAAAaaaaaaa|
    platform_2  |              ....BBBBbbbbbbbbbbbbbbbbbbbbbbBBB                         ......BB|

    """
  expect_report(text, "--for 300s --show 240s --step 3s --waits 0 --limits 2", expected)
}

test "the time held to speed limits can be left out" with scenarios {
  text = "{samples.shuttle}\nlimit line 10cm/s"
  expect run_plan(text, "--limits 1").stdout.contains("line held tram")
  expect not run_plan(text, "--limits 0").stdout.contains("held")
  expect run_plan(text, "--limits -1").exit_code == 2
}

test "a mistake in a limit exits with 1" with scenarios {
  (limit, message) = each(
    ("line 10cm/s branch", "line isn't a switch, so it has no branch"),
    ("line 10cm/s for tram,goods", "no train above is called \"goods\""),
  )
  expect_mistake("{samples.shuttle}\nlimit {limit}", "7: {message}")
}

test "an express keeps to the main line, though the loop is shorter" with scenarios {
  text = """
    siding west 150cm - a
    track west_line 3m a b
    switch west_points 25cm b m1 l1 throw 3s
    siding main 200cm m1 m2
    siding loop 180cm l1 l2
    switch east_points 25cm c m2 l2 throw 3s
    track east_line 320cm c d
    siding east 150cm d -
    limit west_points,east_points 15cm/s branch

    train express 120cm speed 45cm/s accel 5cm/s2 brake 8cm/s2
      stop west 15s reverse
      stop east 15s reverse
    """
  expected = """
    Ran 1 train for 0:02:00, with 0 switch throws.

       train    stops  metres   moving  at stops  waiting  longest wait
    A  express      2      31  0:01:29   0:00:30  0:00:00       0:00:00

    No train was held to a speed limit.

    A = train A moving, a = standing, . = reserved, ~ = switch moving

                  0:00:00             0:00:40             0:01:20
           west  |aAAA                         ......AAAaaaaaaaaAAAA          |
      west_line  | AAAAAA.                     ...AAAAA         .AAAAAA       |
    west_points  | .....AA                     ...A             ......A       |
           main  | .....AAAA             ......AAAA             ......AAAA    |
           loop  |                                                            |
    east_points  |      ...A             ......AA                    ...AA    |
      east_line  |      ...AAAAA         ..AAAAA.                    ...AAAAAA|
           east  |      ......AAAaaaaaaaaAAAA                        .......AA|

    """
  expect_report(text, "--for 120s --show 120s --step 2s --waits 0", expected)
}

test "a train takes the slower way when the quicker is taken" with scenarios {
  text = """
    siding west 150cm - a
    track west_line 3m a b
    switch west_points 25cm b m1 l1 throw 3s
    siding main 200cm m1 m2
    siding loop 180cm l1 l2
    switch east_points 25cm c m2 l2 throw 3s
    track east_line 320cm c d
    siding east 150cm d -
    limit west_points,east_points 15cm/s branch

    train express 120cm speed 45cm/s accel 5cm/s2 brake 8cm/s2
      stop west 15s reverse
      stop east 15s reverse

    train goods 100cm speed 25cm/s accel 3cm/s2 brake 4cm/s2
      stop east 15s reverse
      stop west 15s reverse
    """
  expected = """
    Ran 2 trains for 0:02:00, with 5 switch throws.

       train    stops  metres   moving  at stops  waiting  longest wait
    A  express      1      20  0:01:12   0:00:15  0:00:32       0:00:18
    B  goods        1      18  0:01:41   0:00:15  0:00:03       0:00:03

    Time held to a speed limit:
      0:00:16  west_points held goods
      0:00:16  east_points held goods

    A = train A moving, a = standing, . = reserved, ~ = switch moving

                  0:00:00             0:00:40             0:01:20
           west  |aAAA        ..............BBBBbbbbbbbbBBBBB        ........A|
      west_line  | AAAAAA.    ......BBBBBBBBBB          ..BBBBBBBBBB ...AAAAAA|
    west_points  | .....AA    ~~...BBBB                 .........BBBB~~AAAA   |
           main  | .....AAAAaaaaaaaAAA             .......AAAaaaaaaaaaaAAA    |
           loop  | ...........BBBBBBBB.                 ..........BBBBBBBBB   |
    east_points  | ~.........BBBB~~AAA.            ......AA        ~...BBBB.  |
      east_line  | ..BBBBBBBBBBB ...AAAAAA.        ..AAAAAA        .....BBBBBB|
           east  |bbBBBB         ........AAAaaaaaaaAAAA            ...........|

    """
  expect_report(text, "--for 120s --show 120s --step 2s --waits 0", expected)
}

// The express is too long for every station, and the shortest ways are through the loops.
fn express_line(station_count: Size, limits: Str) -> Text {
  rails = builders.row_of_loops(List.filled(station_count, (150, 140)))
  train = "train express 2m speed 50cm/s accel 5cm/s2 brake 8cm/s2"
  "{rails}{train}\nstop west 10s reverse\nstop east 10s reverse\n{limits}"
}

test "an express keeps to the main line, though more than eight ways are shorter" with scenarios {
  expected = """
    Ran 1 train for 1:00:00, with 0 switch throws.

       train    stops  metres   moving  at stops  waiting  longest wait
    A  express     63   1,231  0:49:34   0:10:25  0:00:00       0:00:00

    No train was held to a speed limit.

    A = train A moving, a = standing, . = reserved, ~ = switch moving

            0:00:00             0:00:20             0:00:40             0:01:00
     west  |aAAAAAAAA.                                              ........................|
    line0  | AAAAAAAAAAAAA                                          ........................|
       w0  | ........AAAAA                                          ........................|
    main0  | .........AAAAAAA                                       ........................|
    loop0  |                                                                                |
       e0  | ............AAAA.                                      ........................|
    line1  | ............AAAAAAAA.                                  ........................|
       w1  | ................AAAAA                                  ........................|
    main1  | .................AAAAAAA                               .......................A|
    loop1  |                                                                                |
       e1  | ....................AAAA                               ......................AA|
    line2  | ....................AAAAAAAA                           ..................AAAAAA|
       w2  | ........................AAAAA                          ..................AAAA. |
    main2  | .........................AAAAAAA                       ...............AAAAAAA  |
    loop2  |                                                                                |
       e2  | ............................AAAA                       ...............AAAA     |
    line3  | ............................AAAAAAAA                   ...........AAAAAAAA     |
       w3  | ................................AAAA.                  ..........AAAAA         |
    main3  | ................................AAAAAAA.               .......AAAAAAA.         |
    loop3  |                                                                                |
       e3  | ...................................AAAAA               ......AAAAA.            |
     east  | ....................................AAAAAAAAAaaaaaaaaaaAAAAAAAAAAA             |

    """
  text = express_line(4, "limit loop0,loop1,loop2,loop3 5cm/s")
  expect_report(text, "--for 1h --show 80s --step 1s --waits 0", expected)
}

test "an express takes just the one loop that's quicker than the main line" with scenarios {
  expected = """
    Ran 1 train for 1:00:00, with 2 switch throws.

       train    stops  metres   moving  at stops  waiting  longest wait
    A  express     45   1,252  0:52:26   0:07:30  0:00:03       0:00:03

    Time held to a speed limit:
      0:08:41  loop2 held express

    A = train A moving, a = standing, . = reserved, ~ = switch moving

            0:00:00             0:00:20             0:00:40             0:01:00
     west  |aaaaAAAAAAAA.                                                                   |
    line0  | ...AAAAAAAAAAAAA                                                               |
       w0  | ...........AAAAA                                                               |
    main0  | ............AAAAAAA                                                            |
    loop0  |                                                                                |
       e0  | ...............AAAA.                                                           |
    line1  | ...............AAAAAAAA.                                                       |
       w1  | ...................AAAAA                                                       |
    main1  | ....................AAAAAAA                                                    |
    loop1  |                                                                                |
       e1  | .......................AAAA.                                                   |
    line2  | .......................AAAAAAAAAAA                                             |
       w2  | ~~.........................AAAAAAAA                                            |
    main2  |                                                                                |
    loop2  | ............................AAAAAAAAAAA.                                       |
       e2  | ~~...............................AAAAAAA                                       |
    line3  | .................................AAAAAAAAAAAA                                  |
       w3  | ........................................AAAAA                                  |
    main3  | .........................................AAAAAAA                               |
    loop3  |                                                                                |
       e3  | ............................................AAAA.                              |
    line4  | ............................................AAAAAAAA.                          |
       w4  | ................................................AAAAA                          |
    main4  | .................................................AAAAAAA                       |
    loop4  |                                                                                |
       e4  | ....................................................AAAA                       |
    line5  | ....................................................AAAAAAAA                   |
       w5  | ........................................................AAAAA                  |
    main5  | .........................................................AAAAAAA               |
    loop5  |                                                                                |
       e5  | ............................................................AAAA               |
     east  | ............................................................AAAAAAAAAaaaaaaaaaa|

    """
  text = express_line(6, "limit loop0,loop1,main2,loop3,loop4,loop5 5cm/s\nlimit loop2 30cm/s")
  expect_report(text, "--for 1h --show 80s --step 1s --waits 0", expected)
}
