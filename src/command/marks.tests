// What the command prints for plans with marks.
import server/scenarios
import ./runner { expect_mistake, expect_report }

test "a mark on plain track, beyond its siding or beside another is a mistake" with scenarios {
  rails = "siding west 2m - a\ntrack causeway 4m a b\nsiding harbour 3m b -"
  tram = """
    train tram 30cm speed 40cm/s accel 5cm/s2 brake 8cm/s2
      stop west 10s reverse
      stop harbour 10s reverse
    """
  (above, below, expected) = each(
    ("mark causeway 1m", "", "4: causeway isn't a siding"),
    ("mark harbour 3m", "", "4: harbour is too short for a mark at 3m"),
    ("mark harbour 1m", "mark harbour 2m", "8: harbour already has a mark"),
  )
  expect_mistake("{rails}\n{above}\n{tram}\n{below}", expected)
}

test "a shuttle reverses at its marks" with scenarios {
  text = """
    siding west  2m  - a
    track  line  4m  a b
    siding east  3m  b -
    mark west 150cm
    mark east 60cm

    train tram 30cm speed 40cm/s accel 5cm/s2 brake 8cm/s2
      stop west 10s reverse
      stop east 10s reverse
    """
  expected = """
    Ran 1 train for 1:00:00, with 0 switch throws.

       train  stops  metres   moving  at stops  waiting  longest wait
    A  tram     123     627  0:39:27   0:20:31  0:00:01       0:00:00

    A = train A moving, a = standing, . = reserved, ~ = switch moving

           0:00:00             0:00:20             0:00:40             0:01:00
    west  |aAAA                         ...............AAAAaaaaaaaaaaAAAAA.                |
    line  | AAAAAAAAAAAAAAA             ....AAAAAAAAAAAA.            ....AAAAAAAAAAAA      |
    east  | ..............AAAAaaaaaaaaaaAAAAA.                       ...............AAAAaaa|

    """
  expect_report(text, "--for 1h --show 80s --step 1s --waits 0", expected)
}

test "a railcar stops at a halt's mark both ways" with scenarios {
  text = """
    siding west  1m  - a
    track  down  2m  a b
    siding halt  3m  b c
    track  up    2m  c d
    siding east  1m  d -

    train railcar 35cm speed 30cm/s accel 8cm/s2 brake 10cm/s2
      stop west 5s reverse
      stop halt 10s
      stop east 5s reverse
      stop halt 10s

    mark halt 70cm
    """
  expected = """
    Ran 1 train for 0:10:00, with 0 switch throws.

       train    stops  metres   moving  at stops  waiting  longest wait
    A  railcar     24     102  0:07:03   0:02:56  0:00:00       0:00:00

    A = train A moving, a = standing, . = reserved, ~ = switch moving

           0:00:00             0:00:40             0:01:20             0:02:00
    west  |aA                                      .....AAaaaAAA                           |
    down  | AAAA.                                  ..AAAA    ..AAAA                        |
    halt  | ....AAaaaaaAAAAA        .....AAAAAaaaaaAA        .....AAaaaaaaAAAAA       .....|
      up  |            .....AAA.    ..AAAA                                ....AAAA    ..AAA|
    east  |            ........AAaaaAA                                    .......AAAaaAAA  |

    """
  expect_report(text, "--for 10m --show 160s --step 2s --waits 0", expected)
}

test "a train runs past the mark in a via, and keeps to a limit at another" with scenarios {
  text = """
    siding home   150cm  a b
    track  north  2m     b c
    siding farm   2m     c d
    track  south  2m     d e
    siding town   240cm  e a oneway
    mark farm 50cm
    mark town 1m

    train local 81cm speed 35cm/s accel 7cm/s2 brake 9cm/s2
      stop home 10s
      via farm
      stop town 15s

    limit town 20cm/s
    """
  expected = """
    Ran 1 train for 0:10:00, with 0 switch throws.

       train  stops  metres   moving  at stops  waiting  longest wait
    A  local     17      89  0:06:24   0:03:35  0:00:00       0:00:00

    Time held to a speed limit:
      0:02:01  town held local

    A = train A moving, a = standing, . = reserved, ~ = switch moving

            0:00:00             0:00:20             0:00:40             0:01:00
     home  |aAAAA.                                      ......AAAAAAAAaaaaaaaaaaAAAAA       |
    north  | AAAAAAAAAA                                                         .AAAAAAAAAA |
     farm  | ........AAAAAAAA                                                   .........AAA|
    south  |            ..AAAAAAAAAAA                                                       |
     town  |            .........AAAAAAAAaaaaaaaaaaaaaaaAAAAAAAAAA                          |

    """
  expect_report(text, "--for 10m --show 80s --step 1s --waits 0", expected)
}

test "a train that only waits draws up to the end, and one that has stopped stays put"
    with scenarios {
  text = """
    siding yard    2m  a b oneway
    siding signal  3m  b c oneway
    siding town    3m  c d oneway
    siding beyond  2m  d e oneway
    track  back    1m  e a oneway
    mark signal 1m
    mark town 80cm

    train goods 120cm speed 20cm/s accel 4cm/s2 brake 5cm/s2
      stop beyond 40s

    train railcar 40cm speed 40cm/s accel 8cm/s2 brake 10cm/s2
      via signal
      stop town 5s

    train parcels 60cm speed 30cm/s accel 6cm/s2 brake 8cm/s2
      stop yard 5s
    """
  expected = """
    Ran 3 trains for 0:02:40, with 0 switch throws.

       train    stops  metres   moving  at stops  waiting  longest wait
    A  goods        1      17  0:01:45   0:00:40  0:00:14       0:00:08
    B  railcar      2      18  0:01:17   0:00:10  0:01:12       0:00:42
    C  parcels      1      18  0:01:30   0:00:05  0:01:04       0:00:41

    A = train A moving, a = standing, . = reserved, ~ = switch moving

             0:00:00             0:00:40             0:01:20             0:02:00
      yard  |ccCCC....AAAAAaaAAAA...BBBbbBB...CCCCcccCC                 ....AAAAAAaAAAAA..BBB|
    signal  |bB.CCCCCCcccccCCAAAAAAAAAAAA.BBBBBbbBB  CCCCCCCcccccccccccccccccccccCC.AAAAAAAAA|
      town  | BBBbbbbbBBBB.CCCCCCCcCCCAAAAAAAAAAA.BBBbbbbbbbbbbbbbbbbbbbbbbbbBBBBCCCCCCCccCC.|
    beyond  |aaaaaAAAA....BBBbbbbBB.CCCCCccCC.AAAAAAaaaaaaaaaaaaaaaaaaaaAAAA....BBBBbbbbBBCCC|
      back  |     AAAAAAA        .BB.      .CCC                         .AAAAAA         BBB  |

    """
  expect_report(text, "--for 160s --show 160s --step 2s --waits 0", expected)
}

test "a mark doesn't change which bay a train prefers" with scenarios {
  text = """
    siding bay_1   250cm  -  p1
    siding bay_2   250cm  -  p2
    switch points   25cm  p0 p1 p2  throw 3s
    track  line    3m     p0 q0
    switch fork     25cm  q0 q1 q2  throw 2s
    siding quay    150cm  q1 -
    siding depot   150cm  q2 -
    mark bay_2 190cm

    train goods 100cm speed 25cm/s accel 4cm/s2 brake 5cm/s2
      stop bay_1 45s reverse
      stop quay 5s reverse

    train railcar 35cm speed 30cm/s accel 8cm/s2 brake 10cm/s2
      stop depot 5s reverse
      stop bay_1,bay_2 10s reverse
    """
  expected = """
    Ran 2 trains for 0:05:20, with 10 switch throws.

       train    stops  metres   moving  at stops  waiting  longest wait
    A  goods        4      24  0:02:00   0:01:32  0:01:47       0:00:54
    B  railcar      7      46  0:02:59   0:00:55  0:01:25       0:00:24

    A = train A moving, a = standing, . = reserved, ~ = switch moving

             0:00:00             0:00:40             0:01:20             0:02:00
     bay_1  |aAAA       ........BBBBBbbbbbBBBBB      ...........AAAAAAaaaaaaaaaaaaaaaaaaaaaaa|
     bay_2  |                                                     ..........BBbbbbbBB        |
    points  | AAAA      ........B         ....B.     ..........AAA~........B.      ..B      ~|
      line  | .AAAAAAAAA...BBBBB          .....BBBBB.....AAAAAAAA ....BBBBBB       ..BBBBBB .|
      fork  | ........AA~.B               ..........B~..AAA       ~...B            .......B ~|
      quay  | ........AAAAaaaaaaaaaaaaaaaaaaaaaaaaaaaaAAAAA                                 .|
     depot  |bbbbbbbbbbbbBB               ..........BBBBbbbbbbbbbbbBBBB            .......BBB|

    """
  expect_report(text, "--for 320s --show 160s --step 2s --waits 0", expected)
}

test "a train stops as near as it can to a mark that's too close to a siding's end" with scenarios {
  text = """
    siding west 2m - a
    track line 3m a b
    siding east 3m b -
    mark west 10cm
    mark east 15cm

    train local 100cm speed 40cm/s accel 5cm/s2 brake 8cm/s2
      stop west 10s reverse
      stop east 10s reverse
    """
  expected = """
    Ran 1 train for 1:00:00, with 0 switch throws.

       train  stops  metres   moving  at stops  waiting  longest wait
    A  local    124     619  0:39:17   0:20:41  0:00:01       0:00:00

    A = train A moving, a = standing, . = reserved, ~ = switch moving

           0:00:00             0:00:20             0:00:40             0:01:00
    west  |aAAAAAA                    ............AAAAAAAaaaaaaaaaaAAAAAAAAA               |
    line  | AAAAAAAAAAAAAAA.          .AAAAAAAAAAAAA               ......AAAAAAAAAAAA.     |
    east  | ...........AAAAAaaaaaaaaaaAAAAAAA                      ..............AAAAAaaaaa|

    """
  expect_report(text, "--for 1h --show 80s --step 1s --waits 0", expected)
}
