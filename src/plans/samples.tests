// Fixed plans that several modules' tests use.
import ./builders { circle_of_loops, crowded_oval }

pub const branch_line: Str = embed "../../examples/branch_line.plan"
pub const exhibition: Str = embed "../../examples/exhibition.plan"

// The rest of a train's line, after its name and length.
pub const motor = "speed 40cm/s accel 10cm/s2 brake 10cm/s2"

pub const shuttle = """
  siding west 1m - a
  track line 4m a b
  siding east 1m b -
  train tram 30cm speed 40cm/s accel 5cm/s2 brake 8cm/s2
    stop west 10s reverse
    stop east 10s reverse
  """

pub const tramway = """
  siding market 60cm - x1
  track street 2m x1 x2
  siding pier 60cm x2 -
  train tram 20cm speed 12cm/s accel 6cm/s2 brake 10cm/s2
  stop market 15s reverse
  stop pier 8h reverse

  """

// Three trains of different speeds follow each other round five blocks.
pub const ring = """
  siding a 2m p q
  siding b 2m q r
  siding c 2m r s
  siding d 2m s t
  siding e 2m t p
  train fast 1m speed 60cm/s accel 20cm/s2 brake 20cm/s2
    via a
  train slow 190cm speed 15cm/s accel 2cm/s2 brake 2cm/s2
    stop b 5s
  train local 50cm speed 40cm/s accel 10cm/s2 brake 10cm/s2
    stop d 0s
    stop a 3s
  """

// Two trains face each other on a single line, whose halt has no loop. Each end has a spare track.
pub const single_line = """
  siding west_1 1m - a
  siding west_2 1m - b
  switch west 10cm c a b throw 1s
  siding halt 3m c d
  switch east 10cm d e f throw 1s
  siding east_1 1m e -
  siding east_2 1m f -
  train down 50cm speed 40cm/s accel 10cm/s2 brake 10cm/s2
    stop west_1 5s reverse
    stop east_1 5s reverse
  train up 50cm speed 20cm/s accel 10cm/s2 brake 10cm/s2
    stop east_2 5s reverse
    stop west_1 5s reverse
  """

// Two trains can only pass if one takes the relief line, which is much longer than the main one.
pub const relief_line = """
  siding west 1m - a
  switch west_points 10cm a b c throw 1s
  track main 1m b d
  siding relief_1 3m c r
  siding relief_2 3m r e
  switch east_points 10cm f d e throw 1s
  siding east 1m f -
  train down 50cm speed 40cm/s accel 10cm/s2 brake 10cm/s2
    stop west 5s reverse
    stop east 5s reverse
  train up 50cm speed 20cm/s accel 10cm/s2 brake 10cm/s2
    stop east 5s reverse
    stop west 5s reverse
  """

// The express's line crosses four others, whose trams are hardly ever all clear of it at once.
pub fn busy_crossings() -> Text {
  var text = "siding west 1m - j0\nsiding east 1m j4 -\n"
  for n in 0..4 {
    text.add("""
      crossing x{n} 1m j{n} j{n + 1} n{n} s{n}
      siding north{n} 25cm - n{n}
      siding south{n} 25cm s{n} -
      train tram{n} 20cm speed {10 + 3 * n}cm/s accel 1m/s2 brake 1m/s2
      stop north{n} 0s reverse
      stop south{n} 0s reverse

      """)
  }

  "{text}train express 50cm {motor}\nstop west 1s reverse\nstop east 1s reverse"
}

// The goods lays over in the mill's loop, where the other two could otherwise pass.
pub const mill_track = """
  siding west_1 100cm - w1
  siding west_2 100cm - w2
  switch west_points 20cm w0 w1 w2 throw 2s
  track line 100cm w0 m0
  switch mill_west 20cm m0 m1 m2 throw 2s
  siding mill_main 100cm m1 m3
  siding shed 100cm - s0
  switch shed_points 20cm m6 m2 s0 throw 2s
  siding mill_loop 100cm m6 m4
  switch mill_east 20cm m5 m3 m4 throw 2s
  siding halt 100cm m5 e0
  switch east_points 20cm e0 e1 e2 throw 2s
  siding east_1 100cm e1 -
  siding east_2 100cm e2 -

  """

pub const mill_goods = """
  train goods 50cm speed 20cm/s accel 5cm/s2 brake 5cm/s2
  stop shed 10s reverse
  stop mill_loop 1h reverse

  """

pub const mill_passengers = """
  train up 60cm speed 30cm/s accel 5cm/s2 brake 8cm/s2
  stop west_1 10s reverse
  stop east_2 10s reverse
  train down 60cm speed 40cm/s accel 5cm/s2 brake 8cm/s2
  stop east_1 15s reverse
  stop west_2 15s reverse

  """

pub const mill: Text = "{mill_track}{mill_goods}{mill_passengers}"

// The goods would rather lay over at the platform, which the express calls at. The refuge is beyond
// a signal block.
pub const far_refuge = """
  switch yard_in 20cm y0 a1 a2 throw 2s
  siding yard_1 150cm a1 b1 oneway
  siding yard_2 150cm a2 b2 oneway
  switch yard_out 20cm y1 b1 b2 throw 2s
  switch town_in 20cm y1 c1 c2 throw 2s
  siding platform 150cm c1 d1 oneway
  siding block 150cm c2 e oneway
  siding refuge 150cm e d2 oneway
  switch town_out 20cm y0 d1 d2 throw 2s
  train goods 100cm speed 20cm/s accel 3cm/s2 brake 4cm/s2
  stop yard_2 20s
  stop platform,refuge 10m
  train express 120cm speed 45cm/s accel 5cm/s2 brake 8cm/s2
  stop yard_1 20s
  stop platform 20s

  """

// Two trains lay over in the loops of a circle. The usual way to let t2 go would close the line.
pub fn parked_circle() -> Text {
  var text = "siding main2 154cm w2 e2\n"
  for n, length in [3, 3, 3, 2, 3] {
    text.add("track line{n} {length}m e{n} w{(n + 1) % 5}\n")
    if n == 2 { continue }
    text.add("siding main{n} 154cm w{n}m e{n}m\nsiding loop{n} 2m w{n}l e{n}l\n")
    for joint in ["w{n}", "e{n}"] {
      text.add("switch at_{joint} 20cm {joint} {joint}m {joint}l throw 2s\n")
    }
  }

  trains = [
    (60, "w4l", "loop4,main4 0s reverse", "loop3 1h reverse"),
    (40, "e2", "main2 0s", "loop1 1h"),
    (20, "w4m", "main4,loop4 30s", "main1,loop1 0s"),
    (50, "e1m", "main1,loop1 10s", "main2 0s"),
    (30, "e0m", "main0,loop0 30s reverse", "main3,loop3 30s reverse"),
  ]
  for n, (speed, toward, home, away) in trains {
    text.add("train t{n} 50cm speed {speed}cm/s accel 10cm/s2 brake 10cm/s2 toward {toward}\n")
    text.add("stop {home}\nstop {away}\n")
  }

  text
}

// The bookings that t0 needs always come to close the line, since t2 keeps laying over.
pub const restless_circle = """
  siding main0 154cm w0 e0
  track line0 255cm e0 w1
  siding main1 154cm w1m e1m
  siding loop1 200cm w1l e1l
  switch at_w1 20cm w1 w1m w1l throw 0s
  switch at_e1 20cm e1 e1m e1l throw 1s
  track line1 30cm e1 w2
  siding main2 154cm w2m e2m
  siding loop2 200cm w2l e2l
  switch at_w2 20cm w2 w2m w2l throw 5s
  switch at_e2 20cm e2 e2m e2l throw 1s
  track line2 131cm e2 w3
  siding main3 154cm w3 e3
  track line3 17cm e3 w0
  train t0 150cm speed 51cm/s accel 38cm/s2 brake 26cm/s2 toward w2m
  stop main2 18s
  stop main0 5m
  train t1 150cm speed 85cm/s accel 13cm/s2 brake 31cm/s2 toward e3
  stop main3 8s
  stop main0 4s
  train t2 50cm speed 42cm/s accel 39cm/s2 brake 29cm/s2 toward e1m
  stop main1 5m
  stop main2,loop2 8s
  """

// A circle of single track with 10 passing loops and 9 trains, one of which once waited 52 minutes.
pub fn starving_circle() -> Text {
  var text = circle_of_loops(List.filled_by(10, n => 120 + n % 2 * 130))
  trains = [
    ("c", 3, 4),
    ("a", 8, 3),
    ("c", 5, 4),
    ("a", 4, 5),
    ("a", 6, 4),
    ("a", 2, 1),
    ("a", 1, 5),
    ("c", 7, 0),
    ("a", 0, 3),
  ]
  for n, (toward, home, away) in trains {
    text.add(
      "train t{n} {60 + 135 * n / 8}cm speed {50 - 30 * n / 8}cm/s accel 5cm/s2 brake 8cm/s2 "
    )
    text.add("toward {toward}{home}\nstop main{home} 30s\nstop main{away} 20s\n")
  }

  text
}

// These three circles of single track each run well alone.
pub const narrow_circle = """
  track l3 2m j1 j2
  siding s5 100cm j2 j4
  track l7 2m j4 j6
  siding s9 100cm j6 j8
  track l11 4m j8 j10
  siding s13 250cm j10 j12
  track l15 1m j12 j14
  switch p19 20cm j14 j17 j18 throw 3s
  switch p22 20cm j16 j20 j21 throw 3s
  siding s23 250cm j17 j20
  siding s24 250cm j18 j21
  track l26 1m j16 j25
  switch p29 20cm j25 j27 j28 throw 3s
  switch p32 20cm j28 j30 j31 throw 3s
  switch p35 20cm j1 j33 j34 throw 3s
  switch p38 20cm j34 j36 j37 throw 3s
  siding s39 150cm j27 j33
  siding s40 150cm j30 j36
  siding s41 250cm j31 j37
  train t0 90cm speed 20cm/s accel 5cm/s2 brake 8cm/s2 toward j8
  stop s9 10s
  stop s23,s24 30s
  stop s39,s40,s41 20s
  train t1 200cm speed 20cm/s accel 5cm/s2 brake 8cm/s2 toward j12
  stop s13 30s
  train t2 30cm speed 45cm/s accel 5cm/s2 brake 8cm/s2 toward j36
  stop s40 1m
  train t3 140cm speed 45cm/s accel 5cm/s2 brake 8cm/s2 toward j31
  stop s41,s39,s40 30s
  stop s13 20s
  stop s23 10s

  """

pub const roomy_circle = """
  track l3 4m j1 j2
  switch p7 20cm j2 j5 j6 throw 3s
  switch p10 20cm j6 j8 j9 throw 3s
  switch p13 20cm j4 j11 j12 throw 3s
  switch p16 20cm j12 j14 j15 throw 3s
  siding s17 250cm j5 j11
  siding s18 250cm j8 j14
  siding s19 250cm j9 j15
  track l21 2m j4 j20
  switch p25 20cm j20 j23 j24 throw 3s
  switch p28 20cm j22 j26 j27 throw 3s
  siding s29 100cm j23 j26
  siding s30 250cm j24 j27
  track l32 4m j22 j31
  siding s34 150cm j31 j33
  track l36 1m j33 j35
  siding s37 150cm j35 j1
  train t0 50cm speed 30cm/s accel 5cm/s2 brake 8cm/s2 toward j1
  stop s37 10s
  stop s19 30s
  train t1 200cm speed 20cm/s accel 5cm/s2 brake 8cm/s2 toward j9
  stop s19 20s
  stop s30 30s
  train t2 140cm speed 30cm/s accel 5cm/s2 brake 8cm/s2 toward j24
  stop s30 20s
  train t3 50cm speed 45cm/s accel 5cm/s2 brake 8cm/s2 toward j31
  stop s34 20s

  """

pub const busy_circle = """
  siding s5 250cm j34 j4
  switch p11 20cm j4 j9 j10 throw 3s
  switch p14 20cm j8 j12 j13 throw 3s
  siding s15 150cm j9 j12
  siding s16 150cm j10 j13
  switch p22 20cm j8 j20 j21 throw 3s
  switch p25 20cm j19 j23 j24 throw 3s
  siding s26 150cm j20 j23
  siding s27 250cm j21 j24
  switch p37 20cm j19 j35 j36 throw 3s
  switch p40 20cm j34 j38 j39 throw 3s
  siding s41 250cm j35 j38
  siding s42 100cm j36 j39
  train t0 50cm speed 45cm/s accel 5cm/s2 brake 8cm/s2 toward j39
  stop s42 30s
  train t1 30cm speed 20cm/s accel 5cm/s2 brake 8cm/s2 toward j13
  stop s16 30s
  train t2 90cm speed 45cm/s accel 5cm/s2 brake 8cm/s2 toward j38
  stop s41 10s
  stop s15 10s
  train t3 140cm speed 30cm/s accel 5cm/s2 brake 8cm/s2 toward j23
  stop s26 30s
  stop s15 30s
  train t4 140cm speed 20cm/s accel 5cm/s2 brake 8cm/s2 toward j9
  stop s15 20s

  """

// On this one, the last train once stood for an hour while the others went round it.
pub fn starving_oval() -> Text {
  crowded_oval([
    "via block0; stop platform4 30s; stop platform0 30s",
    "via block9; stop platform0 20s; stop platform4 20s",
    "via block10; stop platform4 10s",
    "via block1; stop platform8 30s",
    "via block11; stop platform0 20s; stop platform4 10s",
    "via block7; stop platform8 10s; stop platform4 30s",
    "via block2; stop platform4 30s",
    "via block8; stop platform4 20s",
  ])
}

// On these two one-way ovals, a long train can only go when nearly all the others are off its road.
pub const nine_train_oval = """
  switch p1 20cm j39 j4 j5 throw 3s
  switch p2 20cm j3 j6 j7 throw 3s
  siding s0 1m j4 j6 oneway
  siding s1 1870mm j5 j7 oneway
  siding s2 1622mm j3 j9 oneway
  switch p8 235mm j9 j12 j13 throw 20s
  switch p9 20cm j13 j14 j15 throw 3s
  switch p10 20cm j11 j16 j17 throw 3s
  switch p11 20cm j17 j18 j19 throw 3s
  siding s3 3m j12 j16 oneway
  siding s4 1161mm j14 j18 oneway
  siding s5 1m j15 j19 oneway
  switch p16 20cm j11 j22 j23 throw 3s
  switch p17 20cm j21 j24 j23 throw 3s
  siding s6 1m j22 j24 oneway
  siding s8 1m j21 j27 oneway
  switch p23 20cm j27 j30 j31 throw 3s
  switch p24 20cm j31 j32 j33 throw 3s
  switch p25 20cm j29 j34 j35 throw 3s
  switch p26 20cm j35 j36 j37 throw 3s
  siding s9 1402mm j30 j34 oneway
  siding s10 3m j32 j36 oneway
  siding s11 1m j33 j37 oneway
  switch p31 20cm j29 j40 j41 throw 3s
  switch p32 20cm j39 j42 j43 throw 3s
  siding s12 1m j40 j42 oneway
  siding s13 1m j41 j43 oneway
  train t0 50cm speed 30cm/s accel 5cm/s2 brake 8cm/s2
  stop s6 30s
  train t1 2m speed 30cm/s accel 5cm/s2 brake 8cm/s2
  stop s10 30s
  train t2 50cm speed 30cm/s accel 5cm/s2 brake 8cm/s2
  stop s12 30s
  train t3 1582mm speed 30cm/s accel 5cm/s2 brake 8cm/s2
  stop s2 30s
  train t4 50cm speed 30cm/s accel 5cm/s2 brake 8cm/s2
  stop s3 30s
  train t5 50cm speed 30cm/s accel 5cm/s2 brake 8cm/s2
  stop s9 30s
  train t6 1352mm speed 30cm/s accel 5cm/s2 brake 8cm/s2
  via s1
  train t7 50cm speed 30cm/s accel 5cm/s2 brake 8cm/s2
  stop s11 30s
  train t8 50cm speed 30cm/s accel 5cm/s2 brake 8cm/s2
  stop s8 30s

  """

pub const eight_train_oval = """
  siding s0 1m j4 j6 oneway
  switch p6 20cm j6 j10 j11 throw 3s
  switch p7 20cm j11 j12 j13 throw 3s
  switch p8 20cm j9 j14 j15 throw 3s
  switch p9 20cm j15 j12 j17 throw 3s
  siding s2 1m j10 j14 oneway
  siding s4 1m j13 j17 oneway
  switch p14 20cm j9 j20 j21 throw 3s
  switch p15 20cm j21 j22 j23 throw 3s
  switch p16 20cm j23 j24 j25 throw 3s
  switch p17 20cm j35 j20 j27 throw 3s
  switch p18 20cm j27 j28 j29 throw 3s
  switch p19 20cm j29 j30 j31 throw 3s
  siding s6 1m j22 j28 oneway
  siding s7 1m j24 j30 oneway
  siding s8 1m j25 j31 oneway
  siding s10 1m j35 j37 oneway
  siding s11 3m j37 j39 oneway
  switch p32 20cm j39 j42 j43 throw 3s
  switch p33 20cm j41 j44 j45 throw 3s
  siding s12 3m j42 j44 oneway
  siding s13 1m j43 j45 oneway
  switch p37 20cm j41 j48 j49 throw 3s
  switch p38 20cm j4 j50 j51 throw 3s
  siding s14 1m j48 j50 oneway
  siding s15 1m j49 j51 oneway
  train t0 50cm speed 30cm/s accel 5cm/s2 brake 8cm/s2
  via s14
  train t1 50cm speed 30cm/s accel 5cm/s2 brake 8cm/s2
  stop s11 30s
  stop s14 30m
  train t2 50cm speed 30cm/s accel 5cm/s2 brake 8cm/s2
  stop s13 30s
  train t3 50cm speed 30cm/s accel 5cm/s2 brake 8cm/s2
  stop s8 30s
  train t4 2m speed 30cm/s accel 5cm/s2 brake 8cm/s2
  stop s12 30s
  train t5 50cm speed 30cm/s accel 5cm/s2 brake 8cm/s2
  stop s15 30s
  train t6 50cm speed 30cm/s accel 5cm/s2 brake 8cm/s2
  stop s0 30s
  train t8 50cm speed 30cm/s accel 5cm/s2 brake 8cm/s2
  stop s2 30s

  """
