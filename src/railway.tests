import ./inspector { run_inspected, stop_counts }
import ./plans/samples

test "a shuttle stops 2 cm from the buffers, waits its time and comes back" {
  var railway = run_inspected(samples.shuttle, 20)
  expect railway.layout.odometer(0) == 5_000_000
  expect railway.controller.drivers[0].phase == :dwelling(1_901 + 1_000)

  // On the way back it has the rest of one siding, the line and the other siding, less 2 cm.
  railway.run_until(5_000)
  expect railway.layout.odometer(0) == 5_000_000 + 680_000 + 4_000_000 + 980_000
  expect railway.controller.drivers[0].stop_count == 2
}

test "trains that follow each other keep the rules, and all get round" {
  railway = run_inspected(samples.ring, 600)
  expect railway.layout.odometer(each(0..3)) > 50_000_000
}

test "a train with a clear road runs through slow switches without braking" {
  rails = """
    siding a 4m p q
    switch out 20cm q r s throw 4s
    siding near 4m r t
    siding far 4m s u
    switch back 20cm p t u throw 4s
    train t 50cm {samples.motor}
    via a
    via near
    via a
    via far
    """
  var railway = run_inspected(rails, 60)
  before = railway.layout.odometer(0)
  railway.run_until(66_000)
  expect railway.layout.odometer(0) - before == 60_000 * 4_000
  expect railway.layout.throw_count > 50
}

test "a train goes round an oval that has only one siding" {
  oval = "siding home 2m a b\ntrack curve 1m b a\ntrain t 1m {samples.motor}\n"
  railway = run_inspected(oval + each("via home", "stop home 0s", "stop home 1s reverse"), 120)
  expect railway.layout.odometer(0) > 20_000_000
}

test "a train waits in a reversing loop until the switch behind it has been freed and moved" {
  rails = "siding home 2m - a\nswitch s 10cm a b c throw 5s\nsiding turn 1m b c oneway\n"
  railway = run_inspected("{rails}train t 90cm {samples.motor}\nstop home 1s reverse", 120)
  expect railway.controller.drivers[0].stop_count >= 4
  expect railway.layout.throw_count >= 2 * 4
}

test "a train is down to a limit before its front enters, and until its last car has left" {
  rails = "track approach 3m a p\ntrack curve 1m p q\ntrack straight 3m q b\nlimit curve 10cm/s"
  var railway = Railway.new(plan.parse(samples.shuttle.replace("track line 4m a b", rails)))
  var speeds = List<Int>(), ticks_before = 0
  while railway.layout.odometer(0) <= 20_000 + 4_000_000 + 300_000 {
    railway.run_until(railway.layout.now + 1)
    speeds.push(railway.layout.speed(0))
    ticks_before += Int(railway.layout.odometer(0) <= 20_000 + 3_000_000)
  }

  expect speeds[ticks_before..].all(speed => speed == 1_000)
  expect speeds[..ticks_before].has(4_000) and speeds[ticks_before - 2] > 1_000
  railway.run_until(railway.layout.now + 1)
  expect railway.layout.speed(0) == 1_005
}

test "a limit binds a train in the siding that it starts or reverses in" {
  text = "{samples.shuttle}\nlimit {each("west", "east", "west,east")} 5cm/s"
  expect stop_counts(run_inspected(text, 200))[0] >= 3
}

test "a limit at or above a train's own speed does nothing" {
  limited = run_inspected("{samples.shuttle}\nlimit west,line,east {each("40cm/s", "1m/s")}", 45)
  expect limited.layout.odometer(0) == run_inspected(samples.shuttle, 45).layout.odometer(0)
}

// Returns how far the first train's middle is from its siding's first joint.
fn middle_of(railway: Railway) -> Int {
  engine = railway.layout.locomotives[0]
  to_exit = engine.head_leaves_at - railway.layout.odometer(0) + engine.length / 2
  length = railway.plan.track.sections[engine.head.section].length
  if engine.head.exit == 0 { to_exit } else { length - to_exit }
}

// Returns where the first train's middle is at each of its first stops, in millimetres.
fn middles_at_stops(text: Str, count: Int) -> List<Int> {
  var railway = Railway.new(plan.parse(text)), middles = List<Int>()
  while middles.size < count {
    railway.run_until(railway.layout.now + 1)
    inspector.inspect(railway)
    if stop_counts(railway)[0] > middles.size { middles.push(middle_of(railway) / 1_000) }
  }

  middles
}

// A 30 cm tram stops at the halt on its way east, and again on its way back.
fn line_with_halt(marks: Str, stop: Str = "stop halt 1s") -> Text {
  rails = "siding west 1m - a\nsiding halt 3m a b\nsiding east 1m b -\n{marks}"
  calls = "stop west 1s reverse\n{stop}\nstop east 1s reverse\n{stop}"
  "{rails}\ntrain tram 30cm {samples.motor}\n{calls}"
}

test "a train stops with its middle at the mark, whichever way it's going" {
  text = line_with_halt("mark halt 70cm\nmark east 40cm", each("stop halt 0s", "stop halt 5m"))
  expect middles_at_stops(text, 5) == [700, 400, 700, 170, 700]
}

test "a train keeps 2 cm from each end of its siding, however near the mark is" {
  (mark, middle) = each((1, 170), (169, 170), (171, 171), (2_829, 2_829), (2_999, 2_830))
  expect middles_at_stops(line_with_halt("mark halt {mark}mm"), 3) == [middle, 830, middle]
}

test "a train that only just fits stops in the one place where it can" {
  text = line_with_halt("mark halt {each("1mm", "339mm")}").replace("halt 3m", "halt 34cm")
  expect middles_at_stops(text, 3) == [170, 830, 170]
}

test "a train that reverses at a mark is free of the siding's limit once its last car has left" {
  var railway = run_inspected("{samples.shuttle}\nlimit east 5cm/s\nmark east 20cm", 40)
  while railway.layout.occupants[2] is not none { railway.run_until(railway.layout.now + 1) }

  expect stop_counts(railway) == [1] and railway.layout.speed(0) == 500
  railway.run_until(railway.layout.now + 1)
  expect railway.layout.speed(0) == 505
}

// The tram comes to the halt while the goods is making a stop in the town, which is beyond it.
fn tram_behind_goods(call: Str) -> Text {
  """
    siding yard 1m a b oneway
    siding halt 3m b c oneway
    switch points 10cm d c g throw 5s
    siding town 1m d e oneway
    switch fork 10cm e a f throw 5s
    siding depot 1m f g oneway
    mark yard 30cm
    mark halt 1m
    train tram 30cm {samples.motor}
    stop yard 1s
    {call}
    train goods 30cm {samples.motor}
    via depot
    stop town 1m
    """
}

test "a mark means nothing to a train that starts there, or only waits for the line ahead" {
  text = tram_behind_goods(each("via halt", ""))
  expect middle_of(run_inspected(text, 0)) == 830_000

  railway = run_inspected(text, 60)
  expect railway.layout.speed(0) == 0 and middle_of(railway) == 2_830_000
}

test "a train waits at the mark until it has its next route, and the switches have locked" {
  var railway = run_inspected(tram_behind_goods("stop halt 1s"), 30)
  while railway.controller.drivers[0].phase is :asking | :setting {
    expect middle_of(railway) == 1_000_000
    railway.run_until(railway.layout.now + 1)
  }

  expect railway.layout.now > 6_000 and railway.layout.speed(0) > 0
}

test "a train is held back from a free single line, until the opposing train has come through" {
  var railway = run_inspected(samples.single_line, 5)
  expect railway.layout.speed(0) > 0 and railway.layout.odometer(1) == 0
  expect stop_counts(run_inspected(samples.single_line, 600)).all(count => count >= 8)
}

test "trains pass each other on the branch line, though one is too long for the loop" {
  expect stop_counts(run_inspected(samples.branch_line, 1_800)).all(count => count >= 4)
}

test "trains pass each other on a relief line, though it's a long way round" {
  expect stop_counts(run_inspected(samples.relief_line, 600)).all(count => count >= 8)
}

test "the exhibition layout keeps the rules" {
  expect stop_counts(run_inspected(samples.exhibition, 1_200)).all(count => count >= 4)
}

test "trains that could never get past each other are refused" {
  second = "train back 30cm {samples.motor}\nstop east 1s reverse\nstop west 1s reverse"
  _ = Railway.new(plan.parse("{samples.shuttle}\n{second}")) catch e {
    expect e.message == "these trains would lock each other in, whichever went first: tram, back"
    return
  }

  expect false
}

test "a train is refused if another is always somewhere in its way" {
  rails = """
    siding west 2m - a
    siding mid_1 50cm a b
    siding mid_2 50cm b c
    siding east 2m c -
    train long 1m {samples.motor}
    stop west 1s reverse
    stop east 1s reverse
    train small 20cm {samples.motor}
    stop mid_1 1s reverse
    stop mid_2 1s reverse
    """
  _ = Railway.new(plan.parse(rails)) catch e {
    expect e.message == "found no way for long to get round while the other trains keep running"
    return
  }

  expect false
}

test "a train that needs a long route isn't kept waiting by a stream of short ones" {
  // Each trip is a minute's patience, up to 13 s for the trams to clear, and 18 s on the way.
  expect stop_counts(run_inspected(samples.busy_crossings(), 920))[4] >= 10
}

test "the way isn't cleared for a train that has to wait out another's long stop anyway" {
  rails = """
    siding bay_1 1m - a
    siding bay_2 1m - b
    switch points 10cm c a b throw 1s
    crossing x 20cm c d n s
    siding platform 1m d -
    siding north 1m - n
    siding south 1m s -
    train sleeper 50cm {samples.motor}
    stop bay_1 0s reverse
    stop platform 1h reverse
    train local 50cm {samples.motor}
    stop bay_2 0s reverse
    stop platform 0s reverse
    train tram 50cm {samples.motor}
    stop north 0s reverse
    stop south 0s reverse
    """
  counts = stop_counts(run_inspected(rails, 900))
  expect counts[..2] == [1, 0] and counts[2] > 100
}

// Returns the siding that the goods is in, or has been given the route to, by this time.
fn siding_at(text: Str, seconds: Int) -> Text {
  var railway = Railway.new(plan.parse(text))
  railway.run_until(seconds * 100)
  goods = railway.plan.trains.find_where(train => train.name == "goods") else panic("it has one")
  place = railway.controller.network.places[railway.controller.drivers[goods].place]
  railway.plan.track.sections[place.siding()].name
}

test "a train goes farther for its layover, if that keeps the line open" {
  expect siding_at(samples.far_refuge, 120) == "refuge"
}

test "a train isn't held back if a layover in its second choice would close the line too" {
  expect siding_at("{samples.far_refuge}via refuge", 1) == "platform"
}

test "a train waits 5 minutes for its second choice, and then takes its first" {
  text = """
    crossing diamond 10cm c2 c3 n s
    siding north 1m - n
    siding south 1m s -
    train crawler 50cm speed 1mm/s accel 1cm/s2 brake 1cm/s2
    stop north 1s reverse
    stop south 1s reverse
    {samples.far_refuge.replace("150cm c2", "150cm c3").replace("yard_1 20s", "yard_1 299s")}
    """
  expect siding_at(text, 300) == "yard_2" and siding_at(text, 301) == "platform"
}

test "the largest and smallest numbers in a plan keep the rules" {
  rails = """
    siding west 10000m - a
    switch points {each("1mm", "10000m")} a b - throw {each("0s", "24h")}
    siding east 10000m b -
    train t {each("1mm", "9999.96m")} speed {each("1mm/s", "100m/s")} accel 100m/s2 brake {each("1cm/s2", "100m/s2")}
    stop west 0s reverse
    stop east 0s reverse
    """
  var railway = Railway.new(plan.parse(rails))
  for _ in 0..100 {
    railway.run_until(railway.layout.now + 400)
    inspector.inspect(railway)
  }

  expect railway.layout.odometer(0) >= 399_000
}

test "the largest and smallest speed limits keep the rules" {
  rails = """
    siding west 10000m - a
    track line {each("1mm", "10000m")} a b
    siding east 10000m b -
    train t {each("1mm", "9999.96m")} speed 100m/s accel 100m/s2 brake {each("1cm/s2", "100m/s2")}
    stop west 0s reverse
    stop east 0s reverse
    limit {each("line", "west,east")} {each("1mm/s", "99.9999m/s")}
    """
  var railway = Railway.new(plan.parse(rails))
  for n in 0..35 {
    railway.run_until(1 << n)
    inspector.inspect(railway)
    if stop_counts(railway)[0] >= 3 { return }
  }

  expect false
}

test "the nearest and farthest marks keep the rules" {
  rails = """
    siding west 10000m - a
    siding east 10000m a -
    train t {each("1.001mm", "9999.96m")} speed 100m/s accel 100m/s2 brake {each("1cm/s2", "100m/s2")}
    stop west 0s reverse
    stop east 0s reverse
    mark west {each("1mm", "9999.999999m")}
    mark east {each("1mm", "9999.999999m")}
    """
  var railway = Railway.new(plan.parse(rails))
  while stop_counts(railway)[0] < 3 {
    railway.run_until(railway.layout.now + 4_000)
    inspector.inspect(railway)
  }
}

// Changes one byte of a plan, or cuts it off there.
test "a damaged plan is refused, or runs safely" (position: u16, new_byte: u8?) {
  var bytes = copy samples.branch_line.bytes
  index = Int(position) % bytes.size
  if new_byte is some(byte) { bytes[index] = byte } else { bytes.truncate(index) }
  var railway = Railway.new(plan.parse(bytes.utf8_lossy())) catch _ { return }
  railway.run_until(20_000)
  inspector.inspect(railway)
}
