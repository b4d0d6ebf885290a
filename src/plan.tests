import ./track { Passage }

const sample = """
  # A terminus with two platforms.
  siding one 2m - a
  siding two 90cm - b  # The bay.
  switch points 20cm c a b throw 2.5s
  track line 3m c d
  siding halt 2m d -

  train railcar 60cm speed 40cm/s accel 5cm/s2 brake 8cm/s2
    stop one,two 30s reverse
    via halt
  """

test "a plan's sections are joined by their joints' names" {
  rails = parse(sample).track
  expect rails.sections[2].kind == :switch(250) and rails.sections[1].length == 900_000
  expect rails.sections[2].neighbors
    == [End { section: 3, end: 0 }, End { section: 0, end: 1 }, End { section: 1, end: 1 }]
  expect rails.beyond(Passage { section: 0, entry: 1, exit: 0 }) is none
}

test "a switch leads from its toe to either leg, and from a leg only to its toe" {
  rails = parse(sample).track
  expect rails.passages_from(End { section: 2, end: 0 }).map(way => way.exit) == [1, 2]
  expect rails.passages_from(End { section: 2, end: each(1, 2) }).map(way => way.exit) == [0]
}

test "a train has its motor and its itinerary" {
  train = parse(sample).trains[0]
  expect train.motor == Motor { top_speed: 4_000, acceleration: 5, braking: 8 }
  expect train.calls == [
    Call { line_number: 9, sidings: [0, 1], action: :stop_and_reverse(3_000) },
    Call { line_number: 10, sidings: [4], action: :pass },
  ]
}

fn mistake_in(text: Str) -> Text {
  _ = parse(text) catch e { return "{e.line_number}: {e.message}" }
  "none"
}

fn mistake_with(before: Str, after: Str) -> Text { mistake_in(sample.replace(before, after)) }

test "each mistake is reported with its line" {
  expect mistake_in("") == "1: the plan has no trains"
  expect mistake_in("via one") == "1: an itinerary has to follow its train"
  expect mistake_with("track", "rail")
    == "5: expected track, siding, switch, crossing, train, stop, via, limit or mark"
  expect mistake_with("3m c d", "3m c") == "5: expected track NAME LENGTH JOINT JOINT [oneway]"
  expect mistake_with("3m", "0m")
    == "5: expected a length from 1mm to 10000m, such as 120cm, not 0m"
  expect mistake_with("40cm/s", each("0cm/s", "101m/s")).starts_with("8: expected a speed")
  expect mistake_with("8cm/s2", "0cm/s2").starts_with("8: expected a whole number of cm/s2")
  expect mistake_with("30s", "25h").starts_with("9: expected a time")
  expect mistake_with("track line", "track one") == "5: there's already a section called one"
  expect mistake_with("track line", "track a,b")
    == "5: a name can't have a comma or a control character"
  expect mistake_with("d -", "d e") == "6: nothing else meets joint e; write - for a buffer stop"
  expect mistake_with("d -", "d a") == "6: joint a already joins two ends"
  expect mistake_with("d -", "e e") == "6: joint e joins a section to itself"
  expect mistake_with("via halt", "via line") == "10: line isn't a siding"
  expect mistake_with("via halt", "via halt,") == "10: no section above is called \"\""
}

test "each train needs a name of its own, and an itinerary" {
  second = "{sample}\ntrain goods 1m speed 1m/s accel 1m/s2 brake 1m/s2"
  expect mistake_in(second) == "11: goods has no itinerary"
  expect mistake_in(second.replace("goods", "railcar"))
    == "11: there's already a train called railcar"
}

// Returns how fast the railcar, and a train that comes after the limits, may go over the points.
fn speeds_with(limits: Str, entry: EndId, exit: EndId) -> List<Int> {
  goods = "train goods 1m speed 30cm/s accel 5cm/s2 brake 8cm/s2\nvia halt"
  parsed = parse("{sample}\n{limits}\n{goods}")
  way = Passage { section: 2, entry, exit }
  List.filled_by(2, id => parsed.track.speed_through(way, id, parsed.trains[id].motor.top_speed))
}

test "the lowest limit that applies counts, either way" {
  (from, to) = each((0, 1), (1, 0), (0, 2), (2, 0))
  expect speeds_with("limit line 1cm/s", from, to) == [4_000, 3_000]
  expect speeds_with("limit line,points 35cm/s", from, to) == [3_500, 3_000]
  expect speeds_with("limit points 9cm/s for railcar\nlimit points 25cm/s", from, to)
    == [900, 2_500]
}

test "a limit on a branch doesn't apply to the straight leg" {
  limits = "limit points 20cm/s branch\nlimit points 10cm/s branch for railcar"
  expect speeds_with(limits, 0, 2) == [1_000, 2_000] and speeds_with(limits, 2, 0) == [1_000, 2_000]
  expect speeds_with(limits, 0, 1) == [4_000, 3_000] and speeds_with(limits, 1, 0) == [4_000, 3_000]
}

test "a limit may stand in the middle of an itinerary" {
  expect parse(sample.replace("via halt", "limit halt 1cm/s\nvia halt")).trains[0].calls.size == 2
}

fn mistake_after(line: Str) -> Text { mistake_in("{sample}\n{line}") }

test "a mistake in a limit names the section, the train or the speed" {
  expect mistake_after("limit line,curve 1cm/s") == "11: no section above is called \"curve\""
  expect mistake_after("limit line 1cm/s for railcar,goods")
    == "11: no train above is called \"goods\""
  expect mistake_with("train railcar", "limit line 1cm/s for railcar\ntrain railcar")
    == "8: no train above is called \"railcar\""
  expect mistake_after("limit points,line 1cm/s branch")
    == "11: line isn't a switch, so it has no branch"

  speed = each("0cm/s", "0.9mm/s", "101m/s", "5cm")
  expect mistake_after("limit line {speed}")
    == "11: expected a speed from 1mm/s to 100m/s, such as 40cm/s, not {speed}"
  expect mistake_after("limit line 1mm/s\nlimit line 100m/s") == "none"
  expect mistake_after(each("limit line", "limit points 1cm/s for railcar branch"))
    == "11: expected limit SECTION[,SECTION...] SPEED [branch] [for TRAIN[,TRAIN...]]"
}

test "a mark may stand anywhere below its siding" {
  before = each("track line", "train railcar", "via halt")
  parsed = parse(sample.replace(before, "mark two 89.9cm\n{before}"))
  expect parsed.track.sections.map(section => section.mark) == [none, 899_000, none, none, none]
  expect parsed.trains[0].calls.size == 2
}

test "a mistake in a mark names the section" {
  expect mistake_after("mark pier 1m") == "11: no section above is called \"pier\""
  expect mistake_with("siding halt", "mark halt 1m\nsiding halt")
    == "6: no section above is called \"halt\""
  expect mistake_after("mark halt 1m\nmark halt {each("1m", "50cm")}")
    == "12: halt already has a mark"
  expect mistake_after(each("mark halt", "mark halt 1m 2m")) == "11: expected mark SIDING DISTANCE"

  section = each("line", "points")
  expect mistake_after("mark {section} 1cm") == "11: {section} isn't a siding"
}

test "a mark has to be a length, and shorter than its siding" {
  far = each("2m", "2001mm", "10000m")
  expect mistake_after("mark halt {far}") == "11: halt is too short for a mark at {far}"

  bad = each("0m", "-1m", "1s", "10001m", "99999999999999999999m")
  expect mistake_after("mark halt {bad}")
    == "11: expected a length from 1mm to 10000m, such as 120cm, not {bad}, for the mark in halt"
}
