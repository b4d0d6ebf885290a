import ./track { Passage }

const sample = """
  # A terminus with two platforms.
  siding one 2m - a
  siding two 90cm - b  # The bay.
  switch points 20cm c a b throw 2.5s
  track line 3m c d
  siding halt 2m d -

  train railcar 60cm speed 40cm/s accel 5cm/s2 brake 8cm/s2
    stop one,two 30s reverse
    via halt
  """

test "a plan's sections are joined by their joints' names" {
  rails = parse(sample).track
  expect rails.sections[2].kind == :switch(250) and rails.sections[1].length == 900_000
  expect rails.sections[2].neighbors
    == [End { section: 3, end: 0 }, End { section: 0, end: 1 }, End { section: 1, end: 1 }]
  expect rails.beyond(Passage { section: 0, entry: 1, exit: 0 }) is none
}

test "a switch leads from its toe to either leg, and from a leg only to its toe" {
  rails = parse(sample).track
  expect rails.passages_from(End { section: 2, end: 0 }).map(way => way.exit) == [1, 2]
  expect rails.passages_from(End { section: 2, end: each(1, 2) }).map(way => way.exit) == [0]
}

test "a train has its motor and its itinerary" {
  train = parse(sample).trains[0]
  expect train.motor == Motor { top_speed: 4_000, acceleration: 5, braking: 8 }
  expect train.calls == [
    Call { line: 9, sidings: [0, 1], action: :stop_and_reverse(3_000) },
    Call { line: 10, sidings: [4], action: :pass },
  ]
}

fn mistake_in(text: Str) -> Text {
  _ = parse(text) catch e { return "{e.line}: {e.message}" }
  "none"
}

fn mistake_with(before: Str, after: Str) -> Text { mistake_in(sample.replace(before, after)) }

test "each mistake is reported with its line" {
  expect mistake_in("") == "1: the plan has no trains"
  expect mistake_in("via one") == "1: an itinerary has to follow its train"
  expect mistake_with("track", "rail")
    == "5: expected track, siding, switch, crossing, train, stop or via"
  expect mistake_with("3m c d", "3m c") == "5: expected track NAME LENGTH JOINT JOINT [oneway]"
  expect mistake_with("3m", "0m")
    == "5: expected a length from 1mm to 10000m, such as 120cm, not 0m"
  expect mistake_with("40cm/s", each("0cm/s", "101m/s")).starts_with("8: expected a speed")
  expect mistake_with("8cm/s2", "0cm/s2").starts_with("8: expected a whole number of cm/s2")
  expect mistake_with("30s", "25h").starts_with("9: expected a time")
  expect mistake_with("track line", "track one") == "5: there's already a section called one"
  expect mistake_with("track line", "track a,b")
    == "5: a name can't have a comma or a control character"
  expect mistake_with("d -", "d e") == "6: nothing else meets joint e; write - for a buffer stop"
  expect mistake_with("d -", "d a") == "6: joint a already joins two ends"
  expect mistake_with("d -", "e e") == "6: joint e joins a section to itself"
  expect mistake_with("via halt", "via line") == "10: line isn't a siding"
  expect mistake_with("via halt", "via halt,") == "10: no section above is called \"\""
}

test "each train needs a name of its own, and an itinerary" {
  second = "{sample}\ntrain goods 1m speed 1m/s accel 1m/s2 brake 1m/s2"
  expect mistake_in(second) == "11: goods has no itinerary"
  expect mistake_in(second.replace("goods", "railcar"))
    == "11: there's already a train called railcar"
}
