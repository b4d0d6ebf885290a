import ./plan
import ./plans/samples

const cm = 10_000
const from_first_section = Passage { section: 0, entry: 0, exit: 1 }

// Names the sections of each path from the plan's first section.
fn paths_in(text: Str, train_length: Length) -> List<Text> {
  rails = plan.parse(text).track
  find(rails, from_first_section, train_length)
    .map(path => path.passages().map(passage => rails.sections[passage.section].name).join(" "))
}

fn with_a_train(rails: Str) -> Text { "{rails}\ntrain t 1cm {samples.motor}\nstop home 0s" }

test "a path ends at a siding if the train fits with 2 cm to spare at each end" {
  to_mill = "harbour_points causeway viaduct mill_west"
  expect paths_in(samples.branch_line, 106 * cm) == ["{to_mill} mill_loop", "{to_mill} mill_main"]

  onward = "{to_mill} mill_loop mill_east cutting tunnel village_points"
  expect paths_in(samples.branch_line, 106 * cm + 1)
    == ["{to_mill} mill_main", "{onward} village_2", "{onward} village_1"]
}

test "a request has the path's sections, and the switches that it takes the branch of" {
  rails = plan.parse(samples.branch_line).track
  request = find(rails, from_first_section, 35 * cm)[0].request(rails, from_first_section)
  expect request.sections.list() == [2, 3, 4, 5, 7] and request.branches.list() == [5]
}

test "an oval leads back to its only siding, unless the train would meet its own tail" {
  oval = with_a_train("siding home 2m a b\ntrack curve 1m b a")
  expect paths_in(oval, 100 * cm) == ["curve home"]
  expect paths_in(oval, 101 * cm).is_empty()
}

test "a reversing loop needs a siding in it, where the train can wait for the switch" {
  balloon = with_a_train("siding home 2m - a\nswitch s 10cm a b c throw 1s\nsiding turn 1m b c")
  expect paths_in(balloon, 50 * cm) == ["s turn", "s turn"]
  expect paths_in(balloon, 150 * cm).is_empty()
}

test "a crossing leads straight over, and a one-way track only one way" {
  rails = "siding home 1m - a\ncrossing x 10cm c d a b\nsiding n 1m c -\nsiding s 1m d -\n"
  expect paths_in(with_a_train("{rails}siding east 1m b - oneway"), cm) == ["x east"]
  expect paths_in(with_a_train("{rails}siding east 1m - b oneway"), cm).is_empty()
}

test "a one-way stretch of line can only be entered at its first joint" {
  rails = "siding home 1m - a\nsiding east 1m b -\n"
  expect paths_in(with_a_train("{rails}track line 1m a b oneway"), cm) == ["line east"]
  expect paths_in(with_a_train("{rails}track line 1m b a oneway"), cm).is_empty()
}

test "forty short loops in a row don't make a trillion paths" {
  var rails = "siding home 2m - j0\nsiding away 2m j40 -\n"
  for n in 0..40 {
    rails.add(
      "switch in{n} 10cm j{n} a{n} b{n} throw 1s\nswitch out{n} 10cm j{n + 1} a{n} b{n} throw 1s\n"
    )
  }

  expect paths_in(with_a_train(rails), 100 * cm).size == max_ways_through_a_section
}
