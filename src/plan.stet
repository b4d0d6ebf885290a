// Reads a plan file, which has the track, the trains and their itineraries. README.md has its
// format.
import ./motion { Motor }
import ./track { End, EndId, Kind, Limit, Section, SectionId, Track }
import ./units { Delay, Length, Measure, Rate, Speed }

pub type TrainId = Size

// What a train does at a siding in its itinerary.
pub type Action = pass | stop(dwell: Delay) | stop_and_reverse(dwell: Delay)

// One line of an itinerary. The train may use any one of the sidings.
pub data Call { line_number: Int, sidings: List<SectionId>, action: Action }

pub data Train {
  line_number: Int,
  name: Text,
  length: Length,
  motor: Motor,
  toward: Text?,  // The joint that it first leaves by.
  calls: List<Call> = [],
}

// Returns the siding that it starts in.
pub fn Train.start(self) -> SectionId { @calls[0].sidings[0] }

pub data Plan { track: Track, trains: List<Train> }

pub fn Plan.without_limits(self) -> Plan {
  var plan = copy self
  for edit section in plan.track.sections { section.limits.clear() }
  plan
}

// Why a plan can't be run.
pub data Mistake { line_number: Int, message: Text }

const buffer_stop = "-"

// The plan so far.
type Reader {
  line_number: Int = 0,
  sections: List<Section> = [],
  section_ids: Map<Text, SectionId> = Map(),
  joints: Map<Text, Joint> = Map(),
  trains: List<Train> = [],
}

type Joint = loose(End, line_number: Int) | joined

pub fn parse(text: Str) -> Plan {
  var reader = Reader {}
  for line in text.trim_prefix("\u{feff}").lines() {
    reader.line_number += 1
    reader.read_line(line.cut('#').0.words().list())
  }

  reader.finish()
}

fn Reader.read_line(edit self, words: [Str]) {
  match words {
    [] => {}
    ["track", name, length, a, b] => @add_section(name, :track, length, [a, b])
    ["track", name, length, a, b, "oneway"] => @add_section(name, :track, length, [a, b], true)
    ["siding", name, length, a, b] => @add_section(name, :siding, length, [a, b])
    ["siding", name, length, a, b, "oneway"] => @add_section(name, :siding, length, [a, b], true)
    ["crossing", name, length, a, b, c, d] => @add_section(name, :crossing, length, [a, b, c, d])
    ["switch", name, length, toe, straight, branch, "throw", time] => {
      @add_section(name, :switch(@delay(time)), length, [toe, straight, branch])
    }
    ["train", name, length, "speed", speed, "accel", accel, "brake", brake] => {
      @add_train(name, length, @motor(speed, accel, brake), none)
    }
    ["train", name, length, "speed", speed, "accel", accel, "brake", brake, "toward", joint] => {
      @add_train(name, length, @motor(speed, accel, brake), joint)
    }
    ["via", sidings] => @add_call(sidings, :pass)
    ["stop", sidings, dwell] => @add_call(sidings, :stop(@delay(dwell)))
    ["stop", sidings, dwell, "reverse"] => @add_call(sidings, :stop_and_reverse(@delay(dwell)))
    ["limit", sections, speed] => @add_limit(sections, speed, false, none)
    ["limit", sections, speed, "branch"] => @add_limit(sections, speed, true, none)
    ["limit", sections, speed, "for", trains] => @add_limit(sections, speed, false, trains)
    ["limit", sections, speed, "branch", "for", trains] => @add_limit(sections, speed, true, trains)
    ["mark", siding, distance] => @add_mark(siding, distance)
    [keyword, ..] => fail @mistake("expected {form_of(keyword)}")
  }
}

table form_of(keyword: Str) -> Str {
  "track"    => "track NAME LENGTH JOINT JOINT [oneway]"
  "siding"   => "siding NAME LENGTH JOINT JOINT [oneway]"
  "crossing" => "crossing NAME LENGTH JOINT JOINT JOINT JOINT"
  "switch"   => "switch NAME LENGTH TOE STRAIGHT BRANCH throw TIME"
  "train"    => "train NAME LENGTH speed SPEED accel RATE brake RATE [toward JOINT]"
  "via"      => "via SIDING[,SIDING...]"
  "stop"     => "stop SIDING[,SIDING...] TIME [reverse]"
  "limit"    => "limit SECTION[,SECTION...] SPEED [branch] [for TRAIN[,TRAIN...]]"
  "mark"     => "mark SIDING DISTANCE"
  else       => "track, siding, switch, crossing, train, stop, via, limit or mark"
}

fn Reader.add_section(
  edit self,
  name: Str,
  kind: Kind,
  length: Str,
  joints: [Str],
  is_one_way: Bool = false,
) {
  @check_name(name)
  if @section_ids.has(name) { fail @mistake("there's already a section called {name}") }
  id = @sections.size
  @section_ids[name] = id
  @sections.push(Section {
    name,
    kind,
    length: @length(length),
    is_one_way,
    joints: joints.map(joint => "{joint}"),
    neighbors: List.filled(joints.size, none),
  })

  for end, joint in joints {
    if joint != buffer_stop { @join(joint, End { section: id, end: EndId(end) }) }
  }
}

fn Reader.join(edit self, joint: Str, end: End) {
  match @joints.get(joint) {
    none => @joints[joint] = :loose(end, @line_number)
    some(:joined) => fail @mistake("joint {joint} already joins two ends")
    some(:loose(other, _)) => {
      if other.section == end.section { fail @mistake("joint {joint} joins a section to itself") }
      @sections[other.section].neighbors[other.end] = end
      @sections[end.section].neighbors[end.end] = other
      @joints[joint] = :joined
    }
  }
}

fn Reader.add_train(edit self, name: Str, length: Str, motor: Motor, toward: Str?) {
  @check_name(name)
  if @trains.any(train => train.name == name) {
    fail @mistake("there's already a train called {name}")
  }

  @trains.push(Train { line_number: @line_number, name, length: @length(length), motor, toward })
}

fn Reader.add_call(edit self, names: Str, action: Action) {
  if @trains.is_empty() { fail @mistake("an itinerary has to follow its train") }
  var sidings = List<SectionId>()
  for name in names.split(',') { sidings.push_unique(@siding_id(name)) }

  @trains[@trains.size - 1].calls.push(Call { line_number: @line_number, sidings, action })
}

fn Reader.add_limit(edit self, sections: Str, speed: Str, is_branch_only: Bool, trains: Str?) {
  var limit = Limit { speed: @speed(speed), is_branch_only, trains: none }
  if trains is some(names) { limit.trains = names.split(',').map(name => @train_id(name)) }
  for name in sections.split(',') {
    id = @section_id(name)
    if is_branch_only and @sections[id].kind is not :switch(_) {
      fail @mistake("{name} isn't a switch, so it has no branch")
    }

    @sections[id].limits.push(limit)
  }
}

fn Reader.add_mark(edit self, name: Str, distance: Str) {
  id = @siding_id(name)
  if @sections[id].mark is not none { fail @mistake("{name} already has a mark") }
  mark = @length(distance) catch e { fail @mistake("{e.message}, for the mark in {name}") }
  if mark >= @sections[id].length {
    fail @mistake("{name} is too short for a mark at {distance}")
  }

  @sections[id].mark = mark
}

fn Reader.section_id(self, name: Str) -> SectionId {
  @section_ids.get(name) else fail @mistake("no section above is called \"{name}\"")
}

fn Reader.siding_id(self, name: Str) -> SectionId {
  id = @section_id(name)
  if @sections[id].kind is not :siding { fail @mistake("{name} isn't a siding") }
  id
}

fn Reader.train_id(self, name: Str) -> TrainId {
  @trains.find_where(train => train.name == name)
    else fail @mistake("no train above is called \"{name}\"")
}

fn Reader.finish(self) -> Plan {
  for name, joint in @joints {
    if joint is :loose(_, line_number) {
      fail Mistake {
        line_number,
        message: "nothing else meets joint {name}; write - for a buffer stop",
      }
    }
  }

  for train in @trains {
    if train.calls.is_empty() {
      fail Mistake { line_number: train.line_number, message: "{train.name} has no itinerary" }
    }
  }

  if @trains.is_empty() {
    fail Mistake { line_number: max(@line_number, 1), message: "the plan has no trains" }
  }

  Plan { track: Track { sections: @sections }, trains: @trains }
}

// Names are printed in the report, and itineraries list them between commas.
fn Reader.check_name(self, name: Str) {
  if name.chars.any(c => c == ',' or c.is_unsafe_to_print()) {
    fail @mistake("a name can't have a comma or a control character")
  }
}

fn Reader.motor(self, speed: Str, acceleration: Str, braking: Str) -> Motor {
  Motor { top_speed: @speed(speed), acceleration: @rate(acceleration), braking: @rate(braking) }
}

fn Reader.speed(self, word: Str) -> Speed {
  speed = @quantity(word, :speed)
  if not 10 <= speed <= 1_000_000 { fail @bad_quantity(word, :speed) }
  speed
}

fn Reader.length(self, word: Str) -> Length {
  Length.of(@quantity(word, :length)) else fail @bad_quantity(word, :length)
}

fn Reader.rate(self, word: Str) -> Rate {
  Rate.of(@quantity(word, :rate)) else fail @bad_quantity(word, :rate)
}

fn Reader.delay(self, word: Str) -> Delay {
  Delay.of(@quantity(word, :time)) else fail @bad_quantity(word, :time)
}

fn Reader.quantity(self, word: Str, measure: Measure) -> Int {
  units.parse(word, measure) else fail @bad_quantity(word, measure)
}

fn Reader.bad_quantity(self, word: Str, measure: Measure) -> Mistake {
  @mistake("expected {measure.expected}, not {word}")
}

fn Reader.mistake(self, take message: Text) -> Mistake {
  Mistake { line_number: @line_number, message }
}
