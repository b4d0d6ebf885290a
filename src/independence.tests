// Runs plans with several lines, and each of those lines alone.
import random { Rng }
import server/scenarios { CommandResult }
import ./command/runner { run_plan }
import ./plan
import ./railway { Railway }
import ./plans/alterations
import ./plans/generators
import ./plans/samples

const options = "--for 40m --show 40m --step 30s --long 20s --waits 1000 --limits 1000"

fn random_railway(edit rng: Rng, prefix: Str) -> Text {
  seed = u64(rng.below(1 << 40))
  var text = match rng.below(5) {
    0 => generators.random_crowded_oval(seed, train_count: 5, block_count: 8)
    1 => "{samples.exhibition}"
    else => generators.random_plan(seed, max_stations: 5, max_trains: 4)
  }

  if rng.chance(0.4) { text = alterations.with_layovers(text, seed) }
  if rng.chance(0.4) { text = alterations.with_limits(text, seed) }
  if rng.chance(0.2) { text = alterations.with_marks(text, seed) }
  alterations.renamed(text, prefix)
}

// Shuffles the plans together, keeping each in order. Returns each line with the plan it's from.
fn mixed(edit rng: Rng, plans: [Text]) -> List<(Int, Text)> {
  var left = plans.map(text => text.lines().map(line => "{line}").reversed())
  var lines = List<(Int, Text)>(), from = 0
  while left.any(rest => not rest.is_empty()) {
    is_in_itinerary =
      left[from].last() is some(next) and next.words().first() is some("stop" | "via")
    if not is_in_itinerary { from = rng.below(plans.size) }
    if left[from].pop() is some(line) { lines.push((from, line)) }
  }

  lines
}

// Lists what a report says of the names with this prefix, without the trains' letters or padding.
fn facts_of(report: Str, prefix: Str) -> List<Text> {
  var facts = List<Text>(), names = Map<u8, Text>()
  for line in report.lines() {
    words = line.words().list()
    if words is [letter, name, _, _, _, _, _, _] and letter.size == 1 { names[letter[0]] = name }
    if not words.any(word => word.starts_with(prefix)) { continue }
    (before, cells) = line.cut('|')
    var fact = before.words().filter(word => word.size > 1 or word[0].is_digit()).join(" ")
    for cell in (cells else "").bytes {
      name = names.get(cell.upper_ascii()) else ""
      fact.add(if cell.is_letter() { "({name} {cell < 'a'})" } else { "{Char(cell)}" })
    }

    facts.push(fact)
  }

  facts
}

fn throws_in(report: Str) -> Int {
  report.words().list()[6].replace(",", "").to_int() else panic("the first line counts them")
}

// Only the lines with this number are left, if there's one. The others are blank.
fn run_mixed(lines: [(Int, Text)], only: Int?) -> CommandResult {
  text = lines.map(((from, line)) => if (only else from) == from { "{line}" } else { "" })
  run_plan(text.join("\n"), options)
}

test "each separate railway runs exactly as it would in a plan of its own" (seed: u64)
    with scenarios {
  set_time_limit(120s)
  var rng = random.new(seed)
  prefixes = List.filled_by(rng.between(2, 3), n => "L{n}_")
  plans = prefixes.map(prefix => random_railway(edit rng, prefix))
  lines = mixed(edit rng, plans)
  whole = run_mixed(lines, none)
  alone = List.filled_by(plans.size, n => run_mixed(lines, n))
  if alone.any(run => run.exit_code != 0) {
    expect whole.exit_code == 1 and alone.has(whole)
    return
  }

  expect whole.exit_code == 0
  expect throws_in(whole.stdout) == alone.sum(run => throws_in(run.stdout))
  for n, prefix in prefixes {
    expect facts_of(whole.stdout, prefix) == facts_of(alone[n].stdout, prefix)
  }
}

fn random_small_line(seed: u64) -> Text {
  generators.random_plan(seed, max_stations: 5, max_trains: 4)
}

// This tram lays over all day, before it first comes to the crossing.
const idle_tramway = """
  siding depot 60cm - a
  siding market 60cm a b
  track line0 2m b c
  siding pier 60cm c -
  train tram 20cm speed 12cm/s accel 6cm/s2 brake 10cm/s2
  stop depot 15s reverse
  stop market 24h
  stop pier 15s reverse
  """

test "a line runs exactly as it would alone, while one that crosses it stands at a layover" (
  seed: u64,
) {
  set_time_limit(120s)
  text = each(random_small_line(seed), alterations.with_layovers(random_small_line(seed), seed))
  var alone = Railway.new(plan.parse(text)) catch _ { return }
  var both = Railway.new(plan.parse(alterations.crossed(text, idle_tramway)))
  for minute in 1..=60 {
    now = minute * 6_000
    alone.run_until(now)
    both.run_until(now)
    expect both.logbook.timesheets(now)[..alone.plan.trains.size] == alone.logbook.timesheets(now)
  }

  both.check_live()
}

// The layovers all last 50 minutes or more, and the express only gets across if it's booked.
test "no layover holds up a line that it only crosses, whatever is booked meanwhile" (seed: u64) {
  set_time_limit(120s)
  resting = alterations.with_layovers(random_small_line(seed), seed, unit: "0m")
  _ = Railway.new(plan.parse(resting)) catch _ { return }
  busy = samples.busy_crossings()
    .replace("siding west 1m - j0", "siding west 1m - w\ntrack line0 1m w j0")
  var railway = Railway.new(plan.parse(alterations.crossed(busy, resting)))
  railway.run_until(3 * 360_000)
  railway.check_live()
  for sheet in railway.logbook.timesheets(3 * 360_000)[..5] {
    expect sheet.longest_wait < 20 * 6_000
  }
}
