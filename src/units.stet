// The railway's units. Distance is in micrometres and time is in ticks of the one clock, so that
// all of its arithmetic is exact, and a run gives the same result on every machine.

pub const ticks_per_second = 100
pub const metre = 1_000_000

// A time after the end of the longest run, which is 100 years.
pub const never_tick = 1 << 39

// The ranges are far beyond any model's, and keep the arithmetic from overflowing.
pub type Length = Int where 1_000 <= it <= 10_000_000_000  // From 1 mm to 10 km.
pub type Speed = Int where 0 <= it <= 1_000_000  // In micrometres per tick, up to 100 m/s.
pub type Rate = Int where 1 <= it <= 10_000  // The change of speed in a tick. 1 is 1 cm/s².
pub type Delay = Int where 0 <= it <= 8_640_000  // In ticks, up to a day.

pub table Measure | expected: Str {
  length          | "a length from 1mm to 10000m, such as 120cm"
  speed           | "a speed from 1mm/s to 100m/s, such as 40cm/s"
  rate            | "a whole number of cm/s2 from 1 to 10000, such as 5cm/s2"
  time            | "a time up to 24h in hundredths of a second, such as 30s"
}

// Returns how many of the railway's own units there are in one of these.
table scale_of(measure: Measure, unit: Str) -> Int? {
  :length | "mm"    => 1_000
  :length | "cm"    => 10_000
  :length | "m"     => 1_000_000
  :speed  | "mm/s"  => 10
  :speed  | "cm/s"  => 100
  :speed  | "m/s"   => 10_000
  :rate   | "cm/s2" => 1
  :rate   | "m/s2"  => 100
  :time   | "s"     => 100
  :time   | "m"     => 6_000
  :time   | "h"     => 360_000
  _       | _       => none
}

const number_chars = ascii_set("0123456789.")

// Reads a word such as 1.5m. Returns none unless it's a whole number of the railway's units.
pub fn parse(word: Str, measure: Measure) -> Int? {
  unit_at = word.skip(0, number_chars)
  scale = try scale_of(measure, word[unit_at..])
  (whole, decimals) = word[..unit_at].cut('.')
  fraction = decimals else ""
  digits = try "{whole}{fraction}".to_int()
  scaled = try digits.checked_mul(scale)
  divisor = try 10.checked_pow(fraction.size)
  if scaled % divisor == 0 { scaled / divisor } else { none }
}

// Writes a number of ticks as h:mm:ss, rounded down.
pub fn clock_text(ticks: Int) -> Text {
  seconds = ticks / ticks_per_second
  "{seconds / 3600}:{(seconds / 60 % 60).zero_pad(2)}:{(seconds % 60).zero_pad(2)}"
}

expect clock_text(0) == "0:00:00" and clock_text(9_006_199) == "25:01:01"

test "a quantity is read exactly, or not at all" {
  expect parse("120cm", :length) == 1_200_000 and parse("1.2m", :length) == 1_200_000
  expect parse("40cm/s", :speed) == 4_000 and parse("0.5m/s2", :rate) == 50
  expect parse("2.5s", :time) == 250 and parse("2m", :time) == 12_000

  expect parse(each("", "s", "5", "5cm", "-5s", "1.2.3s", "0.001s", "5é"), :time) is none
  expect parse("99999999999999999h", :time) is none
}
