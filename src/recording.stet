// A record of one sensor's temperatures, and how it's read from CSV.
import ./clock { Time }
import ./degrees { Temperature }
import ./extremes { Extremes }
import ./heading
import ./sheet { Problem }
import ./sieve { Rules }
import ./stretch { Stretch }

// A sample is a reading that's kept. It's known by its index in `times` and `temperatures`.
pub type Recording {
  pub readonly sensor: Text,
  pub readonly clock: clock.Clock,
  pub readonly times: List<Time>,
  pub readonly temperatures: List<Temperature>,
  // How many rows were left out because they had no reading.
  pub readonly missing: Size,
  // The times of the readings that are set aside, in order.
  pub readonly aside: List<Time>,
  extremes: Extremes,
} where times.size == temperatures.size and times.size >= 2 and times[0] < times[times.size - 1]
  // Finding a sample by its time depends on this.
  claim are_rising(@times)

spec fn are_rising(times: [Time]) -> Bool { times.strictly_sorted((a, b) => a < b) }

// Reads rows that begin with a time. The temperature is in the column whose heading is `sensor`,
// or else in the second.
pub fn parse(text: Str, sensor: Str? = none, rules: Rules = Rules {}) -> Recording {
  var reader = Reader {}
  sheet.each_row(text, sensor, (line, kind, cells) => {
    if cells.size < 2 {
      fail Problem { line, reason: "a row needs a time and a temperature" }
    }

    match kind {
      :headings => reader.read_headings(line, cells, sensor)
      :values => reader.read_sample(line, cells, rules)
    }
  })

  if reader.clock is some(used) { rules.check_clock(used) }
  reader.apply_rules(rules)
  Reader { sensor: name, clock: some(kind), times, temperatures, missing, aside, .. } =
    take reader else fail too_short(0)
  if times.size < 2 { fail too_short(aside.size) }
  extremes = Extremes.new(temperatures)
  Recording { sensor: name, clock: kind, times, temperatures, missing, aside, extremes }
}

fn too_short(aside: Size) -> Problem {
  var reason = "a record needs at least two temperatures"
  if aside > 0 {
    reason.add(", but {aside.with_noun("was", "were")} set aside")
  }

  Problem { reason }
}

type Reader {
  sensor: Text = "",
  column: Size = 1,
  clock: clock.Clock? = none,
  // The last row's time, even if it had no reading.
  latest: Time? = none,
  times: List<Time> = [],
  temperatures: List<Temperature> = [],
  missing: Size = 0,
  aside: List<Time> = [],
}
  claim are_rising(@times) and every time in @times { @latest is some(last) and time <= last }

fn Reader.read_headings(edit self, line: Size, cells: [Text], sensor: Str?) {
  if sensor is some(name) { @column = column_named(name, line, cells) }
  @sensor = cells[@column].trim()
  heading.check_unit(line, @sensor)
}

fn column_named(name: Str, line: Size, headings: [Text]) -> Size {
  sensors = headings[1..].map(heading => Text(heading.trim()))
  at = sensors.find_where(sensor => sensor == name) else fail Problem {
    line,
    reason: `no column is named "` + name + `". There's ` + sensors.join(", "),
  }

  if sensors.count(sensor => sensor == name) > 1 {
    fail Problem { line, reason: "more than one column is named \"{name}\"" }
  }

  at + 1
}

fn Reader.read_sample(edit self, line: Size, cells: [Text], rules: Rules) {
  time = @read_time(line, cells[0].trim())
  reading = cells[@column].trim()
  if sheet.is_missing(reading) {
    @missing += 1
    return
  }

  if rules.is_beyond_limits(reading) { return @aside.push(time) }
  temperature = degrees.parse_temperature(reading) else fail Problem {
    line,
    reason: "\"{reading}\" isn't a temperature from -273.15 to 1,000,000 °C",
  }

  @times.push(time)
  @temperatures.push(temperature)
}

fn Reader.read_time(edit self, line: Size, text: Str) -> Time {
  (kind, time) = clock.parse(text) else fail Problem {
    line,
    reason: "\"{text}\" isn't a number of seconds or a time like 2026-03-01 14:30:00",
  }

  if @clock is some(earlier) and kind != earlier {
    reason = "this time is {kind.description}, but the first is {earlier.description}"
    fail Problem { line, reason }
  }

  if @latest is some(previous) and time <= previous {
    fail Problem { line, reason: "this time isn't later than the one before it" }
  }

  @clock = kind
  @latest = time
  time
}

// Those beyond the limits were set aside as they were read. The other rules need the whole record.
fn Reader.apply_rules(edit self, rules: Rules) {
  is_aside = rules.find_aside(@times, @temperatures)
  if is_aside.has(true) {
    (@times, @temperatures) = sift(@times, @temperatures, is_aside, edit @aside)
  }
}

// The samples that are kept when these stretches are set aside.
pub spec fn kept_samples(times: [Time], stretches: [Stretch]) -> [Int] {
  range_list(0, times.size).filter(at => not stretch.is_covered(times[at], stretches))
}

// `rest` has just those of the samples that are kept, and counts each of the others once as set
// aside.
pub spec fn is_rest_of(rest: Recording, whole: Recording, stretches: [Stretch]) -> Bool {
  rest.times == kept_samples(whole.times, stretches).map(at => whole.times[at])
    and rest.temperatures == kept_samples(whole.times, stretches).map(at => whole.temperatures[at])
    and rest.times.size + rest.aside.size == whole.times.size + whole.aside.size
    and rest.missing == whole.missing
}

// Sets aside the samples in these stretches too. Returns none if fewer than two would be left.
pub fn Recording.without(self, stretches: [Stretch]) -> Recording? {
  claim (result is none) == (kept_samples(@times, stretches).size < 2)
  claim if result is some(rest) { is_rest_of(rest, self, stretches) }

  var aside = copy @aside
  (times, temperatures) =
    sift(@times, @temperatures, stretch.find_covered(@times, stretches), edit aside)
  if times.size < 2 { return none }
  extremes = Extremes.new(temperatures)
  Recording {
    sensor: @sensor,
    clock: @clock,
    times,
    temperatures,
    missing: @missing,
    aside,
    extremes,
  }
}

// The positions before `end` that aren't set aside.
spec fn kept_before(is_aside: [Bool], end: Int) -> [Int] {
  range_list(0, end).filter(at => is_aside.get(at) == false)
}

// Returns the readings that are kept, and adds the times of the others to `aside`.
fn sift(
  times: [Time],
  temperatures: [Temperature],
  is_aside: [Bool],
  edit aside: List<Time>,
) -> (List<Time>, List<Temperature>) {
  require times.size == temperatures.size == is_aside.size
  claim result.0 == kept_before(is_aside, times.size).map(at => times[at])
  claim result.1 == kept_before(is_aside, times.size).map(at => temperatures[at])
  claim result.0.size + aside.size == times.size + (old aside).size

  var kept_times = List<Time>(), kept_temperatures = List<Temperature>()
  kept_times.reserve(times.size)
  kept_temperatures.reserve(times.size)
  for at, time in times {
    if is_aside[at] {
      aside.push(time)
    } else {
      kept_times.push(time)
      kept_temperatures.push(temperatures[at])
    }
  }

  aside.sort()
  (kept_times, kept_temperatures)
}

// Returns true if the sample `to` is warmer than the sample `from`.
pub fn Recording.rises(self, from: Size, to: Size) -> Bool {
  @temperatures[from] < @temperatures[to]
}

pub fn Recording.time_between(self, from: Size, to: Size) -> Int { @times[to] - @times[from] }

// Returns the first sample that's at or after a time, or the number of samples if there's none.
pub fn Recording.sample_from(self, time: Time) -> Size {
  claim every at, other in @times { (at < result) == (other < time) }

  @times.partition_point(other => other < time)
}

// Returns the sample that's at just this time, if there is one.
pub fn Recording.sample_at(self, time: Time) -> Size? {
  claim every at, other in @times { (result == at) == (other == time) }

  at = @sample_from(time)
  if @times.get(at) == time { at } else { none }
}

// Returns the temperature at a time in the record, on a straight line between its samples.
pub fn Recording.temperature_at(self, time: Time) -> F64 {
  after = @sample_from(time)
  if @times[after] == time { return F64(@temperatures[after]) }
  share = F64(time - @times[after - 1]) / F64(@times[after] - @times[after - 1])
  F64(@temperatures[after - 1]) + share * F64(@temperatures[after] - @temperatures[after - 1])
}

// Returns the lowest and the highest of the samples from one time until just before another, if
// there are any.
pub fn Recording.extremes_between(self, from: Time, to: Time) -> (Temperature, Temperature)? {
  @extremes.of(@temperatures, @sample_from(from), @sample_from(to))
}

// Returns the sample that's nearest to a time in the record.
pub fn Recording.nearest_sample(self, time: Time) -> Size {
  claim every other in @times { (@times[result] - time).abs() <= (other - time).abs() }

  after = @sample_from(time)
  if after > 0 and time - @times[after - 1] < @times[after] - time { after - 1 } else { after }
}
