// Reads a record from CSV.
import ./clock { Time }
import ./degrees { Temperature }
import ./heading
import ./recording { Recording }
import ./separator
import ./sheet { Problem }
import ./sieve { Rules }

// Reads rows that begin with a time. The temperature is in the column whose heading is `sensor`,
// or else in the second.
pub fn parse(text: Str, sensor: Str? = none, rules: Rules = Rules {}) -> Recording {
  var reader = Reader {}
  sheet.each_row(text, separator.find(text, sensor), sensor is not none, (line, kind, cells) => {
    if cells.size < 2 {
      fail Problem { line, reason: "a row needs a time and a temperature" }
    }

    match kind {
      :headings => reader.read_headings(line, cells, sensor)
      :values => reader.read_sample(line, cells, rules)
    }
  })

  if reader.clock is some(used) { rules.check_clock(used) }
  reader.apply_rules(rules)
  Reader { sensor: name, clock: some(kind), times, temperatures, missing, aside, .. } =
    take reader else fail too_short(0)
  if times.size < 2 { fail too_short(aside.size) }
  Recording.new(name, kind, times, temperatures, missing, aside)
}

fn too_short(aside: Size) -> Problem {
  var reason = "a record needs at least two temperatures"
  if aside > 0 {
    reason.add(", but {aside.with_noun("was", "were")} set aside")
  }

  Problem { reason }
}

type Reader {
  sensor: Text = "",
  column: Size = 1,
  clock: clock.Clock? = none,
  // The last row's time, even if it had no reading.
  latest: Time? = none,
  times: List<Time> = [],
  temperatures: List<Temperature> = [],
  missing: Size = 0,
  aside: List<Time> = [],
}
  claim recording.are_rising(@times)
    and every time in @times { @latest is some(last) and time <= last }

fn Reader.read_headings(edit self, line: Size, cells: [Text], sensor: Str?) {
  if sensor is some(name) { @column = column_named(name, line, cells) }
  @sensor = cells[@column].trim()
  heading.check_unit(line, @sensor)
}

fn column_named(name: Str, line: Size, headings: [Text]) -> Size {
  match heading.columns_named(name, headings) {
    [column] => column
    [] => {
      sensors = headings[1..].map(cell => Text(cell.trim())).join(", ")
      fail Problem { line, reason: "no column is named \"{name}\". There's {sensors}" }
    }
    else => fail Problem { line, reason: "more than one column is named \"{name}\"" }
  }
}

fn Reader.read_sample(edit self, line: Size, cells: [Text], rules: Rules) {
  time = @read_time(line, cells[0].trim())
  reading = cells[@column].trim()
  if degrees.is_missing(reading) {
    @missing += 1
    return
  }

  if rules.is_beyond_limits(reading) { return @aside.push(time) }
  temperature = degrees.parse_temperature(reading) else fail Problem {
    line,
    reason: "\"{reading}\" isn't a temperature from -273.15 to 1,000,000 °C",
  }

  @times.push(time)
  @temperatures.push(temperature)
}

fn Reader.read_time(edit self, line: Size, text: Str) -> Time {
  (kind, time) = clock.parse(text) else fail Problem {
    line,
    reason: "\"{text}\" isn't a number of seconds or a time like 2026-03-01 14:30:00",
  }

  if @clock is some(earlier) and kind != earlier {
    reason = "this time is {kind.description}, but the first is {earlier.description}"
    fail Problem { line, reason }
  }

  if @latest is some(previous) and time <= previous {
    fail Problem { line, reason: "this time isn't later than the one before it" }
  }

  @clock = kind
  @latest = time
  time
}

// Those beyond the limits were set aside as they were read. The other rules need the whole record.
fn Reader.apply_rules(edit self, rules: Rules) {
  is_aside = rules.find_aside(@times, @temperatures)
  if is_aside.has(true) {
    (@times, @temperatures) = sieve.sift(@times, @temperatures, is_aside, edit @aside)
  }
}
