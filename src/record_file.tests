import ./stretch { Skip }

fn refusal(text: Str, sensor: Str? = none) -> Text {
  _ = parse(text, sensor) catch Problem(problem) { return problem.message() }
  "accepted"
}

test "a record is read with or without a heading" {
  record = parse("seconds, cell 1\n0, 20.5\n1.5, -3\n")
  expect record.sensor == "cell 1" and record.clock == :elapsed
  expect record.times == [0, 1_500_000] and record.temperatures == [20.5, -3]
  expect parse("0,20.5\n1.5,-3").temperatures == [20.5, -3]
}

test "a spreadsheet's export is read" {
  record = parse("\u{feff}\"Time\";\"T\"\r\n2026-03-01 00:00;20\r\n\r\n2026-03-01 00:01;21\r\n")
  expect record.clock == :local and record.times[1] - record.times[0] == 60_000_000
  expect parse("t\tT\n0\t1\n1\t2\n").temperatures == [1, 2]
}

test "times with a zone stay in order when the clocks go back" {
  record = parse("2026-10-25T02:59+02:00,20\n2026-10-25T02:00+01:00,21\n")
  expect record.clock == :utc and record.times[1] - record.times[0] == 60_000_000
}

test "a sensor is chosen by its heading" {
  expect parse("t,a,b\n0,1,5\n1,2,6\n", "b").temperatures == [5, 6]
  expect parse("t,101,102\n0,1,5\n1,2,6\n", "102").temperatures == [5, 6]
  expect refusal("t,a,b\n0,1,5\n", "c") == `line 1: no column is named "c". There's a, b`
  expect refusal("t,a,a\n0,1,5\n", "a") == `line 1: more than one column is named "a"`
}

test "rows with no reading are left out and counted" {
  record = parse("t,T\n0,\n1,20\n2,NaN\n3,21\n")
  expect record.temperatures == [20, 21] and record.times == [1_000_000, 3_000_000]
  expect record.missing == 2
}

test "a failed sensor's value is refused" {
  reading = each("-9999", "9.9e37", "open", "inf", "-273.16")
  expect refusal("0,20\n\n1,{reading}\n")
    == "line 3: \"{reading}\" isn't a temperature from -273.15 to 1,000,000 °C"
}

test "times have to rise, and be written in one way" {
  expect refusal("5,20\n{each(4, 5)},21\n")
    == "line 2: this time isn't later than the one before it"
  expect refusal("5,20\n2026-03-01 10:00,21\n")
    == "line 2: this time is a date with no time zone, but the first is a number of seconds"
}

test "the times of rows with no reading have to rise" {
  rows = each("5,20\n5,", "5,20\n4,NaN", "5,\n5,21", "5,NaN\n4,21", "5,\n4,")
  expect refusal("0,19\n{rows}\n9,22\n") == "line 3: this time isn't later than the one before it"
}

test "a damaged row is refused with its line, wherever it is" {
  var rows = List.filled_by(6, second => "{second},2{second}")
  at = each(1..6)
  rows[at] = each("{at},2O", "{at}s,20", "{at}s,", ",20", "{at}", "{at},20,5", "{at - 1},20")
  expect refusal("t,T\n" + rows.join(each("\n", "\r\n"))).starts_with("line {at + 2}: ")
}

test "decimal commas are refused" {
  expect refusal("t;T\n0;20,5\n1;21,5\n").starts_with(`line 2: "20,5" isn't a temperature`)
  expect refusal(each("0;20,5\n1;21,5\n", "0\t20,5\n1\t21,5\n", "0,5;20\n1,5;21\n"))
    .starts_with("line 1: ")
  expect refusal("t,T\n0,20,5\n1,21,5\n") == "line 2: this row has 3 cells, but the first has 2"
}

test "a gap, a fault code within the limits and a last line that's cut are read as they stand" {
  record = parse("0,20\n2592000,9999\n2592001,4")
  expect record.temperatures == [20, 9999, 4] and record.missing == 0
}

test "with no headings, a decimal comma in every row looks like another column" {
  expect parse("0,20,5\n1,21,5\n").temperatures == [20, 21]
}

test "a damaged first row isn't taken for a heading" {
  expect refusal("0x,20\n1,21\n2,22\n").starts_with(`line 1: "0x" isn't a number of seconds`)
  expect refusal("0,2x\n1,21\n2,22\n").starts_with(`line 1: "2x" isn't a temperature`)
}

test "a first row with decimal commas in both cells isn't taken for a heading" {
  expect refusal("0,5;80,5\n1;21\n2;60\n").starts_with(`line 1: "0,5" isn't a number of seconds`)
}

test "rows of the wrong shape are refused" {
  expect refusal("0,20\n1,21,5\n") == "line 2: this row has 3 cells, but the first has 2"
  expect refusal("0,20\n1") == "line 2: this row has 1 cell, but the first has 2"
  expect refusal("20\n21\n") == "line 1: a row needs a time and a temperature"
  expect refusal("0,20\n1,\"21\n") == "line 2: a quote isn't closed"
  expect refusal(each("", "t,T\n", "0,20\n", "0,\n1,\n"))
    == "a record needs at least two temperatures"
}

test "any temperatures read back as they were written" (values: List<Temperature>) {
  var text = "t,T\n-2,0\n-1,0\n"
  for second, value in values { text.add("{second},{value}\n") }
  expect parse(text).temperatures[2..] == values
}

test "no text causes a panic" (text: Text) { _ = refusal(text) }

test "a reading at a limit stays, and one beyond it is set aside" {
  text = "0,19.999999\n1,20\n2,\n3,50\n4,50.000001\n"
  record = parse(text, rules: Rules { min: 20, max: 50 })
  expect record.temperatures == [20, 50] and record.aside == [0, 4_000_000] and record.missing == 1
  expect parse(text, rules: Rules { min: 20 }).aside == [0]
  expect parse(text, rules: Rules { max: 50 }).aside == [4_000_000]
}

test "a number of any size is set aside beyond a limit, and is otherwise still refused" {
  size = each("1000001", "9.9e37", "99999999999999999999", "1e999")
  (hot, cold) = ("0,20\n1,{size}\n2,21\n", "0,20\n1,-{size}\n2,21\n")
  expect parse(hot, rules: Rules { max: 125 }).aside == [1_000_000]
  expect parse(cold, rules: Rules { min: -40 }).aside == [1_000_000]
  expect parse(hot, rules: Rules { min: -40 }) fails Problem { line: some(2), .. }
  expect parse(cold, rules: Rules { max: 125 }) fails Problem { line: some(2), .. }
}

test "wide limits don't let in what isn't a temperature" {
  text = "0,20\n1,{each("-9999", "2e6", "inf", "-inf", "-", "1e999x")}\n2,21\n"
  expect parse(text, rules: Rules { min: -9999, max: 2_000_000 }) fails Problem {
    line: some(2),
    ..,
  }
}

test "spikes are judged all together, by the nearest readings that are there" {
  rules = Rules { spike: 30 }
  expect parse("0,20\n1,\n2,90\n3,NaN\n4,21", rules: rules).temperatures == [20, 21]
  expect parse("0,20\n1,90\n2,21\n3,91\n4,22", rules: rules).temperatures == [20, 22]
  expect parse("0,20\n1,60\n2,100\n3,20", rules: rules).temperatures == [20, 60, 20]
  expect parse("0,85\n1,20\n2,85\n3,85\n4,20", rules: rules).aside == [1_000_000]
  expect parse("0,\n1,90\n2,20\n3,20\n4,90\n5,", rules: rules).aside == []
}

type Level = Int where 0 <= it <= 9
type Step = Int where 1 <= it <= 4

test "the rules together set aside what a plain model does" (
  rows: List<Level?>,
  lowest: Step?,
  headroom: Step?,
  spike: Step?,
  skips: [(Level, Step)?; 2],
) {
  (low, high) = (lowest else 0, 9 - (headroom else 0))
  stretches = skips.filter_map(skip => skip).map(((from, length)) => (from, from + length - 1))
  var text = "t,T\n", within = List<(Int, Int)>()
  for second, row in rows {
    text.add(if row is some(level) { "{second},{level}\n" } else { "{second},\n" })
    if row is some(level) and low <= level <= high { within.push((second, level)) }
  }

  var kept = List<(Int, Int)>()
  for at, (second, level) in within {
    gaps = [at - 1, at + 1].filter_map(other => within.get(other)).map(other => level - other.1)
    is_spike =
      spike is some(height) and [1, -1].any(sign => gaps.count(gap => gap * sign > height) == 2)
    if not is_spike and not stretches.any(((from, to)) => from <= second <= to) {
      kept.push((second, level))
    }
  }

  rules = Rules {
    min: lowest.map(_ => degrees.Degrees(low)),
    max: headroom.map(_ => degrees.Degrees(high)),
    spike: spike.map(height => sieve.Height(height)),
    stretches_by_option: stretches.map(
      ((from, to)) => Skip.read("{from}/{to}") else panic("it's a stretch")
    ),
  }

  others = List
    .filled_by(rows.size, at => at)
    .filter(at => rows[at] is some(level) and not kept.has((at, level)))
  if kept.size < 2 {
    _ = parse(text, rules: rules) catch Problem(problem) {
      expect problem == too_short(others.size)
      return
    }
  }

  record = parse(text, rules: rules)
  expect record.times == kept.map(row => row.0 * 1_000_000)
  expect record.temperatures == kept.map(row => Temperature(row.1))
  expect record.aside == others.map(second => second * 1_000_000)
  expect record.missing == rows.count(row => row is none)
}
