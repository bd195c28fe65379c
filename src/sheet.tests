import ./life
import ./record_file

// The ways in which people and spreadsheets write a number, of which only the first can be read.
const spellings = ["#", "#,5", "#,0E+00", "# °C", "#s", "# 000", "<#", "≥ #", "~#", "−#", "(#)"]

pub fn life_outcome(text: Str) -> Text {
  joint = life.parse(text) catch problem { return problem.reason }
  "{joint.wear(5)}"
}

pub fn record_outcome(text: Str) -> Text {
  record = record_file.parse(text) catch Problem(problem) { return problem.reason }
  "{record.temperatures} and {record.missing} missing"
}

test "a first row of data is read or refused just as it would be under a heading" {
  first = each(spellings).replace("#", "5")
  second = each(spellings[..] + ["", "none", "∞"]).replace("#", "900")
  rows = "{first};{second}\n10;500\n20;40\n"
  expect life_outcome(rows) == life_outcome("swing;cycles\n{rows}")
  expect record_outcome(rows) == record_outcome("time;cell\n{rows}")
}

test "a heading may have digits in it, or be blank" {
  heading = "{each("t1", "ΔT (°C)", "时间1", "# time", "")};{each("101 (C)", "50% life", "")}"
  rows = "10;500\n20;40\n"
  expect life_outcome("{heading}\n{rows}") == life_outcome(rows)
  expect record_outcome("{heading}\n{rows}") == "[500.000000, 40.000000] and 0 missing"
}

const units = ["°F", "degF", "deg F", "℉", "(F)", "[F]", "Fahrenheit"]

// A piece of a heading. A unit that runs on into a word, as in `90°front`, isn't one.
data Piece { before: u8, unit: u8, after: u8, is_upper: Bool, runs_on: Bool }
type Heading = List<Piece> where it.size <= 3

pub fn pick(choices: [Str], number: u8) -> Str { choices[number % choices.size] }

fn written(pieces: Heading) -> Text {
  var text = "cell"
  for piece in pieces {
    unit = pick(units, piece.unit)
    text.add(pick(["", " ", "_", " F ", " 90", " °C "], piece.before))
    text.add(if piece.is_upper { unit.upper_ascii() } else { unit.lower_ascii() })
    text.add(
      pick(
        if piece.runs_on { ["ront", "X", "ühler", "温"] } else { [" ", "2", "_", "—"] },
        piece.after,
      )
    )
  }

  text.trim()
}

fn is_fahrenheit(pieces: Heading) -> Bool { pieces.any(piece => not piece.runs_on) }

test "of several sensors, the one in use is read as °C, or is refused if it's in Fahrenheit" (
  time: Heading,
  sensors: [Heading; 3],
) {
  names = List.filled_by(3, at => "T{at} {written(sensors[at])}")
  text = "\n{written(time)},{names.join(",")}\n0,20,21,22\n1,40,41,42\n"
  chosen = each<Int?>(none, 0, 1, 2)
  at = chosen else 0
  record = record_file.parse(text, chosen.map(number => names[number][..])) catch Problem(problem) {
    expect is_fahrenheit(sensors[at])
    expect problem.message().starts_with("line 2: \"{names[at]}\" ")
    return
  }

  expect not is_fahrenheit(sensors[at])
  expect record.temperatures.map(value => F64(value)) == [F64(20 + at), F64(40 + at)]
}

test "a life table's swing is read as °C, or is refused if it's in Fahrenheit" (
  swing: Heading,
  cycles: Heading,
) {
  rows = "10;500\n20;40\n"
  outcome = life_outcome("{written(swing)};{written(cycles)}\n{rows}")
  if is_fahrenheit(swing) {
    expect outcome == "\"{written(swing)}\" says Fahrenheit, but °C is needed"
  } else {
    expect outcome == life_outcome(rows)
  }
}

const whole_notes = ["", "ok", `""`, `""""`, `"a, b"`]
const broken_notes = [`"`, `"two`, `lines"`, `"""`, `"a","b`]

type Notes = List<u8> where 2 <= it.size <= 6

test "each line below the headings is a reading, or the first that's broken is refused" (
  notes: Notes,
) {
  (headings, ending) = (each("", "t,T,note\n", "t,\"T\n(°C)\",note\n"), each("\n", "\r\n", "\n\n"))
  var text = Text(headings), first_broken: Size? = none
  for second, choice in notes {
    is_broken = choice % 3 == 1
    if is_broken and first_broken is none { first_broken = text.count("\n") + 1 }
    text.add(
      "{second},20,{pick(if is_broken { broken_notes } else { whole_notes }, choice)}{ending}"
    )
  }

  record = record_file.parse(text) catch Problem(problem) {
    expect first_broken is not none and problem.line == first_broken
    return
  }

  expect first_broken is none and record.times.size == notes.size
}

test "in either file, a line break may be in any heading, and in no other cell" {
  var cells = ["a", "b", "10", "500", "20", "40"].map(cell => Text(cell))
  (first, at) = (each(0, 2), each(0..6))
  cells[at] = each("\"\n{cells[at]}\"", "\"{cells[at]}\r\n\"")
  text = cells[first..].chunks(2).map(row => row.join(",")).join("\n")
  (refusal, plain) = ("a quote runs past the end of this line", "10,500\n20,40")
  expect life_outcome(text) == if at < 2 { life_outcome(plain) } else { refusal }
  expect record_outcome(text) == if at < 2 { record_outcome(plain) } else { refusal }
}
