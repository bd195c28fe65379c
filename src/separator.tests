import ./life
import ./record_file
import ./sheet { Problem, life_outcome, pick, record_outcome }

test "the library's guess settles a tie, whether each separator makes sense of a row or none does" {
  // In each, the semicolon gives the most cells.
  text = each("0,20,a;b;c;d\n1;30;a,b,c;d\n", "a,b;c;d\ne,f;g;h\n")
  expect good_rows(text, ',', none) == good_rows(text, ';', none) and find(text) == ';'
}

test "the library's guess loses to a separator that makes sense of more rows" {
  text = "0,20,ok;on\n1,40,ok;on\n"
  expect csv.guess_separator(text) == ';' and find(text) == ','
}

const separators = [",", ";", "\t", "|"]
const note_parts = ["ok", "1", "0", " ", ",", ";", "\t", "|"]

// A date may have a comma before its fraction of a second.
const time_forms = ["#", "#.5", "2026-03-01 10:00:0#", "2026-03-01 10:00:0#,5"]

type Note = List<u8> where it.size <= 8
type Layout = no_headings | note_last | note_first

fn row_of(cells: [Text], separator: Str, quotes_all: Bool) -> Text {
  cells
    .map(cell => if quotes_all or cell.contains(separator) { "\"{cell}\"" } else { cell })
    .join(separator)
}

test "whatever an unused column holds, a record is read, or is refused at its bad reading" (
  title: Note,
  note: Note,
  form: u8,
  quotes_all: Bool,
) {
  (separator, layout, last) = (each(separators), each(Layout.all), each("", "NaN", "oops"))
  var rows = List<List<Text>>()
  if layout is not :no_headings {
    rows.push(["t", "T", "note" + title.map(choice => pick(note_parts, choice)).join("")])
  }

  for second, reading in ["20", "40", last] {
    time = pick(time_forms, form).replace("#", "{second}")
    rows.push([time, reading, note.map(choice => pick(note_parts, choice)).join("")])
  }

  if layout is :note_first {
    for edit row in rows { row.swap(1, 2) }
  }

  text = rows.map(row => row_of(row, separator, quotes_all)).join("\n")
  sensor: Str? = if layout is :note_first { "T" } else { none }
  record = record_file.parse(text, sensor) catch Problem(problem) {
    expect problem.message().starts_with("line {rows.size}: \"oops\" isn't a temperature")
    return
  }

  expect record.temperatures == [20, 40] and record.missing == 1 and last != "oops"
}

test "a record that begins with many blank readings is read, whatever an unused column holds" {
  nothing = each("", "NaN")
  gap = List.filled_by(30, second => "{second},{nothing},ok;on\n").join("")
  expect record_outcome("{gap}30,20,ok;on\n31,40,ok;on") == "[20.000000, 40.000000] and 30 missing"
}

test "a life table is read whatever its headings hold" (swing: Note, cycles: Note) {
  separator = each(separators)
  headings =
    [swing, cycles].map(note => "a" + note.map(choice => pick(note_parts, choice)).join(""))
  rows = "10{separator}500\n20{separator}40"
  expect life_outcome("{row_of(headings, separator, false)}\n{rows}")
    == life_outcome("10,500\n20,40")
}

test "a separator has to give a row as many cells as the first" {
  rows = ["0,5\t,\t20", "1,5\t,\t40", "2,5\t,\toops"].map(row => "2026-03-01 10:00:0{row}")
  text = "t\tnote,\tT\n{rows.join("\n")}"
  expect record_file.parse(text, "T") fails Problem { line: some(4), .. }
}

test "cells may be padded with tabs" {
  text = each("t,T\n0,\t20\n1,\t40", "t;T\n0\t;20\n1\t;40", "0,20\t\n1,40\t")
  expect record_outcome(text) == "[20.000000, 40.000000] and 0 missing"
}

test "a decimal comma is refused beside any other separator" {
  (time, reading) = each(("#,5", "20"), ("#", "20,5"), ("#,5", "20,5"))
  (headings, note) = (each("", "t;T", "Time, s;Temp, C"), each("", ";ok", ";1,5", ";a,b,c"))
  rows = ["1", "2"].map(second => "{time.replace("#", second)};{reading}{note}")
  top = if headings == "" { "" } else { "{headings}{note}\n" }
  text = (top + rows.join("\n")).replace(";", each(separators[1..]))
  expect record_file.parse(text) fails Problem { line: some(_), .. }
  expect life.parse(text) fails Problem { line: some(_), .. }
}
