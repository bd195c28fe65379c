// Reads the rows of a CSV file, and describes what's wrong with one.
import csv
import unicode

// `line` is none for a problem with the file as a whole.
pub data Problem { line: Size? = none, reason: Text }

pub fn Problem.message(self) -> Text {
  if @line is some(number) { "line {number}: {@reason}" } else { @reason }
}

// A line that isn't UTF-8 is read as Latin-1, in which loggers often write the ° of a heading.
pub fn decode(bytes: [u8]) -> Text {
  if bytes.utf8() is some(whole) { return whole }
  var text = ""
  for line in bytes.split('\n') {
    if line.utf8() is some(valid) { text.add(valid) } else { text.add(Text.from_latin1(line)) }
    text.push('\n')
  }

  text
}

pub type RowKind = headings | values

// Calls `handle` with the line number, the kind and the cells of each row. The cells aren't
// trimmed. If the caller `needs_headings`, the first row is taken for them, whatever it holds.
pub fn each_row(
  text: Str,
  separator: csv.Separator,
  needs_headings: Bool,
  handle: fn(Size, RowKind, [Text]) fails Problem,
) {
  var rows = csv.reader(text, separator), width: Size? = none
  while next_row(edit rows) {
    is_heading = width is none and (needs_headings or are_headings(rows.row))

    // A note of two lines can't be told from two ditto marks, which hide the rows between them.
    if not is_heading and rows.row.any(cell => cell.has('\n')) { fail runs_past(rows.line) }

    // A row of another width may have been cut short, or have a comma inside a number.
    if width is some(expected) and rows.row.size != expected {
      reason = "this row has {rows.row.size.with_noun("cell")}, but the first has {expected}"
      fail Problem { line: rows.line, reason }
    }

    width = rows.row.size
    handle(rows.line, if is_heading { :headings } else { :values }, rows.row)
  }
}

// Returns up to `count` rows from the top of a file, and stops early at one that can't be read.
pub fn first_rows(text: Str, separator: csv.Separator, count: Size) -> List<List<Text>> {
  var reader = csv.reader(text, separator), rows = List<List<Text>>()
  while rows.size < count and (reader.next() catch _ { false }) { rows.push(reader.row) }
  rows
}

// Tells headings from data, given the first row of a file. A heading is skipped, so data that's
// badly written, such as `2,5` or `<5`, mustn't pass for one. But a sensor may be named `101 (C)`,
// so only the first cell has to begin with a word.
fn are_headings(cells: [Text]) -> Bool {
  [first, second, ..] = cells else return false
  lead = first.char_list().first_where(c => c.is_digit() or unicode.is_letter(c))
  if lead is some(c) and c.is_digit() { return false }
  first.trim().to_float() is none and second.trim().to_float() is none
}

fn next_row(edit rows: csv.Reader) -> Bool {
  rows.next() catch e {
    // A stray quote may not upset the reader until it meets another, many lines later.
    if e.line > rows.line { fail runs_past(rows.line) }
    fail Problem { line: e.line, reason: "{e.kind.message()}" }
  }
}

fn runs_past(line: Size) -> Problem {
  Problem { line, reason: "a quote runs past the end of this line" }
}
