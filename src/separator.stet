// Chooses the separator of a record or a life table, by trying each on the file's first rows.
import csv
import ./clock
import ./degrees
import ./heading
import ./sheet

const choices: [csv.Separator] = [',', ';', '\t', '|']
const rows_to_try = 20

// Returns the separator that makes sense of the most rows. `sensor` is the heading of the column in
// use, if that isn't the second.
//
// The library's guess goes by the shape of the rows, and it stands unless another does better. So
// it settles a tie that it's part of. That includes a file of which nothing makes sense, which will
// be refused: the guess is then the likeliest to quote the cell at fault.
pub fn find(text: Str, sensor: Str? = none) -> csv.Separator {
  guess = csv.guess_separator(text)
  best = choices.max_by(choice => good_rows(text, choice, sensor)) else panic("there are four")
  if good_rows(text, best, sensor) > good_rows(text, guess, sensor) { best } else { guess }
}

fn good_rows(text: Str, separator: csv.Separator, sensor: Str?) -> Size {
  rows = sheet.first_rows(text, separator, rows_to_try)
  top = rows.first() else return 0
  var column = 1
  if sensor is some(name) {
    column = heading.columns_named(name, top).first() else return 0
  }

  rows.count(row => row.size == top.size and is_good(row, column))
}

// The row begins with a time, or a swing, which is written as seconds are. Its cell in this column
// is a reading or a life.
fn is_good(row: [Text], column: Size) -> Bool {
  cell = row.get(column)?.trim() else return false
  clock.parse(row[0].trim()) is not none
    and (degrees.is_missing(cell) or cell.to_float() is not none)
}
