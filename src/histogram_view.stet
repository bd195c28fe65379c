// Draws the histogram, with a row for each bin that's in view.
import extra/tui { Frame }
import ./degrees
import ./histogram { Histogram, RowCount, Width }
import ./labels
import ./palette
import ./ranking { Rated }
import ./survey { Survey }
import ./tally { Counts }

const headings = ["Swing °C", "Full", "Half", "Wear"]
const eighths = ["", "▏", "▎", "▍", "▌", "▋", "▊", "▉"]

// `number` is the bin's, or none for the total of several that are out of view.
data Row { range: Text, counts: Counts, number: Size? = none }

// Every listed cycle is counted in one of the rows, however many bins a chosen width makes.
pub fn draw(edit frame: Frame, found: Survey, selection: Rated?, width: Width? = none) {
  max_rows = RowCount.of(frame.rows - 1) else return
  shown = histogram.of(found, max_rows, width, selection?.cycle.swing else 0)
  tallest = shown.tallest(found) else return
  selected = selection.map(item => histogram.bin_of(item.cycle.swing, shown.width))

  rows = rows_of(shown)
  lines = align(cells(rows, found.wear)).map(line => tui.truncate(line, frame.columns))
  frame.put(0, 0, lines[0], palette.strong)
  bars_start = lines[0].char_count() + 1
  for at, row in rows {
    if row.number is none {
      frame.put(0, at + 1, lines[at + 1], palette.muted)
      continue
    }

    style = if row.number == selected { palette.selected } else { palette.plain }
    frame.put(0, at + 1, lines[at + 1], style)
    frame.put(
      bars_start,
      at + 1,
      bar(row.counts.cycles(), tallest, frame.columns - bars_start),
      style,
    )
  }
}

fn rows_of(shown: Histogram) -> List<Row> {
  var rows = List<Row>()
  if shown.below is some(total) {
    rows.push(Row { range: "< {bound(shown, 0)}", counts: total })
  }

  for at, bin in shown.bins {
    range = "{bound(shown, at)}–{bound(shown, at + 1)}"
    rows.push(Row { range, counts: bin, number: shown.first + at })
  }

  if shown.above is some(total) {
    rows.push(Row { range: "≥ {bound(shown, shown.bins.size)}", counts: total })
  }

  rows
}

// Returns the lower bound of the bin that's at this position among those in view.
fn bound(shown: Histogram, at: Size) -> Text { degrees.exact(shown.width * (shown.first + at)) }

fn cells(rows: [Row], total_wear: F64) -> List<List<Text>> {
  var lines: List<List<Text>> = [headings.map(heading => Text(heading))]
  for row in rows {
    lines.push([
      row.range,
      row.counts.full.with_commas(),
      row.counts.half.with_commas(),
      labels.share_of(row.counts.wear, total_wear),
    ])
  }

  lines
}

// Joins each row's cells, lining them up on the right.
fn align(rows: [List<Text>]) -> List<Text> {
  var widths = List.filled(headings.size, 0)
  for row in rows {
    for at, cell in row { widths[at] = max(widths[at], cell.char_count()) }
  }

  rows.map(row => List.filled_by(row.size, at => row[at].pad_start(widths[at])).join(" "))
}

// Rounds up, so that a rare swing still shows beside a million common ones.
fn bar(count: Size, tallest: Size, columns: Int) -> Text {
  if columns <= 0 { return "" }
  length = (count * columns * 8).ceil_div(tallest)
  "█".repeat(length / 8) + eighths[length % 8]
}

expect bar(1, 1_000_000, 10) == "▏" and bar(0, 5, 10) == "" and bar(3, 4, 2) == "█▌"
