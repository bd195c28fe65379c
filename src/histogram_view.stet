// Draws the histogram, with a row for each bin.
import extra/tui { Frame }
import ./degrees
import ./histogram { Histogram, RowCount }
import ./labels
import ./palette
import ./survey { Rated, Survey }

const headings = ["Swing °C", "Full", "Half", "Wear"]
const eighths = ["", "▏", "▎", "▍", "▌", "▋", "▊", "▉"]

// The bins are chosen to fit the frame, so no cycle is ever cut off.
pub fn draw(edit frame: Frame, found: Survey, selection: Rated?) {
  rows = RowCount.of(frame.rows - 1) else return
  counts = histogram.of(found.listed, rows)
  tallest = counts.bins.map(bin => bin.full + bin.half).max() else return

  lines = align(cells(counts, found.wear)).map(line => tui.truncate(line, frame.columns))
  frame.put(0, 0, lines[0], palette.strong)
  bars_start = lines[0].char_count() + 1
  for at, bin in counts.bins {
    is_selected = selection is some(item) and item.cycle.swing.units / counts.width.units == at
    style = if is_selected { palette.selected } else { palette.plain }
    frame.put(0, at + 1, lines[at + 1], style)
    frame.put(
      bars_start,
      at + 1,
      bar(bin.full + bin.half, tallest, frame.columns - bars_start),
      style,
    )
  }
}

fn cells(counts: Histogram, total_wear: F64) -> List<List<Text>> {
  var rows: List<List<Text>> = [headings.map(heading => Text(heading))]
  for at, bin in counts.bins {
    rows.push([
      "{degrees.exact(counts.width * at)}–{degrees.exact(counts.width * (at + 1))}",
      bin.full.with_commas(),
      bin.half.with_commas(),
      labels.share_of(bin.wear, total_wear),
    ])
  }

  rows
}

// Joins each row's cells, lining them up on the right.
fn align(rows: [List<Text>]) -> List<Text> {
  var widths = List.filled(headings.size, 0)
  for row in rows {
    for at, cell in row { widths[at] = max(widths[at], cell.char_count()) }
  }

  rows.map(row => List.filled_by(row.size, at => row[at].pad_start(widths[at])).join(" "))
}

// Rounds up, so that a rare swing still shows beside a million common ones.
fn bar(count: Size, tallest: Size, columns: Int) -> Text {
  if columns <= 0 { return "" }
  length = (count * columns * 8).ceil_div(tallest)
  "█".repeat(length / 8) + eighths[length % 8]
}

expect bar(1, 1_000_000, 10) == "▏" and bar(0, 5, 10) == "" and bar(3, 4, 2) == "█▌"
