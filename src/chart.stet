// Draws the trace in the window, with the selected cycle and the cursor on it.
import extra/tui { Frame, Style }
import ./explorer { Explorer }
import ./labels
import ./palette
import ./plot { Plot }
import ./time_axis

// The columns on the left that hold the temperature scale.
const scale_width = 9

pub fn draw(edit frame: Frame, app: Explorer) {
  (columns, rows) = (frame.columns - scale_width, frame.rows - 1)
  if columns < 1 or rows < 1 { return }

  plot = Plot.new(app.record.value, app.window, columns, rows)
  var area = Frame.new((columns, frame.rows))
  draw_cursor(edit area, app, rows)
  draw_trace(edit area, app, plot, rows)
  draw_ends(edit area, app, plot)
  time_axis.draw(edit area, rows, app.record.clock, app.window)
  frame.put_frame(scale_width, 0, area)
  draw_scale(edit frame, plot, rows)
}

fn column_of(app: Explorer, sample: Size, area: Frame) -> Int {
  app.window.slice_of(app.record.times[sample], area.columns)
}

fn draw_cursor(edit area: Frame, app: Explorer, rows: Size) {
  column = app.window.slice_of(app.window.cursor, area.columns)
  for row in 0..rows { area.put(column, row, "│", palette.muted) }
}

fn draw_trace(edit area: Frame, app: Explorer, plot: Plot, rows: Size) {
  for column in 0..area.columns {
    style = trace_style(app, column, area)
    for row in 0..rows {
      if plot.glyph(column, row) is some(glyph) { area.put(column, row, "{glyph}", style) }
    }
  }
}

// The selected cycle has one color on its way out, and the other on its way back.
fn trace_style(app: Explorer, column: Int, area: Frame) -> Style {
  cycle = app.selection()?.cycle else return palette.plain
  if not column_of(app, cycle.start, area) <= column <= column_of(app, cycle.last(), area) {
    return palette.plain
  }

  is_outward = column <= column_of(app, cycle.end, area)
  palette.direction(app.record.rises(cycle.start, cycle.end) == is_outward)
}

// Each end of the selected cycle is marked with the key that jumps to it.
fn draw_ends(edit area: Frame, app: Explorer, plot: Plot) {
  cycle = app.selection()?.cycle else return
  for (sample, mark) in [(cycle.start, "["), (cycle.end, "]")] {
    row = plot.row_of(F64(app.record.temperatures[sample]))
    area.put(column_of(app, sample, area), row, mark, palette.marker)
  }
}

fn draw_scale(edit frame: Frame, plot: Plot, rows: Size) {
  for row in 0..rows {
    is_marked = row == 0 or row == rows - 1 or (row % 3 == 0 and row < rows - 2)
    label = if is_marked { "{labels.temperature(plot.temperature_of(row))}┤" } else { "│" }
    frame.put(0, row, label.pad_start(scale_width), palette.muted)
  }

  frame.put(scale_width - 1, rows, "└", palette.muted)
}
