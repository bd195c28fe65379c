// Draws the trace in the window, with the selected cycle and the cursor on it.
import extra/tui { Frame, Style }
import ./explorer { Explorer }
import ./labels
import ./lanes
import ./palette
import ./plot { Plot }
import ./time_axis

// The columns on the left that hold the temperature scale.
const scale_width = 9

// From the top, the frame has the trace, the lanes of cycles, the time axis and a line of status.
pub fn draw(edit frame: Frame, app: Explorer) {
  lane_count = max(frame.rows / 4, 1)
  (columns, rows) = (frame.columns - scale_width, frame.rows - lane_count - 2)
  if columns < 1 or rows < 1 { return }

  plot = Plot.new(app.record.value, app.window, columns, rows)
  layout = lanes.lay_out(app, lane_count)
  var area = Frame.new((columns, frame.rows))
  draw_cursor(edit area, app, rows + lane_count)
  draw_trace(edit area, app, plot, rows)
  draw_symbols(edit area, app, plot, rows)
  draw_ends(edit area, app, plot)
  for bar in layout.bars { draw_bar(edit area, app, bar.position, rows + bar.lane) }
  time_axis.draw(edit area, rows + lane_count, app.record.clock, app.window)

  frame.put_frame(scale_width, 0, area)
  draw_scale(edit frame, plot, rows, lane_count)
  frame.put(0, frame.rows - 1, status(app, layout, frame.columns), palette.plain)
}

fn column_of(app: Explorer, sample: Size, area: Frame) -> Int {
  app.window.slice_of(app.record.times[sample], area.columns)
}

fn cell_of(app: Explorer, sample: Size, area: Frame, plot: Plot) -> (Int, Int) {
  (column_of(app, sample, area), plot.row_of(F64(app.record.temperatures[sample])))
}

fn draw_cursor(edit area: Frame, app: Explorer, rows: Size) {
  column = app.window.slice_of(app.window.cursor, area.columns)
  for row in 0..rows { area.put(column, row, "│", palette.muted) }
}

fn draw_trace(edit area: Frame, app: Explorer, plot: Plot, rows: Size) {
  for column in 0..area.columns {
    style = trace_style(app, column, area)
    for row in 0..rows {
      if plot.glyph(column, row) is some(glyph) { area.put(column, row, "{glyph}", style) }
    }
  }
}

// The selected cycle has one color on its way out, and the other on its way back.
fn trace_style(app: Explorer, column: Int, area: Frame) -> Style {
  cycle = app.selection()?.cycle else return palette.plain
  if not column_of(app, cycle.start, area) <= column <= column_of(app, cycle.last(), area) {
    return palette.plain
  }

  is_outward = column <= column_of(app, cycle.end, area)
  palette.direction(app.record.rises(cycle.start, cycle.end) == is_outward)
}

// A symbol goes as high in its column as it can, clear of the selected cycle's ends, and of the
// trace too if there's room.
fn draw_symbols(edit area: Frame, app: Explorer, plot: Plot, rows: Size) {
  var ends = List<(Int, Int)>()
  if app.selection()?.cycle is some(cycle) {
    ends = [cycle.start, cycle.end].map(sample => cell_of(app, sample, area, plot))
  }

  for column in 0..area.columns {
    var best_rows = List.filled_by(rows, row => row)
    best_rows.sort_by(row => (ends.has((column, row)), plot.glyph(column, row) is not none))
    for at, (symbol, style) in symbols_in(app, column, area) {
      area.put(column, best_rows[at], symbol, style)
    }
  }
}

fn symbols_in(app: Explorer, column: Size, area: Frame) -> List<(Text, Style)> {
  var symbols = List<(Text, Style)>()
  if holds_aside(app, column, area) { symbols.push(("×", palette.aside)) }
  if app.mark is some(time) and app.window.slice_of(time, area.columns) == column {
    symbols.push(("◆", palette.marker))
  }

  symbols
}

fn holds_aside(app: Explorer, column: Size, area: Frame) -> Bool {
  from = app.window.slice_start(column, area.columns)
  next = app.record.aside.get(app.record.aside.partition_point(time => time < from))
  next is some(time) and app.window.slice_of(time, area.columns) == column
}

// Each end of the selected cycle is marked with the key that jumps to it. They may share a cell,
// so one that the cursor is on is drawn last.
fn draw_ends(edit area: Frame, app: Explorer, plot: Plot) {
  cycle = app.selection()?.cycle else return
  var marks = [(cycle.start, "["), (cycle.end, "]")]
  if app.window.cursor == app.record.times[cycle.start] { marks.reverse() }
  for (sample, mark) in marks {
    (column, row) = cell_of(app, sample, area, plot)
    area.put(column, row, mark, palette.marker)
  }
}

// A bar is solid from a cycle's start to its end, and dotted from there until it closes.
fn draw_bar(edit area: Frame, app: Explorer, position: Size, row: Int) {
  cycle = app.survey.listed[position].cycle
  is_heating = app.record.rises(cycle.start, cycle.end)
  style = if position == app.selected { palette.selected } else { palette.direction(is_heating) }
  (start, end) = (column_of(app, cycle.start, area), column_of(app, cycle.end, area))
  area.put(end, row, "┄".repeat(column_of(app, cycle.last(), area) - end), style)
  area.put(start, row, (if cycle.is_full() { "━" } else { "─" }).repeat(end - start), style)
  area.put(start, row, if is_heating { "▼" } else { "▲" }, style)
  area.put(end, row, if is_heating { "▲" } else { "▼" }, style)

  size = labels.swing(cycle.swing)
  room = min(end, area.columns) - max(start + 1, 0) - size.char_count()
  if room >= 2 { area.put(max(start + 1, 0) + room / 2, row, size, style) }
}

fn draw_scale(edit frame: Frame, plot: Plot, rows: Size, lane_count: Size) {
  for row in 0..rows + lane_count {
    label = if row == 0 or row == rows - 1 or (row % 3 == 0 and row < rows - 2) {
      scale_label(plot.temperature_of(row))
    } else if row == rows {
      "cycles │"
    } else {
      "│"
    }

    frame.put(0, row, label.pad_start(scale_width), palette.muted)
  }

  frame.put(scale_width - 1, rows + lane_count, "└", palette.muted)
}

// A label that's too wide loses its decimals, so that it can't cover the trace.
fn scale_label(temperature: F64) -> Text {
  label = "{labels.temperature(temperature)}┤"
  if label.char_count() <= scale_width { label } else { "{temperature.to_fixed(0)}°┤" }
}

// If the line is too long, it leaves out the window's length, which the time axis shows too.
fn status(app: Explorer, layout: lanes.Layout, columns: Size) -> Text {
  nearest = labels.sample(app.record.value, app.near())
  hint = if app.window.can_zoom_in() { "zoom" } else { "no room" }
  more = if layout.hidden == 0 { "" } else { " · {hint} for {layout.hidden.with_commas()} more" }
  line = "Near {nearest} · {labels.duration(app.window.width)} in view{more}"
  if line.char_count() <= columns { line } else { tui.truncate("Near {nearest}{more}", columns) }
}
