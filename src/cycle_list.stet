// The list of cycles, and the lines that describe the selected one.
import extra/term_ui as ui
import extra/tui { Run }
import ./explorer { Explorer }
import ./labels
import ./palette
import ./rainflow { Cycle }
import ./recording { Recording }

table Column | title: Str | align: ui.Align {
  rank       | "#"        | :right
  swing      | "Swing"    | :right
  kind       | "Cycle"    | :left
  wear       | "Wear"     | :right
  starts     | "Starts"   | :left
}

// Draws the list, which handles the keys that move up and down it.
pub fn show(edit app: Explorer) {
  if app.survey.listed.is_empty() {
    return ui.text("No swing reaches the noise threshold.", style: palette.muted, width: :fill)
  }

  (first, end) = ui.visible_items("cycles")
  columns = Column.all.map(column => ui.TableColumn {
    title: column.title,
    width: if column is :starts { :fill } else { :fixed(widest(app, column, first, end)) },
    align: column.align,
  })

  position = ui.table_list(
    "cycles",
    columns,
    app.survey.listed.size,
    app.selected,
    (row, column) => { show_cell(app, row, Column.all[column]) },
  )
  app.select(position)
}

// A column fits the rows that are in view. The widget's own `:fit` would leave room for every cell
// that it had ever shown, at the cost of the start times.
fn widest(app: Explorer, column: Column, first: Size, end: Size) -> Size {
  var width = tui.display_width(column.title)
  for row in first..min(end, app.survey.listed.size) {
    width = max(width, tui.display_width(cell_text(app, row, column)))
  }

  width
}

fn cell_text(app: Explorer, row: Size, column: Column) -> Text {
  item = app.survey.listed[row]
  cycle = item.cycle
  is_heating = app.record.rises(cycle.start, cycle.end)
  match column {
    :rank => "{row + 1}"
    :swing => labels.swing(cycle.swing)
    :kind => "{if is_heating { "▲" } else { "▼" }} {if cycle.is_full() { "full" } else { "half" }}"
    :wear => "{if app.joint.covers(cycle.swing) { "" } else { "~" }}{labels.percent(item.wear)}"
    :starts => labels.moment(app.record.clock, app.record.times[cycle.start])
  }
}

fn show_cell(app: Explorer, row: Size, column: Column) {
  cycle = app.survey.listed[row].cycle
  style = if column is :kind and row != app.selected {
    palette.direction(app.record.rises(cycle.start, cycle.end))
  } else {
    palette.plain
  }

  ui.label(cell_text(app, row, column), style: style, align: column.align)
}

// Always takes two rows, so that the chart doesn't move when the list is empty.
pub fn show_details(app: Explorer) {
  ui.column(height: :fixed(2), () => {
    item = app.selection() else return
    ui.styled_text(
      [
        Run { text: "#{app.selected + 1} ", style: palette.selected },
        Run { text: "{describe(app.record.value, item.cycle)} · {describe_life(app, item.cycle)}" },
      ],
      wraps: false,
    )
    ui.styled_text(
      [
        Run { text: "[ ", style: palette.selected },
        Run { text: "{labels.sample(app.record.value, item.cycle.start)}   " },
        Run { text: "] ", style: palette.selected },
        Run { text: labels.sample(app.record.value, item.cycle.end) },
      ],
      wraps: false,
    )
  })
}

fn describe(record: Recording, cycle: Cycle) -> Text {
  verb = if record.rises(cycle.start, cycle.end) { "Heats" } else { "Cools" }
  length = labels.duration(record.time_between(cycle.start, cycle.last()))
  outcome = if cycle.is_full() {
    "and closes in {length}"
  } else {
    "in {length}, and doesn't close"
  }

  "{verb} {labels.swing(cycle.swing)} {outcome}"
}

fn describe_life(app: Explorer, cycle: Cycle) -> Text {
  cycles = labels.figures(1.0 / app.joint.wear(cycle.swing))
  if app.joint.covers(cycle.swing) {
    "life {cycles} cycles"
  } else {
    "life ~{cycles} (extrapolated)"
  }
}
