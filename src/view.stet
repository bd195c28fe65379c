// The screen's layout, and what each key does.
import extra/term_ui as ui
import extra/tui { Run }
import ./chart
import ./cycle_list
import ./degrees
import ./explorer { Explorer }
import ./help
import ./histogram_view
import ./labels
import ./lanes
import ./palette
import ./recording { Recording }
import ./survey { Survey }
import ./window { Window }

// Anything smaller would have no room for the chart, or would cut digits off the histogram.
const min_columns = 72
const min_rows = 18

// The overview takes the room that the title leaves, within these limits.
const min_overview_columns = 5
const max_overview_columns = 20

// The explorer, and what only the screen needs to know.
pub data State {
  app: Explorer,
  shows_help: Bool = false,
  // The last key would have left fewer than two readings.
  shows_refusal: Bool = false,
}

// This runs several times for each key, so the state changes only inside a handler.
pub fn show(edit state: State) {
  ui.with_size((columns, rows) => {
    if columns >= min_columns and rows >= min_rows {
      show_screen(edit state.app, state.shows_refusal, columns)
    } else {
      ui.text("Make the terminal at least {min_columns} by {min_rows}, or press q to quit.")
    }
  })

  handle_keys(edit state)
  if state.shows_help { help.show(edit state.shows_help) }
}

fn show_screen(edit app: Explorer, shows_refusal: Bool, columns: Size) {
  ui.row(gap: 1, () => {
    runs = title(app.record.value, columns - 1 - min_overview_columns)
    room = columns - 1 - runs.sum(run => tui.display_width(run.text))
    ui.styled_text(runs, wraps: false, width: :fill)
    show_overview(app.window, room.clamp(min_overview_columns, max_overview_columns))
  })

  show_totals(app.survey.value)
  ui.canvas((edit frame) => chart.draw(edit frame, app))
  show_tables(edit app)
  cycle_list.show_details(app)
  show_last_line(app, shows_refusal)
}

fn show_last_line(app: Explorer, shows_refusal: Bool) {
  if shows_refusal {
    ui.label(
      "That would leave fewer than two readings, so nothing has changed.",
      style: palette.aside,
    )
  } else if app.mark is some(time) {
    marked = labels.moment(app.record.clock, time)
    ui.label("◆ Marked {marked} · x sets aside from there · m clears", style: palette.selected)
  } else {
    ui.label(help.summary, style: palette.muted)
  }
}

fn show_tables(edit app: Explorer) {
  ui.row(height: :percent(30), gap: 2, () => {
    cycle_list.show(edit app)
    ui.canvas(width: :percent(42), (edit frame) => {
      histogram_view.draw(edit frame, app.survey.value, app.selection(), app.bin_width)
    })
  })
}

fn handle_keys(edit state: State) {
  // Any key dismisses a refusal, and then does what it usually does.
  ui.intercept_keys(_ => {
    state.shows_refusal = false
    false
  })

  edit app = state.app
  if is_typed("n") { app.visit(app.selected + 1) }
  if is_typed("p") { app.visit(app.selected - 1) }
  if ui.is_pressed(:enter) { app.visit(app.selected) }
  for rank in 1..=9 {
    if is_typed("{rank}") { app.visit(rank - 1) }
  }

  if is_typed("i") { app.visit_inner() }
  if is_typed("o") { app.visit_outer() }
  if is_typed(",") {
    app.jump_to_next_turn(:earlier, lanes.shortest_drawn(app.window))
  }

  if is_typed(".") {
    app.jump_to_next_turn(:later, lanes.shortest_drawn(app.window))
  }

  if is_typed(`{`) { app.select_in_next_bin(:smaller) }
  if is_typed(`}`) { app.select_in_next_bin(:larger) }
  if is_typed("[") { app.jump_to(:start) }
  if is_typed("]") { app.jump_to(:end) }

  if is_typed("+=") { app.window.zoom_in() }
  if is_typed("-_") { app.window.zoom_out() }
  if is_typed("0") { app.window.show_all() }
  if ui.is_pressed(:left) or is_typed("h") { app.window.pan(:earlier, :short) }
  if ui.is_pressed(:right) or is_typed("l") { app.window.pan(:later, :short) }
  if ui.is_pressed(:left, mods: :shift) or is_typed("H") { app.window.pan(:earlier, :long) }
  if ui.is_pressed(:right, mods: :shift) or is_typed("L") { app.window.pan(:later, :long) }

  if is_typed("x") { state.shows_refusal = not app.set_aside() }
  if is_typed("m") { app.toggle_mark() }
  if is_typed("u") { app.undo() }

  if is_typed("<") { app.lower_threshold() }
  if is_typed(">") { app.raise_threshold() }
  if is_typed("?") { state.shows_help = true }
  if is_typed("q") { ui.quit() }
}

// Returns true when any one of these characters is typed.
fn is_typed(keys: Str) -> Bool { keys.char_list().any(key => ui.is_pressed(:char(key))) }

fn title(record: Recording, columns: Size) -> List<Run> {
  samples = record.times.size.with_noun("sample")
  length = labels.duration(record.times[record.times.size - 1] - record.times[0])
  var notes = ""
  if record.missing > 0 { notes.add(" · {record.missing.with_commas()} missing") }
  if record.aside.size > 0 { notes.add(" · {record.aside.size.with_commas()} set aside") }
  if record.clock is :utc { notes.add(" · UTC") }
  name = if record.sensor.is_empty() { "Temperature" } else { record.sensor[..] }
  fit_title(name, samples, length, notes, columns)
}

// If the line is too long, the sensor's name and then the record's length give way, so that missing
// and set-aside readings are always reported.
fn fit_title(name: Str, samples: Str, length: Str, notes: Str, columns: Size) -> List<Run> {
  var facts = "{samples} over {length}{notes}"
  if facts.char_count() > columns { facts = samples + notes }
  room = columns - " · {facts}".char_count()
  if room <= 0 { return [Run { text: facts }] }
  [Run { text: tui.truncate(name, room), style: palette.strong }, Run { text: " · {facts}" }]
}

// Shows where the window is in the whole record.
fn show_overview(window: Window, columns: Size) {
  var whole = window
  whole.show_all()
  first = whole.slice_of(window.start(), columns)
  last = whole.slice_of(window.end(), columns)
  bar = "░".repeat(first) + "█".repeat(last - first + 1) + "░".repeat(columns - last - 1)
  ui.label(bar, style: palette.muted)
}

fn show_totals(found: Survey) {
  cycles =
    "{found.full_cycles.with_commas()} full + {found.half_cycles().with_commas()} half cycles"
  mark = if found.is_guess() { "~" } else { "" }
  ui.styled_text(
    [
      Run { text: "Wear {mark}{labels.percent(found.wear)} of life", style: palette.strong },
      Run { text: " · {cycles} · noise < {degrees.exact(found.threshold)}°" },
    ],
    wraps: false,
  )
}
