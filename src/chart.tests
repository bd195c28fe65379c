import ./explorer { End }
import ./samples { explore, nested }
import ./sieve { Rules }

// The chart has ten rows of trace, four lanes, the time axis and the status.
const trace_rows = 10
const trace_columns = 54

fn frame_of(app: Explorer) -> Frame {
  var frame = Frame.new((9 + trace_columns, 16))
  draw(edit frame, app)
  frame
}

fn picture(app: Explorer) -> List<Text> { frame_of(app).text().lines().map(line => Text(line)) }

// Returns the column and the row of the trace that a mark is in.
fn place_of(mark: Char, app: Explorer) -> (Int, Int)? {
  for row, line in picture(app) {
    if line.char_list().find(mark) is some(column) { return (column - 9, row) }
  }

  none
}

// Returns each row that has a temperature on the scale, with that temperature.
fn scale_of(app: Explorer) -> List<(Int, F64)> {
  var scale = List<(Int, F64)>()
  for row, line in picture(app) {
    (label, some(_)) = line.cut_text("°┤") else continue
    scale.push((row, label.trim().to_float() else panic("a label is a number")))
  }

  scale
}

test "the whole chart, with a full cycle selected" {
  var app = explore(nested)
  app.select(1)
  expect picture(app) == [
    "  80.00°┤                           │                 ⢀⡤⠞⠳⢤⡀",
    "        │                           │               ⣠⠴⠋    ⠙⠦⣄",
    "        │     ⢠[⡀                   │             ⣠⠞⠁        ⠈⠳",
    "  52.31°┤    ⢀⡏ ⠙⢦⣀      ⢀⣀⣀⣀⡀      │           ⢀⡞⠁",
    "        │    ⡞    ⠈⠳⣄⣀⡤⠖⠚⠉   ⠉⠉⠙⠒⠒⠒⠒⠒⠒⠒⠲⣄⡀     ⡴⠋",
    "        │   ⡼⠁      ⠈⠁              │    ⠉⠳⢤⡀⣠⠞⠁",
    "  27.69°┤  ⣸⠁                       │       ⠉]",
    "        │ ⢰⠃                        │",
    "        │⢠⠏                         │",
    "   0.00°┤⡞                          │",
    " cycles │▼────────────────────80.00°─────────────────────▲────▼",
    "        │      ▲━━━━━━━━━━━30.00°━━━━━━━━━━━━▼┄┄┄┄┄",
    "        │            ▼━━━━━▲┄┄┄┄┄┄┄┄┄┄┄┄┄┄┄┄┄",
    "        │                        ▼━━━━━▲┄┄┄┄┄",
    "        └┴0d───────────────────────────┴00:05──────────────────",
    "Near 46.00° at 0d 00:05:00 · 9m 0s in view",
  ]
}

test "a bar that starts before the window is cut at its edge" {
  var app = explore(nested)
  app.visit(4)
  expect picture(app)[trace_rows..trace_rows + 3] == [
    " cycles │━━━━━━━━━━━━━━━━━30.00°━━━━━━━━━━━━━━━━━▼┄┄┄┄┄┄┄┄┄┄┄┄",
    "        │▲┄┄┄┄┄┄┄┄┄┄┄┄┄┄┄┄┄┄┄┄┄┄┄┄┄┄┄┄┄┄┄┄┄┄┄┄┄┄┄",
    "        │             ▼━━━━1.00°━━━━▲┄┄┄┄┄┄┄┄┄┄┄┄",
  ]
}

// Returns the columns of the trace that have something in this style, on any of these rows.
fn columns_in(style: Style, rows: [List<tui.Run>]) -> List<Int> {
  var columns = List<Int>()
  for runs in rows {
    for at, drawn in runs.flat_map(run => List.filled(run.text.char_count(), run.style)) {
      if drawn == style { columns.push_unique(at - 9) }
    }
  }

  columns.sorted()
}

fn span(first: Int, last: Int) -> List<Int> { List.filled_by(last - first + 1, at => first + at) }

test "heating is red, cooling is cyan, and the selected bar stands out" {
  var app = explore(nested)
  app.select(1)
  rows = frame_of(app).runs()
  (red, cyan) = (Style { color: :red }, Style { color: :cyan })
  expect columns_in(cyan, rows[..trace_rows]) == span(7, 36)
  expect columns_in(red, rows[..trace_rows]) == span(37, 42)
  expect columns_in(red, rows[trace_rows..]) == span(0, 47)
  expect columns_in(cyan, rows[trace_rows..]) == span(48, 53)
  expect columns_in(palette.selected, rows) == span(6, 41)
}

test "a cycle that heats is red on its way out" {
  var app = explore(nested)
  app.select(3)
  rows = frame_of(app).runs()[..trace_rows]
  expect columns_in(Style { color: :red }, rows) == span(12, 17)
  expect columns_in(Style { color: :cyan }, rows) == span(19, 36)
}

test "the scale runs from the hottest in the window down to the coldest" {
  var app = explore([0, 100, 50, 89, 50, 52, 50, 52, 50, 100, 0])
  app.window.zoom_in()
  expect scale_of(app) == [(0, 89.0), (3, 75.5), (6, 63.5), (9, 50.0)]
}

type Level = Int where -273 <= it <= 1_000_000
type Levels = List<Level> where it.size <= 20

test "each end is marked at its own time and temperature" (levels: Levels) {
  values = [20, 21] + levels.map(level => Int(level))
  (low, high) = (values.min() else panic("no values"), values.max() else panic("no values"))
  var app = explore(values)
  expect scale_of(app).first() == (0, F64(high))
  expect scale_of(app).last() == (trace_rows - 1, F64(low))
  for position, item in copy app.survey.listed {
    app.select(position)
    for (which, mark, sample) in [
      (End.start, '[', item.cycle.start),
      (End.end, ']', item.cycle.end),
    ] {
      app.jump_to(which)
      column = min(sample * trace_columns / (values.size - 1), trace_columns - 1)

      // A row has four dots, and a sample is drawn at the nearest.
      half_dots = 2 * (high - values[sample]) * (trace_rows * 4 - 1) / (high - low)
      expect place_of(mark, app) == (column, (half_dots + 1) / 8)
    }
  }
}

test "a jump shows that end's mark, even if both ends are in one cell" {
  var values = List.filled_by(401, minute => minute * 2)
  values[211] -= 3
  var app = explore(values)
  app.select(1)
  (which, mark) = each((End.start, '['), (End.end, ']'))
  app.jump_to(which)
  expect place_of(mark, app) == (28, 4)
}

test "a very hot label doesn't cover the trace" {
  app = explore([each(9_999, 10_000, 1_000_000), -273])
  expect place_of('[', app) == (0, 0) and place_of('┤', app) == (-1, 0)
  expect picture(app)[trace_rows - 1].starts_with("-273.00°┤")
}

fn status_of(app: Explorer) -> Text { picture(app).last() else panic("no status") }

test "at the closest zoom, it doesn't say to zoom for cycles that have no lane" {
  var app = explore([0, 100, 10, 80, 30, 60, 40, 70, 20, 90, 5, 110])
  app.jump_to(:start)
  for _ in 0..9 { app.window.zoom_in() }
  expect status_of(app) == "Near 100.00° at 0d 00:01:00 · no room for 1 more"
}

type Depth = Int where 1 <= it <= 12

test "the status offers a zoom just when there's one to make, and more to see" (depth: Depth) {
  // The swings die away and then grow again, so each cycle starts just inside the one before.
  var app = explore(List.filled_by(2 * depth + 1, at => (at - depth).abs() * (at % 2 * 2 - 1)))
  for time in copy app.record.times {
    app.window.jump_to(time)
    app.window.show_all()
    for _ in 0..5 {
      (status, width, hidden) = (status_of(app), app.window.width, lanes.lay_out(app, 4).hidden)
      app.window.zoom_in()
      expect status.contains("zoom") == (hidden > 0 and app.window.width < width)
      expect status.ends_with(" {hidden} more") == (hidden > 0)
    }
  }
}

// Returns the column of each ×, from left to right.
fn crosses(app: Explorer) -> List<Int> {
  var columns = List<Int>()
  for line in picture(app) {
    for at, drawn in line.char_list() {
      if drawn == '×' { columns.push(at - 9) }
    }
  }

  columns.sorted()
}

test "a set-aside reading has a × that's clear of the trace, and isn't on the scale" {
  app = explore([20, 50, -127, 50, 30], rules: Rules { min: -40 })
  expect crosses(app) == [27] and place_of('×', app) == (27, 1)
  expect scale_of(app).first() == (0, 50.0) and scale_of(app).last() == (trace_rows - 1, 20.0)
}

test "a ×, the mark and the selected cycle's ends all show in a column that the trace fills" {
  var values = List.filled(401, 50)
  (values[210], values[211], values[212]) = (90, 999, 10)
  var app = explore(values, rules: Rules { max: 125 })
  app.jump_to(each(End.start, :end))
  app.toggle_mark()
  expect ['[', '×', '◆', ']'].map(mark => place_of(mark, app))
    == [(28, 0), (28, 1), (28, 2), (28, 9)]
}

type Minute = Int where 0 <= it <= 120
type Faults = List<Minute> where it.size <= 100

test "just the columns that hold a set-aside reading have a ×, at any zoom" (faults: Faults) {
  values = List.filled_by(121, minute => if faults.has(minute) { 999 } else { minute % 7 })
  var app = explore(values, rules: Rules { max: 125 })
  for _ in 0..4 {
    times = faults.map(minute => minute * labels.minute).filter(time => app.window.shows(time))
    var columns = times.map(time => app.window.slice_of(time, trace_columns)).sorted()
    columns.dedup()
    expect crosses(app) == columns
    app.window.zoom_in()
    app.window.pan(:earlier, :long)
  }
}
