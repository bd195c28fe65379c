import ./samples { explore }

fn picture(values: [Int], columns: Size, rows: Size) -> List<Text> {
  app = explore(values)
  plot = Plot.new(app.record.value, app.window, columns, rows)
  List.filled_by(
    rows,
    row => List.filled_by(columns, column => "{plot.glyph(column, row) else ' '}").join(""),
  )
}

test "samples are joined by straight lines" { expect picture([0, 8, 0], 4, 2) == [" ⡼⢧ ", "⡞⠁⠈⢳"] }

test "a flat record runs across the middle" { expect picture([5, 5], 2, 3) == ["  ", "⠤⠤", "  "] }

test "one hot sample in a thousand still shows" {
  var values = List.filled(1000, 20)
  values[each(0, 333, 500, 999)] = 90
  expect not picture(values, 4, 3)[0].is_blank()
}

test "the scale fits what's in the window" {
  var app = explore([0, 100, 50, 52, 50, 52, 50, 52, 50, 100, 0])
  app.window.zoom_in()
  plot = Plot.new(app.record.value, app.window, 20, 5)
  expect plot.low == 50.0 and plot.high == 52.0
}

test "one cold sample in a thousand still shows, and sets the scale" {
  var values = List.filled(1000, 20)
  values[each(0, 333, 500, 999)] = -30
  app = explore(values)
  expect Plot.new(app.record.value, app.window, 4, 3).low == -30.0
  expect not picture(values, 4, 3)[2].is_blank()
}

test "a spike among thousands sets the scale until it's set aside, and again once it's back" {
  var values = List.filled_by(3000, minute => minute % 2)
  values[700] = 90
  var app = explore(values)
  app.window.jump_to(app.record.times[700])
  expect app.set_aside()
  expect Plot.new(app.record.value, app.window, 1, 3).high == 1.0
  app.undo()
  expect Plot.new(app.record.value, app.window, 1, 3).high == 90.0
}
