import ./samples

const minute = 60_000_000

fn swings(app: Explorer) -> List<Swing> { app.survey.listed.map(item => item.cycle.swing) }

fn selected_swing(app: Explorer) -> Swing? { app.selection()?.cycle.swing }

test "it starts on the cycle with the greatest wear" {
  app = samples.explore(samples.nested)
  expect swings(app) == [80, 30, 20, 10, 1] and selected_swing(app) == 80
}

test "a visit shows the whole cycle, and the jumps go to its ends" {
  var app = samples.explore(samples.nested)
  app.visit(3)
  expect app.window.shows(2 * minute) and app.window.shows(6 * minute) and not app.window.shows(0)
  app.jump_to(:start)
  expect app.window.cursor == 2 * minute
  app.jump_to(:end)
  expect app.window.cursor == 3 * minute
}

test "there's nothing to visit past the ends of the list" {
  var app = samples.explore(samples.nested)
  app.visit(4)
  before = app.window
  app.visit(each(-1, 5))
  expect app.selected == 4 and app.window == before
}

test "the threshold steps from any value, and keeps the selection while it can" {
  var app = samples.explore(samples.nested, 0.7)
  app.select(3)
  app.raise_threshold()
  expect app.survey.threshold == 1 and swings(app).size == 5
  app.raise_threshold()
  expect swings(app) == [80, 30, 20, 10] and selected_swing(app) == 10
  for _ in 0..4 { app.raise_threshold() }
  expect swings(app) == [80, 30, 20] and selected_swing(app) == 80
  for _ in 0..30 { app.lower_threshold() }
  expect app.survey.threshold == 0 and swings(app) == [80, 30, 20, 10, 1]
}

test "with no cycles, nothing is selected and nothing moves" {
  var app = samples.explore([5, 5, 5])
  before = app.window
  app.visit(0)
  app.jump_to(:end)
  app.raise_threshold()
  expect app.selection() is none and app.window == before
}
