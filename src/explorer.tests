import ./lanes
import ./samples

const minute = 60_000_000

fn swings(app: Explorer) -> List<Swing> { app.survey.listed.map(item => item.cycle.swing) }

fn selected_swing(app: Explorer) -> Swing? { app.selection()?.cycle.swing }

test "the explorer starts on the cycle with the greatest wear" {
  app = samples.explore(samples.nested)
  expect swings(app) == [80, 30, 20, 10, 1] and selected_swing(app) == 80
}

test "a visit shows the whole cycle, and the jumps go to its ends" {
  var app = samples.explore(samples.nested)
  app.visit(3)
  expect app.window.shows(2 * minute) and app.window.shows(6 * minute) and not app.window.shows(0)
  app.jump_to(:start)
  expect app.window.cursor == 2 * minute
  app.jump_to(:end)
  expect app.window.cursor == 3 * minute
}

test "there's nothing to visit past the ends of the list" {
  var app = samples.explore(samples.nested)
  app.visit(4)
  before = app.window
  app.visit(each(-1, 5))
  expect app.selected == 4 and app.window == before
}

test "the threshold steps from any value, and keeps the selection while it can" {
  var app = samples.explore(samples.nested, 0.7)
  app.select(3)
  app.raise_threshold()
  expect app.survey.threshold == 1 and swings(app).size == 5
  app.raise_threshold()
  expect swings(app) == [80, 30, 20, 10] and selected_swing(app) == 10
  for _ in 0..4 { app.raise_threshold() }
  expect swings(app) == [80, 30, 20] and selected_swing(app) == 80
  for _ in 0..30 { app.lower_threshold() }
  expect app.survey.threshold == 0 and swings(app) == [80, 30, 20, 10, 1]
}

test "with no cycles, nothing is selected and nothing moves" {
  var app = samples.explore([5, 5, 5])
  before = app.window
  app.visit(0)
  app.jump_to(:end)
  app.raise_threshold()
  expect app.selection() is none and app.window == before
}

test "going in and out follows the nesting, and stops at each end of it" {
  var app = samples.explore(samples.nested)
  for swing in [30, 10, 1, 1] {
    app.visit_inner()
    expect selected_swing(app) == Swing(swing)
  }

  for swing in [10, 30, 80, 80] {
    app.visit_outer()
    expect selected_swing(app) == Swing(swing)
  }
}

test "stepping goes from moment to moment, and selects the cycle that each one made" {
  var app = samples.explore(samples.nested)
  app.jump_to(:start)
  for (minutes, swing) in [
    (1, 30),
    (2, 10),
    (3, 10),
    (4, 1),
    (5, 1),
    (6, 30),
    (8, 80),
    (9, 20),
    (9, 20),
  ] {
    app.jump_to_next_turn(:later, lanes.shortest_drawn(app.window))
    expect app.window.cursor == minutes * minute and selected_swing(app) == Swing(swing)
  }

  app.jump_to_next_turn(:earlier, lanes.shortest_drawn(app.window))
  expect app.window.cursor == 8 * minute
}

test "stepping passes over a cycle that's too brief for this zoom" {
  var values = List.filled_by(401, at => at * 2)
  values[211] -= 3
  var far = samples.explore(values), near = copy far
  far.jump_to_next_turn(:later, lanes.shortest_drawn(far.window))
  for _ in 0..3 { near.window.zoom_in() }
  near.jump_to_next_turn(:later, lanes.shortest_drawn(near.window))
  expect far.window.cursor == 400 * minute and near.window.cursor == 210 * minute
}

test "setting a reading aside keeps the threshold, the window and a cycle that has the same ends" {
  var app = samples.explore(samples.nested, 2)
  app.visit(2)
  app.window.jump_to(3 * minute)
  before = app.window
  expect app.set_aside()
  expect swings(app) == [80, 30, 20, 6] and selected_swing(app) == 20 and app.window == before
  app.undo()
  expect swings(app) == [80, 30, 20, 10] and selected_swing(app) == 20 and app.window == before
}

test "the selection follows its cycle up the list, and goes to the top once that loses an end" {
  var app = samples.explore(samples.nested)
  app.select(4)
  app.window.jump_to(9 * minute)
  expect app.set_aside()
  expect app.selected == 3 and selected_swing(app) == 1
  app.select(2)
  app.jump_to(each(End.start, :end))
  expect app.set_aside()
  expect app.selected == 0
}
