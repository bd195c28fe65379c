import random
import ./samples { explore, nested }

type Level = Int where 0 <= it <= 30

// Returns the swing and the lane of each bar, from left to right.
fn drawn(app: Explorer, lane_count: Size) -> List<(Int, Size)> {
  lay_out(app, lane_count).bars
    .map(bar => (app.survey.listed[bar.position].cycle.swing.to_int(:down), bar.lane))
}

test "each cycle is one lane below the one that it interrupts" {
  expect drawn(explore(nested), 4) == [(80, 0), (30, 1), (10, 2), (1, 3), (20, 0)]
}

test "cycles that are too deep are counted as hidden, unless they're selected" {
  var app = explore(nested)
  expect drawn(app, 2) == [(80, 0), (30, 1), (20, 0)] and lay_out(app, 2).hidden == 2
  app.select(4)
  expect drawn(app, 2) == [(10, 0), (1, 1), (20, 0)] and lay_out(app, 2).hidden == 2
}

test "zooming in uncovers a brief cycle" {
  var values = List.filled_by(401, minute => minute * 2)
  values[201] -= 3
  var app = explore(values)
  expect drawn(app, 3) == [(800, 0)] and lay_out(app, 3).hidden == 1
  for _ in 0..3 { app.window.zoom_in() }
  expect drawn(app, 3) == [(1, 0)] and lay_out(app, 3).hidden == 0
}

test "zooming in on its start uncovers any cycle" (levels: List<Level>) {
  var app = explore([0, 1] + levels.map(level => Int(level)))
  for _ in 0..20 { app.window.zoom_in() }
  for position, item in copy app.survey.listed {
    app.window.jump_to(app.record.times[item.cycle.start])
    expect lay_out(app, 5).bars.any(bar => bar.position == position)
  }
}

test "a cycle that's visited has a bar, even with one lane" (levels: List<Level>) {
  var app = explore([0, 1] + levels.map(level => Int(level)))
  for position in 0..app.survey.listed.size {
    app.visit(position)
    expect lay_out(app, 1).bars.any(bar => bar.position == position)
  }
}

test "a cycle is in view if just one end of it is on the window's edge" {
  var app = explore([0, 10, 20, 30, 40, 35, 50, 60, 70, 80])
  for _ in 0..3 { app.window.zoom_in() }
  app.window.jump_to(each(app.window.first, app.window.last))
  expect drawn(app, 3) == [(80, 0), (5, 1)]
}

test "a bar is below each listed cycle that spans it, and going out visits the briefest" (
  levels: List<Level>,
) {
  app = explore([0, 1] + levels.map(level => Int(level)), each(0, 4))
  cycles = app.survey.listed.map(item => item.cycle)
  for bar in lay_out(app, cycles.size).bars {
    inner = cycles[bar.position]
    around = cycles.filter(
      outer => outer != inner and outer.start <= inner.start and inner.last() <= outer.last()
    )
    expect bar.lane == around.size

    var moved = copy app
    moved.select(bar.position)
    moved.visit_outer()
    expect moved.selection()?.cycle
      == (around.min_by(outer => outer.last() - outer.start) else inner)
  }
}

// Noise on a slow wave, which is long enough for a batch to be too brief to draw.
fn noisy(seed: u64) -> Explorer {
  var noise = random.new(seed)
  explore(List.filled_by(50_000, minute => (minute % 9000 - 4500).abs() / 50 + noise.below(9)), 3)
}

test "at any zoom, the batches give the cycles that reading the whole list does" {
  var app = noisy(each(1, 2))
  for minute in [0, 1023, 1024, 20_000, 25_600, 49_999] {
    app.window.show_all()
    app.window.jump_to(app.record.times[minute])
    for _ in 0..12 {
      in_view = List.filled_by(app.survey.listed.size, at => at).filter(at => {
        cycle = app.survey.listed[at].cycle
        app.window.shows(app.record.times[cycle.start])
          or app.window.shows(app.record.times[cycle.end])
      })

      layout = lay_out(app, 1000)
      expect layout.bars.size + layout.hidden == in_view.size
      expect layout.bars.map(bar => bar.position).sorted() == in_view.filter(at => {
        cycle = app.survey.listed[at].cycle
        app.record.times[cycle.last()] - app.record.times[cycle.start] >= app.window.width / 32
      })

      app.window.zoom_in()
    }
  }
}
