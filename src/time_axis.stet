// The time axis under the chart.
import extra/tui { Frame }
import ./clock { Clock }
import ./labels { day, hour, minute, second }
import ./palette
import ./window { Window }

// The widest label is a time with microseconds, but few records are ever zoomed in that far.
const columns_between_ticks = 12

// Draws the axis on one row of the frame, across all of its columns.
pub fn draw(edit frame: Frame, row: Int, kind: Clock, window: Window) {
  frame.put(0, row, "─".repeat(frame.columns), palette.muted)
  step = round_step(window.width / max(frame.columns / columns_between_ticks, 1))
  var free_from = 0
  for multiple in window.start().ceil_div(step)..=window.end().floor_div(step) {
    column = window.slice_of(multiple * step, frame.columns)
    label = "┴{labels.tick(kind, multiple * step, step)}"
    if column < free_from or column + label.char_count() > frame.columns { continue }
    frame.put(column, row, label, palette.muted)
    free_from = column + label.char_count() + 1
  }
}

// Returns the first round length of time that's at least `least`.
fn round_step(least: Int) -> Int {
  for (unit, multiples) in [
    (second, [1, 2, 5, 10, 15, 30]),
    (minute, [1, 2, 5, 10, 15, 30]),
    (hour, [1, 2, 3, 4, 6, 12]),
  ] {
    if least >= second and multiples.first_where(count => count * unit >= least) is some(count) {
      return count * unit
    }
  }

  var scale = if least < second { 1 } else { day }
  loop {
    if [1, 2, 5].first_where(count => count * scale >= least) is some(count) {
      return count * scale
    }

    scale *= 10
  }
}

expect [0, 300_000, 600_000, 40 * second, 5 * hour, 13 * hour, 21 * day].map(
  least => round_step(least)
) == [1, 500_000, second, minute, 6 * hour, day, 50 * day]
