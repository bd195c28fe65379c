// The keys that move the window and the selection.
import extra/term_ui as ui
import /test/key_codes {
  down, end, home, left, page_down, page_up, right, shift_left, shift_right, up,
}
import ./explorer { Explorer }
import ./labels
import ./palette
import ./samples { explore, nested, with_bins }
import ./screens { lines_after, press, shows, status_line }

// Panning and zooming

// Returns the window's start, cursor and end in minutes, for a record of 128 minutes.
fn window_after(keys: Str) -> List<Int> {
  var app = explore(List.filled_by(129, minute => minute))
  _ = press(edit app, keys)
  [app.window.start(), app.window.cursor, app.window.end()].map(time => time / labels.minute)
}

test "each key for zooming halves or doubles the window, or shows the whole record" {
  expect window_after(each("", "+++0")) == [0, 64, 128]
  expect window_after(each("+", "=", "++-", "++_")) == [32, 64, 96]
}

test "each key for panning goes its own way, by a step or by half a screen" {
  expect window_after("+{each(left, "h")}") == [28, 60, 92]
  expect window_after("+{each(right, "l")}") == [36, 68, 100]
  expect window_after("+{each(shift_left, "H")}") == [0, 32, 64]
  expect window_after("+{each(shift_right, "L")}") == [64, 96, 128]
}

type Move = Int where 0 <= it <= 6

test "panning and zooming change neither the totals, the list nor the histogram" (
  moves: List<Move>,
) {
  before = lines_after(explore(nested))
  after = lines_after(explore(nested), moves.map(move => "+-0hlHL"[move..move + 1]).join(""))
  below_chart = status_line(before) + 1
  expect after[1] == before[1] and after[below_chart..] == before[below_chart..]
}

test "between samples, the cursor reads the nearer one" {
  expect shows(lines_after(explore(nested), "[h"), "Near 0.00° at 0d 00:00:00")
  expect shows(lines_after(explore(nested), "[l"), "Near 60.00° at 0d 00:01:00")
  expect shows(lines_after(explore(nested), "[ll"), "Near 60.00° at 0d 00:01:00")
}

// Going to a cycle

// Thirty half cycles, each a minute long and smaller than the one before.
fn dying_away() -> Explorer {
  explore(List.filled_by(31, minute => (40 - minute) * (minute % 2 * 2 - 1)))
}

test "each key that visits a cycle selects it, and zooms to it" {
  rank = each(1..=9)
  var app = dying_away()
  _ = press(
    edit app,
    each(
      "{rank}",
      "1" + "n".repeat(rank - 1),
      "9n" + "p".repeat(10 - rank),
      down.repeat(rank - 1) + "\r",
    ),
  )
  expect app.selected == rank - 1 and app.window.width == 4 * labels.minute
  expect app.window.cursor == rank * labels.minute - 30 * labels.second
}

test "the list's keys select a cycle, and leave the window alone" {
  (keys, position) = each(
    (down.repeat(3) + up, 2),
    (Text(end), 29),
    (end + home, 0),
    (Text(page_down), 5),  // the last of the six rows that fit
    (end + page_up, 24),
  )
  var app = dying_away()
  _ = press(edit app, keys)
  expect app.selected == position and app.window == dying_away().window
}

test "a digit visits that rank, and the brackets jump to its ends" {
  expect shows(lines_after(explore(nested), "4["), "Near 40.00° at 0d 00:02:00 · 6m 0s in view")
  expect shows(lines_after(explore(nested), "4]"), "Near 50.00° at 0d 00:03:00")
  expect shows(lines_after(explore(nested), "nnp]"), "Near 30.00° at 0d 00:06:00")
  expect shows(lines_after(explore(nested), "{down}{down}\r["), "Near 80.00° at 0d 00:08:00")
  expect shows(lines_after(explore(nested), "5[0"), "Near 45.00° at 0d 00:04:00 · 9m 0s in view")
}

test "after a jump, that end is marked on the chart at any zoom" {
  (rank, mark, zoom) = (each(1..=5), each("[", "]"), each("", "+++", "--"))
  var app = explore(nested)
  expect ui.highlighted_text(press(edit app, "{rank}{zoom}{mark}")).contains(mark)
}

test "keys lead from a cycle to those in and around it, and from a moment to its cycle" {
  expect shows(lines_after(explore(nested), "iiio"), "#4 Heats 10.00°")
  expect shows(lines_after(explore(nested), "[...,"), "#4 Heats 10.00°")
}

// Stepping through the bins

test "the braces step through the bins that have cycles, and stop at each end" {
  // The list is 80°, 30°, 20°, 10° and 1°, of which the last two share a bin.
  (keys, position) =
    each((`{`, 1), (`{{`, 2), (`{{{`, 3), (`{{{{`, 3), (`{{{}`, 2), (`{}`, 0), (`}`, 0))
  var app = with_bins(explore(nested), 15)
  _ = press(edit app, keys)
  expect app.selected == position and app.window == explore(nested).window
}

test "the braces reach every cycle's bin on the smallest terminal" {
  var app = with_bins(explore(nested), 0.01)
  for range in ["30–30.01", "20–20.01", "10–10.01", "1–1.01"] {
    runs = press(edit app, `{`, (72, 18)).runs().flat_map(row => row)
    expect runs.any(run => run.style == palette.selected and run.text.trim().starts_with(range))
    expect runs.any(run => run.text.contains("≥"))
  }
}

test "the braces do nothing with no chosen width, or no cycles" {
  app = each(explore(nested), with_bins(explore(nested, 100), 5))
  expect lines_after(app, each(`{`, `}`)) == lines_after(app)
}
