// Setting readings aside by eye, with x, m and u.
import /test/key_codes { down, home }
import ./explorer { Explorer }
import ./labels
import ./samples { explore, explore_csv, nested, spiked }
import ./screens { lines_after, press, shows, status_line }
import ./sieve { Rules }
import ./stretch { Skip }

fn open(csv: Str, rules: Rules = Rules {}) -> Explorer {
  explore_csv(csv, 0.5, rules, samples.table_1_to_100)
}

test "x sets aside the reading that's near, and u undoes each x in turn" {
  (keys, title, wear) = each(
    ("", "5 samples over 4s", "4.45%"),
    ("]x", "4 samples over 4s · 1 set aside", "0.550%"),
    ("]x]x", "3 samples over 3s · 2 set aside", "0.250%"),
    ("]x]xu", "4 samples over 4s · 1 set aside", "0.550%"),
    ("]x]xuu", "5 samples over 4s", "4.45%"),
  )
  lines = lines_after(open(spiked), keys)
  expect lines[0].starts_with("Temperature · {title} █") and lines[1].starts_with("Wear {wear} of")
}

test "u does nothing when there's no x to undo, even if an option set something aside" {
  app = open(spiked, each(Rules {}, Rules { max: 80 }))
  keys = each("", "]x]xuu")
  expect lines_after(app, "{keys}u") == lines_after(app, keys)
}

test "an x that would leave one reading says why it's refused, until the next key" {
  app = open("0,20\n1,40\n")
  (before, after) = (lines_after(app), lines_after(app, each("x", "xx")))
  last = after.size - 1
  expect after[..last] == before[..last]
  expect after[last] == "That would leave fewer than two readings, so nothing has changed."
  expect lines_after(app, "x{each("u", "z", down)}") == before
}

test "x sets aside everything from the mark, in either direction, and clears the mark" {
  lines = lines_after(open(spiked), each("2]m[x", "2[m]x"))
  expect lines[0].contains("2 set aside") and lines[1].starts_with("Wear 0.450%")
  expect not shows(lines, "◆")
}

test "the last line gives the mark, even if that's out of view, until another m clears it" {
  lines = lines_after(explore(nested), "]m[+")
  expect lines.filter(line => line.contains("◆"))
    == ["◆ Marked 0d 00:08:00 · x sets aside from there · m clears"]
  expect lines_after(explore(nested), "]m[mx") == lines_after(explore(nested), "][x")
}

test "a stretch that would leave no readings is refused, and the mark stays" {
  app = open(spiked)
  lines = lines_after(app, "2]m[x[m]x")
  expect shows(lines, "fewer than two readings") and lines[1].starts_with("Wear 0.450%")
  expect lines_after(app, "2]m[x[m]x]") == lines_after(app, "2]m[x[m]")
}

test "the mark stays on its reading when an earlier one comes back" {
  var app = open(spiked)
  _ = press(edit app, "]x]mu2]x")
  expect app.record.temperatures == [20, 40, 90]
}

type Level = Int where 0 <= it <= 22
type Second = Int where 0 <= it < 16
type Edit = set_aside | mark | undo
type Edits = List<(Second, Edit)> where it.size <= 12

// Every fifth row has no reading, and nor do those in `blanks`.
fn with_blanks(levels: [Level], blanks: [Int]) -> Text {
  var csv = "t,cell\n"
  for at, level in levels {
    csv.add(if at % 5 == 4 or blanks.has(at) { "{at},\n" } else { "{at},{level}\n" })
  }

  csv
}

// Returns the totals, and all that's between the chart and the last line, with the top of the list
// selected.
fn results_of(app: Explorer) -> List<Text> {
  lines = lines_after(app, home)
  lines[1..2] + lines[status_line(lines) + 1..lines.size - 1]
}

test "after any edits, the results are those of a file with blanks, and the options repeat them" (
  drawn: [Level; 14],
  edits: Edits,
) {
  levels = drawn[..7] + [Level(5), 15] + drawn[7..]
  (csv, rules) = (with_blanks(levels, []), Rules { max: 20 })
  readings = List.filled_by(levels.size, at => at).filter(at => at % 5 != 4)
  var app = explore_csv(csv, 2, rules), mark: Int? = none

  // The model keeps all that's set aside at the start, and after each x that's in force.
  var history: List<List<Int>> = [readings.filter(at => levels[at] > 20)]
  for (second, action) in edits {
    aside = copy history[history.size - 1]
    kept = readings.filter(at => not aside.has(at))
    near = kept[second % kept.size]
    app.window.jump_to(near * labels.second)
    _ = press(edit app, ["x", "m", "u"][Int(action)])
    match action {
      :set_aside => {
        taken = kept.filter(at => (at - near) * (at - (mark else near)) <= 0)
        if kept.size - taken.size >= 2 {
          history.push((aside + taken).sorted())
          mark = none
        }
      }
      :mark => mark = if mark is none { near } else { none }
      :undo => if history.size > 1 { _ = history.pop() }
    }
  }

  blanks = history[history.size - 1]
  expect app.record.aside == blanks.map(at => at * labels.second) and app.record.missing == 3
  edited = explore_csv(with_blanks(levels, blanks), 2)
  expect app.record.times == edited.record.times and app.survey.value == edited.survey.value
  expect results_of(app) == results_of(edited)

  printed = stretch.as_options(app.record.clock, app.stretches_by_eye)
  skips = printed.words().filter_map(word => Skip.read(word.trim_prefix("--skip=")))
  expect explore_csv(csv, 2, Rules { ..rules, stretches_by_option: skips }).record.value
    == app.record.value
}
