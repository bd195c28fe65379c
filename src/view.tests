import /test/key_codes { down, left, right, shift_left, shift_right, up }
import ./astm
import ./histogram
import ./samples {
  example_with, explore, explore_csv, explore_example, faulty_example, nested, spiked,
}
import ./screens { lines_after, press, shows, status_line }
import ./sheet
import ./sieve { Rules }

test "the top of the screen sums up the record" {
  lines = lines_after(explore(nested))
  expect lines[0].starts_with("cell · 10 samples over 9m 0s")
  expect lines[1] == "Wear 0.440% of life · 3 full + 2 half cycles · noise < 0°"
}

// Returns the top line without the overview.
fn title_of(csv: Str, columns: Int = 80) -> Text {
  var app = explore_csv(csv)
  press(edit app, "", (columns, 24)).text().lines()[0].replace("█", "").trim()
}

test "missing readings are counted, if there are any" {
  expect title_of("0,20\n9,21\n") == "Temperature · 2 samples over 9s"
  expect title_of("0,20\n1,\n9,21\n") == "Temperature · 2 samples over 9s · 1 missing"
  expect title_of("t,a\n0,\n1,20\n2,NaN\n3,21\n4,\n") == "a · 2 samples over 2s · 3 missing"
}

test "only dates with a zone are said to be in UTC" {
  expect title_of("t,a\n2026-03-01 10:00,20\n2026-03-01 11:00,21\n") == "a · 2 samples over 1h 0m"
  expect title_of("t,a\n2026-03-01T10:00+02:00,20\n2026-03-01T11:00Z,21\n")
    == "a · 2 samples over 3h 0m · UTC"
}

test "a long name is cut short, and not what's said after it" {
  name = "Module 3 busbar joint thermocouple (°C)"
  csv = "t,{name}\n2026-03-01T10:00Z,20\n2026-03-01T11:00Z,\n2026-09-01T10:00Z,21\n"
  expect title_of(csv, 120) == "{name} · 2 samples over 184d 0h · 1 missing · UTC"
  title = title_of(csv, each(72, 80, 100))
  expect title.starts_with("Module 3 busbar joint") and title.ends_with("184d 0h · 1 missing · UTC")
}

test "the counts of missing and set-aside readings are whole on a narrow screen" {
  var csv = "t,cell\n"
  for hour in 0..3600 {
    csv.add("{Moment.epoch() + hour * 1h},{["20", "", "999"][hour % 3]}\n")
  }

  var app = explore_csv(csv, rules: Rules { max: 125 })
  for columns in 72..=84 {
    line = press(edit app, "", (columns, 18)).text().lines()[0]
    expect line.contains("1,200 samples")
      and line.contains(" · 1,200 missing · 1,200 set aside · UTC")
    expect line.contains("over 149d 21h") == (columns >= 73)
  }
}

test "they fit even when there are millions of each" {
  notes = " · 1,234,567 missing · 2,345,678 set aside · UTC"
  expect fit_title("cell", "15,552,001 samples", "180d 23h", notes, 66)
    == [Run { text: "15,552,001 samples{notes}" }]
}

test "the threshold's keys change the totals" {
  expect lines_after(explore(nested, 10), ">")[1]
    == "Wear 0.430% of life · 1 full + 2 half cycles · noise < 20°"
  expect lines_after(explore(nested, 10), "><")[1].contains("2 full + 2 half")
  expect shows(lines_after(explore(nested, 50), ">"), "No swing reaches the noise threshold.")
}

// Returns the total as it's shown after these keys.
fn total_after(take app: Explorer, keys: Str = "") -> Text {
  lines_after(app, keys)[1].cut_text(" · ").0
}

// The life table covers swings from 10° to 20°, and n degrees use n² / 100,000 of the life.
fn with_short_table(csv: Str, threshold: degrees.Swing = 0.5) -> Explorer {
  explore_csv(csv, threshold, joint: samples.table_10_to_20)
}

test "a total of which a ninth is extrapolated is marked, until that's noise" {
  csv = "0,0\n1,10\n2,5\n3,20\n"
  expect total_after(with_short_table(csv), each("", "+l", "2+hh", ">>>>", ">>>>><"))
    == "Wear ~0.225% of life"
  expect total_after(with_short_table(csv), ">>>>>") == "Wear 0.200% of life"
  expect total_after(with_short_table(csv, 30)) == "Wear 0% of life"
}

test "a total is marked for swings above the table too, but not for a small share" {
  expect total_after(with_short_table("0,0\n1,40\n")) == "Wear ~0.800% of life"
  expect total_after(with_short_table("0,0\n1,10\n2,6\n3,20\n")) == "Wear 0.216% of life"
}

type Mild = Int where 0 <= it <= 22
type Key = Int where 0 <= it <= 10

test "the total is marked just if over a tenth is extrapolated, whatever keys are pressed" (
  levels: List<Mild>,
  choices: List<Key>,
) {
  values = [0, 15] + levels.map(level => Int(level))
  csv = List.filled_by(values.size, at => "{at},{values[at]}\n").join("")
  var app = with_short_table(csv, each(1, 5))
  keys = choices.first_items(12).map(key => "+-0hlHLn]<>"[key..key + 1]).join("")
  line = press(edit app, keys).text().lines()[1]

  // Wear goes by the square of the swing, so the model needs only whole numbers.
  halves = astm.half_swings(values).filter(swing => F64(swing) >= F64(app.survey.threshold))
  outside = halves.filter(swing => swing < 10 or swing > 20)
  expect line.starts_with("Wear ~")
    == (outside.sum(swing => swing * swing) * 10 > halves.sum(swing => swing * swing))
}

test "exactly a tenth isn't marked, however the sums are rounded, and a little more is" {
  // A swing of a third of the size has a ninth of the wear.
  small = degrees.Swing.units(each(34..=66) * 100_000)
  expect not total_after(with_short_table("0,0\n1,{small * 3}\n2,{small * 2}\n")).contains("~")
  more = small * 2 - degrees.Swing.units(1)
  expect total_after(with_short_table("0,0\n1,{small * 3}\n2,{more}\n")).contains("~")
}

test "the example's total is only marked once it has a fault code" {
  csv = sheet.decode(samples.example_record)
  expect total_after(explore_example(csv)) == "Wear 0.807% of life"
  faulty = csv.replace("2026-01-05 00:10,5.41", "2026-01-05 00:10,9999")
  expect total_after(explore_example(faulty)) == "Wear ~101% of life"
}

test "a digit visits that rank, and the brackets jump to its ends" {
  expect shows(lines_after(explore(nested), "4["), "Near 40.00° at 0d 00:02:00 · 6m 0s in view")
  expect shows(lines_after(explore(nested), "4]"), "Near 50.00° at 0d 00:03:00")
  expect shows(lines_after(explore(nested), "nnp]"), "Near 30.00° at 0d 00:06:00")
  expect shows(lines_after(explore(nested), "{down}{down}\r["), "Near 80.00° at 0d 00:08:00")
  expect shows(lines_after(explore(nested), "5[0"), "Near 45.00° at 0d 00:04:00 · 9m 0s in view")
}

test "after a jump, that end is marked on the chart at any zoom" {
  (rank, mark, zoom) = (each(1..=5), each("[", "]"), each("", "+++", "--"))
  var app = explore(nested)
  expect ui.highlighted_text(press(edit app, "{rank}{zoom}{mark}")).contains(mark)
}

// Returns the window's start, cursor and end in minutes, for a record of 128 minutes.
fn window_after(keys: Str) -> List<Int> {
  var app = explore(List.filled_by(129, minute => minute))
  _ = press(edit app, keys)
  [app.window.start(), app.window.cursor, app.window.end()].map(time => time / labels.minute)
}

test "each key for zooming halves or doubles the window, or shows the whole record" {
  expect window_after(each("", "+++0")) == [0, 64, 128]
  expect window_after(each("+", "=", "++-", "++_")) == [32, 64, 96]
}

test "each key for panning goes its own way, by a step or by half a screen" {
  expect window_after("+{each(left, "h")}") == [28, 60, 92]
  expect window_after("+{each(right, "l")}") == [36, 68, 100]
  expect window_after("+{each(shift_left, "H")}") == [0, 32, 64]
  expect window_after("+{each(shift_right, "L")}") == [64, 96, 128]
}

// Thirty half cycles, each a minute long and smaller than the one before.
fn dying_away() -> Explorer {
  explore(List.filled_by(31, minute => (40 - minute) * (minute % 2 * 2 - 1)))
}

test "each key that visits a cycle selects it, and zooms to it" {
  rank = each(1..=9)
  var app = dying_away()
  _ = press(
    edit app,
    each(
      "{rank}",
      "1" + "n".repeat(rank - 1),
      "9n" + "p".repeat(10 - rank),
      down.repeat(rank - 1) + "\r",
    ),
  )
  expect app.selected == rank - 1 and app.window.width == 4 * labels.minute
  expect app.window.cursor == rank * labels.minute - 30 * labels.second
}

test "the list's keys select a cycle, and leave the window alone" {
  (keys, position) = each(
    (down.repeat(3) + up, 2),
    (Text(key_codes.end), 29),
    (key_codes.end + key_codes.home, 0),
    (Text(key_codes.page_down), 5),  // the last of the six rows that fit
    (key_codes.end + key_codes.page_up, 24),
  )
  var app = dying_away()
  _ = press(edit app, keys)
  expect app.selected == position and app.window == dying_away().window
}

type Move = Int where 0 <= it <= 6

test "panning and zooming change neither the totals, the list nor the histogram" (
  moves: List<Move>,
) {
  before = lines_after(explore(nested))
  after = lines_after(explore(nested), moves.map(move => "+-0hlHL"[move..move + 1]).join(""))
  below_chart = status_line(before) + 1
  expect after[1] == before[1] and after[below_chart..] == before[below_chart..]
}

test "the cycles are drawn under the trace, and the rest are counted" {
  lines = lines_after(explore(nested))
  expect lines.any(
    line => line.contains("▼─") and line.contains("─80.00°─") and line.contains("─▼")
  )
  expect lines.any(
    line => line.contains("▲━") and line.contains("━30.00°━") and line.contains("▼┄")
  )
  expect shows(lines, "in view · zoom for 1 more")
}

test "keys lead from a cycle to those in and around it, and from a moment to its cycle" {
  expect shows(lines_after(explore(nested), "iiio"), "#4 Heats 10.00°")
  expect shows(lines_after(explore(nested), "[...,"), "#4 Heats 10.00°")
}

test "the overview shows where the window is" {
  expect lines_after(explore(nested))[0].ends_with("█".repeat(20))
  expect lines_after(explore(nested), "[+")[0].ends_with(" " + "█".repeat(11) + "░".repeat(9))
}

test "the help fits a standard terminal, and takes the keys until it's closed" {
  lines = lines_after(explore(nested), "?n")
  expect shows(lines, "1 to 9") and shows(lines, "Esc closes this")
  expect shows(lines_after(explore(nested), "?n?"), "#1 Heats")
  expect not shows(lines_after(explore(nested), "?\x1b"), "1 to 9")
}

test "? and q close the help too" {
  expect lines_after(explore(nested), "?n{each("?", "q")}") == lines_after(explore(nested))
}

test "a terminal that's too small says so" {
  var app = explore(nested)
  expect press(edit app, "", each((71, 24), (80, 17))).text().contains("at least 72 by 18")
  screen = press(edit app, "", (72, 18)).text()
  expect screen.contains("Near") and screen.contains("Swing °C") and screen.contains("q quit")
}

type Level = Int where -273 <= it <= 1_000_000
type Columns = Int where 0 <= it <= 160
type Rows = Int where 0 <= it <= 50

const all_keys = "npio,.[]+-0hlHL<>?19\rxum"

test "any record can be explored on any screen" (
  levels: List<Level>,
  choices: List<u8>,
  columns: Columns,
  rows: Rows,
) {
  var app = explore([20, 20] + levels.map(level => Int(level))), keys = ""
  for choice in choices.first_items(30) { keys.push_char(Char(all_keys[choice % all_keys.size])) }
  _ = press(edit app, keys, (columns, rows))
  expect app.selection() is not none or app.survey.listed.is_empty()
}

test "between samples, the cursor reads the nearer one" {
  expect shows(lines_after(explore(nested), "[h"), "Near 0.00° at 0d 00:00:00")
  expect shows(lines_after(explore(nested), "[l"), "Near 60.00° at 0d 00:01:00")
  expect shows(lines_after(explore(nested), "[ll"), "Near 60.00° at 0d 00:01:00")
}

// Wobbles by `swing` 1,200 times, and then leaps to `last`. Its times have microseconds.
fn wobbling(swing: degrees.Swing, last: degrees.Temperature) -> Explorer {
  var csv = ""
  for hour in 0..=2400 {
    value = if hour == 2400 { last } else { -20 - swing * (hour % 2) }
    csv.add("{Moment.epoch() + hour * 1h + 123_456us},{value}\n")
  }

  explore_csv(csv)
}

test "the count of cycles that aren't drawn is whole on a narrow screen" {
  var app = wobbling(1, 60)
  expect press(edit app, "", (72, 18)).text().contains("zoom for 1,200 more")
}

// Returns the words with a digit in them, on each line but those of the chart's picture, which is
// drawn to scale. Of the top line, only the overview depends on the width.
fn numbers_at(edit app: Explorer, keys: Str, size: (Int, Int)) -> List<List<Text>> {
  lines = screens.lines_of(press(edit app, keys, size))
  (lines[..2] + lines[status_line(lines)..]).map(line => {
    words = line.replace("┃", " ").words().map(word => Text(word))
    words.filter(word => word.bytes.any(byte => byte.is_digit()))
  })
}

test "a number on a narrow screen is the same as on a wide one, or is marked as cut" {
  (swing, last) = each<(degrees.Swing, degrees.Temperature)>((1, 60), (1, 1_000_000), (0.0007, -20))
  (keys, rows) = (each("", key_codes.end), each(18, 40))
  var app = wobbling(swing, last)
  wide = numbers_at(edit app, keys, (200, rows))
  for columns in 72..=84 {
    for line, words in numbers_at(edit app, keys, (columns, rows)) {
      expect words.filter(word => not wide[line].has(word) and not word.ends_with("…")) == []
    }
  }
}

type Hundredths = Int where 1 <= it <= 100_000

fn with_bins(app: Explorer, width: degrees.Degrees) -> Explorer {
  Explorer.new(app.record.value, app.joint.value, app.survey.threshold, histogram.Width(width))
}

fn beside_histogram(screen: tui.Frame) -> List<Text> {
  screens.split_off_histogram(screen).map(((rest, _)) => rest)
}

test "a chosen width changes nothing but the histogram, whatever keys are pressed" (
  levels: List<Level>,
  choices: List<u8>,
  hundredths: Hundredths,
) {
  var plain = explore([20, 30] + levels.map(level => Int(level))), keys = ""
  var binned = with_bins(plain, degrees.hundredth * hundredths)
  for choice in choices.first_items(12) { keys.push_char(Char(all_keys[choice % all_keys.size])) }
  (expected, found) = (press(edit plain, keys), press(edit binned, keys))
  expect binned.survey.value == plain.survey.value
  expect beside_histogram(found) == beside_histogram(expected)
}

test "the braces step through the bins that have cycles, and stop at each end" {
  // The list is 80°, 30°, 20°, 10° and 1°, of which the last two share a bin.
  (keys, position) =
    each((`{`, 1), (`{{`, 2), (`{{{`, 3), (`{{{{`, 3), (`{{{}`, 2), (`{}`, 0), (`}`, 0))
  var app = with_bins(explore(nested), 15)
  _ = press(edit app, keys)
  expect app.selected == position and app.window == explore(nested).window
}

test "they reach every cycle's bin on the smallest terminal" {
  var app = with_bins(explore(nested), 0.01)
  for range in ["30–30.01", "20–20.01", "10–10.01", "1–1.01"] {
    runs = press(edit app, `{`, (72, 18)).runs().flat_map(row => row)
    expect runs.any(run => run.style == palette.selected and run.text.trim().starts_with(range))
    expect runs.any(run => run.text.contains("≥"))
  }
}

test "they do nothing with no chosen width, or no cycles" {
  app = each(explore(nested), with_bins(explore(nested, 100), 5))
  expect lines_after(app, each(`{`, `}`)) == lines_after(app)
}
