// The screen as a whole. Its parts have their own tests, and the keys' are in navigation.tests and
// setting_aside.tests.
import /test/key_codes
import ./astm
import ./samples { explore, explore_csv, explore_example, nested, with_bins }
import ./screens { lines_after, press, shows, status_line }
import ./sheet
import ./sieve { Rules }

// The top line

test "the top of the screen sums up the record" {
  lines = lines_after(explore(nested))
  expect lines[0].starts_with("cell · 10 samples over 9m 0s")
  expect lines[1] == "Wear 0.440% of life · 3 full + 2 half cycles · noise < 0°"
}

// Returns the top line without the overview.
fn title_of(csv: Str, columns: Int = 80) -> Text {
  var app = explore_csv(csv)
  press(edit app, "", (columns, 24)).text().lines()[0].replace("█", "").trim()
}

test "missing readings are counted, if there are any" {
  expect title_of("0,20\n9,21\n") == "Temperature · 2 samples over 9s"
  expect title_of("0,20\n1,\n9,21\n") == "Temperature · 2 samples over 9s · 1 missing"
  expect title_of("t,a\n0,\n1,20\n2,NaN\n3,21\n4,\n") == "a · 2 samples over 2s · 3 missing"
}

test "only dates with a zone are said to be in UTC" {
  expect title_of("t,a\n2026-03-01 10:00,20\n2026-03-01 11:00,21\n") == "a · 2 samples over 1h 0m"
  expect title_of("t,a\n2026-03-01T10:00+02:00,20\n2026-03-01T11:00Z,21\n")
    == "a · 2 samples over 3h 0m · UTC"
}

test "a long name is cut short, and not what's said after it" {
  name = "Module 3 busbar joint thermocouple (°C)"
  csv = "t,{name}\n2026-03-01T10:00Z,20\n2026-03-01T11:00Z,\n2026-09-01T10:00Z,21\n"
  expect title_of(csv, 120) == "{name} · 2 samples over 184d 0h · 1 missing · UTC"
  title = title_of(csv, each(72, 80, 100))
  expect title.starts_with("Module 3 busbar joint") and title.ends_with("184d 0h · 1 missing · UTC")
}

test "the counts of missing and set-aside readings are whole on a narrow screen" {
  var csv = "t,cell\n"
  for hour in 0..3600 {
    csv.add("{Moment.epoch() + hour * 1h},{["20", "", "999"][hour % 3]}\n")
  }

  var app = explore_csv(csv, rules: Rules { max: 125 })
  for columns in 72..=84 {
    line = press(edit app, "", (columns, 18)).text().lines()[0]
    expect line.contains("1,200 samples")
      and line.contains(" · 1,200 missing · 1,200 set aside · UTC")
    expect line.contains("over 149d 21h") == (columns >= 73)
  }
}

test "the counts of missing and set-aside readings fit even when there are millions of each" {
  notes = " · 1,234,567 missing · 2,345,678 set aside · UTC"
  expect fit_title("cell", "15,552,001 samples", "180d 23h", notes, 66)
    == [Run { text: "15,552,001 samples{notes}" }]
}

test "the overview shows where the window is" {
  expect lines_after(explore(nested))[0].ends_with("█".repeat(20))
  expect lines_after(explore(nested), "[+")[0].ends_with(" " + "█".repeat(11) + "░".repeat(9))
}

// The totals

// Returns the total as it's shown after these keys.
fn total_after(take app: Explorer, keys: Str = "") -> Text {
  lines_after(app, keys)[1].cut_text(" · ").0
}

// The life table covers swings from 10° to 20°, and n degrees use n² / 100,000 of the life.
fn with_short_table(csv: Str, threshold: degrees.Swing = 0.5) -> Explorer {
  explore_csv(csv, threshold, joint: samples.table_10_to_20)
}

test "the threshold's keys change the totals" {
  expect lines_after(explore(nested, 10), ">")[1]
    == "Wear 0.430% of life · 1 full + 2 half cycles · noise < 20°"
  expect lines_after(explore(nested, 10), "><")[1].contains("2 full + 2 half")
  expect shows(lines_after(explore(nested, 50), ">"), "No swing reaches the noise threshold.")
}

test "a total of which a ninth is extrapolated is marked, until that's noise" {
  csv = "0,0\n1,10\n2,5\n3,20\n"
  expect total_after(with_short_table(csv), each("", "+l", "2+hh", ">>>>", ">>>>><"))
    == "Wear ~0.225% of life"
  expect total_after(with_short_table(csv), ">>>>>") == "Wear 0.200% of life"
  expect total_after(with_short_table(csv, 30)) == "Wear 0% of life"
}

test "a total is marked for swings above the table, but not for a small share" {
  expect total_after(with_short_table("0,0\n1,40\n")) == "Wear ~0.800% of life"
  expect total_after(with_short_table("0,0\n1,10\n2,6\n3,20\n")) == "Wear 0.216% of life"
}

type Mild = Int where 0 <= it <= 22
type Key = Int where 0 <= it <= 10

test "the total is marked just if over a tenth is extrapolated, whatever keys are pressed" (
  levels: List<Mild>,
  choices: List<Key>,
) {
  values = [0, 15] + levels.map(level => Int(level))
  csv = List.filled_by(values.size, at => "{at},{values[at]}\n").join("")
  var app = with_short_table(csv, each(1, 5))
  keys = choices.first_items(12).map(key => "+-0hlHLn]<>"[key..key + 1]).join("")
  line = press(edit app, keys).text().lines()[1]

  // Wear goes by the square of the swing, so the model needs only whole numbers.
  halves = astm.half_swings(values).filter(swing => F64(swing) >= F64(app.survey.threshold))
  outside = halves.filter(swing => swing < 10 or swing > 20)
  expect line.starts_with("Wear ~")
    == (outside.sum(swing => swing * swing) * 10 > halves.sum(swing => swing * swing))
}

test "exactly a tenth isn't marked, however the sums are rounded, and a little more is" {
  // A swing of a third of the size has a ninth of the wear.
  small = degrees.Swing.units(each(34..=66) * 100_000)
  expect not total_after(with_short_table("0,0\n1,{small * 3}\n2,{small * 2}\n")).contains("~")
  more = small * 2 - degrees.Swing.units(1)
  expect total_after(with_short_table("0,0\n1,{small * 3}\n2,{more}\n")).contains("~")
}

test "the example's total is only marked once it has a fault code" {
  csv = sheet.decode(samples.example_record)
  expect total_after(explore_example(csv)) == "Wear 0.807% of life"
  faulty = csv.replace("2026-01-05 00:10,5.41", "2026-01-05 00:10,9999")
  expect total_after(explore_example(faulty)) == "Wear ~101% of life"
}

// The chart, and the terminal's size

test "the cycles are drawn under the trace, and the rest are counted" {
  lines = lines_after(explore(nested))
  expect lines.any(
    line => line.contains("▼─") and line.contains("─80.00°─") and line.contains("─▼")
  )
  expect lines.any(
    line => line.contains("▲━") and line.contains("━30.00°━") and line.contains("▼┄")
  )
  expect shows(lines, "in view · zoom for 1 more")
}

test "a terminal that's too small says so" {
  var app = explore(nested)
  expect press(edit app, "", each((71, 24), (80, 17))).text().contains("at least 72 by 18")
  screen = press(edit app, "", (72, 18)).text()
  expect screen.contains("Near") and screen.contains("Swing °C") and screen.contains("q quit")
}

// Wobbles by `swing` 1,200 times, and then leaps to `last`. Its times have microseconds.
fn wobbling(swing: degrees.Swing, last: degrees.Temperature) -> Explorer {
  var csv = ""
  for hour in 0..=2400 {
    value = if hour == 2400 { last } else { -20 - swing * (hour % 2) }
    csv.add("{Moment.epoch() + hour * 1h + 123_456us},{value}\n")
  }

  explore_csv(csv)
}

test "the count of cycles that aren't drawn is whole on a narrow screen" {
  var app = wobbling(1, 60)
  expect press(edit app, "", (72, 18)).text().contains("zoom for 1,200 more")
}

// Returns the words with a digit in them, on each line but those of the chart's picture, which is
// drawn to scale. Of the top line, only the overview depends on the width.
fn numbers_at(edit app: Explorer, keys: Str, size: (Int, Int)) -> List<List<Text>> {
  lines = screens.lines_of(press(edit app, keys, size))
  (lines[..2] + lines[status_line(lines)..]).map(line => {
    words = line.replace("┃", " ").words().map(word => Text(word))
    words.filter(word => word.bytes.any(byte => byte.is_digit()))
  })
}

test "a number on a narrow screen is the same as on a wide one, or is marked as cut" {
  (swing, last) = each<(degrees.Swing, degrees.Temperature)>((1, 60), (1, 1_000_000), (0.0007, -20))
  (keys, rows) = (each("", key_codes.end), each(18, 40))
  var app = wobbling(swing, last)
  wide = numbers_at(edit app, keys, (200, rows))
  for columns in 72..=84 {
    for line, words in numbers_at(edit app, keys, (columns, rows)) {
      expect words.filter(word => not wide[line].has(word) and not word.ends_with("…")) == []
    }
  }
}

// Any record and any keys

type Level = Int where -273 <= it <= 1_000_000
type Columns = Int where 0 <= it <= 160
type Rows = Int where 0 <= it <= 50
type Hundredths = Int where 1 <= it <= 100_000

const all_keys = "npio,.[]+-0hlHL<>?19\rxum"

fn keys_for(choices: [u8]) -> Text {
  Text.from_chars(choices.map(choice => Char(all_keys[choice % all_keys.size])))
}

test "any record can be explored on any screen" (
  levels: List<Level>,
  choices: List<u8>,
  columns: Columns,
  rows: Rows,
) {
  var app = explore([20, 20] + levels.map(level => Int(level)))
  _ = press(edit app, keys_for(choices.first_items(30)), (columns, rows))
  expect app.selection() is not none or app.survey.listed.is_empty()
}

fn beside_histogram(screen: tui.Frame) -> List<Text> {
  screens.split_off_histogram(screen).map(((rest, _)) => rest)
}

test "a chosen width changes nothing but the histogram, whatever keys are pressed" (
  levels: List<Level>,
  choices: List<u8>,
  hundredths: Hundredths,
) {
  var plain = explore([20, 30] + levels.map(level => Int(level)))
  var binned = with_bins(plain, degrees.hundredth * hundredths)
  keys = keys_for(choices.first_items(12))
  (expected, found) = (press(edit plain, keys), press(edit binned, keys))
  expect binned.survey.value == plain.survey.value
  expect beside_histogram(found) == beside_histogram(expected)
}
