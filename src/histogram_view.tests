import ./samples { explore, nested }

type Level = Int where -40 <= it <= 85
type Rows = Int where 2 <= it <= 30

// Returns the words on each row that's drawn.
fn drawn(
  found: Survey,
  rows: Int,
  width: Width? = none,
  selection: Rated? = none,
) -> List<List<Text>> {
  var frame = Frame.new((40, rows))
  draw(edit frame, found, selection, width)
  frame.text()
    .lines()
    .filter(line => not line.is_blank())
    .map(line => line.words().map(word => Text(word)))
}

test "each bin has its counts, its share of the wear and a bar" {
  expect drawn(explore(nested).survey.value, 5).map(words => words.join(" ")) == [
    "Swing °C Full Half Wear",
    "0–25 2 1 7% ████████████████",
    "25–50 1 0 20% █████▍",
    "50–75 0 0",
    "75–100 0 1 73% █████▍",
  ]
}

test "the columns line up, and only the selected cycle's bin is highlighted" {
  found = explore(nested).survey
  var frame = Frame.new((24, 5))
  draw(edit frame, found.value, found.listed[1])
  highlighted = frame.runs().flat_map(runs => runs.filter(run => run.style == palette.selected))
  expect frame.text().lines()[0] == "Swing °C Full Half Wear"
  expect highlighted.map(run => run.text).join("") == "   25–50    1    0  20%"
}

test "the numbers on the screen match the listed cycles" (
  levels: List<Level>,
  threshold: u8,
  rows: Rows,
) {
  found = explore([0, 85] + levels.map(level => Int(level)), degrees.Swing(threshold % 50)).survey
  var total = 0
  for words in drawn(found.value, rows)[1..] {
    bounds = words[0].split_text("–").map(bound => read_swing(bound))
    inside = found.listed.filter(item => bounds[0] <= item.cycle.swing < bounds[1])
    expect words[1].to_int() == inside.count(item => item.cycle.is_full())
    expect words[2].to_int() == inside.count(item => not item.cycle.is_full())
    total += inside.size
  }

  expect total == found.listed.size
}

test "a swing of 0.126° is listed as one that's in its bin" {
  found = samples.explore_csv("0,20\n1,20.126\n").survey
  bin = drawn(found.value, 7).last() else panic("no bins")
  low = read_swing(bin[0].cut_text("–").0)
  expect labels.swing(found.listed[0].cycle.swing) == "0.12°" and low <= 0.12
}

type Millionths = Int where 1 <= it <= 999_999

test "the printed swings fall in the printed bins as they're counted" (
  swings: List<Millionths>,
  rows: Rows,
) {
  scale = each(1, 3, 10, 100)
  var csv = "0,0\n1,0\n"
  for at, units in swings {
    csv.add("{2 * at + 2},{degrees.Degrees.units(units * scale / 10)}\n{2 * at + 3},0\n")
  }

  found = samples.explore_csv(csv).survey
  if found.listed.is_empty() { return }
  printed = found.listed.map(item => read_swing(labels.swing(item.cycle.swing).trim_suffix("°")))
  for words in drawn(found.value, rows)[1..] {
    bounds = words[0].split_text("–").map(bound => read_swing(bound))
    counted = words[1..3].sum(word => word.to_int() else panic("a count"))
    expect counted == printed.count(swing => bounds[0] <= swing < bounds[1])
  }
}

test "bins that are out of view are added up with no bar, and still set the bars' scale" {
  found = explore(nested).survey
  expect drawn(found.value, 4, 15, found.listed[1]).map(words => words.join(" "))
    == ["Swing °C Full Half Wear", "< 30 2 1 7%", "30–45 1 0 20% ████████", "≥ 45 0 1 73%"]
}

type Hundredths = Int where 1 <= it <= 3000
type Roomy = Int where 4 <= it <= 30

test "with a chosen width, the rows count each listed cycle once, and show the selected one's bin" (
  levels: List<Level>,
  hundredths: Hundredths,
  rows: Roomy,
  choice: u8,
) {
  found = explore([0, 85] + levels.map(level => Int(level))).survey
  (width, selection) =
    (Width(degrees.hundredth * hundredths), found.listed[choice % found.listed.size])
  var next: degrees.Swing = 0, total = 0
  for words in drawn(found.value, rows, width, selection)[1..] {
    (low, high, at) = match words[0] {
      "<" => (read_swing("0"), read_swing(words[1]), 2)
      "≥" => (read_swing(words[1]), read_swing("1000"), 2)
      else => {
        bounds = words[0].split_text("–").map(bound => read_swing(bound))
        expect bounds[0].units % width.units == 0 and bounds[1] - bounds[0] == width
        (bounds[0], bounds[1], 1)
      }
    }

    inside = found.listed.filter(item => low <= item.cycle.swing < high)
    expect low == next
    expect words[at].to_int() == inside.count(item => item.cycle.is_full())
    expect words[at + 1].to_int() == inside.count(item => not item.cycle.is_full())
    if low <= selection.cycle.swing < high { expect words[0].contains("–") }
    next = high
    total += inside.size
  }

  expect total == found.listed.size
}

fn read_swing(text: Str) -> degrees.Swing { degrees.parse_swing(text) else panic("not a swing") }
