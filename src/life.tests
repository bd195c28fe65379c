import unicode

// Life falls with the square of the swing up to 20, and with its cube from there.
const bent = "swing, cycles\n10, 40000\n20, 1e4\n40, 1250\n"

fn refusal(text: Str) -> Text {
  _ = parse(text) catch problem { return problem.message() }
  "accepted"
}

fn has_life(joint: LifeTable, swing: Swing, cycles: F64) -> Bool {
  (joint.wear(swing) * cycles - 1.0).abs() < 1e-12
}

test "a swing in the table has exactly its row's life" {
  joint = parse(each(bent, "40,1250\n10,40000\n20,10000"))
  expect joint.wear(10) == 1.0 / 40000.0 and joint.wear(20) == 1.0 / 10000.0
  expect joint.wear(40) == 1.0 / 1250.0
}

test "a swing between two rows follows their slope" {
  expect has_life(parse(bent), 16, 15625.0) and has_life(parse(bent), 25, 5120.0)
}

test "a swing outside the table follows the nearest slope" {
  joint = parse(bent)
  expect has_life(joint, 1, 4_000_000.0) and has_life(joint, 100, 80.0)
  expect joint.covers(10) and joint.covers(40)
  expect not joint.covers(9.999999) and not joint.covers(40.000001)
}

test "one cycle uses up a whole life at most" { expect parse(bent).wear(1000) == 1.0 }

test "even a cliff or a flat table gives a share from 0 to 1" (swing: Swing) {
  joint = parse(each("999999.999999,1e308\n1000000,1", "0.000001,1e308\n0.000002,1", "1,5\n2,5"))
  expect 0.0 <= joint.wear(swing) <= 1.0
}

test "a larger swing never wears less" {
  joint = parse(bent)
  for tenths in 1..5000 {
    expect joint.wear(Swing.units(tenths * 100_000))
      <= joint.wear(Swing.units((tenths + 1) * 100_000))
  }
}

// Each row's swing is some tenths of a degree more than the last's, and its life a percentage of
// it.
type Tenths = Int where 1 <= it <= 300
type Percent = Int where 5 <= it <= 100
type Steps = List<(Tenths, Percent)> where 2 <= it.size <= 6

data Point { tenths: Int, cycles: F64 }

fn points_of(steps: Steps) -> List<Point> {
  var points = List<Point>(), point = Point { tenths: 0, cycles: 1e9 }
  for (tenths, percent) in steps {
    point = Point { tenths: point.tenths + tenths, cycles: point.cycles * (F64(percent) / 100.0) }
    points.push(point)
  }

  points
}

// A model of the life, as a weighted mean of the logarithms of two rows' lives.
fn modeled_life(points: [Point], tenths: Int) -> F64 {
  var above = 1
  while above < points.size - 1 and points[above].tenths < tenths { above += 1 }
  (a, b) = (points[above - 1], points[above])
  weight = (F64(tenths).ln() - F64(a.tenths).ln()) / (F64(b.tenths).ln() - F64(a.tenths).ln())
  max(((1.0 - weight) * a.cycles.ln() + weight * b.cycles.ln()).exp(), 1.0)
}

test "any table gives the model's life, and no less wear for a larger swing" (steps: Steps) {
  points = points_of(steps)
  joint = parse(points.reversed().map(point => "{point.tenths}e-1,{point.cycles}e0\n").join(""))
  var previous = 0.0
  for tenths in 1..points[points.size - 1].tenths + 100 {
    (wear, modeled) =
      (joint.wear(Swing.units(tenths * 100_000)), 1.0 / modeled_life(points, tenths))

    // Far below a steep table, wear is too small for a float to keep its digits.
    expect (wear - modeled).abs() <= modeled * 1e-8 + 1e-300
    expect wear >= previous
    previous = wear
  }
}

test "a table that makes no sense is refused" {
  expect refusal(each("", "swing,cycles\n10,500")) == "a life table needs at least two rows"
  expect refusal("10,500\n10,400") == "line 2: line 1 already has this swing"
  expect refusal("20,900\n10,500")
    == "line 1: a joint can't survive more of these than of the smaller swing on line 2"
  expect refusal("10,1,000\n20,5") == "line 1: a row needs just a swing and a number of cycles"
}

test "a swing or a life that makes no sense is refused, even in the first row" {
  swing = each("0", "-5", "1O")
  cycles = each("0", "0.5", "inf", "NaN", "many")
  expect refusal("{swing},500\n20,9")
    == "line 1: \"{swing}\" isn't a possible swing of more than 0 °C"
  expect refusal("10,{cycles}\n20,9")
    == "line 1: \"{cycles}\" isn't a number of cycles of 1 or more"
}

test "a first row with two bad numbers isn't taken for a heading" {
  expect refusal("80,5;4,8E+02\n10;160000\n20;26000\n")
    == "line 1: \"80,5\" isn't a possible swing of more than 0 °C"
}

// What a column holds. An amplitude is half of a swing, and a cycle has two reversals.
type Quantity = swing | amplitude | cycles | reversals

// Some of the swing's have a word for the life inside a longer word.
fn headings_for(quantity: Quantity) -> List<Text> {
  match quantity {
    :swing => ["swing", "ΔT", "cycle range", "Spanne", "Ån", "lifetime range", "halfamplitude"]
    :amplitude => ["amplitude", "amplitudes"]
    :cycles => ["cycles", "life", "N", "Nf"]
    :reversals => ["reversals", "life in reversals"]
  }
}

fn cell_for(quantity: Quantity, swing: Int, cycles: Int) -> Int {
  match quantity {
    :swing => swing
    :amplitude => swing / 2
    :cycles => cycles
    :reversals => cycles * 2
  }
}

// The ways in which a heading may be dressed up.
type Case = as_is | lower | upper
data Dress { heading: u8, frame: u8, case: Case }

const frames = ["#", " # ", "#_50", "T2#", "joint #", "(#)", "#/1", "test—#—mean"]

fn Dress.of(self, quantity: Quantity) -> Text {
  headings = headings_for(quantity)
  text = frames[@frame % frames.size].replace("#", headings[@heading % headings.size])
  match @case {
    :as_is => text
    :lower => unicode.lower(text)
    :upper => unicode.upper(text)
  }
}

test "a table that does what its headings say has its writer's lives, or is refused" (
  left: Dress,
  right: Dress,
) {
  (size, life) = (each(Quantity.swing, :amplitude), each(Quantity.cycles, :reversals))
  (first, second) = each((size, life), (life, size))
  var text = "\n{left.of(first)},{right.of(second)}\n"
  for (swing, cycles) in [(10, 1000), (20, 250)] {
    text.add("{cell_for(first, swing, cycles)},{cell_for(second, swing, cycles)}\n")
  }

  if first is :swing and second is :cycles {
    expect has_life(parse(text), 10, 1000.0) and has_life(parse(text), 20, 250.0)
  } else {
    at_fault = if first is :swing { right.of(second) } else { left.of(first) }
    expect refusal(text).starts_with("line 2: \"{at_fault.trim()}\" ")
  }
}

// Returns the life that's read from a cell, or none if it's refused.
fn life_in(cell: Str, separator: Str = ";") -> F64? {
  joint = parse("10{separator}1e15\n20{separator}{cell}\n") catch _ { return none }
  joint.rows[1].cycles
}

type Whole = Int where 1 <= it <= 999_999_999
type Digits = Int where 1 <= it <= 9

// Keeps the first few digits, so that short numbers are as likely as long ones.
fn shortened(whole: Whole, digits: Digits) -> Int {
  "{whole}".first_bytes(digits).to_int() else panic("those are digits")
}

test "a whole life is read as its writer meant it or is refused, however it's grouped" (
  whole: Whole,
  digits: Digits,
) {
  cycles = shortened(whole, digits)
  cell = cycles.with_commas().replace(",", each("", ".", ",", " ", "'"))
  found = life_in(each(" {cell} ", "\"{cell}\""), ";")
  expect found == if cell == "{cycles}" { F64(cycles) } else { none }
}

test "a decimal life is refused just if a whole one could look the same" (
  whole: Whole,
  digits: Digits,
  fraction: Whole,
) {
  before = shortened(whole, digits)
  after = fraction.zero_pad(9).last_bytes(each(1..=6))
  cell = "{before}.{after}"
  grouped = "{before}{after}".to_int()?.with_commas().replace(",", ".")
  separator = each(",", ";", "\t")
  expect life_in(cell, separator) == if grouped == cell { none } else { cell.to_float() }
  expect life_in("{cell}e0", separator) == cell.to_float()
}

type Thousands = Int where 1_000 <= it <= 999_999

test "each spelling of a life that the refusal offers is read as one of its meanings" (
  cycles: Thousands,
) {
  cell = cycles.with_commas().replace(",", ".")
  message = refusal("10;{cell}\n20;1\n")
  offers = message.cut_text("Write ").1 else ""
  expect offers.split_text(" or ").map(offer => life_in(offer)) == [F64(cycles), cell.to_float()]
}
