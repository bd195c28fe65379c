// The table of how many swings of each size a joint should survive, and the wear that follows.
import ./degrees { Swing }
import ./heading
import ./separator
import ./sheet { Problem }

type Row { line: Size, swing: Swing, cycles: F64 }
  claim @swing > 0 and @cycles.is_finite() and @cycles >= 1.0

// A share of a joint's life. It's never NaN, so any two can be ranked.
pub type Wear = F64 where 0.0 <= it <= 1.0

pub type LifeTable { rows: List<Row> } where rows.size >= 2
  // The rows run from the smallest swing to the largest, and life never grows along them.
  claim every at in 1..@rows.size {
    @rows[at - 1].swing < @rows[at].swing and @rows[at - 1].cycles >= @rows[at].cycles
  }

// Reads rows of a swing and the number of such cycles that a joint survives, in any order.
pub fn parse(text: Str) -> LifeTable {
  var rows = List<Row>()
  sheet.each_row(text, separator.find(text), needs_headings: false, (line, kind, cells) => {
    [swing, cycles] = cells
      else fail Problem { line, reason: "a row needs just a swing and a number of cycles" }

    match kind {
      :headings => check_headings(line, swing.trim(), cycles.trim())
      :values => rows.push(parse_row(line, swing.trim(), cycles.trim()))
    }
  })

  if rows.size < 2 {
    fail Problem { reason: "a life table needs at least two rows" }
  }

  rows.sort_by(row => row.swing)
  for at in 1..rows.size { check_order(rows[at - 1], rows[at]) }
  LifeTable { rows }
}

// Refuses headings which say that the columns aren't what they'd be read as.
fn check_headings(line: Size, first: Str, second: Str) {
  if heading.names_life(first) and not heading.names_life(second) {
    fail Problem { line, reason: "\"{first}\" names the life, but the swing comes first" }
  }

  for cell in [first, second] {
    if heading.names_halves(cell) {
      needed = "the table takes whole swings, from valley to peak, and whole cycles"
      fail Problem { line, reason: "\"{cell}\" names half swings or half cycles, but {needed}" }
    }
  }

  heading.check_unit(line, first)
}

fn parse_row(line: Size, swing_text: Str, cycles_text: Str) -> Row {
  swing = parse_swing(swing_text)
    else fail Problem { line, reason: "\"{swing_text}\" isn't a possible swing of more than 0 °C" }

  check_point(line, cycles_text)
  cycles = parse_cycles(cycles_text)
    else fail Problem { line, reason: "\"{cycles_text}\" isn't a number of cycles of 1 or more" }

  Row { line, swing, cycles }
}

fn parse_swing(text: Str) -> Swing? {
  swing = try degrees.parse_swing(text)
  if swing > 0 { swing } else { none }
}

// Refuses a life such as `160.000`, since many countries write a point between the thousands.
fn check_point(line: Size, text: Str) {
  (before, some(after)) = text.cut('.') else return
  if not (1 <= before.size <= 3 and after.size == 3) { return }
  whole = "{before}{after}".parse_digits(10) else return

  // With any other number of places, it can only be a decimal.
  decimal = if after.ends_with("0") { text.without_trailing_zeros() } else { "{text}0" }
  ways = "in two ways, with a thousands point or a decimal point"
  fail Problem { line, reason: "\"{text}\" could be read {ways}. Write {whole} or {decimal}" }
}

fn parse_cycles(text: Str) -> F64? {
  cycles = try text.to_float()
  if cycles.is_finite() and cycles >= 1.0 { cycles } else { none }
}

fn check_order(smaller: Row, larger: Row) {
  if larger.swing == smaller.swing {
    fail Problem { line: larger.line, reason: "line {smaller.line} already has this swing" }
  }

  if larger.cycles > smaller.cycles {
    reason = "a joint can't survive more of these than of the smaller swing on line {smaller.line}"
    fail Problem { line: larger.line, reason }
  }
}

// Returns false if the wear of this swing has to be extrapolated.
pub fn LifeTable.covers(self, swing: Swing) -> Bool {
  claim result == (@rows.any(row => row.swing <= swing) and @rows.any(row => row.swing >= swing))

  @rows[0].swing <= swing <= @rows[@rows.size - 1].swing
}

// The swing is between the row at `at` and the next, or is beyond them at an end of the table.
spec fn are_nearest(rows: [Row], at: Int, swing: Swing) -> Bool {
  0 <= at < rows.size - 1
    and (at == 0 or rows[at].swing <= swing)
    and (at == rows.size - 2 or swing < rows[at + 1].swing)
}

// Returns the share of a joint's life that one full cycle uses up, by Miner's rule. Life follows a
// straight line on log-log axes through the two nearest rows, as the Coffin-Manson law has it.
pub fn LifeTable.wear(self, swing: Swing) -> Wear {
  claim every row in @rows {
    if row.swing == swing { result == 1.0 / row.cycles }
  }

  claim any at in 0..@rows.size - 1 {
    are_nearest(@rows, at, swing) and result == wear_on_line(@rows[at], @rows[at + 1], swing)
  }

  rows_up_to = @rows.partition_point(row => row.swing <= swing)
  pair = (rows_up_to - 1).clamp(0, @rows.size - 2)
  wear_on_line(@rows[pair], @rows[pair + 1], swing)
}

// The prover can't follow `ln` and `pow`, so life.tests checks the rest of the line.
fn wear_on_line(low: Row, high: Row, swing: Swing) -> Wear {
  proved require low.swing < high.swing
  claim if swing == low.swing { result == 1.0 / low.cycles }
  claim if swing == high.swing { result == 1.0 / high.cycles }

  exponent = (low.cycles / high.cycles).ln() / (F64(high.swing) / F64(low.swing)).ln()
  base = if swing >= high.swing { high } else { low }
  if swing == base.swing { return 1.0 / base.cycles }
  share = (F64(swing) / F64(base.swing)).pow(exponent) / base.cycles

  // Far beyond the table the line falls below one cycle, but a joint can only break once.
  min(share, 1.0)
}
