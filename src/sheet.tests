import ./life
import ./recording

// The ways in which people and spreadsheets write a number, of which only the first can be read.
const spellings = ["#", "#,5", "#,0E+00", "# °C", "#s", "# 000", "<#", "≥ #", "~#", "−#", "(#)"]

fn life_outcome(text: Str) -> Text {
  joint = life.parse(text) catch problem { return problem.reason }
  "{joint.wear(5)}"
}

fn record_outcome(text: Str) -> Text {
  record = recording.parse(text) catch problem { return problem.reason }
  "{record.temperatures} and {record.missing} missing"
}

test "a first row of data is read or refused just as it would be under a heading" {
  first = each(spellings).replace("#", "5")
  second = each(spellings[..] + ["", "none", "∞"]).replace("#", "900")
  rows = "{first};{second}\n10;500\n20;40\n"
  expect life_outcome(rows) == life_outcome("swing;cycles\n{rows}")
  expect record_outcome(rows) == record_outcome("time;cell\n{rows}")
}

test "a heading may have digits in it, or be blank" {
  heading = "{each("t1", "ΔT (°C)", "时间1", "# time", "")};{each("101 (C)", "50% life", "")}"
  rows = "10;500\n20;40\n"
  expect life_outcome("{heading}\n{rows}") == life_outcome(rows)
  expect record_outcome("{heading}\n{rows}") == "[500.000000, 40.000000] and 0 missing"
}
