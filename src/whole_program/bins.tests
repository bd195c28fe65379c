// The histogram's bins, with and without `--bin`.
import ../main { launch }
import ../outcome { Outcome }
import ../samples { example_record, example_table, spiked }
import ../screens

with main

// Returns the histogram's rows without their bars, separated by " / ".
fn bins(run: Outcome) -> Text {
  rows = screens.split_off_histogram(run.screen()).map(((_, row)) => {
    row.words().filter(word => word.char_list().any(char => char is not '█'..='▏')).join(" ")
  })

  top = rows.find_where(row => row.starts_with("Swing °C")) else return ""
  rows[top + 1..].filter(row => row != "").join(" / ")
}

// The fake terminal has no color, so what's selected is only bold.
fn highlights(run: Outcome, text: Str) -> Bool {
  run.screen().runs().any(row => row.any(part => part.style.bold and part.text.contains(text)))
}

const example_totals = "Wear 0.807% of life · 92 full + 5 half cycles"

test "--bin sets the bins' width, which stays after a resize" {
  (columns, rows) = each((80, 24), (120, 40), (72, 18))
  run = launch(example_record, "--bin 25", [:resize(columns, rows)], joint: example_table)
  expect run.exit_code == 0 and run.screen().text().lines()[rows - 1].contains("q quit")
  expect bins(run) == "0–25 78 1 10% / 25–50 12 0 33% / 50–75 2 2 32% / 75–100 0 2 25%"
  expect highlights(run, "75–100") and not highlights(run, "50–75")
  expect run.screen().text().contains(example_totals)
}

test "without --bin, the bins' width is chosen to fit" {
  run = launch(example_record, joint: example_table)
  expect run.exit_code == 0 and run.screen().text().contains(example_totals)
  expect bins(run).starts_with("0–15 63 1 2% / 15–30 18 0 11% / ")
}

test "with the same --bin, another sensor has the same bins" {
  run = launch(example_record, "--column coolant --bin 25", joint: example_table)
  expect run.exit_code == 0 and bins(run) == "0–25 45 1 37% / 25–50 0 4 63%"
}

test "the widest bin holds all of the example" {
  run = launch(example_record, "--bin 1000", joint: example_table)
  expect run.exit_code == 0 and bins(run) == "0–1000 92 5 100%"
}

test "a width is kept even if its bins don't all fit" {
  run = launch(example_record, "--bin 5", joint: example_table)
  expect run.exit_code == 0 and highlights(run, "75–80")
  expect bins(run)
    == "< 55 92 1 57% / 55–60 0 0 / 60–65 0 0 / 65–70 0 0 / 70–75 0 2 18% / 75–80 0 2 25%"
}

test "the narrowest bin is a hundredth" {
  run = launch("0,20 / 1,20.01", "--noise 0 --bin {each("0.01", "0.010")}")
  expect run.exit_code == 0 and bins(run) == "0–0.01 0 0 / 0.01–0.02 0 1 100%"
}

test "a width that isn't whole hundredths from 0.01 to 1000 is a wrong option" {
  width =
    each("0", "-5", "0.015", "1000.01", "wide", "0.009", "0.0100001", "NaN", "9".repeat(30), "")
  expect launch(example_record, "--bin {width}", joint: example_table).is_wrong_option("--bin")
}

test "the bins' width stays when the threshold changes" {
  (keys, expected) = each(
    ("", "0–10 0 0 / 10–20 1 0 18% / 20–30 0 0 / 30–40 0 1 82%"),
    (">", "0–10 0 0 / 10–20 0 0 / 20–30 0 0 / 30–40 0 1 100%"),
    (">>>", ""),
  )
  run = launch("0,20 / 1,40 / 2,30 / 3,50", "--bin 10 --noise 10", [:keys(keys)])
  expect run.exit_code == 0 and bins(run) == expected
  expect run.screen().text().contains("No swing reaches") == (expected == "")
  expect run.screen().text().contains("Swing °C") == (expected != "")
}

test "the bins' width stays when a reading is set aside and put back" {
  at_first = "0–25 0 1 4% / 25–50 0 0 / 50–75 0 2 96%"
  (keys, expected) = each(("", at_first), ("]x", "0–25 1 0 18% / 25–50 0 1 82%"), ("]xu", at_first))
  run = launch(spiked, "--bin 25", [:keys(keys)])
  expect run.exit_code == 0 and bins(run) == expected
}

test "a swing on a chosen bound is in the bin above it, and one just short is below" {
  run = launch("0,20 / 1,20.3 / 2,20.001 / 3,20.2", "--bin 0.1 --noise 0")
  expect run.exit_code == 0
  expect bins(run) == "0–0.1 0 0 / 0.1–0.2 0 1 18% / 0.2–0.3 0 1 41% / 0.3–0.4 0 1 41%"
}
