// The noise threshold, as `--noise` gives it and as `<` and `>` change it.
import ../main { launch }
import ../outcome { Outcome }
import ../samples { example_record, example_table }

with main

fn totals(run: Outcome) -> Text { run.screen().text().lines()[1] }

test "the options choose the sensor and the threshold" {
  run = launch("t,a,b / 0,1,0 / 1,1,9 / 2,1,7 / 3,1,20", "--column b --noise 2.25")
  expect run.exit_code == 0 and run.has_drawn(["0 full + 1 half cycles · noise < 2.25°"])
}

test "the example's coolant has its own wear, with the options' short names" {
  run = launch(example_record, "-c coolant -n 0.7", joint: example_table)
  expect totals(run) == "Wear 0.0877% of life · 40 full + 5 half cycles · noise < 0.7°"
}

test "a negative threshold is refused" {
  expect launch(options: "--noise=-1").is_wrong_option("--noise")
}

test "< and > come back to the threshold that --noise gave" {
  (keys, full, threshold) = each(
    ("", 90, "0.7"),
    (">", 85, "1"),
    ("><", 90, "0.7"),
    ("><<", 92, "0.5"),
    ("><<>", 90, "0.7"),
    ("><<>]xu><", 90, "0.7"),
  )
  run = launch(example_record, "--noise 0.7", [:keys(keys)], joint: example_table)
  expect run.exit_code == 0
  expect totals(run).contains(" {full} full") and totals(run).ends_with("noise < {threshold}°")
}

test "the threshold that --noise gave may be beyond the other steps, or one of them" {
  (options, keys, threshold) = each(
    ("--noise 500", "<", "100"),
    ("--noise 500", "<>", "500"),
    ("--noise 500", "<>>", "500"),
    ("--noise 1", "<", "0.5"),
    ("", ">", "1"),
  )
  run = launch(example_record, options, [:keys(keys)], joint: example_table)
  expect run.exit_code == 0 and totals(run).ends_with("noise < {threshold}°")
}
