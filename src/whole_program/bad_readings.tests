// Setting readings aside by option, and the line of options that's printed for those set aside by
// eye.
import /test/key_codes { ctrl_c }
import ../main { launch }
import ../samples { example_record, example_table, faulty_example, spiked }

with main

fn with_fault(code: Str) -> Text { "0,20 / 1,40 / 2,{code} / 3,30 / 4, / 5,50" }

test "with no limits, nothing is set aside" {
  run = launch(with_fault("-127"))
  expect run.shows_wear("~29.8%") and not run.has_drawn(["set aside"])
}

test "a reading beyond a limit is set aside" {
  options =
    each("--min -40", "--min 20 --max 50", "--min -40 --skip 2/2 --skip 3.5/4.5 --skip 90/99")
  run = launch(with_fault(each("-127", "-9999")), options)
  expect run.shows_wear("0.550%")
  expect run.has_drawn([
    "4 samples over 5s · 1 missing · 1 set aside",
    " · 1 full + 1 half cycles",
    "50.00°┤",
    "20.00°┤",
    "×",
  ])
}

test "a bad reading that isn't beyond a limit is still refused" {
  (code, options) = each(
    ("-9999", "--max 125"),
    ("-9999", "--spike 5 --skip 2/2"),
    ("oops", "--min -40 --max 125"),
    ("oops", "--spike 5 --skip 2/2"),
  )
  expect launch(with_fault(code), options)
    .is_refusal("pack.csv: line 3: \"{code}\" isn't a temperature from -273.15 to 1,000,000 °C")
}

test "if fewer than two readings are left, the refusal says how many were set aside" {
  (options, count) = each(
    ("--min 45", 4),
    ("--min 40 --max 40", 4),
    ("--min 99", 5),
    ("--skip -1/3", 4),
    ("--min 45 --skip 0/5", 5),
  )
  expect launch(with_fault("-127"), options)
    .is_refusal("pack.csv: a record needs at least two temperatures, but {count} were set aside")
}

test "a limit, a spike or a stretch that makes no sense is a wrong option" {
  (options, message) = each(
    ("--min 50 --max 40", "--min is above --max"),
    ("--max hot", "--max"),
    ("--spike 0", "has to be more than 0"),
    ("--spike -1", "has to be more than 0"),
    ("--skip 3/2", "has to be FROM/TO"),
    ("--skip 3", "has to be FROM/TO"),
    ("--skip 2026-01-01/2026-01-02", "but the record has a number of seconds"),
    ("--min 45 --skip 1970-01-01/1970-01-02", "--skip has a date with no time zone"),
  )
  expect launch(with_fault("-127"), options).is_wrong_option(message)
}

test "a spike is set aside" {
  (rows, options, count, wear) = each(
    ("0,20 / 1,85 / 2,-127 / 3,25 / 4,44", "--min -40 --spike 59", 2, "0.288%"),
    ("0,20 / 1,85 / 2,-127 / 3,25 / 4,44", "--min -40 --spike 60", 1, "4.09%"),
    ("0,85 / 1,20 / 2,85 / 3,85 / 4,20", "--spike 10", 1, "2.11%"),
    ("0,20 / 1,60 / 2,100 / 3,20", "--spike 30", 1, "1.60%"),
    ("0,20 / 1,80 / 2,80 / 3,20 / 4,40", "--spike 30 --skip 2/2", 1, "3.80%"),
  )
  run = launch(rows, options)
  expect run.has_drawn(["· {count} set aside"]) and run.shows_wear(wear)
}

test "a set-aside reading before the first kept one or after the last is counted, but has no ×" {
  run = launch("0,850 / 1,20 / 2,850 / 3,40 / 4,850", "--max 125")
  expect run.has_drawn(["2 samples over 2s · 3 set aside"]) and run.shows_wear("0.200%")
  expect run.screen().text().count("×") == 1
}

test "seconds are rounded to the nearest microsecond before they're compared with a stretch" {
  run = launch("0,20 / 0.9999999,90 / 2,40", "--skip 1/1")
  expect run.has_drawn(["· 1 set aside"]) and run.shows_wear("0.200%")
}

test "a date is rounded down to a microsecond before it's compared with a stretch" {
  rows = "2026-03-01 10:00:00,20 / 2026-03-01 10:00:00.9999999,90 / 2026-03-01 10:00:02,40"
  run = launch(rows, "--skip 2026-03-01T10:00:01/2026-03-01T10:00:01")
  expect not run.has_drawn(["set aside"]) and run.shows_wear("3.70%")
}

test "a date alone means midnight, so one date to the next skips one day" {
  run = launch(example_record, "--skip=2026-01-10/2026-01-11", joint: example_table)

  // There are six readings an hour, and both midnights are included.
  expect run.exit_code == 0 and run.has_drawn(["· 145 set aside"])
}

test "one bad reading swamps the example's wear" {
  expect launch(faulty_example(), joint: example_table).shows_wear("~101%")
}

test "each way of setting the example's bad reading aside gives its wear back" {
  (option, keys) = each(
    ("--max=125", ""),
    ("--spike=20", ""),
    ("--skip=2026-01-10T12:00/2026-01-10T12:00", ""),
    ("", "1]x"),
  )
  run = launch(faulty_example(), option, [:keys(keys)], joint: example_table)
  expect run.shows_wear("0.807%")
  expect run.has_drawn(["2,016 samples over 14d 0h · 1 set aside", " · 92 full + 5 half cycles"])
}

// The line that's printed

test "q or Ctrl-C prints an option for each x that's in force, and leaves the files alone" {
  (keys, line) = each(
    ("]x]x", "--skip=2/2 --skip=4/4\n"),
    ("]x[x", "--skip=2/2 --skip=0/0\n"),
    ("]x]xu", "--skip=2/2\n"),
    ("]x]xuuu", ""),
    ("]m", ""),
    ("2]m[x[m]x", "--skip=2/3\n"),
  )
  (quit, code) = each<(Text, u8)>(("q", 0), (ctrl_c, 130), ("?{ctrl_c}", 130))
  run = launch(spiked, quit: keys + quit)
  expect run.exit_code == code and run.printed() == line
  expect Fs.files.size == 2 and Fs.files.get("pack.csv") == spiked.bytes
}

test "a --skip isn't undone by u, or printed again" {
  run = launch(spiked, "--skip=2/3", quit: "uq")
  expect run.shows_wear("0.450%") and not run.has_drawn(["4.45%"]) and run.printed() == ""
}

test "no --skip is printed after a signal" {
  run = launch(spiked, events: [:keys("]x"), :signal(:term)], quit: "")
  expect run.has_drawn(["Wear 0.550% of life"]) and run.printed() == ""
}

test "the line that's printed sets the same reading aside, in each kind of time" {
  rows = each(
    "2026-03-01T10:00:00+01:00,20 / 2026-03-01T10:00:00.25+01:00,90 / 2026-03-01T10:00:00.5+01:00,40",
    "2026-03-01 10:00,20 / 2026-03-01 10:00:00.000001,90 / 2026-03-01 10:00:00.000002,40",
    "-2,20 / -1.5,90 / 0,40",
  )
  by_eye = launch(rows, quit: "]xq")
  by_option = launch(rows, by_eye.printed())
  expect by_eye.exit_code == 0
  expect by_option.has_drawn(["· 1 set aside"]) and by_option.shows_wear("0.200%")
}
