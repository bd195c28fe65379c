// Records that are long enough for the lanes to be laid out from batches of cycles.
import /test/key_codes { down }
import ../main { launch }
import ../screens

with main

fn record(last_second: Int, reading: fn(Int) -> Text) -> Text {
  List.filled_by(last_second + 1, second => "{second},{reading(second)}\n").join("")
}

test "the cycles that are too brief to draw are counted exactly, up to the window's edges" {
  (keys, hidden) = each(("", "100,000"), ("+", "50,001"))
  wobbles = record(200_000, second => "{20 + second % 2}")
  screen = launch(wobbles, events: [:keys(keys)]).screen().text()
  expect screen.contains("99,999 full + 2 half cycles")
    and screen.contains("zoom for {hidden} more")
}

// It climbs by a thousandth of a degree each second, but once drops from 50° to 30°.
fn sudden_drop() -> Text {
  record(100_000, second => {
    thousandths = if second <= 50_000 { second } else { second - 20_001 }
    "{thousandths / 1000}.{(thousandths % 1000).zero_pad(3)}"
  })
}

test "a cycle that drops in a second has a bar, if it takes long enough to close" {
  run = launch(sudden_drop())
  lines = screens.lines_of(run.screen())
  first_lane = lines.find_where(line => line.contains("cycles │")) else panic("there are no lanes")
  expect run.shows_wear("3.60%") and run.has_drawn(["1 full + 1 half cycles"])
  expect lines[first_lane + 1].contains("▼┄┄┄") and not run.has_drawn(["zoom for"])
}

test "a cycle that drops in a second is described by how long it takes to close" {
  screen = launch(sudden_drop(), events: [:keys(down)]).screen().text()
  expect screen.contains("#2 Cools 20.00° and closes in 5h 33m")
}
