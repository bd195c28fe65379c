import /test/key_codes { down, home, page_down, page_up, up }
import ./samples { example_with, explore, explore_example, faulty_example, nested }
import ./screens { lines_after, lines_of, press, render, shows, tables_in }
import ./view

test "the cycles are listed by wear, and extrapolated wear is marked" {
  rows = tables_in(lines_after(explore(nested)))
  expect rows[0].starts_with("# Swing Cycle Wear Starts")
  for at, row in [
    "1 80.00° ▲ half 0.320% 0d 00:00:00",
    "2 30.00° ▼ full 0.0900% 0d 00:01:00",
    "3 20.00° ▼ half 0.0200% 0d 00:08:00",
    "4 10.00° ▲ full 0.0100% 0d 00:02:00",
    "5 1.00° ▲ full ~1.0e-4% 0d 00:04:00",
  ] {
    expect rows[1 + at].starts_with(row)
  }
}

test "in the list, a cycle that heats is red and one that cools is cyan" {
  var app = explore(nested)
  runs = press(edit app, "").runs().flat_map(row => row)
  kinds = runs.filter(run => run.text.trim() is "▲ full" | "▲ half" | "▼ full" | "▼ half")
  (red, cyan) = (tui.Style { color: :red }, tui.Style { color: :cyan })

  // The first row is selected, and has the list's highlight instead.
  expect kinds.map(run => run.style) == [cyan, cyan, red, red]
}

test "the selected cycle is described by the moments that made it" {
  lines = lines_after(explore(nested), down)
  expect lines.has("#2 Cools 30.00° and closes in 6m 0s · life 1,111 cycles")
  expect lines.has("[ 60.00° at 0d 00:01:00 ] 30.00° at 0d 00:06:00")
  expect shows(lines_after(explore(nested)), "#1 Heats 80.00° in 8m 0s, and doesn't close")
  expect shows(lines_after(explore(nested), down.repeat(9)), "life ~1,000,000 (extrapolated)")
}

fn faulty() -> Explorer { explore_example(faulty_example()) }

// Returns the list's rows as they're spaced, with the histogram beside them.
fn list_after(take app: Explorer, keys: Str = "") -> List<Text> {
  tables_in(lines_of(press(edit app, keys)))
}

test "start times are whole again once a spike is set aside, and u puts the list back" {
  lines = lines_after(faulty(), "1]x")
  expect lines[1].starts_with("Wear 0.807%")
  expect tables_in(lines)[1].starts_with("1 79.38° ▼ half 0.102% 2026-01-06 11:30:00")
  expect list_after(faulty(), "1]x") == list_after(explore_example(example_with("")))
  expect list_after(faulty(), "1]xu") == list_after(faulty())
}

const list_keys = [
  "1]x",
  "]x",
  "u",
  ">",
  "<<<<<<<",
  "9",
  "n",
  down,
  up,
  page_down,
  page_up,
  key_codes.end,
]

type Choices = List<u8> where it.size <= 6

test "the list depends on what it shows, and not on what it showed before" (choices: Choices) {
  var app = faulty()
  keys = choices.map(choice => list_keys[choice % list_keys.size]).join("")
  last = each(home, key_codes.end)
  rows = tables_in(lines_of(press(edit app, keys + last)))
  fresh = Explorer.new(app.record.value, app.joint.value, app.survey.threshold)
  expect rows == list_after(fresh, last)
}

test "the list's columns fit the rows in view as soon as a key or a resize changes those" (
  choices: Choices,
) {
  var state = view.State { app: faulty() }, session = ui.Session.new((100, 24))
  for choice in choices {
    session.send_keys(list_keys[choice % list_keys.size])
    if choice >= 200 { session.resize((100, choice - 180)) }
    screen = render(edit session, edit state).text()
    expect not screen.contains("…") and screen == render(edit session, edit state).text()
  }
}
