// How keys reach the program through the terminal.
import extra/tui { Run }
import /test/key_codes { ctrl_c, down, end, escape, home, left, page_down, page_up, right, up }
import ../main { Event, launch }
import ../samples { example_record, example_table, spiked }

with main

// Returns the screen after these bursts of keys, on a record whose list is longer than the screen.
fn screen_after(bursts: [Text]) -> List<List<Run>> {
  rows = List.filled_by(40, second => "{second},{second * second * 7 % 31 * 4}").join(" / ")
  run = launch(rows, "--bin 10", bursts.map(keys => Event.keys(keys)), quit: ctrl_c)
  expect run.exit_code == 130
  run.screen().runs()
}

const named_keys = [up, down, left, right, page_up, page_down, home, end, escape]

type Presses = List<u8> where it.size <= 10

test "keys that come quickly leave the same screen as slow ones" (presses: Presses) {
  all_keys =
    named_keys.map(key => Text(key)) + `np+-0io,.{}]<>xum9?`.char_list().map(key => "{key}")
  keys = presses.map(choice => all_keys[choice % all_keys.size])

  // These bytes begin a terminal's reply, so they can't be told from one.
  if keys.join("").contains("{escape}]") { return }
  expect screen_after([keys.join("")]) == screen_after(keys)
}

test "a key that comes straight after the Esc that closes the help acts as a slow one does" {
  keys: List<Text> = ["?", escape, each("n", down)]
  expect screen_after([keys.join("")]) == screen_after(keys)
}

test "Alt-x acts as an Esc and then an x" {
  run = launch(spiked, events: [:keys("]"), :keys("{escape}x")])
  expect run.has_drawn(["1 set aside"]) and run.shows_wear("0.550%")
  expect run.printed() == "--skip=2/2\n"
}

test "while the terminal is too small, the list's keys do nothing and the others work" {
  list_key = each(down, page_down, end)
  events: List<Event> = [:resize(60, 15), :keys("{list_key}]x>"), :resize(80, 24)]
  screen = launch(example_record, events: events, joint: example_table).screen().text()
  expect screen.contains("2,016 samples over 14d 0h · 1 set aside")
  expect screen.contains("85 full + 5 half cycles · noise < 1°")
  expect screen.contains("#1 Cools 79.34°")
}
