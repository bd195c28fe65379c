// These tests run the real main on a fake terminal. Time is simulated, so waiting takes no time.
import shlex
import unix
import extra/tui
import /test/key_codes { escape }
import ./outcome { Outcome }
import ./samples { example_record, example_table, spiked }

with main

// Something that the user or the system does while the program runs.
pub type Event = keys(Text) | resize(Int, Int) | signal(unix.SignalKind)

// Runs the program on these files, in which " / " stands for a line break. The options are split as
// a shell would. The screen is drawn after each of the events, and last the `quit` keys are typed.
pub fn launch(
  record: [u8] = samples.one_rise,
  options: Str = "",
  events: [Event] = [],
  quit: Str = "q",
  joint: [u8] = samples.table_1_to_100,
) -> Outcome {
  // If a key were lost to a simulated fault, the program would rightly keep running.
  run_as_written()
  Fs.files["pack.csv"] = record.replace(" / ", "\n")
  Fs.files["life.csv"] = joint.replace(" / ", "\n")
  Env.arguments = shlex.split("pack.csv life.csv {options}") else panic("a quote is open")
  (Stdout.out, Log.lines) = ([], [])
  for at, event in events { schedule(event, pause * (at + 1)) }
  Stdin.after(pause * events.size + 1s, quit)

  exit_code = main()
  Outcome {
    exit_code,
    output: Stdout.out,
    errors: Log.lines,
    size: (Terminal.columns, Terminal.rows),
  }
}

const pause = 80ms

fn schedule(event: Event, delay: Duration) {
  match event {
    :keys(keys) => if keys != "" { Stdin.after(delay, keys) }
    :resize(columns, rows) => {
      Terminal.after(delay, columns, rows)
      Signals.after(delay, :winch)
    }
    :signal(signal) => Signals.after(delay, signal)
  }
}

test "q quits, and the terminal is put back" {
  // If the q were lost, the program would rightly keep running.
  run_as_written()
  Stdin.after(2s, "q")
  expect main() == 0 and Terminal.mode is :normal
  expect Stdout.out.contains("5 samples")
}

test "Ctrl-C isn't a success" {
  run_as_written()
  Stdin.after(1s, "\x03")
  expect main() == 130
}

test "the terminal is put back after SIGTERM" {
  run_as_written()  // If the signal were lost, the program would rightly keep running.
  Signals.after(1s, :term)
  _ = main()
  expect Terminal.mode is :normal and Signals.exit_signal == :term
}

test "it says so if there's no terminal" {
  Terminal.attached = false
  expect main() == 1 and Log.lines.any(line => line.contains("can't use the terminal"))
}

test "a missing file is named" {
  run_as_written()
  _ = Fs.files.swap_remove("pack.csv")
  expect main() == 1 and Log.lines == [`cycles: "pack.csv": no such file or folder`]
}

test "the options choose the sensor and the threshold" {
  run_as_written()
  Fs.files["pack.csv"] = copy "t,a,b\n0,1,0\n1,1,9\n2,1,7\n3,1,20\n".bytes
  Env.arguments = ["pack.csv", "life.csv", "--column", "b", "--noise", "2.25"]
  Stdin.after(1s, "q")
  expect main() == 0 and Stdout.out.contains("0 full + 1 half cycles · noise < 2.25°")
}

test "a negative threshold is refused" {
  run_as_written()
  Env.arguments = ["pack.csv", "life.csv", "--noise=-1"]
  expect main() == 2 and Stdout.out.is_empty()
}

// Runs the program on these files, and quits if it starts. Returns the exit code.
fn run_on(record: [u8], joint: [u8]) -> u8 {
  run_as_written()
  Fs.files["pack.csv"] = copy record
  Fs.files["life.csv"] = copy joint
  Stdin.after(1s, "q")
  main()
}

// Runs the program on rows that are separated by " / ", and types the keys. A full cycle of n
// degrees uses n² / 1,000 percent of the life. Returns the exit code.
fn run_with(rows: Str, options: Str, keys: Str = "q") -> u8 {
  run_as_written()
  Fs.files["pack.csv"] = copy rows.replace(" / ", "\n").bytes
  Fs.files["life.csv"] = copy samples.table_1_to_100.bytes
  Env.arguments = "pack.csv life.csv {options}".words().map(word => Text(word))
  Stdout.out.clear()
  Stdin.after(1s, keys)
  main()
}

// Returns the screen as it was when the program quit.
fn last_screen() -> tui.Frame {
  var pane = tui.Pane.new(Terminal.columns, Terminal.rows, 0)
  _ = pane.push(Stdout.out.cut_bytes("\x1b[?1049l").0)
  pane.frame(0)
}

// Returns the histogram's rows without their bars, separated by " / ".
fn bins() -> Text {
  screen = last_screen().text()
  lines = screen.lines()
  top = lines.find_where(line => line.contains("Swing °C")) else return ""
  start = Terminal.columns * 58 / 100
  var rows = List<Text>()
  for line in lines[top + 1..Terminal.rows - 3] {
    var row = ""
    for at, char in line.char_list() {
      if at >= start and char is not '█'..='▏' { row.push_char(char) }
    }

    if not row.is_blank() { rows.push(row.words().list().join(" ")) }
  }

  rows.join(" / ")
}

// The keys are typed well before the q, so that what they do is drawn.
fn bins_after(rows: Str, options: Str, keys: Str) -> Text {
  if keys != "" { Stdin.after(500ms, keys) }
  expect run_with(rows, options) == 0
  bins()
}

// The fake terminal has no color, so what's selected is only bold.
fn highlights(text: Str) -> Bool {
  last_screen().runs().any(row => row.any(run => run.style.bold and run.text.contains(text)))
}

fn run_example(options: Str) -> u8 {
  Env.arguments = "pack.csv life.csv {options}".words().map(word => Text(word))
  run_on(example_record, example_table)
}

const example_totals = "Wear 0.807% of life · 92 full + 5 half cycles"

test "--bin sets the bins' width, which stays after a resize" {
  (columns, rows) = each((80, 24), (120, 40), (72, 18))
  Terminal.after(200ms, columns, rows)
  Signals.after(200ms, :winch)
  expect run_example("--bin 25") == 0
  expect last_screen().text().lines()[rows - 1].contains("q quit")
  expect bins() == "0–25 78 1 10% / 25–50 12 0 33% / 50–75 2 2 32% / 75–100 0 2 25%"
  expect highlights("75–100") and not highlights("50–75")
  expect last_screen().text().contains(example_totals)
}

test "without it, the width is chosen to fit" {
  expect run_example("") == 0 and last_screen().text().contains(example_totals)
  expect bins().starts_with("0–15 63 1 2% / 15–30 18 0 11% / ")
}

test "another sensor has the same bins" {
  expect run_example("--column coolant --bin 25") == 0
  expect bins() == "0–25 45 1 37% / 25–50 0 4 63%"
}

test "the widest bin holds all of the example" {
  expect run_example("--bin 1000") == 0 and bins() == "0–1000 92 5 100%"
}

test "a width is kept even if its bins don't all fit" {
  expect run_example("--bin 5") == 0 and highlights("75–80")
  expect bins()
    == "< 55 92 1 57% / 55–60 0 0 / 60–65 0 0 / 65–70 0 0 / 70–75 0 2 18% / 75–80 0 2 25%"
}

test "the narrowest bin is a hundredth" {
  expect run_with("0,20 / 1,20.01", "--noise 0 --bin {each("0.01", "0.010")}") == 0
  expect bins() == "0–0.01 0 0 / 0.01–0.02 0 1 100%"
}

test "any other width is a wrong option" {
  width =
    each("0", "-5", "0.015", "1000.01", "wide", "0.009", "0.0100001", "NaN", "9".repeat(30), "")
  expect run_example("--bin {width}") == 2
  expect Stdout.out.is_empty() and Log.lines[0].contains("--bin")
}

test "the width stays when the threshold changes" {
  (keys, expected) = each(
    ("", "0–10 0 0 / 10–20 1 0 18% / 20–30 0 0 / 30–40 0 1 82%"),
    (">", "0–10 0 0 / 10–20 0 0 / 20–30 0 0 / 30–40 0 1 100%"),
    (">>>", ""),
  )
  expect bins_after("0,20 / 1,40 / 2,30 / 3,50", "--bin 10 --noise 10", keys) == expected
  expect last_screen().text().contains("No swing reaches") == (expected == "")
  expect last_screen().text().contains("Swing °C") == (expected != "")
}

test "the width stays when a reading is set aside and put back" {
  at_first = "0–25 0 1 4% / 25–50 0 0 / 50–75 0 2 96%"
  (keys, expected) = each(("", at_first), ("]x", "0–25 1 0 18% / 25–50 0 1 82%"), ("]xu", at_first))
  expect bins_after(spiked, "--bin 25", keys) == expected
}

test "a swing on a chosen bound is in the bin above it, and one just short is below" {
  expect run_with("0,20 / 1,20.3 / 2,20.001 / 3,20.2", "--bin 0.1 --noise 0") == 0
  expect bins() == "0–0.1 0 0 / 0.1–0.2 0 1 18% / 0.2–0.3 0 1 41% / 0.3–0.4 0 1 41%"
}

// Returns the example's second line after these keys.
fn totals_after(options: Str, keys: Str) -> Text {
  if keys != "" { Stdin.after(500ms, keys) }
  expect run_example(options) == 0
  last_screen().text().lines()[1]
}

test "< and > come back to the threshold that --noise gave" {
  (keys, full, threshold) = each(
    ("", 90, "0.7"),
    (">", 85, "1"),
    ("><", 90, "0.7"),
    ("><<", 92, "0.5"),
    ("><<>", 90, "0.7"),
    ("><<>]xu><", 90, "0.7"),
  )
  line = totals_after("--noise 0.7", keys)
  expect line.contains(" {full} full") and line.ends_with("noise < {threshold}°")
}

test "that may be beyond the other steps, or one of them" {
  (options, keys, threshold) = each(
    ("--noise 500", "<", "100"),
    ("--noise 500", "<>", "500"),
    ("--noise 500", "<>>", "500"),
    ("--noise 1", "<", "0.5"),
    ("", ">", "1"),
  )
  expect totals_after(options, keys).ends_with("noise < {threshold}°")
}

const moves = [
  key_codes.up,
  key_codes.down,
  key_codes.left,
  key_codes.right,
  key_codes.page_up,
  key_codes.page_down,
  key_codes.home,
  key_codes.end,
  escape,
]

type Presses = List<u8> where it.size <= 10

// Returns the screen after these keys, on a record whose list is longer than the screen.
fn screen_after(keys: [Text], gap: Duration) -> List<List<tui.Run>> {
  rows = List.filled_by(40, second => "{second},{second * second * 7 % 31 * 4}").join(" / ")
  for at, key in keys { Stdin.after(100ms + gap * at, key) }
  expect run_with(rows, "--bin 10", "\x03") == 130
  last_screen().runs()
}

test "keys that come quickly leave the same screen as slow ones" (presses: Presses) {
  all_keys = moves.map(key => Text(key)) + `np+-0io,.{}]<>xum9?`.char_list().map(key => "{key}")
  keys = presses.map(choice => all_keys[choice % all_keys.size])

  // These bytes begin a terminal's reply, so they can't be told from one.
  if keys.join("").contains("{escape}]") { return }
  expect screen_after([keys.join("")], 0ms) == screen_after(keys, 80ms)
}

test "so does a key that comes straight after the Esc that closes the help" {
  keys: List<Text> = ["?", escape, each("n", key_codes.down)]
  expect screen_after([keys.join("")], 0ms) == screen_after(keys, 80ms)
}
