// These tests run the real main on a fake terminal. Time is simulated, so waiting takes no time.
import shlex
import unix
import extra/tui
import /test/key_codes { escape }
import ./outcome { Outcome }
import ./samples { example_record, example_table }

with main

// Something that the user or the system does while the program runs.
pub type Event = keys(Text) | resize(Int, Int) | signal(unix.SignalKind)

// Runs the program on these files, in which " / " stands for a line break. The options are split as
// a shell would. The screen is drawn after each of the events, and last the `quit` keys are typed.
pub fn launch(
  record: [u8] = samples.one_rise,
  options: Str = "",
  events: [Event] = [],
  quit: Str = "q",
  joint: [u8] = samples.table_1_to_100,
) -> Outcome {
  // If a key were lost to a simulated fault, the program would rightly keep running.
  run_as_written()
  Fs.files["pack.csv"] = record.replace(" / ", "\n")
  Fs.files["life.csv"] = joint.replace(" / ", "\n")
  Env.arguments = shlex.split("pack.csv life.csv {options}") else panic("a quote is open")
  (Stdout.out, Log.lines) = ([], [])
  for at, event in events { schedule(event, pause * (at + 1)) }
  Stdin.after(pause * events.size + 1s, quit)

  exit_code = main()
  Outcome {
    exit_code,
    output: Stdout.out,
    errors: Log.lines,
    size: (Terminal.columns, Terminal.rows),
  }
}

const pause = 80ms

fn schedule(event: Event, delay: Duration) {
  match event {
    :keys(keys) => if keys != "" { Stdin.after(delay, keys) }
    :resize(columns, rows) => {
      Terminal.after(delay, columns, rows)
      Signals.after(delay, :winch)
    }
    :signal(signal) => Signals.after(delay, signal)
  }
}

test "q quits, and the terminal is put back" {
  // If the q were lost, the program would rightly keep running.
  run_as_written()
  Stdin.after(2s, "q")
  expect main() == 0 and Terminal.mode is :normal
  expect Stdout.out.contains("5 samples")
}

test "Ctrl-C isn't a success" {
  run_as_written()
  Stdin.after(1s, "\x03")
  expect main() == 130
}

test "the terminal is put back after SIGTERM" {
  run_as_written()  // If the signal were lost, the program would rightly keep running.
  Signals.after(1s, :term)
  _ = main()
  expect Terminal.mode is :normal and Signals.exit_signal == :term
}

test "it says so if there's no terminal" {
  Terminal.attached = false
  expect main() == 1 and Log.lines.any(line => line.contains("can't use the terminal"))
}

test "a missing file is named" {
  run_as_written()
  _ = Fs.files.swap_remove("pack.csv")
  expect main() == 1 and Log.lines == [`cycles: "pack.csv": no such file or folder`]
}

test "the options choose the sensor and the threshold" {
  run_as_written()
  Fs.files["pack.csv"] = copy "t,a,b\n0,1,0\n1,1,9\n2,1,7\n3,1,20\n".bytes
  Env.arguments = ["pack.csv", "life.csv", "--column", "b", "--noise", "2.25"]
  Stdin.after(1s, "q")
  expect main() == 0 and Stdout.out.contains("0 full + 1 half cycles · noise < 2.25°")
}

test "a negative threshold is refused" {
  run_as_written()
  Env.arguments = ["pack.csv", "life.csv", "--noise=-1"]
  expect main() == 2 and Stdout.out.is_empty()
}

// Runs the program on these files, and quits if it starts. Returns the exit code.
fn run_on(record: [u8], joint: [u8]) -> u8 {
  run_as_written()
  Fs.files["pack.csv"] = copy record
  Fs.files["life.csv"] = copy joint
  Stdin.after(1s, "q")
  main()
}

// Runs the program on rows that are separated by " / ", and types the keys. A full cycle of n
// degrees uses n² / 1,000 percent of the life. Returns the exit code.
fn run_with(rows: Str, options: Str, keys: Str = "q") -> u8 {
  run_as_written()
  Fs.files["pack.csv"] = copy rows.replace(" / ", "\n").bytes
  Fs.files["life.csv"] = copy samples.table_1_to_100.bytes
  Env.arguments = "pack.csv life.csv {options}".words().map(word => Text(word))
  Stdout.out.clear()
  Stdin.after(1s, keys)
  main()
}

// Returns the screen as it was when the program quit.
fn last_screen() -> tui.Frame {
  var pane = tui.Pane.new(Terminal.columns, Terminal.rows, 0)
  _ = pane.push(Stdout.out.cut_bytes("\x1b[?1049l").0)
  pane.frame(0)
}

fn run_example(options: Str) -> u8 {
  Env.arguments = "pack.csv life.csv {options}".words().map(word => Text(word))
  run_on(example_record, example_table)
}

// Returns the example's second line after these keys.
fn totals_after(options: Str, keys: Str) -> Text {
  if keys != "" { Stdin.after(500ms, keys) }
  expect run_example(options) == 0
  last_screen().text().lines()[1]
}

test "< and > come back to the threshold that --noise gave" {
  (keys, full, threshold) = each(
    ("", 90, "0.7"),
    (">", 85, "1"),
    ("><", 90, "0.7"),
    ("><<", 92, "0.5"),
    ("><<>", 90, "0.7"),
    ("><<>]xu><", 90, "0.7"),
  )
  line = totals_after("--noise 0.7", keys)
  expect line.contains(" {full} full") and line.ends_with("noise < {threshold}°")
}

test "that may be beyond the other steps, or one of them" {
  (options, keys, threshold) = each(
    ("--noise 500", "<", "100"),
    ("--noise 500", "<>", "500"),
    ("--noise 500", "<>>", "500"),
    ("--noise 1", "<", "0.5"),
    ("", ">", "1"),
  )
  expect totals_after(options, keys).ends_with("noise < {threshold}°")
}

const moves = [
  key_codes.up,
  key_codes.down,
  key_codes.left,
  key_codes.right,
  key_codes.page_up,
  key_codes.page_down,
  key_codes.home,
  key_codes.end,
  escape,
]

type Presses = List<u8> where it.size <= 10

// Returns the screen after these keys, on a record whose list is longer than the screen.
fn screen_after(keys: [Text], gap: Duration) -> List<List<tui.Run>> {
  rows = List.filled_by(40, second => "{second},{second * second * 7 % 31 * 4}").join(" / ")
  for at, key in keys { Stdin.after(100ms + gap * at, key) }
  expect run_with(rows, "--bin 10", "\x03") == 130
  last_screen().runs()
}

test "keys that come quickly leave the same screen as slow ones" (presses: Presses) {
  all_keys = moves.map(key => Text(key)) + `np+-0io,.{}]<>xum9?`.char_list().map(key => "{key}")
  keys = presses.map(choice => all_keys[choice % all_keys.size])

  // These bytes begin a terminal's reply, so they can't be told from one.
  if keys.join("").contains("{escape}]") { return }
  expect screen_after([keys.join("")], 0ms) == screen_after(keys, 80ms)
}

test "so does a key that comes straight after the Esc that closes the help" {
  keys: List<Text> = ["?", escape, each("n", key_codes.down)]
  expect screen_after([keys.join("")], 0ms) == screen_after(keys, 80ms)
}
