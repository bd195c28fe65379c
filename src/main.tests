// Starts and stops the real main on a fake terminal. Time is simulated, so waiting takes no time.
// The tests in whole_program/ use `launch` too.
import shlex
import unix
import /test/key_codes { ctrl_c }
import ./outcome { Outcome }
import ./samples

with main

// Something that the user or the system does while the program runs.
pub type Event = keys(Text) | resize(Int, Int) | signal(unix.SignalKind)

// Runs the program on these files, in which " / " stands for a line break. The options are split as
// a shell would. The screen is drawn after each of the events, and last the `quit` keys are typed.
pub fn launch(
  record: [u8] = samples.one_rise,
  options: Str = "",
  events: [Event] = [],
  quit: Str = "q",
  joint: [u8] = samples.table_1_to_100,
) -> Outcome {
  // If a key were lost to a simulated fault, the program would rightly keep running.
  run_as_written()
  Fs.files["pack.csv"] = record.replace(" / ", "\n")
  Fs.files["life.csv"] = joint.replace(" / ", "\n")
  Env.arguments = shlex.split("pack.csv life.csv {options}") else panic("a quote is open")
  (Stdout.out, Log.lines) = ([], [])
  for at, event in events { schedule(event, pause * (at + 1)) }
  schedule(:keys(quit), pause * events.size + 1s)

  exit_code = main()
  Outcome {
    exit_code,
    output: Stdout.out,
    errors: Log.lines,
    size: (Terminal.columns, Terminal.rows),
  }
}

const pause = 80ms

fn schedule(event: Event, delay: Duration) {
  match event {
    :keys(keys) => if keys != "" { Stdin.after(delay, keys) }
    :resize(columns, rows) => {
      Terminal.after(delay, columns, rows)
      Signals.after(delay, :winch)
    }
    :signal(signal) => Signals.after(delay, signal)
  }
}

test "q quits, and the terminal is put back" {
  run = launch(samples.spiked)
  expect run.exit_code == 0 and run.has_drawn(["5 samples"]) and Terminal.mode is :normal
}

test "Ctrl-C isn't a success" { expect launch(quit: ctrl_c).exit_code == 130 }

test "the terminal is put back after SIGTERM" {
  _ = launch(events: [:signal(:term)], quit: "")
  expect Terminal.mode is :normal and Signals.exit_signal == :term
}

// This calls main itself, so that it's also run with faults and with damaged files.
test "with no terminal, the program says so" {
  Terminal.attached = false
  expect main() == 1 and Log.lines.any(line => line.contains("can't use the terminal"))
}

test "a missing file is named" {
  run_as_written()
  _ = Fs.files.swap_remove("pack.csv")
  expect main() == 1 and Log.lines == [`cycles: "pack.csv": no such file or folder`]
}
