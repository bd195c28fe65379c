// cycles RECORD LIFE
//
// Loads a temperature record and a life table, and shows their cycles on the terminal until the
// user quits.
import cli
import io
import screen_io { ScreenIo }
import system
import terminal
import extra/term_ui as ui
import ./degrees { Degrees, Swing }
import ./explorer { Explorer }
import ./life
import ./record_file
import ./sheet
import ./sieve { Rules }
import ./stretch { Skip }
import ./view

type BinWidth = Degrees
  where 0.01 <= it <= 1000 and it % degrees.hundredth == 0,
    "has to be a whole number of hundredths, from 0.01 to 1000"

// Explores the heating and cooling cycles in a temperature record.
data Options {
  record: cli.File,      // CSV rows of a time and a temperature in °C
  life: cli.File,        // CSV rows of a swing in °C and the cycles that a joint survives
  noise: Swing = 0.5,    // ignore reversals smaller than this
  column: Text?,         // the heading of the temperatures, if they aren't in the second column
  min: Degrees?,         // set aside readings below this
  max: Degrees?,         // set aside readings above this
  spike: sieve.Height?,  // set aside a reading that's more than this above or below both neighbours
  skip: List<Skip>,      // set aside the readings from one time to another, both included
  bin: BinWidth?,        // the width of the histogram's bins, in whole hundredths (0.01 to 1000)
}
  where not (min is some(lowest) and max is some(highest) and lowest > highest),
    "--min is above --max"

Options is cli.Cli {
  record as "RECORD",
  life as "LIFE",
  noise as "-n --noise DEGREES",
  column as "-c --column NAME",
  min as "--min DEGREES",
  max as "--max DEGREES",
  spike as "--spike DEGREES",
  skip as "--skip FROM/TO",
  bin as "--bin DEGREES"
}

// How long the program has to finish after a signal such as SIGTERM.
const time_to_stop = 5s

type Failure { message: LogLine, exit_code: u8 = 1 }

fn load<T: Owned>(file: cli.File, parse: fn(Str) -> T fails sheet.Problem | sieve.OtherClock) -> T {
  bytes = io.read(file.path()) catch e { fail Failure { message: "{e}" } }
  parse(sheet.decode(bytes)) catch e {
    match e {
      sheet.Problem(problem) => fail Failure {
        message: "{file}: {system.unquoted_line(problem.message())}",
      }
      sieve.OtherClock(other) => {
        reason =
          "--skip has {other.given.description}, but the record has {other.needed.description}"
        fail Failure { message: system.unquoted_line(reason), exit_code: 2 }
      }
    }
  }
}

// Takes over the terminal, runs the view until it ends, and then puts the terminal back. Last, it
// prints the options that repeat what the user set aside.
fn run_on_screen(take app: Explorer) -> ui.Ending {
  var state = view.State { app }

  // An Esc and a quick second key are two presses, and not Alt.
  options = ui.Options { uses_alt: false }
  (ending, received) = terminal.full_screen(time_to_stop, screen => with ScreenIo = screen.io() {
    ui.run(edit state, options, (edit draft, edit provider) => with ui.View = edit provider {
      view.show(edit draft)
    })
  }) catch e {
    fail Failure { message: "can't use the terminal: {e}" }
  }

  // If a signal stopped the program, it exits by that signal once main has returned.
  if received is some(signal) {
    Signals.exit_with_signal(signal)
  } else if not state.app.stretches_by_eye.is_empty() {
    Console.print(stretch.as_options(state.app.record.clock, state.app.stretches_by_eye))
  }

  ending
}

fn run(options: Options) -> ui.Ending {
  // The table is small, so a mistake in it is reported before the long wait for the record.
  joint = load(options.life, life.parse)
  rules = Rules {
    min: options.min,
    max: options.max,
    spike: options.spike,
    stretches_by_option: options.skip,
  }

  record = load(options.record, text => record_file.parse(text, options.column, rules))
  run_on_screen(Explorer.new(record, joint, options.noise, options.bin))
}

fn main() -> u8 {
  options = cli.read<Options>("cycles") catch e { return cli.report(e) }
  ending = run(options) catch failure {
    return io.report(failure.exit_code, "cycles: {failure.message}")
  }

  match ending {
    :quit => 0
    :interrupted => 130  // as a shell reports Ctrl-C
  }
}
