// Runs the built program, PROGRAM, on a terminal of its own, for the scripts in this folder.
import exec
import io
import tasks
import extra/tui

// Long enough to load months of samples on a slow machine.
const patience = 120s

// `screen` is a terminal emulator.
pub type Driver { child: exec.Child, screen: tui.Pane }

pub type Setup = plain | rules | narrowest_bins

// Starts the program on pack.csv, which the caller has written. A full cycle of n degrees uses n²
// millionths of the joint's life.
pub fn start(setup: Setup = :plain) -> Driver {
  io.save("life.csv", "10,10000\n100,100\n")
  program = Env.get("PROGRAM") else panic("PROGRAM isn't set")
  options = exec.Start {
    input: :terminal,
    output: :terminal,
    rows: 24,
    columns: 80,
    input_permit: exec.any_input(),
  }

  outcome = match setup {
    :plain => exec.start("{program} pack.csv life.csv", options)
    :rules => exec.start("{program} pack.csv life.csv --min=-40 --spike=10", options)
    :narrowest_bins => exec.start("{program} pack.csv life.csv --bin=0.01", options)
  }

  :started(child) = take outcome else panic("it didn't start")
  Driver { child, screen: tui.Pane.new(80, 24, 0) }
}

// Types the keys, and plays the program's output until the screen shows `text`.
pub fn Driver.expect_after(edit self, keys: Str, text: Str) {
  terminal = Exec.stream(@child, :input) else panic("it has no terminal")
  terminal.add(keys.bytes)
  while not @screen.frame(0).text().contains(text) {
    output = tasks.limit_waits(patience, () => terminal.next()) catch _ { none }
    _ = @screen.push(output else panic("it didn't show {text}, but {@screen.frame(0).text()}"))
  }
}

// Types keys that end the program, and returns what it leaves on the terminal.
pub fn Driver.quit(edit self, keys: Str = "q", exit_code: Int = 0) -> Text {
  terminal = Exec.stream(@child, :input) else panic("it has no terminal")
  terminal.add(keys.bytes)

  // Read to the end, since it can't end while the terminal's buffer is full.
  while tasks.limit_waits(patience, () => terminal.next()) is some(output) {
    _ = @screen.push(output)
  }

  if not (exec.wait_for_end(@child) is :exited(code) and code == exit_code) {
    panic("it didn't end cleanly")
  }

  @screen.frame(0).text().trim()
}
