// Runs the view with no terminal, for the tests of each part of the screen.
import extra/term_ui as ui
import extra/tui { Frame }
import ./explorer { Explorer }
import ./view

pub const up = "\x1b[A"
pub const down = "\x1b[B"
pub const right = "\x1b[C"
pub const left = "\x1b[D"
pub const shift_right = "\x1b[1;2C"
pub const shift_left = "\x1b[1;2D"
pub const home = "\x1b[H"
pub const end = "\x1b[F"
pub const page_up = "\x1b[5~"
pub const page_down = "\x1b[6~"

// Types these keys, and returns the screen that results.
pub fn press(edit app: Explorer, keys: Str, size: (Int, Int) = (80, 24)) -> Frame {
  var session = ui.Session.new(size)
  session.send_keys(keys)
  render(edit session, edit app)
}

pub fn render(edit session: ui.Session, edit app: Explorer) -> Frame {
  session.render((edit provider) => with ui.View = edit provider { view.show(edit app) })
}

// Returns the lines on the screen, with each run of spaces made into one.
pub fn lines_after(take app: Explorer, keys: Str = "") -> List<Text> {
  press(edit app, keys).text().lines().map(line => line.words().list().join(" "))
}

pub fn shows(lines: [Text], text: Str) -> Bool { lines.any(line => line.contains(text)) }
