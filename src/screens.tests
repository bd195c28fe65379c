// Runs the view with no terminal, for the tests of each part of the screen.
import extra/term_ui as ui
import extra/tui { Frame }
import ./explorer { Explorer }
import ./view

// Types these keys, and returns the screen that results.
pub fn press(edit app: Explorer, keys: Str, size: (Int, Int) = (80, 24)) -> Frame {
  var session = ui.Session.new(size)
  session.send_keys(keys)
  render(edit session, edit app)
}

pub fn render(edit session: ui.Session, edit app: Explorer) -> Frame {
  session.render((edit provider) => with ui.View = edit provider { view.show(edit app) })
}

// Returns the lines on the screen, with each run of spaces made into one.
pub fn lines_after(take app: Explorer, keys: Str = "") -> List<Text> {
  press(edit app, keys).text().lines().map(line => line.words().list().join(" "))
}

pub fn shows(lines: [Text], text: Str) -> Bool { lines.any(line => line.contains(text)) }
