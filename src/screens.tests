// Runs the view with no terminal, for the tests of each part of the screen.
import extra/term_ui as ui
import extra/tui { Frame }
import ./explorer { Explorer }
import ./view

// Types these keys, and returns the screen that results.
pub fn press(edit app: Explorer, keys: Str, size: (Int, Int) = (80, 24)) -> Frame {
  var session = ui.Session.new(size), state = view.State { app }
  session.send_keys(keys)
  screen = render(edit session, edit state)
  app = state.app
  screen
}

pub fn render(edit session: ui.Session, edit state: view.State) -> Frame {
  session.render((edit provider) => with ui.View = edit provider { view.show(edit state) })
}

pub fn lines_of(screen: Frame) -> List<Text> { screen.text().lines().map(line => Text(line)) }

// Makes each run of spaces into one.
pub fn squeeze(line: Str) -> Text { line.words().list().join(" ") }

// Returns the lines on the screen after these keys, squeezed.
pub fn lines_after(take app: Explorer, keys: Str = "") -> List<Text> {
  lines_of(press(edit app, keys)).map(line => squeeze(line))
}

pub fn shows(lines: [Text], text: Str) -> Bool { lines.any(line => line.contains(text)) }

// Returns the number of the line that's under the chart, and says what's near the cursor.
pub fn status_line(lines: [Text]) -> Size {
  lines.find_where(line => line.starts_with("Near")) else panic("there's no status")
}

// The list and the histogram start on the next line, and are followed by two lines that describe
// the selected cycle, and one that has the keys.
const lines_below_tables = 3

// Returns the lines that have the list and the histogram, from their headings down.
pub fn tables_in(lines: [Text]) -> List<Text> {
  copy lines[status_line(lines) + 1..lines.size - lines_below_tables]
}

// Returns each of the screen's lines in two parts. The second is the histogram's, which is the
// right-hand 42% of the tables.
pub fn split_off_histogram(screen: Frame) -> List<(Text, Text)> {
  lines = lines_of(screen)
  List.filled_by(lines.size, at => {
    chars = lines[at].pad_end(screen.columns).char_list()
    has_tables = status_line(lines) < at < lines.size - lines_below_tables
    start = if has_tables { screen.columns * 58 / 100 } else { chars.size }
    (Text.from_chars(chars[..start]), Text.from_chars(chars[start..]))
  })
}
