// Runs the view with no terminal, for the tests of each part of the screen.
import extra/term_ui as ui
import extra/tui { Frame }
import ./explorer { Explorer }
import ./view

// Types these keys, and returns the screen that results.
pub fn press(edit app: Explorer, keys: Str, size: (Int, Int) = (80, 24)) -> Frame {
  var session = ui.Session.new(size)
  session.send_keys(keys)
  render(edit session, edit app)
}

pub fn render(edit session: ui.Session, edit app: Explorer) -> Frame {
  session.render((edit provider) => with ui.View = edit provider { view.show(edit app) })
}

// Returns the lines on the screen, with each run of spaces made into one.
pub fn lines_after(take app: Explorer, keys: Str = "") -> List<Text> {
  press(edit app, keys).text().lines().map(line => line.words().list().join(" "))
}

pub fn shows(lines: [Text], text: Str) -> Bool { lines.any(line => line.contains(text)) }

// Under the tables, two lines describe the selected cycle, and one has the keys.
const lines_below_tables = 3

// Returns the lines that have the list and the histogram, from their headings down. They come
// straight after the chart's line of status.
pub fn tables_in(screen: Frame) -> List<Text> {
  lines = screen.text().lines().map(line => line.pad_end(screen.columns))
  status = lines.find_where(line => line.starts_with("Near")) else panic("there's no status")
  copy lines[status + 1..lines.size - lines_below_tables]
}

// The histogram has the right-hand 42% of those lines.
pub fn histogram_start(screen: Frame) -> Size { screen.columns * 58 / 100 }

pub fn histogram_in(screen: Frame) -> List<Text> {
  tables_in(screen).map(line => Text.from_chars(line.char_list()[histogram_start(screen)..]))
}
