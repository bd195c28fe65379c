// What a run of the whole program leaves behind. `main.launch` returns one.
import extra/tui { Frame }

pub data Outcome {
  exit_code: u8,
  // All that was written to standard output, and the lines that went to standard error.
  output: List<u8>,
  errors: List<Text>,
  // The terminal's columns and rows at the end.
  size: (Int, Int),
}

const leave_full_screen = "\x1b[?1049l"

// Each of these texts was drawn at some time in the run.
pub fn Outcome.has_drawn(self, texts: [Str]) -> Bool { texts.all(text => @output.contains(text)) }

// The program drew this wear, and ended well.
pub fn Outcome.shows_wear(self, wear: Str) -> Bool {
  @exit_code == 0 and @has_drawn(["Wear {wear} of life"])
}

// A file was refused with this one message, and nothing was drawn.
pub fn Outcome.is_refusal(self, message: Str) -> Bool {
  @exit_code == 1 and @errors == ["cycles: {message}"] and @output.is_empty()
}

// An option was refused with a message that has this text, and nothing was drawn.
pub fn Outcome.is_wrong_option(self, text: Str) -> Bool {
  @exit_code == 2 and @errors[0].contains(text) and @output.is_empty()
}

// Returns the screen as it was when the program quit.
pub fn Outcome.screen(self) -> Frame {
  var pane = tui.Pane.new(@size.0, @size.1, 0)
  _ = pane.push(@output.cut_bytes(leave_full_screen).0)
  pane.frame(0)
}

// Returns what was written after the screen was put back.
pub fn Outcome.printed(self) -> Text {
  (_, some(after)) = @output.cut_bytes(leave_full_screen) else panic("the screen wasn't put back")
  after.utf8_lossy()
}
