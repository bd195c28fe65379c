// What the keys and the symbols mean.
import extra/term_ui as ui
import extra/tui { Run }
import ./palette

pub const summary = "n p by wear  [ ] its ends  + - zoom  ← → pan  < > noise  ? help  q quit"

// With the dialog's border, these fill the smallest terminal.
const entries = [
  ("1 to 9  n p", "Zoom to that rank for wear, or the next or the previous"),
  ("↑ ↓  Enter", "Select a cycle in the list, and zoom to it"),
  ("[  ]", "Jump to the selected cycle's start or end"),
  ("i  o", "Go in to its worst inner cycle, or out to its outer one"),
  (",  .", "Step to the previous or the next peak or valley"),
  (`{  }`, "With --bin, select a cycle in a lower or a higher bin"),
  ("+  -  0", "Zoom in on the cursor, out, or to the whole record"),
  ("← →  h l", "Pan. With Shift, pan by half a screen"),
  ("<  >", "Lower or raise the noise threshold"),
  ("x  u", "Set the Near reading aside, or undo the latest x"),
  ("m", "Mark it, so that x takes all from there. Or unmark"),
  ("▼━━▲┄┄", "A full cycle: valley, peak, and its way back to close"),
  ("▲──▼", "A half cycle, which doesn't close and has half the wear"),
  ("▲  ▼", "In the list, a cycle that heats or cools from its start"),
  ("~", "Extrapolated, for a swing outside the life table"),
  ("×  ◆", "A column with a set-aside reading, or with the mark"),
]

pub fn show(edit is_open: Bool) {
  ui.dialog("help", "Help · Esc closes this.", width: :fixed(72), () => {
    for (keys, meaning) in entries {
      ui.styled_text([Run { text: keys.pad_end(13), style: palette.strong }, Run { text: meaning }])
    }

    if ui.is_pressed(:escape) or ui.is_pressed(:char('?')) or ui.is_pressed(:char('q')) {
      is_open = false
    }
  })
}
