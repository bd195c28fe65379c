// What the screen shows, and what each key does.
import extra/term_ui as ui
import ./recording { Recording }

pub fn show(record: Recording) {
  ui.label("{record.sensor} · {record.times.size.with_noun("sample")}")
  if ui.is_pressed(:char('q'), help: "quit") { ui.quit() }
  ui.key_help()
}
