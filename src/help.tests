import ./samples
import ./screens

test "all of the help can be read on the smallest terminal" {
  var app = samples.explore(samples.nested)
  screen = screens.press(edit app, "?", (72, 18)).text()
  for (keys, meaning) in entries { expect screen.contains(keys.pad_end(13) + meaning) }
  expect screen.contains("Esc closes this.")
}
