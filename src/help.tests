import ./samples { explore, nested }
import ./screens { lines_after, press, shows }

test "all of the help can be read on the smallest terminal" {
  var app = explore(nested)
  screen = press(edit app, "?", (72, 18)).text()
  for (keys, meaning) in entries { expect screen.contains(keys.pad_end(13) + meaning) }
  expect screen.contains("Esc closes this.")
}

test "the help fits a standard terminal, and takes the keys until it's closed" {
  lines = lines_after(explore(nested), "?n")
  expect shows(lines, "1 to 9") and shows(lines, "Esc closes this")
  expect shows(lines_after(explore(nested), "?n?"), "#1 Heats")
  expect not shows(lines_after(explore(nested), "?\x1b"), "1 to 9")
}

test "? and q close the help" {
  expect lines_after(explore(nested), "?n{each("?", "q")}") == lines_after(explore(nested))
}
