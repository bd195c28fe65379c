// README.md's first run and its pictures are what the program shows.
import extra/tui
import ../main { launch }
import ../samples { example_record, example_table }
import ../screens { lines_of, status_line }

with main

const readme: [u8] = embed "../../README.md"

fn screen(options: Str, keys: Str) -> tui.Frame {
  launch(example_record, options, [:keys(keys)], joint: example_table).screen()
}

fn is_pictured(lines: [Text]) -> Bool {
  readme.contains("```\n" + lines.map(line => Text(line.trim_end())).join("\n") + "\n```")
}

test "README.md shows the first rows of the example's files" {
  file = each(example_record, example_table).utf8_lossy()
  expect is_pictured(file.lines()[..4].map(line => Text(line)))
}

test "README.md shows the screen at the worst cycle's start, and quotes the reading at its end" {
  expect is_pictured(lines_of(screen("", "1[")))
  at_end = lines_of(screen("", "1[]"))
  expect readme.contains("`{at_end[status_line(at_end)].cut_text(" · ").0}`")
}

test "README.md shows the fifth cycle's chart" {
  lines = lines_of(screen("", "5"))
  expect is_pictured(lines[2..status_line(lines) + 1])
}

test "README.md shows the histogram that --bin 5 opens on" {
  rows = screens.split_off_histogram(screen("--bin 5", "")).filter(((_, row)) => row != "")
  expect is_pictured(rows.map(((_, row)) => Text(row.trim_prefix("  "))))
}
