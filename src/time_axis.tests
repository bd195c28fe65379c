fn axis(from: Int, to: Int, columns: Int, kind: Clock = :elapsed) -> Text {
  var frame = Frame.new((columns, 1))
  draw(edit frame, 0, kind, Window.new([from, to]))
  frame.text()
}

test "each tick is at its time, and one that would be cut off is left out" {
  expect axis(0, 3 * minute, 36) == "┴0d─────────┴00:01──────┴00:02──────"
  expect axis(18 * hour, 42 * hour, 24, :local) == "──────┴1970-01-02─┴12:00"
  expect axis(17 * hour, 41 * hour, 24, :local) == "───────┴1970-01-02──────"
}

test "long labels don't run into each other" {
  expect axis(10_000, 50_000, 48) == "┴00:00:00.01────────────┴00:00:00.03────────────"
}

test "a step that's already round is kept" {
  step = each(200_000, second, minute, day, 20 * day)
  expect round_step(step) == step
}
