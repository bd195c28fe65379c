type Move = zoom_in | zoom_out | show_all | pan(Direction, Stride) | frame(u8, u8)

fn sample_window() -> Window { Window.new([0, 10, 800, 1600]) }

fn span(window: Window) -> (Int, Int) { (window.start(), window.end()) }

test "the window starts with the whole record, and zooms in on the cursor" {
  var window = sample_window()
  expect span(window) == (0, 1600)
  window.pan(:later, :short)
  expect span(window) == (0, 1600) and window.cursor == 900
  window.zoom_in()
  expect span(window) == (500, 1300)
  window.pan(:earlier, :long)
  expect span(window) == (100, 900)
  window.zoom_out()
  expect span(window) == (0, 1600)
}

test "zooming stops at a few samples, and panning at the ends" {
  var window = sample_window()
  for _ in 0..20 { window.zoom_in() }
  for _ in 0..99 { window.pan(:later, :long) }
  expect span(window) == (1560, 1600) and window.cursor == 1600
  for _ in 0..99 { window.pan(:earlier, :long) }
  expect span(window) == (0, 40) and window.cursor == 0
}

test "the longest and the shortest records can be explored" {
  var window = Window.new(each([-(1 << 59), 1 << 59], [7, 8]))
  window.zoom_out()
  window.pan(:later, :long)
  window.frame(window.first, window.last)
  window.zoom_in()
  expect span(window) == (window.first, window.last)
}

test "the window stays in the record, and shows the cursor and what it frames" (moves: List<Move>) {
  var window = Window.new([0, 1, 255])
  for move in moves {
    match move {
      :zoom_in => window.zoom_in()
      :zoom_out => window.zoom_out()
      :show_all => window.show_all()
      :pan(direction, stride) => window.pan(direction, stride)
      :frame(a, b) => {
        window.frame(min(a, b), max(a, b))
        expect window.shows(a) and window.shows(b)
      }
    }

    expect 0 <= window.start() < window.end() <= 255 and window.shows(window.cursor)
  }
}

test "a time is in the slice that starts at or before it" {
  window = Window.new([100, 200])
  time = each(100..200)
  slice = window.slice_of(time, 7)
  expect window.slice_start(slice, 7) <= time < window.slice_start(slice + 1, 7)
  expect [99, 200, 201].map(edge => window.slice_of(edge, 7)) == [-1, 6, 7]
}

test "when the record shrinks, the window moves or narrows only as it must" {
  var window = sample_window()
  window.zoom_in()
  (first, last, start, cursor, end) = each(
    (500, 1300, 500, 800, 1300),
    (0, 1000, 200, 800, 1000),
    (600, 1600, 600, 800, 1400),
    (0, 300, 0, 300, 300),
    (1500, 1600, 1500, 1500, 1600),
  )
  after = Window.like(window, [first, last])
  expect span(after) == (start, end) and after.cursor == cursor
}

test "when the record grows, a window that was at its end stays until the next move" {
  var window = sample_window()
  window.zoom_in()
  window.jump_to(1600)
  var after = Window.like(window, [0, 10, 9000])
  expect span(after) == (800, 1600) and after.cursor == 1600
  after.pan(:later, :short)
  expect span(after) == (1250, 2050)
}
