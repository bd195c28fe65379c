// The part of the record that's on the screen. Each move centers it on a cursor, except where that
// would take it past an end of the record.
import ./clock { Time }

pub type Window {
  pub readonly first: Time,
  pub readonly last: Time,
  pub readonly cursor: Time,
  pub readonly width: Int,
  min_width: Int,
  left_edge: Time,
}
  claim @first <= @cursor <= @last and 0 < @min_width <= @width <= @last - @first
  claim @first <= @left_edge <= @cursor <= @left_edge + @width <= @last
  claim every method { @first == old @first and @last == old @last }

// The closest zoom shows this many of the record's shortest steps.
const min_steps = 4

// Shows the whole of a record with these times, which have to rise.
pub fn Window.new(times: [Time]) -> Window {
  require times.size >= 2 and times[0] < times[times.size - 1]
  claim result.first == times[0] and result.last == times[times.size - 1]

  (first, last) = (times[0], times[times.size - 1])
  var shortest_step = last - first
  for at in 1..times.size {
    step = times[at] - times[at - 1]
    if step <= 0 { panic("a record's times rise") }
    shortest_step = min(shortest_step, step)
  }

  width = last - first
  Window {
    first,
    last,
    cursor: first + width / 2,
    width,
    min_width: min(shortest_step * min_steps, width),
    left_edge: first,
  }
}

// Shows what `before` did, with the same cursor, as far as a record with these times allows.
pub fn Window.like(before: Window, times: [Time]) -> Window {
  require times.size >= 2 and times[0] < times[times.size - 1]
  claim result.first == times[0] and result.last == times[times.size - 1]
  claim stays(before, result)

  whole = Window.new(times)
  width = min(before.width, whole.width)
  Window {
    ..whole,
    cursor: before.cursor.clamp(whole.first, whole.last),
    width,
    min_width: min(whole.min_width, width),
    left_edge: before.left_edge.clamp(whole.first, whole.last - width),
  }
}

// The cursor and the width change only as they must, and what was in view still is.
pub spec fn stays(before: Window, after: Window) -> Bool {
  after.cursor == max(after.first, min(before.cursor, after.last))
    and after.width == min(before.width, after.last - after.first)
    and after.left_edge <= max(before.left_edge, after.first)
    and after.left_edge + after.width >= min(before.left_edge + before.width, after.last)
}

pub fn Window.start(self) -> Time {
  // The window is inside the record, and the cursor is inside the window.
  claim @first <= result <= @cursor <= result + @width <= @last

  @left_edge
}

pub fn Window.end(self) -> Time { @start() + @width }

pub fn Window.shows(self, time: Time) -> Bool {
  claim result == (0 <= time - @start() <= @width)

  @start() <= time <= @end()
}

// Returns which of `count` equal slices of the window a time is in. That's -1 for a time before the
// window, and `count` for one after it.
pub fn Window.slice_of(self, time: Time, count: Size) -> Int {
  if time < @start() { return -1 }
  if time > @end() { return count }
  min((time - @start()).mul_div(count, @width, :down) else panic("it's at most count"), count - 1)
}

// Returns the first time in a slice, or the window's end for the slice after the last.
pub fn Window.slice_start(self, slice: Size, count: Size) -> Time {
  require slice <= count and count > 0

  @start() + (@width.mul_div(slice, count, :up) else panic("it's at most the width"))
}

pub fn Window.can_zoom_in(self) -> Bool { @width > @min_width }

pub fn Window.zoom_in(edit self) { @center(@cursor, @width / 2) }

pub fn Window.zoom_out(edit self) { @center(@cursor, @width * 2) }

pub fn Window.show_all(edit self) { @center(@cursor, @last - @first) }

fn Window.center(edit self, cursor: Time, width: Int) {
  require @first <= cursor <= @last

  @cursor = cursor
  @width = width.clamp(@min_width, @last - @first)
  @left_edge = (cursor - @width / 2).clamp(@first, @last - @width)
}

pub type Direction = earlier | later

pub table Stride | steps_across: Int {
  short          | 16
  long           | 2
}

pub fn Window.pan(edit self, direction: Direction, stride: Stride) {
  // It moves the way that it's told until it reaches that end of the record, and doesn't zoom.
  claim match direction {
    :earlier => @cursor < old @cursor or @cursor == @first
    :later => @cursor > old @cursor or @cursor == @last
  }

  claim @width == old @width

  distance = @width.ceil_div(stride.steps_across)
  cursor = match direction {
    :earlier => max(@cursor - distance, @first)
    :later => min(@cursor + distance, @last)
  }

  @center(cursor, @width)
}

pub fn Window.jump_to(edit self, time: Time) {
  require @first <= time <= @last
  claim @cursor == time and @shows(time) and @width == old @width

  @center(time, @width)
}

// Zooms to show the time from `from` to `to`, with a margin on each side.
pub fn Window.frame(edit self, from: Time, to: Time) {
  require @first <= from <= to <= @last
  claim @shows(from) and @shows(to)

  @center(from + (to - from) / 2, (to - from) + (to - from) / 2 + 1)
}
