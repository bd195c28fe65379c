// The part of the record that's on the screen. It's centered on a cursor, except where that would
// take it past an end of the record.
import ./clock { Time }

pub type Window {
  pub readonly first: Time,
  pub readonly last: Time,
  pub readonly cursor: Time,
  pub readonly width: Int,
  min_width: Int,
}
  claim @first <= @cursor <= @last and 0 < @min_width <= @width <= @last - @first
  claim every method { @first == old @first and @last == old @last }

// The closest zoom shows this many of the record's shortest steps.
const min_steps = 4

// Shows the whole of a record with these times, which have to rise.
pub fn Window.new(times: [Time]) -> Window {
  require times.size >= 2 and times[0] < times[times.size - 1]
  claim result.first == times[0] and result.last == times[times.size - 1]

  (first, last) = (times[0], times[times.size - 1])
  var shortest_step = last - first
  for at in 1..times.size {
    step = times[at] - times[at - 1]
    if step <= 0 { panic("a record's times rise") }
    shortest_step = min(shortest_step, step)
  }

  width = last - first
  Window {
    first,
    last,
    cursor: first + width / 2,
    width,
    min_width: min(shortest_step * min_steps, width),
  }
}

pub fn Window.start(self) -> Time {
  // The window is inside the record, and the cursor is inside the window.
  claim @first <= result <= @cursor <= result + @width <= @last

  (@cursor - @width / 2).clamp(@first, @last - @width)
}

pub fn Window.end(self) -> Time { @start() + @width }

pub fn Window.shows(self, time: Time) -> Bool {
  claim result == (0 <= time - @start() <= @width)

  @start() <= time <= @end()
}

// Returns which of `count` equal slices of the window a time is in. That's -1 for a time before the
// window, and `count` for one after it.
pub fn Window.slice_of(self, time: Time, count: Size) -> Int {
  if time < @start() { return -1 }
  if time > @end() { return count }
  min((time - @start()).mul_div(count, @width, :down) else panic("it's at most count"), count - 1)
}

// Returns the first time in a slice, or the window's end for the slice after the last.
pub fn Window.slice_start(self, slice: Size, count: Size) -> Time {
  require slice <= count and count > 0

  @start() + (@width.mul_div(slice, count, :up) else panic("it's at most the width"))
}

pub fn Window.can_zoom_in(self) -> Bool { @width > @min_width }

pub fn Window.zoom_in(edit self) { @resize(@width / 2) }

pub fn Window.zoom_out(edit self) { @resize(@width * 2) }

pub fn Window.show_all(edit self) { @resize(@last - @first) }

fn Window.resize(edit self, width: Int) { @width = width.clamp(@min_width, @last - @first) }

pub type Direction = earlier | later

pub table Stride | steps_across: Int {
  short          | 16
  long           | 2
}

pub fn Window.pan(edit self, direction: Direction, stride: Stride) {
  // It moves the way that it's told until it reaches that end of the record, and doesn't zoom.
  claim match direction {
    :earlier => @cursor < old @cursor or @cursor == @first
    :later => @cursor > old @cursor or @cursor == @last
  }

  claim @width == old @width

  distance = @width.ceil_div(stride.steps_across)
  @cursor = match direction {
    :earlier => max(@cursor - distance, @first)
    :later => min(@cursor + distance, @last)
  }
}

pub fn Window.jump_to(edit self, time: Time) {
  require @first <= time <= @last
  claim @cursor == time and @shows(time) and @width == old @width

  @cursor = time
}

// Zooms to show the time from `from` to `to`, with a margin on each side.
pub fn Window.frame(edit self, from: Time, to: Time) {
  require @first <= from <= to <= @last
  claim @shows(from) and @shows(to)

  @cursor = from + (to - from) / 2
  @resize((to - from) + (to - from) / 2 + 1)
}
