// Moves the selection and the window. None of these changes the cycles.
part of explorer

// Selects the cycle at this position in the list, if there is one, and zooms to it.
pub fn Explorer.visit(edit self, position: Int) {
  claim if @survey.listed.get(position) is some(visited) {
    @selected == position
      and @window.shows(@record.times[visited.cycle.start])
      and @window.shows(@record.times[visited.cycle.closes_at else visited.cycle.end])
  }

  item = @survey.listed.get(position) else return
  @selected = position
  @window.frame(@record.times[item.cycle.start], @record.times[item.cycle.last()])
}

pub type End = start | end

fn sample_at(cycle: Cycle, which: End) -> Size {
  match which {
    :start => cycle.start
    :end => cycle.end
  }
}

// Puts the cursor on one end of the selected cycle.
pub fn Explorer.jump_to(edit self, which: End) {
  claim if @selection() is some(chosen) {
    at = @record.times[if which is :start { chosen.cycle.start } else { chosen.cycle.end }]
    @window.cursor == at and @window.shows(at)
  }

  item = @selection() else return
  @window.jump_to(@record.times[sample_at(item.cycle, which)])
}

// Moves the cursor to the next peak or valley of a cycle that lasts at least this long, and selects
// that cycle. Where two half cycles meet, it selects the one with more wear.
pub fn Explorer.jump_to_next_turn(edit self, direction: Direction, shortest: Int) {
  var nearest: Stop? = none
  for position, item in @survey.listed {
    if @record.time_between(item.cycle.start, item.cycle.last()) < shortest { continue }
    for sample in [item.cycle.start, item.cycle.end] {
      offset = @record.times[sample] - @window.cursor
      distance = if direction is :later { offset } else { -offset }
      is_nearer = if nearest is some(stop) { distance < stop.distance } else { true }
      if distance > 0 and is_nearer { nearest = Stop { position, sample, distance } }
    }
  }

  stop = nearest else return
  @selected = stop.position
  @window.jump_to(@record.times[stop.sample])
}

data Stop { position: Size, sample: Size, distance: Int }

// Visits the cycle with the greatest wear of those inside the selected one.
pub fn Explorer.visit_inner(edit self) {
  outer = @selection()?.cycle else return
  position = @survey.listed.find_where(item => outer.encloses(item.cycle)) else return
  @visit(position)
}

// Visits the cycle that the selected one interrupts. Of those around it, that one starts last.
pub fn Explorer.visit_outer(edit self) {
  inner = @selection()?.cycle else return
  position =
    @survey.listed.find_max_by(item => (item.cycle.encloses(inner), item.cycle.start)) else return
  if @survey.listed[position].cycle.encloses(inner) { @visit(position) }
}

pub type Toward = smaller | larger

// Selects the cycle with the greatest wear in the next bin that has any. It does nothing if no
// width was chosen, since all the bins are then in view.
pub fn Explorer.select_in_next_bin(edit self, toward: Toward) {
  width = @bin_width else return
  current = @selection() else return
  from = histogram.bin_of(current.cycle.swing, width)
  var nearest = Int.max_value()
  for position, item in @survey.listed {
    offset = histogram.bin_of(item.cycle.swing, width) - from
    distance = if toward is :larger { offset } else { -offset }
    if 0 < distance < nearest { (@selected, nearest) = (position, distance) }
  }
}
