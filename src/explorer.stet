// The program's state, and what the user can do to it. Nothing here knows about the screen.
import ./clock { Time }
import ./degrees { Swing }
import ./histogram { Width }
import ./life { LifeTable }
import ./rainflow { Cycle }
import ./ranking { Rated }
import ./recording { Recording }
import ./stretch { Skip, Stretch }
import ./survey { Survey }
import ./window { Direction, Window }

// The state is copied for each key, so its large parts are Frozen.
pub type Explorer {
  // The record as the options left it.
  loaded: Frozen<Recording>,
  // What's been set aside by eye, oldest first. Undoing needs no more than this.
  pub readonly stretches_by_eye: List<Stretch> = [],
  // What's left, which is all that's counted and drawn.
  pub readonly record: Frozen<Recording>,
  pub readonly joint: Frozen<LifeTable>,
  // Every cycle in the record, whatever the threshold. They're counted only when it changes.
  ranked: Frozen<List<Rated>>,
  pub readonly survey: Frozen<Survey>,
  // A position in `survey.listed`, or 0 if that's empty.
  pub readonly selected: Size,
  // Panning and zooming are methods of the window, which can't reach the cycles.
  pub window: Window,
  // The time of the sample from which the next stretch will be set aside.
  pub readonly mark: Time? = none,
  // The width of the histogram's bins, if the user chose one.
  pub readonly bin_width: Width?,
  // The threshold that the program started with.
  given_threshold: Swing,
}
  // The cycles depend only on the stretches that are in force, and not on any that were undone.
  claim recording.is_rest_of(@record.value, @loaded.value, @stretches_by_eye)
  claim identical(@ranked.value, ranking.rank(@record.temperatures, @joint.value))

  // The cycles account for the whole record, and the list depends only on them and the threshold.
  // So nothing that's done to the window can change it.
  claim every item in @ranked.value { rainflow.is_real(@record.temperatures, item.cycle) }
  claim @ranked.value.sum(item => rainflow.travel_of(item.cycle))
    == rainflow.travel(@record.temperatures, @record.temperatures.size)
  claim ranking.are_cycles_of(@record.temperatures, @ranked.value)
  claim identical(
    @survey.listed,
    @ranked.value.filter(item => item.cycle.swing >= @survey.threshold),
  )

  // The wear is the life table's, and the list starts with the greatest.
  claim every item in @ranked.value { ranking.is_rated_by(@joint.value, item) }
  claim ranking.is_in_order(@ranked.value) and ranking.is_in_order(@survey.listed)

  // What's extrapolated depends only on the list and the life table, so it follows the threshold.
  claim identical(
    @survey.extrapolated,
    @survey.listed.sum(item => if @joint.covers(item.cycle.swing) { 0.0 } else { item.wear }),
  )

  // The threshold is always one that the keys can come back to.
  claim @survey.threshold == @given_threshold or fixed_steps.has(@survey.threshold)

  claim @selected < max(@survey.listed.size, 1)
  claim every method {
    @bin_width == old @bin_width and @given_threshold == old @given_threshold
  }
  claim every method {
    identical(@loaded, old @loaded)
      and identical(@joint, old @joint)
      and (@stretches_by_eye != old @stretches_by_eye
        or (identical(@record, old @record) and identical(@ranked, old @ranked)))
  }

pub fn Explorer.new(
  take record: Recording,
  take joint: LifeTable,
  threshold: Swing,
  bin_width: Width? = none,
) -> Explorer {
  claim identical(result.record.value, old record) and identical(result.joint.value, old joint)
  claim result.survey.threshold == threshold
    and result.given_threshold == threshold
    and result.selected == 0
    and result.bin_width == bin_width
  claim result.window.first == result.record.times[0]
  claim result.window.last == result.record.times[result.record.times.size - 1]

  ranked = ranking.rank(record.temperatures, joint)
  loaded = Frozen.of(record)
  Explorer {
    window: Window.new(loaded.times),
    survey: Frozen.of(Survey.new(ranked, joint, threshold)),
    ranked: Frozen.of(ranked),
    record: loaded,
    loaded,
    joint: Frozen.of(joint),
    selected: 0,
    bin_width,
    given_threshold: threshold,
  }
}

// The bins' width makes no difference to the cycles, their order or the wear.
pub proof fn bins_change_no_cycle(
  record: Recording,
  joint: LifeTable,
  threshold: Swing,
  width: Width,
) {
  claim if Explorer.new(record, joint, threshold, width) returns binned
      and Explorer.new(record, joint, threshold) returns plain {
    identical(binned.survey.listed, plain.survey.listed)
      and identical(binned.survey.wear, plain.survey.wear)
  }
}

pub fn Explorer.selection(self) -> Rated? { @survey.listed.get(@selected) }

// Does nothing if the list has no such position.
pub fn Explorer.select(edit self, position: Int) {
  if 0 <= position < @survey.listed.size { @selected = position }
}

// Selects the cycle at this position in the list, if there is one, and zooms to it.
pub fn Explorer.visit(edit self, position: Int) {
  claim if @survey.listed.get(position) is some(visited) {
    @selected == position
      and @window.shows(@record.times[visited.cycle.start])
      and @window.shows(@record.times[visited.cycle.closes_at else visited.cycle.end])
  }

  item = @survey.listed.get(position) else return
  @selected = position
  @window.frame(@record.times[item.cycle.start], @record.times[item.cycle.last()])
}

pub type End = start | end

fn sample_at(cycle: Cycle, which: End) -> Size {
  match which {
    :start => cycle.start
    :end => cycle.end
  }
}

// Puts the cursor on one end of the selected cycle.
pub fn Explorer.jump_to(edit self, which: End) {
  claim if @selection() is some(chosen) {
    at = @record.times[if which is :start { chosen.cycle.start } else { chosen.cycle.end }]
    @window.cursor == at and @window.shows(at)
  }

  item = @selection() else return
  @window.jump_to(@record.times[sample_at(item.cycle, which)])
}

// Moves the cursor to the next peak or valley of a cycle that lasts at least this long, and selects
// that cycle. Where two half cycles meet, it selects the one with more wear.
pub fn Explorer.jump_to_next_turn(edit self, direction: Direction, shortest: Int) {
  var nearest: Stop? = none
  for position, item in @survey.listed {
    if @record.time_between(item.cycle.start, item.cycle.last()) < shortest { continue }
    for sample in [item.cycle.start, item.cycle.end] {
      offset = @record.times[sample] - @window.cursor
      distance = if direction is :later { offset } else { -offset }
      is_nearer = if nearest is some(stop) { distance < stop.distance } else { true }
      if distance > 0 and is_nearer { nearest = Stop { position, sample, distance } }
    }
  }

  stop = nearest else return
  @selected = stop.position
  @window.jump_to(@record.times[stop.sample])
}

data Stop { position: Size, sample: Size, distance: Int }

// Visits the cycle with the greatest wear of those inside the selected one.
pub fn Explorer.visit_inner(edit self) {
  outer = @selection()?.cycle else return
  position = @survey.listed.find_where(item => outer.encloses(item.cycle)) else return
  @visit(position)
}

// Visits the cycle that the selected one interrupts. Of those around it, that one starts last.
pub fn Explorer.visit_outer(edit self) {
  inner = @selection()?.cycle else return
  position =
    @survey.listed.find_max_by(item => (item.cycle.encloses(inner), item.cycle.start)) else return
  if @survey.listed[position].cycle.encloses(inner) { @visit(position) }
}

pub type Toward = smaller | larger

// Selects the cycle with the greatest wear in the next bin that has any. It does nothing if no
// width was chosen, since all the bins are then in view.
pub fn Explorer.select_in_next_bin(edit self, toward: Toward) {
  width = @bin_width else return
  current = @selection() else return
  from = histogram.bin_of(current.cycle.swing, width)
  var nearest = Int.max_value()
  for position, item in @survey.listed {
    offset = histogram.bin_of(item.cycle.swing, width) - from
    distance = if toward is :larger { offset } else { -offset }
    if 0 < distance < nearest { (@selected, nearest) = (position, distance) }
  }
}

// The threshold steps through these, and the one that the command line gave.
const fixed_steps: [Swing] = [
  0, 0.01, 0.02, 0.05, 0.1, 0.2, 0.3, 0.5, 1, 2, 3, 5, 10, 20, 30, 50, 100,
]

fn Explorer.threshold_steps(self) -> List<Swing> { fixed_steps + [@given_threshold] }

spec fn is_step(app: Explorer, threshold: Swing) -> Bool {
  threshold == app.given_threshold or fixed_steps.has(threshold)
}

pub fn Explorer.raise_threshold(edit self) {
  // It goes to the next step up, if there is one.
  claim @survey.threshold >= old @survey.threshold
  claim every step: Swing {
    if is_step(self, step) and step > old @survey.threshold {
      old @survey.threshold < @survey.threshold <= step
    }
  }

  if @threshold_steps().filter(step => step > @survey.threshold).min() is some(next) {
    @set_threshold(next)
  }
}

pub fn Explorer.lower_threshold(edit self) {
  // It goes to the next step down, if there is one.
  claim @survey.threshold <= old @survey.threshold
  claim every step: Swing {
    if is_step(self, step) and step < old @survey.threshold {
      step <= @survey.threshold < old @survey.threshold
    }
  }

  if @threshold_steps().filter(step => step < @survey.threshold).max() is some(next) {
    @set_threshold(next)
  }
}

// The selected cycle stays selected, unless it's now noise. Then the list goes back to its top.
fn Explorer.set_threshold(edit self, threshold: Swing) {
  proved require is_step(self, threshold)
  claim @survey.threshold == threshold and @window == old @window
  claim if (old self).selection() is some(chosen) {
    if chosen.cycle.swing >= threshold {
      @selection()?.cycle == chosen.cycle
    } else {
      @selected == 0
    }
  }

  proof ranking.no_two_start_together(@record.temperatures, @ranked.value)
  (@survey, @selected) =
    list_again(@record.value, @ranked.value, @joint.value, threshold, @selected_ends())
}

// Returns the sample that's nearest to the cursor.
pub fn Explorer.near(self) -> Size { @record.nearest_sample(@window.cursor) }

pub fn Explorer.toggle_mark(edit self) {
  @mark = if @mark is none { @record.times[@near()] } else { none }
}

// Sets aside the sample that's nearest to the cursor, and all from there to any mark, unless that
// would leave fewer than two. Returns false if it would.
pub fn Explorer.set_aside(edit self) -> Bool {
  claim if result {
    @stretches_by_eye.size > 0
      and @stretches_by_eye[..@stretches_by_eye.size - 1] == old @stretches_by_eye
      and @mark is none
  } else {
    identical(self, old self)
  }

  claim keeps_place(old self, self)

  near = @record.times[@near()]
  far = @mark else near
  stretches = @stretches_by_eye + [Stretch { from: min(near, far), to: max(near, far) }]
  record = @loaded.without(stretches) else return false
  @count_again(stretches, record)
  @mark = none
  true
}

// Puts back what was last set aside by eye, if anything is.
pub fn Explorer.undo(edit self) {
  claim @stretches_by_eye == (old @stretches_by_eye)[..max((old @stretches_by_eye).size - 1, 0)]
  claim keeps_place(old self, self)

  if @stretches_by_eye.is_empty() { return }
  stretches = copy @stretches_by_eye[..@stretches_by_eye.size - 1]
  record = @loaded.without(stretches) else panic("these left enough readings before")
  @count_again(stretches, record)
}

// Returns the options that would set aside what's been set aside by eye.
pub fn Explorer.skip_options(self) -> Text {
  @stretches_by_eye.map(stretch => "--skip={Skip { clock: @record.clock, stretch }}").join(" ")
}

// The times of a cycle's start and end. Unlike its samples' numbers, they outlast a new count.
fn ends(record: Recording, cycle: Cycle) -> (Time, Time) {
  claim result.0 == record.times[cycle.start] and result.1 == record.times[cycle.end]

  (record.times[cycle.start], record.times[cycle.end])
}

fn Explorer.selected_ends(self) -> (Time, Time)? {
  @selection().map(item => ends(@record.value, item.cycle))
}

// Returns the survey for a new threshold or a new count, and the position in it to select. That's
// the cycle with the `wanted` ends if one is listed, and otherwise the top.
fn list_again(
  record: Recording,
  ranked: [Rated],
  joint: LifeTable,
  threshold: Swing,
  wanted: (Time, Time)?,
) -> (Frozen<Survey>, Size) {
  proved require every item in ranked { item.cycle.start < item.cycle.end < record.times.size }
  claim if ranking.is_in_order(ranked) { ranking.is_in_order(result.0.listed) }

  found = Survey.new(ranked, joint, threshold)
  position = find_by_ends(record, found.listed, wanted) else 0
  (Frozen.of(found), position)
}

spec fn has_ends(record: Recording, cycle: Cycle, wanted: (Time, Time)?) -> Bool {
  wanted is some((start, end))
    and record.times.get(cycle.start) == start
    and record.times.get(cycle.end) == end
}

fn find_by_ends(record: Recording, listed: [Rated], wanted: (Time, Time)?) -> Size? {
  proved require every item in listed { item.cycle.start < item.cycle.end < record.times.size }
  claim if result is some(at) {
    at < listed.size and has_ends(record, listed[at].cycle, wanted)
  } else {
    every item in listed { not has_ends(record, item.cycle, wanted) }
  }

  // Comparing samples is much quicker than looking up the times of millions of cycles.
  (start_time, end_time) = try wanted
  (start, end) = (try record.sample_at(start_time), try record.sample_at(end_time))
  listed.find_where(item => item.cycle.start == start and item.cycle.end == end)
}

spec fn keeps_place(before: Explorer, after: Explorer) -> Bool {
  after.survey.threshold == before.survey.threshold
    and window.stays(before.window, after.window)
    and keeps_selection(before, after)
}

spec fn keeps_selection(before: Explorer, after: Explorer) -> Bool {
  chosen = before.selection() else return after.selected == 0
  wanted = ends(before.record.value, chosen.cycle)
  if after.survey.listed.any(item => ends(after.record.value, item.cycle) == wanted) {
    ends(after.record.value, after.survey.listed[after.selected].cycle) == wanted
  } else {
    after.selected == 0
  }
}

// It makes no difference what else was set aside and then undone, or how wide the bins are.
pub proof fn only_what_is_in_force_counts(a: Explorer, b: Explorer) {
  require identical(a.loaded, b.loaded) and identical(a.joint, b.joint)
  require a.stretches_by_eye == b.stretches_by_eye and a.survey.threshold == b.survey.threshold
  claim identical(a.survey.listed, b.survey.listed) and identical(a.survey.wear, b.survey.wear)
}

// The selected cycle stays selected, if one with the same ends is listed.
fn Explorer.count_again(edit self, take stretches: List<Stretch>, take record: Recording) {
  proved require recording.is_rest_of(record, @loaded.value, stretches)
    and stretches != @stretches_by_eye
  claim @window.first == @record.times[0] and @window.last == @record.times[@record.times.size - 1]
  claim keeps_place(old self, self)

  ranked = ranking.rank(record.temperatures, @joint.value)
  (@survey, @selected) =
    list_again(record, ranked, @joint.value, @survey.threshold, @selected_ends())
  @window = Window.like(@window, record.times)
  @ranked = Frozen.of(ranked)
  @record = Frozen.of(record)
  @stretches_by_eye = stretches
}
