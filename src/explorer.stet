// The program's state, and the rules that always hold of it. What the user can do to it is in the
// parts. Nothing here knows about the screen.
part explorer/moves, explorer/threshold, explorer/aside, proofs/explorer

import ./clock { Time }
import ./degrees { Swing }
import ./histogram { Width }
import ./life { LifeTable }
import ./rainflow { Cycle }
import ./ranking { Rated }
import ./recording { Recording }
import ./stretch { Stretch }
import ./survey { Survey }
import ./window { Direction, Window }

// The state is copied for each key, so its large parts are Frozen.
pub type Explorer {
  // The record as the options left it.
  loaded: Frozen<Recording>,
  // What's been set aside by eye, oldest first. Undoing needs no more than this.
  pub readonly stretches_by_eye: List<Stretch> = [],
  // What's left, which is all that's counted and drawn.
  pub readonly record: Frozen<Recording>,
  pub readonly joint: Frozen<LifeTable>,
  // Every cycle in the record, whatever the threshold. They're counted only when it changes.
  ranked: Frozen<List<Rated>>,
  pub readonly survey: Frozen<Survey>,
  // A position in `survey.listed`, or 0 if that's empty.
  pub readonly selected: Size,
  // Panning and zooming are methods of the window, which can't reach the cycles.
  pub window: Window,
  // The time of the sample from which the next stretch will be set aside.
  pub readonly mark: Time? = none,
  // The width of the histogram's bins, if the user chose one.
  pub readonly bin_width: Width?,
  // The threshold that the program started with.
  given_threshold: Swing,
}
  // The cycles depend only on the stretches that are in force, and not on any that were undone.
  claim recording.is_rest_of(@record.value, @loaded.value, @stretches_by_eye)
  claim identical(@ranked.value, ranking.rank(@record.temperatures, @joint.value))

  // The cycles account for the whole record, and the list depends only on them and the threshold.
  // So nothing that's done to the window can change it.
  claim every item in @ranked.value { rainflow.is_real(@record.temperatures, item.cycle) }
  claim @ranked.value.sum(item => rainflow.travel_of(item.cycle))
    == rainflow.travel(@record.temperatures, @record.temperatures.size)
  claim ranking.are_cycles_of(@record.temperatures, @ranked.value)
  claim identical(
    @survey.listed,
    @ranked.value.filter(item => item.cycle.swing >= @survey.threshold),
  )

  // The wear is the life table's, and the list starts with the greatest.
  claim every item in @ranked.value { ranking.is_rated_by(@joint.value, item) }
  claim ranking.is_in_order(@ranked.value) and ranking.is_in_order(@survey.listed)

  // What's extrapolated depends only on the list and the life table, so it follows the threshold.
  claim identical(
    @survey.extrapolated,
    @survey.listed.sum(item => if @joint.covers(item.cycle.swing) { 0.0 } else { item.wear }),
  )

  // The threshold is always one that the keys can come back to.
  claim @survey.threshold == @given_threshold or fixed_steps.has(@survey.threshold)

  claim @selected < max(@survey.listed.size, 1)
  claim every method {
    @bin_width == old @bin_width and @given_threshold == old @given_threshold
  }
  claim every method {
    identical(@loaded, old @loaded)
      and identical(@joint, old @joint)
      and (@stretches_by_eye != old @stretches_by_eye
        or (identical(@record, old @record) and identical(@ranked, old @ranked)))
  }

pub fn Explorer.new(
  take record: Recording,
  take joint: LifeTable,
  threshold: Swing,
  bin_width: Width? = none,
) -> Explorer {
  claim identical(result.record.value, old record) and identical(result.joint.value, old joint)
  claim result.survey.threshold == threshold
    and result.given_threshold == threshold
    and result.selected == 0
    and result.bin_width == bin_width
  claim result.window.first == result.record.times[0]
  claim result.window.last == result.record.times[result.record.times.size - 1]

  ranked = ranking.rank(record.temperatures, joint)
  loaded = Frozen.of(record)
  Explorer {
    window: Window.new(loaded.times),
    survey: Frozen.of(Survey.new(ranked, joint, threshold)),
    ranked: Frozen.of(ranked),
    record: loaded,
    loaded,
    joint: Frozen.of(joint),
    selected: 0,
    bin_width,
    given_threshold: threshold,
  }
}

pub fn Explorer.selection(self) -> Rated? { @survey.listed.get(@selected) }

// Does nothing if the list has no such position.
pub fn Explorer.select(edit self, position: Int) {
  if 0 <= position < @survey.listed.size { @selected = position }
}

// Returns the sample that's nearest to the cursor.
pub fn Explorer.near(self) -> Size { @record.nearest_sample(@window.cursor) }

// The times of a cycle's start and end. Unlike its samples' numbers, they outlast a new count.
fn ends(record: Recording, cycle: Cycle) -> (Time, Time) {
  claim result.0 == record.times[cycle.start] and result.1 == record.times[cycle.end]

  (record.times[cycle.start], record.times[cycle.end])
}

fn Explorer.selected_ends(self) -> (Time, Time)? {
  @selection().map(item => ends(@record.value, item.cycle))
}

// Returns the survey for a new threshold or a new count, and the position in it to select. That's
// the cycle with the `wanted` ends if one is listed, and otherwise the top.
fn list_again(
  record: Recording,
  ranked: [Rated],
  joint: LifeTable,
  threshold: Swing,
  wanted: (Time, Time)?,
) -> (Frozen<Survey>, Size) {
  proved require every item in ranked { item.cycle.start < item.cycle.end < record.times.size }
  claim if ranking.is_in_order(ranked) { ranking.is_in_order(result.0.listed) }

  found = Survey.new(ranked, joint, threshold)
  position = find_by_ends(record, found.listed, wanted) else 0
  (Frozen.of(found), position)
}

spec fn has_ends(record: Recording, cycle: Cycle, wanted: (Time, Time)?) -> Bool {
  wanted is some((start, end))
    and record.times.get(cycle.start) == start
    and record.times.get(cycle.end) == end
}

fn find_by_ends(record: Recording, listed: [Rated], wanted: (Time, Time)?) -> Size? {
  proved require every item in listed { item.cycle.start < item.cycle.end < record.times.size }
  claim if result is some(at) {
    at < listed.size and has_ends(record, listed[at].cycle, wanted)
  } else {
    every item in listed { not has_ends(record, item.cycle, wanted) }
  }

  // Comparing samples is much quicker than looking up the times of millions of cycles.
  (start_time, end_time) = try wanted
  (start, end) = (try record.sample_at(start_time), try record.sample_at(end_time))
  listed.find_where(item => item.cycle.start == start and item.cycle.end == end)
}
