// Rainflow counting, by the four-point method. It takes no noise threshold: every reversal is
// counted once, and a threshold later leaves out the small cycles without disturbing the rest.
part proofs/rainflow

import ./degrees { Swing, Temperature }

// `start` and `end` are the samples at the cycle's peak and valley, in the order that they came.
// `closes_at` is the sample at which the temperature was back at the start's. A half cycle has
// none.
pub data Cycle { start: Size, end: Size, closes_at: Size?, swing: Swing }

pub fn Cycle.is_full(self) -> Bool { @closes_at is not none }

// The last sample that's part of the cycle.
pub fn Cycle.last(self) -> Size { @closes_at else @end }

// Returns true if `inner` was lifted out of this cycle, directly or not.
pub fn Cycle.encloses(self, inner: Cycle) -> Bool {
  claim if nest(self, inner) and not is_over_by(inner, inner.start) {
    result == is_inside(inner, self)
  }

  @start < inner.start < @last()
}

// The temperature goes from one of these samples to the other, and never beyond either.
spec fn is_swing(values: [Temperature], from: Int, to: Int) -> Bool {
  0 <= from < to < values.size and values[from] != values[to] and every at in from..=to {
    values[from] <= values[at] <= values[to] or values[to] <= values[at] <= values[from]
  }
}

// It doesn't carry on in the same direction just before `from`, or just after `to`.
spec fn turns_at_ends(values: [Temperature], from: Int, to: Int) -> Bool {
  0 <= from < to < values.size
    and (from == 0 or not is_beyond(values[from - 1], values[from], values[to]))
    and (to == values.size - 1 or not is_beyond(values[to + 1], values[to], values[from]))
}

spec fn is_beyond(value: Temperature, edge: Temperature, other_edge: Temperature) -> Bool {
  value < edge < other_edge or value > edge > other_edge
}

spec fn distance(values: [Temperature], a: Int, b: Int) -> Int {
  if 0 <= a < values.size and 0 <= b < values.size {
    (values[a].units - values[b].units).abs()
  } else {
    0
  }
}

// The cycle runs between a real peak and valley, and a full one gets back to where it started.
pub spec fn is_real(values: [Temperature], cycle: Cycle) -> Bool {
  is_swing(values, cycle.start, cycle.end)
    and turns_at_ends(values, cycle.start, cycle.end)
    and cycle.swing.units == distance(values, cycle.start, cycle.end)
    and if cycle.closes_at is some(back) {
      cycle.end < back < values.size
        and (values[back] == values[cycle.start]
          or is_beyond(values[back], values[cycle.start], values[cycle.end]))
    } else {
      true
    }
}

// The cycle goes against a swing from `from` to `to`, which is at least as large and surrounds it.
spec fn interrupts(values: [Temperature], cycle: Cycle, from: Int, to: Int) -> Bool {
  is_swing(values, from, to)
    and from < cycle.start < cycle.end < to
    and (values[from] < values[to]) == (values[cycle.start] > values[cycle.end])
    and cycle.swing.units <= distance(values, from, to)
}

// Each sample in `from..to` is between two temperatures. It may be at `near`, but not at `far`.
spec fn stays_short(
  values: [Temperature],
  from: Int,
  to: Int,
  near: Temperature,
  far: Temperature,
) -> Bool {
  0 <= from
    and to <= values.size
    and every at in from..to { near <= values[at] < far or far < values[at] <= near }
}

// Nothing in the first `samples` samples closes this swing. Either it goes further than all that
// came before it, so it interrupts nothing, or the temperature doesn't get back to its start.
spec fn is_unclosed(values: [Temperature], start: Int, end: Int, samples: Int) -> Bool {
  0 <= start < end < values.size
    and (stays_short(values, 0, start, values[start], values[end])
      or stays_short(values, end, samples, values[end], values[start]))
}

// A full cycle is lifted out of a swing that it interrupts, and a half cycle can't close.
pub spec fn is_paired(values: [Temperature], cycle: Cycle) -> Bool {
  if cycle.closes_at is some(back) {
    any from in 0..cycle.start { interrupts(values, cycle, from, back) }
  } else {
    is_unclosed(values, cycle.start, cycle.end, values.size)
  }
}

// From a full cycle's end until it closes, no sample is back at its start's temperature.
pub spec fn closes_at_first_return(values: [Temperature], cycle: Cycle) -> Bool {
  back = cycle.closes_at else return true
  cycle.start < cycle.end < values.size
    and stays_short(values, cycle.end, back, values[cycle.end], values[cycle.start])
}

spec fn is_inside(inner: Cycle, outer: Cycle) -> Bool {
  inner.closes_at is some(back)
    and outer.start < inner.start
    and back <= (outer.closes_at else outer.end)
    and inner.swing <= outer.swing
}

spec fn is_over_by(cycle: Cycle, sample: Int) -> Bool { (cycle.closes_at else cycle.end) <= sample }

// Two cycles overlap in time only if one is a full cycle that's inside the other, and no larger.
spec fn nest(a: Cycle, b: Cycle) -> Bool {
  is_over_by(a, b.start) or is_over_by(b, a.start) or is_inside(a, b) or is_inside(b, a)
}

spec fn all_nest(cycles: [Cycle]) -> Bool {
  every later in 0..cycles.size {
    every earlier in 0..later { nest(cycles[earlier], cycles[later]) }
  }
}

// A half cycle starts where the one before it ended, and goes the other way. So a pause in the
// middle of a swing can't split it into two smaller ones, which would have less wear.
spec fn halves_alternate(values: [Temperature], cycles: [Cycle]) -> Bool {
  every at in 1..cycles.size {
    if cycles[at - 1].closes_at is none { turns_back(values, cycles[at - 1], cycles[at]) }
  }
}

spec fn turns_back(values: [Temperature], half: Cycle, next: Cycle) -> Bool {
  next.closes_at is none
    and next.start == half.end
    and half.start < half.end < next.end < values.size
    and (values[half.start] < values[half.end]) != (values[next.start] < values[next.end])
}

// How far the temperature rises and falls in all, over the first `samples` samples.
pub spec fn travel(values: [Temperature], samples: Int) -> Int {
  if samples < 2 {
    0
  } else {
    travel(values, samples - 1) + distance(values, samples - 2, samples - 1)
  }
}

// A full cycle covers its swing twice.
pub spec fn travel_of(cycle: Cycle) -> Int {
  if cycle.closes_at is none { cycle.swing.units } else { 2 * cycle.swing.units }
}

// Returns every cycle in the record: the full ones as they close, and then the halves.
pub fn count(values: [Temperature]) -> List<Cycle> {
  claim every cycle in result { is_real(values, cycle) }
  claim every cycle in result { is_paired(values, cycle) }
  claim every cycle in result { closes_at_first_return(values, cycle) }
  claim all_nest(result)
  claim halves_alternate(values, result)

  // No rise or fall is lost, or counted twice.
  claim result.sum(cycle => travel_of(cycle)) == travel(values, values.size)

  var cycles = List<Cycle>()

  // The peaks and valleys that aren't paired yet, in turn. The last is only the furthest point so
  // far of the swing that's under way.
  var open = List<Size>()
  for at in 0..values.size {
    // All of the travel so far is either in a cycle or along the zigzag of open swings.
    invariant is_zigzag(values, open) and reaches(values, open, at)
    invariant cycles.sum(cycle => travel_of(cycle)) + path(values, open) == travel(values, at)
    invariant are_unclosed(values, open, at)
    invariant all_nest(cycles) and every cycle in cycles { is_lifted_from(open, cycle) }

    follow(values, edit open, at)
    loop {
      invariant is_zigzag(values, open) and reaches(values, open, at + 1)
      invariant every cycle in cycles { is_real(values, cycle) }
      invariant cycles.sum(cycle => travel_of(cycle)) + path(values, open) == travel(values, at + 1)
      invariant every cycle in cycles { is_paired(values, cycle) }
      invariant every cycle in cycles { closes_at_first_return(values, cycle) }
      invariant only_tip_closes(values, open)  // So no cycle is found late.
      invariant all_nest(cycles) and every cycle in cycles { is_lifted_from(open, cycle) }

      closed = take_closed(values, edit open) else break
      cycles.push(closed)
    }
  }

  for at in 1..open.size {
    invariant cycles.sum(cycle => travel_of(cycle))
        + path(values, open)
        - path(values, open[..min(at, open.size)])
      == travel(values, values.size)
    invariant all_nest(cycles) and every cycle in cycles { is_real(values, cycle) }
    invariant every cycle in cycles {
      is_lifted_from(open, cycle) or (at <= open.size and is_over_by(cycle, open[at - 1]))
    }

    (start, end) = (open[at - 1], open[at])
    cycles.push(Cycle { start, end, closes_at: none, swing: swing_between(values, start, end) })
  }

  cycles
}

// Extends the swing that's under way to the sample `at`, or begins a new one if it has turned.
fn follow(values: [Temperature], edit open: List<Size>, at: Size) {
  proved require at < values.size and is_zigzag(values, open) and reaches(values, open, at)
  proved require are_unclosed(values, open, at)
  claim is_zigzag(values, open) and reaches(values, open, at + 1) and only_tip_closes(values, open)
  claim path(values, open) == path(values, old open) + distance(values, at - 1, at)

  tip = open.last() else return open.push(at)
  if values[at] == values[tip] { return }
  if open.size >= 2 and (values[open[open.size - 2]] < values[tip]) == (values[tip] < values[at]) {
    open[open.size - 1] = at
  } else {
    open.push(at)
  }
}

// Lifts out the last swing but one, if it's no larger than the swings on both sides of it.
fn take_closed(values: [Temperature], edit open: List<Size>) -> Cycle? {
  proved require is_zigzag(values, open) and only_tip_closes(values, open)
  claim is_zigzag(values, open) and open.last() == (old open).last()
  claim if result is some(cycle) {
    is_real(values, cycle) and path(values, open) + travel_of(cycle) == path(values, old open)
  } else {
    open == old open
  }

  claim if result is some(cycle) {
    is_paired(values, cycle)
      and closes_at_first_return(values, cycle)
      and only_tip_closes(values, open)
  } else {
    are_unclosed(values, open, open[open.size - 1] + 1)
  }

  [.., before, start, end, tip] = open else return none
  swing = swing_between(values, start, end)
  if swing > swing_between(values, before, start) or swing > swing_between(values, end, tip) {
    return none
  }

  open.truncate(open.size - 3)
  open.push(tip)
  cycle = Cycle { start, end, closes_at: tip, swing }
  prove interrupts(values, cycle, before, tip)  // This is the swing that it's lifted out of.
  cycle
}

fn swing_between(values: [Temperature], a: Size, b: Size) -> Swing { (values[a] - values[b]).abs() }
