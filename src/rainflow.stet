// Rainflow counting, by the four-point method. It takes no noise threshold: every reversal is
// counted once, and a threshold later leaves out the small cycles without disturbing the rest.
import ./degrees { Swing, Temperature }

// `start` and `end` are the samples at the cycle's peak and valley, in the order that they came.
// `closes_at` is the sample at which the temperature was back at the start's. A half cycle has
// none.
pub data Cycle { start: Size, end: Size, closes_at: Size?, swing: Swing }

pub fn Cycle.is_full(self) -> Bool { @closes_at is not none }

// The last sample that's part of the cycle.
pub fn Cycle.last(self) -> Size { @closes_at else @end }

// Returns true if `inner` was lifted out of this cycle, directly or not.
pub fn Cycle.encloses(self, inner: Cycle) -> Bool { @start < inner.start < @last() }

// Returns every cycle in the record: the full ones as they close, and then the halves.
pub fn count(values: [Temperature]) -> List<Cycle> {
  var cycles = List<Cycle>()

  // The peaks and valleys that aren't paired yet, in turn. The last is only the furthest point so
  // far of the swing that's under way.
  var open = List<Size>()
  for at in 0..values.size {
    follow(values, edit open, at)
    while take_closed(values, edit open) is some(cycle) { cycles.push(cycle) }
  }

  for at in 1..open.size {
    (start, end) = (open[at - 1], open[at])
    cycles.push(Cycle { start, end, closes_at: none, swing: swing_between(values, start, end) })
  }

  cycles
}

// Extends the swing that's under way to the sample `at`, or begins a new one if it has turned.
fn follow(values: [Temperature], edit open: List<Size>, at: Size) {
  tip = open.last() else return open.push(at)
  if values[at] == values[tip] { return }
  if open.size >= 2 and (values[open[open.size - 2]] < values[tip]) == (values[tip] < values[at]) {
    open[open.size - 1] = at
  } else {
    open.push(at)
  }
}

// Lifts out the last swing but one, if it's no larger than the swings on both sides of it.
fn take_closed(values: [Temperature], edit open: List<Size>) -> Cycle? {
  [.., before, start, end, tip] = open else return none
  swing = swing_between(values, start, end)
  if swing > swing_between(values, before, start) or swing > swing_between(values, end, tip) {
    return none
  }

  open.truncate(open.size - 3)
  open.push(tip)
  Cycle { start, end, closes_at: tip, swing }
}

fn swing_between(values: [Temperature], a: Size, b: Size) -> Swing { (values[a] - values[b]).abs() }
