// What the proof of `count` knows about the peaks and valleys that are still open.
part of rainflow

// They begin at the first sample, and are joined by swings that rise and fall in turn.
spec fn is_zigzag(values: [Temperature], open: [Size]) -> Bool {
  (open.size == 0 or open[0] == 0)
    and (every sample in open { sample < values.size })
    and (every at in 1..open.size { is_swing(values, open[at - 1], open[at]) })
    and every at in 2..open.size {
      (values[open[at - 2]] < values[open[at - 1]]) != (values[open[at - 1]] < values[open[at]])
    }
}

// The temperature hasn't changed from the last of them up to the end of the first `samples`.
spec fn reaches(values: [Temperature], open: [Size], samples: Int) -> Bool {
  tip = open.last() else return samples == 0
  tip < samples <= values.size and every at in tip..samples { values[at] == values[tip] }
}

// The sum of the swings between them.
spec fn path(values: [Temperature], open: [Size]) -> Int {
  if open.size < 2 { return 0 }
  path(values, open[..open.size - 1]) + distance(values, open[open.size - 2], open[open.size - 1])
}

// None of the swings between them is closed by the first `samples` samples.
spec fn are_unclosed(values: [Temperature], open: [Size], samples: Int) -> Bool {
  every at in 1..open.size { is_unclosed(values, open[at - 1], open[at], samples) }
}

// None was closed before the last of them, so no cycle is ever found late.
spec fn only_tip_closes(values: [Temperature], open: [Size]) -> Bool {
  open.size > 0 and are_unclosed(values, open, open[open.size - 1])
}

// The cycle closed by the last of them, and none of them was left behind inside it.
spec fn is_lifted_from(open: [Size], cycle: Cycle) -> Bool {
  cycle.closes_at is some(back)
    and open.size > 0
    and back <= open[open.size - 1]
    and every sample in open { sample < cycle.start or sample >= back }
}
