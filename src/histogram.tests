import ./degrees { Swing }
import ./rainflow { Cycle }

fn rated(swing: Swing, is_full: Bool) -> Rated {
  closes_at: Size? = if is_full { 2 } else { none }
  Rated { cycle: Cycle { start: 0, end: 1, closes_at, swing }, wear: 0.125 }
}

test "a swing on a boundary is in the bin above it" {
  found = of([rated(9.999999, true), rated(10, true), rated(10, false), rated(35, false)], 4)
  expect found.width == 10
  expect found.bins == [
    Bin { full: 1, wear: 0.125 },
    Bin { full: 1, half: 1, wear: 0.25 },
    Bin {},
    Bin { half: 1, wear: 0.125 },
  ]
}

test "the largest swing always has a bin" {
  expect of([rated(40, true)], 4).width == 15
  expect of([rated(1_000_273.15, true)], 1).bins == [Bin { full: 1, wear: 0.125 }]
}

test "no cycles make no bins" { expect of([], 5).bins.is_empty() }

test "the bins fit, and hold every cycle once" (swings: List<(Swing, Bool)>, rows: u8) {
  found = of(swings.map(((swing, is_full)) => rated(swing, is_full)), Int(rows) + 1)
  expect found.bins.size <= Int(rows) + 1
  expect found.bins.sum(bin => bin.full) == swings.count(((_, is_full)) => is_full)
  expect found.bins.sum(bin => bin.half) == swings.count(((_, is_full)) => not is_full)
}

test "a chosen width is kept, and the bins that don't fit are added up on each side" {
  listed = List.filled_by(8, at => rated(Swing(at * 5), true))
  (selected, first, below, shown, above) = each<(Swing, Int, Size?, Int, Size?)>(
    (0, 0, none, 4, 4),
    (10, 0, none, 4, 4),
    (15, 2, 2, 3, 3),
    (20, 3, 3, 3, 2),
    (25, 4, 4, 4, none),
    (35, 4, 4, 4, none),
  )
  found = of(listed, 5, 5, selected)
  expect found.width == 5 and found.first == first
  expect found.bins == List.filled(shown, Bin { full: 1, wear: 0.125 })
  expect found.below?.full == below and found.above?.full == above
}

test "bins that just fit are all in view" {
  found = of([rated(39.999999, true)], 8, 5, 39.999999)
  expect found.bins.size == 8 and found.below is none and found.above is none
}

test "of a hundred million bins, only those in view are made" {
  found = of([rated(1_000_273.15, false), rated(1, true)], 3, 0.01, 1_000_273.15)
  expect found == Histogram {
    width: 0.01,
    first: 100_027_314,
    bins: [Bin {}, Bin { half: 1, wear: 0.125 }],
    below: Bin { full: 1, wear: 0.125 },
    above: none,
  }
}
