import ./degrees { Swing }
import ./rainflow { Cycle }

fn rated(swing: Swing, is_full: Bool) -> Rated {
  closes_at: Size? = if is_full { 2 } else { none }
  Rated { cycle: Cycle { start: 0, end: 1, closes_at, swing }, wear: 0.125 }
}

test "a swing on a boundary is in the bin above it" {
  found = of([rated(9.999999, true), rated(10, true), rated(10, false), rated(35, false)], 4)
  expect found.width == 10
  expect found.bins == [
    Bin { full: 1, wear: 0.125 },
    Bin { full: 1, half: 1, wear: 0.25 },
    Bin {},
    Bin { half: 1, wear: 0.125 },
  ]
}

test "the largest swing always has a bin" {
  expect of([rated(40, true)], 4).width == 15
  expect of([rated(1_000_273.15, true)], 1).bins == [Bin { full: 1, wear: 0.125 }]
}

test "no cycles make no bins" { expect of([], 5).bins.is_empty() }

test "the bins fit, and hold every cycle once" (swings: List<(Swing, Bool)>, rows: u8) {
  found = of(swings.map(((swing, is_full)) => rated(swing, is_full)), Int(rows) + 1)
  expect found.bins.size <= Int(rows) + 1
  expect found.bins.sum(bin => bin.full) == swings.count(((_, is_full)) => is_full)
  expect found.bins.sum(bin => bin.half) == swings.count(((_, is_full)) => not is_full)
}
