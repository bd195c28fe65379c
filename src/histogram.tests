import ./degrees { Swing }
import ./life
import ./rainflow { Cycle }
import ./samples

fn rated(swing: Swing, is_full: Bool) -> Rated {
  closes_at: Size? = if is_full { 2 } else { none }
  Rated { cycle: Cycle { start: 0, end: 1, closes_at, swing }, wear: 0.125 }
}

fn listing(cycles: [Rated]) -> Survey { Survey.new(cycles, life.parse(samples.table_10_to_20), 0) }

test "a swing on a boundary is in the bin above it" {
  found =
    of(listing([rated(9.999999, true), rated(10, true), rated(10, false), rated(35, false)]), 4)
  expect found.width == 10
  expect found.bins == [
    Counts { full: 1, wear: 0.125 },
    Counts { full: 1, half: 1, wear: 0.25 },
    Counts {},
    Counts { half: 1, wear: 0.125 },
  ]
}

test "the largest swing always has a bin" {
  expect of(listing([rated(40, true)]), 4).width == 15
  expect of(listing([rated(1_000_273.15, true)]), 1).bins == [Counts { full: 1, wear: 0.125 }]
}

test "no cycles make no bins" { expect of(listing([]), 5).bins.is_empty() }

test "the bins fit, and hold every cycle once" (swings: List<(Swing, Bool)>, rows: u8) {
  found = of(listing(swings.map(((swing, is_full)) => rated(swing, is_full))), Int(rows) + 1)
  expect found.bins.size <= Int(rows) + 1
  expect found.bins.sum(bin => bin.full) == swings.count(((_, is_full)) => is_full)
  expect found.bins.sum(bin => bin.half) == swings.count(((_, is_full)) => not is_full)
}

test "a chosen width is kept, and the bins that don't fit are added up on each side" {
  listed = List.filled_by(8, at => rated(Swing(at * 5), true))
  (selected, first, below, shown, above) = each<(Swing, Int, Size?, Int, Size?)>(
    (0, 0, none, 4, 4),
    (10, 0, none, 4, 4),
    (15, 2, 2, 3, 3),
    (20, 3, 3, 3, 2),
    (25, 4, 4, 4, none),
    (35, 4, 4, 4, none),
  )
  found = of(listing(listed), 5, 5, selected)
  expect found.width == 5 and found.first == first
  expect found.bins == List.filled(shown, Counts { full: 1, wear: 0.125 })
  expect found.below?.full == below and found.above?.full == above
}

test "bins that just fit are all in view" {
  found = of(listing([rated(39.999999, true)]), 8, 5, 39.999999)
  expect found.bins.size == 8 and found.below is none and found.above is none
}

test "of a hundred million bins, only those in view are made" {
  found = of(listing([rated(1_000_273.15, false), rated(1, true)]), 3, 0.01, 1_000_273.15)
  expect found == Histogram {
    width: 0.01,
    first: 100_027_314,
    bins: [Counts {}, Counts { half: 1, wear: 0.125 }],
    below: Counts { full: 1, wear: 0.125 },
    above: none,
  }
}

type Small = Int where 0 <= it <= 100_000

test "each bin's wear, and the fullest bin, are those of the cycles taken one by one" (
  swings: List<Small>,
) {
  width = Width(degrees.hundredth * each(1, 3))
  found = listing(swings.map(units => rated(Swing.units(units), units % 3 > 0)))
  counts = List.filled_by(11, bin => swings.count(units => units / width.units == bin))
  shown = of(found, 4, width)
  for at, bin in shown.bins { expect bin.wear == 0.125 * F64(counts[shown.first + at]) }
  expect shown.tallest(found) == if swings.is_empty() { none } else { counts.max() }
}
