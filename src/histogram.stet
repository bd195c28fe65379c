// Counts cycles by the size of their swing.
import ./degrees { Degrees, hundredth }
import ./survey { Rated }

pub data Bin { full: Size = 0, half: Size = 0, wear: F64 = 0.0 }

// The bin at index i has the swings from i times `width` up to, but not including, the next bin's.
pub data Histogram { width: Width, bins: List<Bin> }

pub type Width = Degrees where it > 0
pub type BinCount = Size where it >= 1

spec fn is_in_bin(item: Rated, bin: Int, width: Width) -> Bool {
  bin * width.units <= item.cycle.swing.units < (bin + 1) * width.units
}

// Uses the narrowest round width for which `max_bins` are enough.
pub fn of(listed: [Rated], max_bins: BinCount) -> Histogram {
  claim every at, bin in result.bins {
    bin.full == listed.count(
      item => item.cycle.closes_at is not none and is_in_bin(item, at, result.width)
    )
      and bin.half
        == listed.count(item => item.cycle.closes_at is none and is_in_bin(item, at, result.width))
  }

  // No cycle falls outside the bins, and no bin falls off the screen.
  claim result.bins.sum(bin => bin.full + bin.half) == listed.size
  claim result.bins.size <= max_bins

  var largest = 0
  for item in listed { largest = max(largest, item.cycle.swing.units) }
  width = round_above(largest / max_bins)

  var bins = List.filled(if listed.is_empty() { 0 } else { largest / width + 1 }, Bin {})
  for item in listed {
    edit bin = bins[item.cycle.swing.units / width]
    if item.cycle.is_full() { bin.full += 1 } else { bin.half += 1 }
    bin.wear += item.wear
  }

  Histogram { width: Degrees.units(width), bins }
}

// Returns the first round number of hundredths that's greater than `limit`. Both are in units.
fn round_above(limit: Int) -> Int {
  claim result > limit and result > 0

  var scale = 1
  loop {
    for step in [10, 15, 20, 25, 30, 40, 50, 60, 80] {
      width = step * scale
      if width > limit and width % hundredth.units == 0 { return width }
    }

    scale *= 10
  }
}
