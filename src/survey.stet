// The cycles that a noise threshold keeps, and their totals.
import ./batches { Batch }
import ./degrees { Swing }
import ./life { LifeTable }
import ./ranking { Rated }
import ./tally { Tally }

// Everything here is worked out from `listed`, once for each threshold. A frame has no time to read
// millions of cycles, so it goes by the totals, the batches and the tally.
pub type Survey {
  pub readonly threshold: Swing,
  pub readonly listed: List<Rated>,
  pub readonly full_cycles: Size,
  pub readonly wear: F64,
  // The part of `wear` that comes from swings outside the life table.
  pub readonly extrapolated: F64,
  // The lanes under the trace are laid out from these.
  pub readonly batches: List<Batch>,
  // The histogram is made from this.
  pub readonly tally: Tally,
}
  // Noise isn't listed, and the totals come from nothing but the list.
  claim every item in @listed { item.cycle.swing >= @threshold }
  claim identical(@wear, total_wear(@listed))
  claim @full_cycles == @listed.count(item => item.cycle.is_full())
  claim tally.is_tally_of(@tally, @listed)

pub fn Survey.new(ranked: [Rated], joint: LifeTable, threshold: Swing) -> Survey {
  claim result.threshold == threshold
  claim identical(result.listed, ranked.filter(item => item.cycle.swing >= threshold))

  listed = ranked.filter(item => item.cycle.swing >= threshold)
  Survey {
    threshold,
    full_cycles: listed.count(item => item.cycle.is_full()),
    wear: total_wear(listed),
    extrapolated: listed.sum(item => if joint.covers(item.cycle.swing) { 0.0 } else { item.wear }),
    batches: batches.of(listed),
    tally: tally.of(listed),
    listed,
  }
}

pub fn Survey.half_cycles(self) -> Size { @listed.size - @full_cycles }

// Wear is rounded at each step, so a share of exactly a tenth can come out a little over.
const rounding = 1e-9

// Returns true if more than a tenth of the wear is extrapolated.
pub fn Survey.is_guess(self) -> Bool { @extrapolated * 10.0 > @wear * (1.0 + rounding) }

// Adds the smallest first, so that rounding doesn't lose them.
fn total_wear(ranked: [Rated]) -> F64 {
  var total = 0.0
  for item in reverse ranked { total += item.wear }
  total
}
