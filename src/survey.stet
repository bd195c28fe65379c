// A record's cycles in order of wear, and those of them that a noise threshold keeps.
import ./degrees { Swing, Temperature }
import ./life { LifeTable, Wear }
import ./rainflow { Cycle }
import ./tally { Tally }
import ./timeline { Batch }

// `wear` is the share of a joint's life that the cycle uses up.
pub data Rated { cycle: Cycle, wear: Wear }

// These are the cycles that `rainflow.count` finds, each once, so its claims hold of them.
pub spec fn are_cycles_of(values: [Temperature], ranked: [Rated]) -> Bool {
  rainflow.count(values) returns _
    and is_permutation(ranked.map(item => item.cycle), rainflow.count(values))
}

// A full cycle has the life table's wear for its swing, and a half cycle has half of that.
pub spec fn is_rated_by(joint: LifeTable, item: Rated) -> Bool {
  joint.wear(item.cycle.swing) returns _
    and item.wear
      == if item.cycle.closes_at is none {
        joint.wear(item.cycle.swing) / 2.0
      } else {
        joint.wear(item.cycle.swing)
      }
}

// Each has more wear than those below it, or else the same wear and an earlier start.
pub spec fn is_in_order(ranked: [Rated]) -> Bool {
  ranked.sorted((a, b) => a.wear > b.wear or (a.wear == b.wear and a.cycle.start < b.cycle.start))
}

// Returns every cycle in the record, with the greatest wear first. Ties go to the earlier cycle.
pub fn rank(values: [Temperature], joint: LifeTable) -> List<Rated> {
  claim every item in result { rainflow.is_real(values, item.cycle) }
  claim result.sum(item => rainflow.travel_of(item.cycle)) == rainflow.travel(values, values.size)
  claim are_cycles_of(values, result)
  claim every item in result { is_rated_by(joint, item) }
  claim is_in_order(result)

  var rated = rainflow.count(values).map(cycle => rate(cycle, joint))
  spec unsorted = rated
  prove unsorted.map(item => item.cycle) == rainflow.count(values)
  rated.sort_by(item => (-item.wear, item.cycle.start))
  proof permutation_map(rated, unsorted, item => item.cycle)
  rated
}

fn rate(cycle: Cycle, joint: LifeTable) -> Rated {
  wear = joint.wear(cycle.swing)
  Rated { cycle, wear: if cycle.is_full() { wear } else { wear / 2.0 } }
}

// The list, the histogram, the chart and the totals are all drawn from `listed`.
pub type Survey {
  pub readonly threshold: Swing,
  pub readonly listed: List<Rated>,
  pub readonly full_cycles: Size,
  pub readonly wear: F64,
  // The part of `wear` that comes from swings outside the life table.
  pub readonly extrapolated: F64,
  // A frame has no time to read millions of cycles, so it goes by these.
  pub readonly batches: List<Batch>,
  pub readonly sizes: Tally,
}
  // Noise isn't listed, and the totals come from nothing but the list.
  claim every item in @listed { item.cycle.swing >= @threshold }
  claim identical(@wear, total_wear(@listed))
  claim @full_cycles == @listed.count(item => item.cycle.is_full())
  claim tally.is_tally_of(@sizes, @listed)

pub fn Survey.new(ranked: [Rated], joint: LifeTable, threshold: Swing) -> Survey {
  claim result.threshold == threshold
  claim identical(result.listed, ranked.filter(item => item.cycle.swing >= threshold))

  listed = ranked.filter(item => item.cycle.swing >= threshold)
  Survey {
    threshold,
    full_cycles: listed.count(item => item.cycle.is_full()),
    wear: total_wear(listed),
    extrapolated: listed.sum(item => if joint.covers(item.cycle.swing) { 0.0 } else { item.wear }),
    batches: timeline.batches_of(listed),
    sizes: tally.of(listed),
    listed,
  }
}

pub fn Survey.half_cycles(self) -> Size { @listed.size - @full_cycles }

// Wear is rounded at each step, so a share of exactly a tenth can come out a little over.
const rounding = 1e-9

// Returns true if more than a tenth of the wear is extrapolated.
pub fn Survey.is_guess(self) -> Bool { @extrapolated * 10.0 > @wear * (1.0 + rounding) }

// Adds the smallest first, so that rounding doesn't lose them.
fn total_wear(ranked: [Rated]) -> F64 {
  var total = 0.0
  for item in reverse ranked { total += item.wear }
  total
}
