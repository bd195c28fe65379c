// A record's cycles in order of wear, and those of them that a noise threshold keeps.
import ./degrees { Swing, Temperature }
import ./life { LifeTable }
import ./rainflow { Cycle }

// `wear` is the share of a joint's life that the cycle uses up.
pub data Rated { cycle: Cycle, wear: F64 }

// Returns every cycle in the record, with the greatest wear first. Ties go to the earlier cycle.
pub fn rank(values: [Temperature], joint: LifeTable) -> List<Rated> {
  claim every item in result { rainflow.is_real(values, item.cycle) }
  claim result.sum(item => rainflow.travel_of(item.cycle)) == rainflow.travel(values, values.size)

  var rated = rainflow.count(values).map(cycle => rate(cycle, joint))
  rated.sort_by(item => (-item.wear, item.cycle.start))
  rated
}

fn rate(cycle: Cycle, joint: LifeTable) -> Rated {
  wear = joint.wear(cycle.swing)
  Rated { cycle, wear: if cycle.is_full() { wear } else { wear / 2.0 } }
}

// The list, the histogram, the chart and the totals are all drawn from `listed`.
pub type Survey {
  pub readonly threshold: Swing,
  pub readonly listed: List<Rated>,
  pub readonly full_cycles: Size,
  pub readonly wear: F64,
}
  // Noise isn't listed, and the totals come from nothing but the list.
  claim every item in @listed { item.cycle.swing >= @threshold }
  claim identical(@wear, total_wear(@listed))
  claim @full_cycles == @listed.count(item => item.cycle.is_full())

pub fn Survey.new(ranked: [Rated], threshold: Swing) -> Survey {
  claim result.threshold == threshold
  claim identical(result.listed, ranked.filter(item => item.cycle.swing >= threshold))

  listed = ranked.filter(item => item.cycle.swing >= threshold)
  Survey {
    threshold,
    full_cycles: listed.count(item => item.cycle.is_full()),
    wear: total_wear(listed),
    listed,
  }
}

pub fn Survey.half_cycles(self) -> Size { @listed.size - @full_cycles }

// Adds the smallest first, so that rounding doesn't lose them.
fn total_wear(ranked: [Rated]) -> F64 {
  var total = 0.0
  for item in reverse ranked { total += item.wear }
  total
}
