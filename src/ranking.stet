// Gives each of a record's cycles its wear, and puts them in order of that.
import ./degrees { Temperature }
import ./life { LifeTable, Wear }
import ./rainflow { Cycle }

// `wear` is the share of a joint's life that the cycle uses up.
pub data Rated { cycle: Cycle, wear: Wear }

// These are the cycles that `rainflow.count` finds, each once, so its claims hold of them.
pub spec fn are_cycles_of(values: [Temperature], ranked: [Rated]) -> Bool {
  rainflow.count(values) returns _
    and is_permutation(ranked.map(item => item.cycle), rainflow.count(values))
}

// So a cycle can be found again by where it starts.
pub proof fn no_two_start_together(values: [Temperature], ranked: [Rated]) {
  require are_cycles_of(values, ranked)
  claim every a in ranked {
    every b in ranked {
      if a.cycle.start == b.cycle.start { a.cycle == b.cycle }
    }
  }
}

// A full cycle has the life table's wear for its swing, and a half cycle has half of that.
pub spec fn is_rated_by(joint: LifeTable, item: Rated) -> Bool {
  joint.wear(item.cycle.swing) returns _
    and item.wear
      == if item.cycle.closes_at is none {
        joint.wear(item.cycle.swing) / 2.0
      } else {
        joint.wear(item.cycle.swing)
      }
}

// Each has more wear than those below it, or else the same wear and an earlier start.
pub spec fn is_in_order(ranked: [Rated]) -> Bool {
  ranked.sorted((a, b) => a.wear > b.wear or (a.wear == b.wear and a.cycle.start < b.cycle.start))
}

// Returns every cycle in the record, with the greatest wear first. Ties go to the earlier cycle.
pub fn rank(values: [Temperature], joint: LifeTable) -> List<Rated> {
  claim every item in result { rainflow.is_real(values, item.cycle) }
  claim result.sum(item => rainflow.travel_of(item.cycle)) == rainflow.travel(values, values.size)
  claim are_cycles_of(values, result)
  claim every item in result { is_rated_by(joint, item) }
  claim is_in_order(result)

  var rated = rainflow.count(values).map(cycle => rate(cycle, joint))
  spec unsorted = rated
  prove unsorted.map(item => item.cycle) == rainflow.count(values)
  rated.sort_by(item => (-item.wear, item.cycle.start))
  proof permutation_map(rated, unsorted, item => item.cycle)
  rated
}

fn rate(cycle: Cycle, joint: LifeTable) -> Rated {
  wear = joint.wear(cycle.swing)
  Rated { cycle, wear: if cycle.is_full() { wear } else { wear / 2.0 } }
}
