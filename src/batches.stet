// Batches the listed cycles by when they start, so that a frame can deal with many of them at once.
import ./ranking { Rated }

// `positions` are places in the list, and `first` and `last` are samples.
pub data Batch { first: Size, last: Size, positions: List<Size> = [] }

// None of its samples is from `first` up to, but not including, `past`.
pub fn Batch.is_outside(self, first: Size, past: Size) -> Bool {
  claim if result {
    every sample in @first..=@last { not (first <= sample < past) }
  }

  @last < first or @first >= past
}

// All of its samples are from `first` up to, but not including, `past`.
pub fn Batch.is_inside(self, first: Size, past: Size) -> Bool {
  claim if result {
    every sample in @first..=@last { first <= sample < past }
  }

  first <= @first and @last < past
}

// For six months of noisy samples, this balances the batches to read against the cycles in each.
const samples_per_batch = 1024

// A batch lasts until each of its cycles has closed, which may be long after the cycle's end.
spec fn span_their_cycles(batches: [Batch], listed: [Rated]) -> Bool {
  every at, batch in batches {
    batch.first == at * samples_per_batch and every position in batch.positions {
      listed.get(position)?.cycle is some(cycle)
        and batch.first <= cycle.start
        and (cycle.closes_at else cycle.end) <= batch.last
    }
  }
}

// Each listed cycle is in one batch.
pub fn of(listed: [Rated]) -> List<Batch> {
  claim span_their_cycles(result, listed)

  var batches = List<Batch>()
  for position, item in listed {
    at = item.cycle.start / samples_per_batch
    while batches.size <= at {
      first = batches.size * samples_per_batch
      batches.push(Batch { first, last: first })
    }

    edit batch = batches[at]
    batch.positions.push(position)
    batch.last = max(batch.last, item.cycle.last())
  }

  batches
}
