// Batches the listed cycles by when they start, so that a frame can deal with many of them at once.
import ./ranking { Rated }

// `positions` are places in the list. None of those cycles has a sample before `first` or after
// `last`.
pub data Batch { first: Size, last: Size, positions: List<Size> = [] }

// For six months of noisy samples, this balances the batches to read against the cycles in each.
const samples_per_batch = 1024

// Each listed cycle is in one batch.
pub fn of(listed: [Rated]) -> List<Batch> {
  var batches = List<Batch>()
  for position, item in listed {
    at = item.cycle.start / samples_per_batch
    while batches.size <= at {
      first = batches.size * samples_per_batch
      batches.push(Batch { first, last: first })
    }

    edit batch = batches[at]
    batch.positions.push(position)
    batch.last = max(batch.last, item.cycle.last())
  }

  batches
}
