// Finds the coldest and the hottest of a run of samples, without reading most of them.
import ./degrees { Temperature }

// For six months of samples, this balances the blocks to read against the samples at their edges.
const block_size = 256

// The extremes of each block of some temperatures.
pub type Extremes { lows: List<Temperature>, highs: List<Temperature> }

pub fn Extremes.new(values: [Temperature]) -> Extremes {
  Extremes {
    lows: values.chunks(block_size).filter_map(block => block.min()),
    highs: values.chunks(block_size).filter_map(block => block.max()),
  }
}

// Returns the lowest and the highest of `values[from..to]`, or none if that's empty. The values
// have to be those that this was made from.
pub fn Extremes.of(
  self,
  values: [Temperature],
  from: Size,
  to: Size,
) -> (Temperature, Temperature)? {
  (first, end) = (from.ceil_div(block_size), to / block_size)
  if first >= end {
    return (try values[from..to].min(), try values[from..to].max())
  }

  (before, after) = (values[from..first * block_size], values[end * block_size..to])
  low = try [before, @lows[first..end], after].filter_map(part => part.min()).min()
  high = try [before, @highs[first..end], after].filter_map(part => part.max()).max()
  (low, high)
}
