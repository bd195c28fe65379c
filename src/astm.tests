// A slow model for the tests, which follows the steps of ASTM E1049, section 5.4.4. That's the
// three-point method, after a separate pass to drop noise, so it shares no step with the program.

// Returns the peaks and valleys, ignoring each reversal that's smaller than `threshold`.
fn reversals(values: [Int], threshold: Int) -> List<Int> {
  var points = List<Int>(), low = values.first() else 0, high = low
  gate = max(threshold, 1)
  for value in values {
    if points.is_empty() {
      (low, high) = (min(low, value), max(high, value))
      if high - low >= gate {
        points = if value == high { [low, high] } else { [high, low] }
      }

      continue
    }

    last = points[points.size - 1]
    onward = (value - last) * (last - points[points.size - 2]).sign()
    if onward > 0 { points[points.size - 1] = value }
    if onward <= -gate { points.push(value) }
  }

  points
}

// Returns the size of each half cycle, smallest first. A full cycle appears twice.
pub fn half_swings(values: [Int], threshold: Int = 0) -> List<Int> {
  var halves = List<Int>(), points = List<Int>()
  for point in reversals(values, threshold) {
    points.push(point)
    while points.size >= 3 {
      size = points.size
      x = (points[size - 1] - points[size - 2]).abs()
      y = (points[size - 2] - points[size - 3]).abs()
      if x < y { break }
      if size == 3 {
        halves.push(y)
        _ = points.remove(0)
      } else {
        halves.extend([y, y])
        points.remove_range(size - 3, size - 1)
      }
    }
  }

  for at in 1..points.size { halves.push((points[at] - points[at - 1]).abs()) }
  halves.sorted()
}
