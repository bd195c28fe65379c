const size = 4 * block_size + 3

// A place on the edge of a block, or beside one.
fn near_an_edge() -> Size { max(each(0..=4) * block_size + each(-1..=1), 0) }

test "a hot or a cold sample is found just if it's in the run" {
  (from, to, at) = (near_an_edge(), near_an_edge(), near_an_edge())
  if from > to { return }
  var values = List.filled(size, Temperature(20))
  values[at] = each<Temperature>(-30, 90)
  found = Extremes.new(values).of(values, from, to)
  expect found?.0 == values[from..to].min() and found?.1 == values[from..to].max()
}

test "any run has the extremes that reading all of it gives" (
  odd_ones: List<(u16, Temperature)>,
  ends: [u16; 2],
) {
  var values = List.filled(size, Temperature(20))
  for (at, value) in odd_ones { values[at % size] = value }
  [from, to] = ends.map(end => end % (size + 1)).sorted() else panic("there are two")
  found = Extremes.new(values).of(values, from, to)
  expect found?.0 == values[from..to].min() and found?.1 == values[from..to].max()
}
