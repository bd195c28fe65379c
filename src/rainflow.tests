import ./astm

// With few levels, ties and flat stretches are common.
type Level = Int where -4 <= it <= 4

fn count_whole(values: [Int]) -> List<Cycle> { count(values.map(value => Temperature(value))) }

fn full(start: Size, end: Size, closes_at: Size, swing: Swing) -> Cycle {
  Cycle { start, end, closes_at, swing }
}

fn half(start: Size, end: Size, swing: Swing) -> Cycle {
  Cycle { start, end, closes_at: none, swing }
}

fn half_swings(cycles: [Cycle]) -> List<Int> {
  cycles
    .flat_map(cycle => List.filled(if cycle.is_full() { 2 } else { 1 }, cycle.swing.to_int(:down)))
    .sorted()
}

test "the example in ASTM E1049" {
  expect count_whole([-2, 1, -3, 5, -1, 3, -4, 4, -2]) == [
    full(4, 5, 6, 4),
    half(0, 1, 3),
    half(1, 2, 4),
    half(2, 3, 8),
    half(3, 6, 9),
    half(6, 7, 8),
    half(7, 8, 6),
  ]
}

test "a small swing is lifted out of the one that it interrupts" {
  expect count_whole([0, 30, 20, 25, 31, 50]) == [full(1, 2, 4, 10), half(0, 5, 50)]
}

test "a record that never turns has one half cycle, and a flat one has none" {
  expect count_whole([1, 2, 2, 7]) == [half(0, 3, 6)]
  expect count_whole([3, 3, 3]).is_empty() and count_whole([3]).is_empty() and count([]).is_empty()
}

test "a flat peak is at its first sample" {
  expect count_whole([0, 0, 9, 9, 9, 1, 1]) == [half(0, 2, 9), half(2, 5, 8)]
}

test "equal swings close" {
  expect count_whole([0, 9, 0, 9, 0, 9]) == [full(1, 2, 3, 9), full(3, 4, 5, 9), half(0, 5, 9)]
}

test "the widest swing fits" {
  expect count([-273.15, 1_000_000]) == [half(0, 1, 1_000_273.15)]
}

test "every short record has the same totals as by ASTM's method" {
  for code in 0..4.pow(7) {
    values = List.filled_by(7, place => code / 4.pow(place) % 4)
    expect half_swings(count_whole(values)) == astm.half_swings(values)
  }
}

test "a longer record has the same totals as by ASTM's method" (levels: List<Level>) {
  values = levels.map(level => Int(level))
  expect half_swings(count_whole(values)) == astm.half_swings(values)
}

// Returns the first sample, and the first sample of each peak and valley after it.
fn turning_points(values: [Int]) -> List<Int> {
  changes =
    List.filled_by(values.size, at => at).filter(at => at == 0 or values[at] != values[at - 1])
  changes.filter(at => {
    next = values[at..].first_where(value => value != values[at]) else return true
    at == 0 or (values[at - 1] < values[at]) == (next < values[at])
  })
}

// A model that finds all the peaks and valleys first, and then takes out the earliest pair that
// closes until there's none. It returns each cycle's start and end, and whether it's full.
fn modeled_pairs(values: [Int]) -> List<(Int, Int, Bool)> {
  var points = turning_points(values), pairs = List<(Int, Int, Bool)>(), at = 1
  while at + 2 < points.size {
    [a, b, c, d] = points[at - 1..at + 3].map(point => values[point]) else panic("there are four")
    if min(a, d) <= min(b, c) and max(b, c) <= max(a, d) {
      pairs.push((points[at], points[at + 1], true))
      points.remove_range(at, at + 2)
      at = 1
    } else {
      at += 1
    }
  }

  for end in 1..points.size { pairs.push((points[end - 1], points[end], false)) }
  pairs
}

// The claims leave a choice between peaks of equal temperature, and ASTM's totals don't show it.
fn pairs_as_modeled(values: [Int]) -> Bool {
  count_whole(values).map(cycle => (Int(cycle.start), Int(cycle.end), cycle.is_full()))
    == modeled_pairs(values)
}

test "every short record pairs the same samples as the model" {
  for code in 0..4.pow(7) {
    expect pairs_as_modeled(List.filled_by(7, place => code / 4.pow(place) % 4))
  }
}

test "a longer record pairs the same samples as the model" (levels: List<Level>) {
  expect pairs_as_modeled(levels.map(level => Int(level)))
}

test "a cycle closes at the first sample that's back at its start" (levels: List<Level>) {
  for cycle in count_whole(levels.map(level => Int(level))) {
    closes_at = cycle.closes_at else continue
    onward = (levels[cycle.start] - levels[cycle.end]).sign()
    wait = levels[cycle.end..].find_where(level => (level - levels[cycle.start]) * onward >= 0)
    expect wait == closes_at - cycle.end
  }
}

test "two cycles are apart, or else the smaller is inside the larger" (levels: List<Level>) {
  cycles = count_whole(levels.map(level => Int(level))).sorted_by(cycle => cycle.start)
  for at, outer in cycles {
    for inner in cycles[at + 1..] {
      expect inner.start > outer.start
      if inner.start < outer.last() {
        expect inner.last() <= outer.last() and inner.swing <= outer.swing
      }
    }
  }
}
