import ./astm
import ./degrees { Temperature }
import ./ranking { rank }

type Level = Int where -6 <= it <= 6
type Threshold = Int where 0 <= it <= 13

// A full cycle of n degrees uses n² millionths of this joint's life.
fn sturdy_joint() -> LifeTable { life.parse("1,1000000\n100,100") }

fn survey_of(values: [Int], threshold: Swing) -> Survey {
  Survey.new(
    rank(values.map(value => Temperature(value)), sturdy_joint()),
    sturdy_joint(),
    threshold,
  )
}

fn millionths(wear: F64) -> Int {
  (wear * 1e6).round().to_int() else panic("the wear is finite")
}

test "a full cycle outranks a half cycle that's a little larger" {
  found = survey_of([0, 50, 10, 52, 50], 0)
  expect found.listed.map(item => millionths(item.wear)) == [1600, 1352, 2]
  expect found.full_cycles == 1 and found.half_cycles() == 2 and millionths(found.wear) == 2954
}

test "of cycles with equal wear, the earliest is first" {
  starts = survey_of([0, 20, 15, 30, 25, 40, 35, 50], 0).listed.map(item => item.cycle.start)
  expect starts == [0, 1, 3, 5]
}

test "a reversal of just the threshold counts, and a smaller one doesn't" {
  ranked = rank([20.1, 30.4, 30.1, 40], sturdy_joint())
  expect Survey.new(ranked, sturdy_joint(), 0.3).full_cycles == 1
  expect Survey.new(ranked, sturdy_joint(), 0.300001).full_cycles == 0
}

test "a record of nothing but noise has no wear" {
  found = survey_of([20, 21, 19, 21, 20, 19, 21], 3)
  expect found.listed.is_empty() and found.wear == 0.0
}

test "noise on the way up and down adds no wear" {
  expect survey_of([0, 10, 8, 30, 29, 50, 48, 50, 20, 22, 5], 3).wear
    == survey_of([0, 50, 5], 3).wear
}

test "the threshold acts as if the noise were taken out before counting" (
  levels: List<Level>,
  threshold: Threshold,
) {
  values = levels.map(level => Int(level))
  found = survey_of(values, Swing(threshold))
  halves = astm.half_swings(values, threshold)
  expect found.full_cycles * 2 + found.half_cycles() == halves.size
  expect millionths(found.wear * 2.0) == halves.sum(swing => swing * swing)
}

test "raising the threshold never adds wear" (levels: List<Level>, threshold: Threshold) {
  values = levels.map(level => Int(level))
  expect survey_of(values, Swing(threshold + 1)).wear <= survey_of(values, Swing(threshold)).wear
}

test "the list is in order of wear" (levels: List<Level>) {
  listed = survey_of(levels.map(level => Int(level)), 0).listed
  expect listed.map(item => -item.wear).is_sorted()
}
