// A record of one sensor's temperatures, and what the screen asks of it.
import ./clock { Time }
import ./degrees { Temperature }
import ./extremes { Extremes }
import ./sieve
import ./stretch { Stretch }

// A sample is a reading that's kept. It's known by its index in `times` and `temperatures`.
pub type Recording {
  pub readonly sensor: Text,
  pub readonly clock: clock.Clock,
  pub readonly times: List<Time>,
  pub readonly temperatures: List<Temperature>,
  // How many rows were left out because they had no reading.
  pub readonly missing: Size,
  // The times of the readings that are set aside, in order.
  pub readonly aside: List<Time>,
  extremes: Extremes,
} where times.size == temperatures.size and times.size >= 2 and times[0] < times[times.size - 1]
  // Finding a sample by its time depends on this.
  claim are_rising(@times)

pub spec fn are_rising(times: [Time]) -> Bool { times.strictly_sorted((a, b) => a < b) }

pub fn Recording.new(
  take sensor: Text,
  kind: clock.Clock,
  take times: List<Time>,
  take temperatures: List<Temperature>,
  missing: Size,
  take aside: List<Time>,
) -> Recording {
  require times.size == temperatures.size >= 2
  proved require are_rising(times)

  extremes = Extremes.new(temperatures)
  Recording { sensor, clock: kind, times, temperatures, missing, aside, extremes }
}

// The samples that are kept when these stretches are set aside.
pub spec fn kept_samples(times: [Time], stretches: [Stretch]) -> [Int] {
  range_list(0, times.size).filter(at => not stretch.is_covered(times[at], stretches))
}

// `rest` has just those of the samples that are kept, and counts each of the others once as set
// aside.
pub spec fn is_rest_of(rest: Recording, whole: Recording, stretches: [Stretch]) -> Bool {
  rest.times == kept_samples(whole.times, stretches).map(at => whole.times[at])
    and rest.temperatures == kept_samples(whole.times, stretches).map(at => whole.temperatures[at])
    and rest.times.size + rest.aside.size == whole.times.size + whole.aside.size
    and rest.missing == whole.missing
}

// Sets aside the samples in these stretches too. Returns none if fewer than two would be left.
pub fn Recording.without(self, stretches: [Stretch]) -> Recording? {
  claim (result is none) == (kept_samples(@times, stretches).size < 2)
  claim if result is some(rest) { is_rest_of(rest, self, stretches) }

  var aside = copy @aside
  (times, temperatures) =
    sieve.sift(@times, @temperatures, stretch.find_covered(@times, stretches), edit aside)
  if times.size < 2 { return none }
  Recording.new(@sensor, @clock, times, temperatures, @missing, aside)
}

// Returns true if the sample `to` is warmer than the sample `from`.
pub fn Recording.rises(self, from: Size, to: Size) -> Bool {
  @temperatures[from] < @temperatures[to]
}

pub fn Recording.time_between(self, from: Size, to: Size) -> Int { @times[to] - @times[from] }

// Returns the first sample that's at or after a time, or the number of samples if there's none.
pub fn Recording.sample_from(self, time: Time) -> Size {
  claim every at, other in @times { (at < result) == (other < time) }

  @times.partition_point(other => other < time)
}

// Returns the sample that's at just this time, if there is one.
pub fn Recording.sample_at(self, time: Time) -> Size? {
  claim every at, other in @times { (result == at) == (other == time) }

  at = @sample_from(time)
  if @times.get(at) == time { at } else { none }
}

// Returns the temperature at a time in the record, on a straight line between its samples.
pub fn Recording.temperature_at(self, time: Time) -> F64 {
  after = @sample_from(time)
  if @times[after] == time { return F64(@temperatures[after]) }
  share = F64(time - @times[after - 1]) / F64(@times[after] - @times[after - 1])
  F64(@temperatures[after - 1]) + share * F64(@temperatures[after] - @temperatures[after - 1])
}

// Returns the lowest and the highest of the samples from one time until just before another, if
// there are any.
pub fn Recording.extremes_between(self, from: Time, to: Time) -> (Temperature, Temperature)? {
  @extremes.of(@temperatures, @sample_from(from), @sample_from(to))
}

// Returns the sample that's nearest to a time in the record.
pub fn Recording.nearest_sample(self, time: Time) -> Size {
  claim every other in @times { (@times[result] - time).abs() <= (other - time).abs() }

  after = @sample_from(time)
  if after > 0 and time - @times[after - 1] < @times[after] - time { after - 1 } else { after }
}
