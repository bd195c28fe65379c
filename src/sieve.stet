// The rules that say which readings are bad, and so are set aside.
import ./clock { Time }
import ./degrees { Degrees, Temperature }
import ./stretch { Skip }

pub type Height = Degrees where it > 0, "has to be more than 0"

pub data Rules {
  min: Degrees? = none,
  max: Degrees? = none,
  spike: Height? = none,
  // What `--skip` gave. Those that `x` takes are the explorer's.
  stretches_by_option: List<Skip> = [],
}

// A stretch is written in another kind of time than the record is.
pub data OtherClock { given: clock.Clock, needed: clock.Clock }

pub fn Rules.check_clock(self, needed: clock.Clock) {
  for skip in @stretches_by_option {
    if skip.clock != needed { fail OtherClock { given: skip.clock, needed } }
  }
}

// Takes the reading as it's written, since a fault code needn't be a possible temperature.
pub fn Rules.is_beyond_limits(self, reading: Str) -> Bool {
  claim if @min is none and @max is none { not result }
  claim if degrees.parse(reading) is some(value) {
    result == not ((@min else value) <= value <= (@max else value))
  }

  (@min is some(lowest) and degrees.compare(reading, lowest) == :below)
    or (@max is some(highest) and degrees.compare(reading, highest) == :above)
}

// It has two neighbours, and is more than `height` above both or below both.
spec fn is_spike(values: [Temperature], at: Int, height: Height) -> Bool {
  0 < at < values.size - 1
    and (values[at].units > max(values[at - 1].units, values[at + 1].units) + height.units
      or values[at].units < min(values[at - 1].units, values[at + 1].units) - height.units)
}

fn Rules.find_spikes(self, values: [Temperature]) -> List<Bool> {
  claim result.size == values.size
  claim every at, found in result {
    found == (@spike is some(height) and is_spike(values, at, height))
  }

  // However steep a rise or a fall is, no reading on the way is lost, and nor is a flat peak.
  claim every at in 1..values.size - 1 {
    if values[at - 1] <= values[at] <= values[at + 1]
        or values[at - 1] >= values[at] >= values[at + 1] {
      not result[at]
    }
  }

  var spikes = List.filled(values.size, false)
  height = @spike else return spikes
  for at in 1..values.size - 1 {
    (rise, fall) = (values[at] - values[at - 1], values[at] - values[at + 1])
    spikes[at] = (rise > height and fall > height) or (rise < -height and fall < -height)
  }

  spikes
}

// Given all of the readings that are within the limits, says of each whether it's set aside. One
// that's in a stretch is still a neighbour.
pub fn Rules.find_aside(self, times: [Time], values: [Temperature]) -> List<Bool> {
  require times.size == values.size
  proved require times.strictly_sorted((a, b) => a < b)
  claim result.size == times.size
  claim every at, time in times {
    result[at]
      == ((@spike is some(height) and is_spike(values, at, height))
        or any skip in @stretches_by_option { skip.stretch.from <= time <= skip.stretch.to })
  }

  spikes = @find_spikes(values)
  covered = stretch.find_covered(times, @stretches_by_option.map(skip => skip.stretch))
  List.filled_by(times.size, at => spikes[at] or covered[at])
}

// The positions before `end` that aren't set aside.
pub spec fn kept_before(is_aside: [Bool], end: Int) -> [Int] {
  range_list(0, end).filter(at => is_aside.get(at) == false)
}

// Returns the readings that are kept, and adds the times of the others to `aside`.
pub fn sift(
  times: [Time],
  temperatures: [Temperature],
  is_aside: [Bool],
  edit aside: List<Time>,
) -> (List<Time>, List<Temperature>) {
  require times.size == temperatures.size == is_aside.size
  claim result.0 == kept_before(is_aside, times.size).map(at => times[at])
  claim result.1 == kept_before(is_aside, times.size).map(at => temperatures[at])
  claim result.0.size + aside.size == times.size + (old aside).size

  var kept_times = List<Time>(), kept_temperatures = List<Temperature>()
  kept_times.reserve(times.size)
  kept_temperatures.reserve(times.size)
  for at, time in times {
    if is_aside[at] {
      aside.push(time)
    } else {
      kept_times.push(time)
      kept_temperatures.push(temperatures[at])
    }
  }

  aside.sort()
  (kept_times, kept_temperatures)
}
