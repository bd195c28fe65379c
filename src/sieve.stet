// The rules that say which readings are bad, and so are set aside.
import ./degrees { Degrees, Temperature }

pub type Height = Degrees where it > 0, "has to be more than 0"

pub data Rules { min: Degrees? = none, max: Degrees? = none, spike: Height? = none }

// Takes the reading as it's written, since a fault code needn't be a possible temperature.
pub fn Rules.is_beyond_limits(self, reading: Str) -> Bool {
  claim if @min is none and @max is none { not result }
  claim if degrees.parse(reading) is some(value) {
    result == not ((@min else value) <= value <= (@max else value))
  }

  (@min is some(lowest) and degrees.compare(reading, lowest) == :below)
    or (@max is some(highest) and degrees.compare(reading, highest) == :above)
}

// It has two neighbours, and is more than `height` above both or below both.
spec fn is_spike(values: [Temperature], at: Int, height: Height) -> Bool {
  0 < at < values.size - 1
    and (values[at].units > max(values[at - 1].units, values[at + 1].units) + height.units
      or values[at].units < min(values[at - 1].units, values[at + 1].units) - height.units)
}

// Says of each reading whether it's a spike. They have to be all of those within the limits.
pub fn Rules.find_spikes(self, values: [Temperature]) -> List<Bool> {
  claim result.size == values.size
  claim every at, found in result {
    found == (@spike is some(height) and is_spike(values, at, height))
  }

  // However steep a rise or a fall is, no reading on the way is lost, and nor is a flat peak.
  claim every at in 1..values.size - 1 {
    if values[at - 1] <= values[at] <= values[at + 1]
        or values[at - 1] >= values[at] >= values[at + 1] {
      not result[at]
    }
  }

  var spikes = List.filled(values.size, false)
  height = @spike else return spikes
  for at in 1..values.size - 1 {
    (rise, fall) = (values[at] - values[at - 1], values[at] - values[at + 1])
    spikes[at] = (rise > height and fall > height) or (rise < -height and fall < -height)
  }

  spikes
}
