// The rules that say which readings are bad, and so are set aside.
import ./degrees { Degrees }

pub data Rules { min: Degrees? = none, max: Degrees? = none }

// Takes the reading as it's written, since a fault code needn't be a possible temperature.
pub fn Rules.is_beyond_limits(self, reading: Str) -> Bool {
  claim if @min is none and @max is none { not result }
  claim if degrees.parse(reading) is some(value) {
    result == not ((@min else value) <= value <= (@max else value))
  }

  (@min is some(lowest) and degrees.compare(reading, lowest) == :below)
    or (@max is some(highest) and degrees.compare(reading, highest) == :above)
}
