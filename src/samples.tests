// Records for the tests to explore.
import ./degrees { Swing }
import ./explorer { Explorer }
import ./life
import ./recording
import ./sieve { Rules }

// A full cycle of n degrees uses n² millionths of this joint's life.
const square_law = "10,10000\n100,100"

// Explores a record with a sample each minute.
pub fn explore(values: [Int], threshold: Swing = 0, rules: Rules = Rules {}) -> Explorer {
  var text = "seconds,cell\n"
  for minute, value in values { text.add("{minute * 60},{value}\n") }
  explore_csv(text, threshold, rules)
}

pub fn explore_csv(text: Str, threshold: Swing = 0, rules: Rules = Rules {}) -> Explorer {
  Explorer.new(recording.parse(text, rules: rules), life.parse(square_law), threshold)
}

// A rise of 80° is interrupted by a cycle of 30°, that by one of 10°, and that by one of 1°. The
// record ends with a fall of 20°.
pub const nested = [0, 60, 40, 50, 45, 46, 30, 60, 80, 60]
