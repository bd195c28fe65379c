// Records and life tables for the tests to explore.
import ./degrees { Swing }
import ./explorer { Explorer }
import ./histogram
import ./life
import ./record_file
import ./sheet
import ./sieve { Rules }

// Each table is named for the swings that it covers. A full cycle of n degrees uses n² millionths
// of the life by the first, and ten times that by the other two.
pub const table_10_to_100 = "10,10000\n100,100\n"
pub const table_10_to_20 = "10,1000\n20,250\n"
pub const table_1_to_100 = "1,100000\n100,10\n"

// A rise of 80° is interrupted by a cycle of 30°, that by one of 10°, and that by one of 1°. The
// record ends with a fall of 20°.
pub const nested = [0, 60, 40, 50, 45, 46, 30, 60, 80, 60]

// One half cycle of 20°.
pub const one_rise = "0,20\n1,40\n"

// The 90 is a bad reading, and `]` goes to it.
pub const spiked = "0,20\n1,40\n2,90\n3,30\n4,50\n"

pub const example_record: [u8] = embed "../examples/pack.csv"
pub const example_table: [u8] = embed "../examples/life.csv"

// Returns the example's record with another reading at noon on 10 January.
pub fn example_with(reading: Str) -> Text {
  sheet.decode(example_record).replace("2026-01-10 12:00,11.04", "2026-01-10 12:00,{reading}")
}

// One bad reading swamps this record's wear, and `1]` goes to it.
pub fn faulty_example() -> Text { example_with("850") }

// Explores a record with a sample each minute.
pub fn explore(values: [Int], threshold: Swing = 0, rules: Rules = Rules {}) -> Explorer {
  var text = "seconds,cell\n"
  for minute, value in values { text.add("{minute * 60},{value}\n") }
  explore_csv(text, threshold, rules)
}

pub fn explore_csv(
  text: Str,
  threshold: Swing = 0,
  rules: Rules = Rules {},
  joint: Str = table_10_to_100,
) -> Explorer {
  Explorer.new(record_file.parse(text, rules: rules), life.parse(joint), threshold)
}

// Explores a record as the program would with the example's life table and no options.
pub fn explore_example(text: Str) -> Explorer {
  explore_csv(text, 0.5, joint: sheet.decode(example_table))
}

// Starts again on the same record, as if `--bin` had been given.
pub fn with_bins(app: Explorer, width: degrees.Degrees) -> Explorer {
  Explorer.new(app.record.value, app.joint.value, app.survey.threshold, histogram.Width(width))
}
