// A stretch of time whose readings are set aside, and how `--skip` writes one.
import ./clock { Time }

// Both ends are included.
pub data Stretch { from: Time, to: Time } where from <= to

// A stretch, with the kind of time that it's written in.
pub data Skip { clock: clock.Clock, stretch: Stretch }

pub Skip is Shown, FromText {
  misfit = "has to be FROM/TO, which are two times of one kind, with the earlier first"

  // A shell takes this as one word, with no quotes.
  fn text(self) -> Text {
    "{clock.write(@clock, @stretch.from)}/{clock.write(@clock, @stretch.to)}"
  }

  // A time may have a slash of its own, as in `[Europe/Paris]`, so each slash is tried.
  fn read(text: Str) -> Skip? {
    for at, byte in text.bytes {
      if byte == '/' and between(text[..at], text[at + 1..]) is some(skip) { return skip }
    }

    none
  }
}

fn between(first: Str, second: Str) -> Skip? {
  (kind, from) = try clock.parse(first.trim())
  (other_kind, to) = try clock.parse(second.trim())
  if kind != other_kind or from > to { return none }
  Skip { clock: kind, stretch: Stretch { from, to } }
}

// Returns the options that would set these stretches aside.
pub fn as_options(kind: clock.Clock, stretches: [Stretch]) -> Text {
  stretches.map(stretch => "--skip={Skip { clock: kind, stretch }}").join(" ")
}

pub spec fn is_covered(time: Time, stretches: [Stretch]) -> Bool {
  any stretch in stretches { stretch.from <= time <= stretch.to }
}

// Says of each time whether it's in any of the stretches.
pub fn find_covered(times: [Time], stretches: [Stretch]) -> List<Bool> {
  proved require times.strictly_sorted((a, b) => a < b)
  claim result.size == times.size
  claim every at, time in times { result[at] == is_covered(time, stretches) }

  var covered = List.filled(times.size, false)
  for stretch in stretches {
    first = times.partition_point(time => time < stretch.from)
    past = times.partition_point(time => time <= stretch.to)
    covered[first..past].fill(true)
  }

  covered
}
