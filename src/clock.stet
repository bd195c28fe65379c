// The times in a record, and the three ways in which a file can write them.
import time
import zone

type Seconds = Decimal(6)

// A time in microseconds, from 1970 or from the start of the test. It has a Moment's range.
pub type Time = Int where -(1 << 59) <= it <= 1 << 59

pub table Clock | description: Str {
  elapsed       | "a number of seconds"
  local         | "a date with no time zone"
  utc           | "a date with a time zone"
}

// Reads a number of seconds, or an ISO 8601 date and time.
pub fn parse(text: Str) -> (Clock, Time)? {
  if text.to_float() is some(number) {
    seconds = try (Seconds.read(text) else Seconds.from_float(number, :half_even))
    return (:elapsed, try Time.of(seconds.units))
  }

  var written = try zone.parse_iso8601(text)
  kind: Clock = if written.offset is none { :local } else { :utc }
  written.offset = written.offset else 0
  moment = try written.moment()
  (kind, try Time.of(moment.micros()))
}

// Writes a time so that `parse` gives it back exactly.
pub fn write(kind: Clock, at: Time) -> Text {
  match kind {
    :elapsed => Seconds.units(at).text().without_trailing_zeros()
    :local => date_and_time(at)
    :utc => "{date_and_time(at)}Z"
  }
}

fn date_and_time(at: Time) -> Text {
  written = time.format(Moment.epoch() + at * 1us)
  (minute, some(seconds)) = written.trim_suffix("Z").cut_last(':') else panic("it has seconds")
  "{minute}:{seconds.without_trailing_zeros()}"
}

expect parse("90.5") == (:elapsed, 90_500_000)
expect parse("1970-01-02 00:00") == (:local, 86_400_000_000)
expect parse("1970-01-01T01:00:00.000250+01:00") == (:utc, 250)
expect parse("01/02/2026 10:00") is none and parse("1e30") is none and parse("") is none
