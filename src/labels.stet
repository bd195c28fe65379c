// How numbers and times are written on the screen.
import time
import ./clock { Clock, Time }
import ./degrees { Swing }
import ./recording { Recording }

// Times are in microseconds.
pub const second = 1_000_000
pub const minute = 60 * second
pub const hour = 60 * minute
pub const day = 24 * hour

pub fn temperature(value: F64) -> Text { "{value.to_fixed(2)}°" }

// Rounds down, so that a swing never appears to belong in the histogram's next bin.
pub fn swing(value: Swing) -> Text {
  if value < 0.1 { return "{degrees.exact(value)}°" }
  temperature(F64(value - value % degrees.hundredth))
}

// Writes a share as a percentage, to three figures.
pub fn percent(share: F64) -> Text { "{figures(share * 100.0)}%" }

// Writes a part of a total as a whole percentage, or nothing if the part is 0.
pub fn share_of(part: F64, total: F64) -> Text {
  if part == 0.0 { return "" }
  if part < total / 100.0 { "<1%" } else { "{(part / total * 100.0).to_fixed(0)}%" }
}

// Writes a number that isn't negative to three figures, or to the nearest whole one if it has more.
pub fn figures(value: F64) -> Text {
  // Scaling anything smaller would overflow.
  if value < 1e-300 { return "0" }
  power = (value * 1.0005).log10().floor().to_int() else return "∞"
  if power < -3 or power > 6 { return "{(value / F64(10).powi(power)).to_fixed(1)}e{power}" }
  value.to_fixed(max(2 - power, 0)).with_commas()
}

// Writes a length of time in its two largest units.
pub fn duration(micros: Int) -> Text {
  if micros >= day { return "{micros / day}d {micros % day / hour}h" }
  if micros >= hour { return "{micros / hour}h {micros % hour / minute}m" }
  if micros >= minute { return "{micros / minute}m {micros % minute / second}s" }
  "{micros / second}{fraction(micros)}s"
}

// Writes a time in full, as a date or as days since the start, and then the time of day.
pub fn moment(kind: Clock, at: Time) -> Text {
  if kind is :elapsed and at < 0 { return "-{moment(kind, -at)}" }
  "{date(kind, at)} {time_of_day(at)}"
}

pub fn sample(record: Recording, at: Size) -> Text {
  "{temperature(F64(record.temperatures[at]))} at {moment(record.clock, record.times[at])}"
}

// Writes a mark on a time axis that has one at each multiple of `step`.
pub fn tick(kind: Clock, at: Time, step: Int) -> Text {
  if kind is :elapsed and at < 0 { return "-{tick(kind, -at, step)}" }
  if at % day == 0 { return date(kind, at) }
  if step >= minute { time_of_day(at).first_bytes(5) } else { time_of_day(at) }
}

fn date(kind: Clock, at: Time) -> Text {
  if kind is :elapsed { return "{at / day}d" }
  "{time.date(Moment.epoch() + at * 1us)}"
}

fn time_of_day(at: Time) -> Text {
  micros = at.floor_mod(day)
  parts = [micros / hour, micros % hour / minute, micros % minute / second]
  parts.map(part => part.zero_pad(2)).join(":") + fraction(micros)
}

fn fraction(micros: Int) -> Text {
  if micros % second == 0 { return "" }
  "0.{(micros % second).zero_pad(6)}".without_trailing_zeros().trim_prefix("0")
}
