// Temperatures and the swings between them. They're exact decimals, so a swing that equals the
// noise threshold or a histogram's boundary always falls on the same side of it.

pub type Degrees = Decimal(6)

// Loggers write a value such as -9999 or 9.9e37 when a sensor fails. Either would swamp the wear.
pub type Temperature = Degrees where -273.15 <= it <= 1_000_000

// The distance between two temperatures.
pub type Swing = Degrees where 0 <= it <= 1_000_273.15

// The list rounds a swing down to a multiple of this, so the histogram's bounds are multiples too.
pub const hundredth: Degrees = 0.01

// Reads a number, and rounds it to a millionth of a degree.
pub fn parse(text: Str) -> Degrees? {
  Degrees.read(text) else Degrees.from_float(try text.to_float(), :half_even)
}

// A logger writes one of these in a row for which it has no reading.
pub fn is_missing(text: Str) -> Bool { text.is_empty() or text.equals_no_case_ascii("nan") }

pub fn parse_temperature(text: Str) -> Temperature? { Temperature.of(try parse(text)) }

pub fn parse_swing(text: Str) -> Swing? { Swing.of(try parse(text)) }

pub type Side = below | at | above

// Says which side of a limit a number is on, however large it is. Returns none for any other text.
pub fn compare(text: Str, limit: Degrees) -> Side? {
  if parse(text) is some(value) {
    return if value < limit { :below } else if value > limit { :above } else { :at }
  }

  // If it's only too large to hold, it can be read once its digits are all 0.
  _ = try text.bytes.map(byte => if byte.is_digit() { u8('0') } else { byte }).to_float()
  if text.starts_with("-") { :below } else { :above }
}

// Returns every digit of a value, and no zeros after its last one.
pub fn exact(value: Degrees) -> Text { value.text().without_trailing_zeros() }

expect parse("23.456789012345") == Degrees.read("23.456789")
expect parse("-4.5e1") == Degrees(-45)
expect parse("inf") is none and parse("NaN") is none and parse("23,5") is none
expect exact(20) == "20" and exact(-0.25) == "-0.25" and exact(0) == "0"
