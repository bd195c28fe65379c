// The trace as braille dots, of which a cell has two across and four down.
import ./recording { Recording }
import ./window { Window }

data Extent { low: F64, high: F64 }

pub type Plot {
  // The temperatures at the bottom and at the top, which fit what's in the window.
  pub readonly low: F64,
  pub readonly high: F64,
  rows: Size,
  // The temperatures that each column of dots passes through.
  extents: List<Extent>,
}

pub fn Plot.new(record: Recording, window: Window, columns: Size, rows: Size) -> Plot {
  require columns > 0 and rows > 0

  extents = List.filled_by(columns * 2, slice => extent(record, window, slice, columns * 2))
  var low = extents[0].low, high = extents[0].high
  for part in extents { (low, high) = (min(low, part.low), max(high, part.high)) }
  margin = if low == high { 1.0 } else { 0.0 }
  Plot { low: low - margin, high: high + margin, rows, extents }
}

// Covers every sample in the slice, so that a spike shows however far out the zoom is.
fn extent(record: Recording, window: Window, slice: Size, count: Size) -> Extent {
  (from, to) = (window.slice_start(slice, count), window.slice_start(slice + 1, count))
  edges = (record.temperature_at(from), record.temperature_at(to))
  line = Extent { low: min(edges.0, edges.1), high: max(edges.0, edges.1) }
  (low, high) = record.extremes_between(from, to) else return line
  Extent { low: min(line.low, F64(low)), high: max(line.high, F64(high)) }
}

// Dots are counted from the top.
fn Plot.dot_of(self, temperature: F64) -> Int {
  last = @rows * 4 - 1
  ((@high - temperature) / (@high - @low) * F64(last)).round().to_int_clamped(0, last)
}

pub fn Plot.row_of(self, temperature: F64) -> Int { @dot_of(temperature) / 4 }

// Returns a temperature that's drawn on this row: the extreme at the top and at the bottom, and
// elsewhere the one in the row's middle.
pub fn Plot.temperature_of(self, row: Size) -> F64 {
  if row == 0 { return @high }
  if row == @rows - 1 { return @low }
  @high - (@high - @low) * (F64(row * 4) + 1.5) / F64(@rows * 4 - 1)
}

// The bit in a braille character for each dot of its left and right sides.
const dot_bits: [[u32; 4]; 2] = [[0x01, 0x02, 0x04, 0x40], [0x08, 0x10, 0x20, 0x80]]

// Returns none for a cell that the trace doesn't pass through.
pub fn Plot.glyph(self, column: Size, row: Size) -> Char? {
  var bits: u32 = 0
  for side in 0..2 {
    part = @extents[column * 2 + side]
    (top, bottom) = (@dot_of(part.high), @dot_of(part.low))
    for dot in 0..4 {
      if top <= row * 4 + dot <= bottom { bits |= dot_bits[side][dot] }
    }
  }

  if bits == 0 { none } else { Char.of(0x2800 + bits) }
}
