// A driver's measurements, as FRD and ZMA files hold them: a frequency, a loudness or an impedance,
// and a phase on each line.
import ./band { Band }
import ./complex { Complex }
import ./mistake { Mistake }

pub table Quantity | columns: Str {
  loudness         | "Hz, dB and degrees"
  impedance        | "Hz, ohms and degrees"
}

// An impedance is kept in decibels too, so that both kinds of curve are interpolated alike. The
// phase is as it was written.
data Point { hz: F64, decibels: F64, degrees: F64 }

// The points rise in frequency, from one end of the band to the other.
pub type Curve {
  pub readonly band: Band,
  points: List<Point>,
  is_unwrapped: Bool,  // Whether the phases count whole turns.
} where points.size >= 2
  claim @band.low == @points[0].hz and @band.high == @points[@points.size - 1].hz
  claim every index in 1..@points.size { @points[index - 1].hz < @points[index].hz }

pub fn Curve.parse(text: Str, quantity: Quantity) -> Curve {
  // No measurement is dropped: each line that starts with a digit gives a point.
  claim if succeeds {
    every index, line in text.trim_prefix("\u{feff}").lines() {
      is_kept(line.trim(), quantity, index + 1, result.points)
    }
  }

  var points = List<Point>()
  for index, line in text.trim_prefix("\u{feff}").lines() {
    invariant every kept in points { kept.hz > 0.0 }

    row = line.trim()
    if is_quoted_row(row) {
      fail Mistake {
        line: index + 1,
        message: "a number can't have quotes or a thousands separator",
      }
    }

    if row.is_empty() or row[0] is '*' | '#' | ';' | '"' { continue }
    if points.is_empty() and row[0].is_letter() { continue }  // These are the columns' titles.

    point = parse_point(row, quantity, index + 1)
    if points.last() is some(previous) and point.hz <= previous.hz {
      fail Mistake { line: index + 1, message: "the frequencies must rise from line to line" }
    }

    points.push(point)
  }

  if points.size < 2 {
    fail Mistake { message: "at least two frequencies must be measured" }
  }

  band = Band { low: points[0].hz, high: points[points.size - 1].hz }
  is_unwrapped = quantity is :loudness and points.any(point => point.degrees.abs() > 360.0)
  Curve { band, points, is_unwrapped }
}

// A spreadsheet puts quotes around a number that has a comma, and its row then begins as a comment
// does. It can't be read either, since "1,000" is a thousand in some countries and 1 in others.
fn is_quoted_row(row: Str) -> Bool {
  quoted = row.strip_prefix("\"") else return false
  (cell, some(rest)) = quoted.cut('"') else return false
  cell.trim().get(0) is some('0'..='9') and rest.bytes.any(byte => byte.is_digit())
}

spec fn is_kept(row: Str, quantity: Quantity, line: Int, points: [Point]) -> Bool {
  if row.size > 0 and row[0].is_digit() {
    parse_point(row, quantity, line) returns measured
      and any point in points { identical(point, measured) }
  }
}

fn parse_point(row: Str, quantity: Quantity, line: Int) -> Point {
  claim if succeeds { result.hz > 0.0 }

  // A row has commas or spaces between its numbers, but not some of each, so that a decimal comma
  // can't be mistaken for a separator.
  cells = if row.has(',') { row.split(',').list() } else { row.words().list() }
  numbers = cells.map(cell => cell.trim().to_float())
  [some(hz), some(value), some(degrees)] = numbers
    else fail Mistake { line, message: "expected three numbers: {quantity.columns}" }

  // A subnormal float is as good as 0, and has too few digits for a sweep to narrow in on it.
  if hz < F64.smallest_normal() {
    fail Mistake { line, message: "a frequency must be above 0" }
  }

  if quantity is :loudness { return Point { hz, decibels: value, degrees } }

  if value <= 0.0 {
    fail Mistake { line, message: "an impedance must be above 0" }
  }

  if wrap(degrees).abs() > 90.0 {
    fail Mistake { line, message: "a driver's impedance must have a phase within 90 degrees of 0" }
  }

  Point { hz, decibels: 20.0 * value.log10(), degrees }
}

// Returns the same angle, between -180 and 180 degrees.
fn wrap(degrees: F64) -> F64 { (degrees + 180.0).floor_mod(360.0) - 180.0 }

pub fn Curve.frequencies(self) -> List<F64> {
  claim result.size == @points.size
  claim every index, point in @points { identical(result[index], point.hz) }

  @points.map(point => point.hz)
}

// Interpolates by pitch between the nearest measurements. An unwrapped phase goes as it was
// written, and any other turns the shorter way round. This is the only way to read a curve's
// values, and it never extrapolates.
pub fn Curve.at(self, hz: F64) -> Complex {
  proved require @band.has(hz)

  next = 1 + @points[1..@points.size - 1].partition_point(point => point.hz < hz)
  (below, above) = (@points[next - 1], @points[next])
  share = (hz / below.hz).ln() / (above.hz / below.hz).ln()
  decibels = below.decibels + share * (above.decibels - below.decibels)
  degrees = if @is_unwrapped {
    below.degrees + share * (above.degrees - below.degrees)
  } else {
    start = wrap(below.degrees)
    start + share * wrap(wrap(above.degrees) - start)
  }

  Complex.polar(F64(10.0).pow(decibels / 20.0), degrees)
}
