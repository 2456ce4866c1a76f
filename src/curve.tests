fn is_close(actual: Complex, magnitude: F64, degrees: F64) -> Bool {
  (actual - Complex.polar(magnitude, degrees)).magnitude() < 1e-9 * magnitude
}

fn refusal(text: Str, quantity: Quantity) -> Text {
  _ = Curve.parse(text, quantity) catch e { return "{e.line else 0}: {e.message}" }
  "accepted"
}

test "reads what measuring programs export" {
  text =
    "\u{feff}* Exported\r\nFreq(Hz) SPL(dB) Phase\r\n\r\n100, 20, 10\r\n 200\t40\t-30\r\n4e2 0 0"
  curve = Curve.parse(text, :loudness)
  expect curve.band == Band { low: 100.0, high: 400.0 }
  expect curve.frequencies() == [100.0, 200.0, 400.0]
  expect is_close(curve.at(100.0), 10.0, 10.0)
  expect is_close(curve.at(200.0), 100.0, -30.0)
  expect is_close(curve.at(400.0), 1.0, 0.0)
}

test "a comment may be anywhere, but a title only above the first row" {
  mark = each("*", "#", ";", "\"")
  curve = Curve.parse("{mark} 50 0 0\n100 0 0\n  {mark} 150 0 0\n200 0 0", :loudness)
  expect curve.frequencies() == [100.0, 200.0]
  expect refusal("100 0 0\nHz dB deg\n200 0 0", :loudness)
    == "2: expected three numbers: Hz, dB and degrees"
}

test "a title in quotes is a comment, even if it begins with a model's number" {
  title = each(`"18W/8531 at 1 m"`, `"18W, on axis",,`, `"Hz","dB at 1 m","Phase"`)
  expect Curve.parse("{title}\n100 0 0\n200 0 0", :loudness).frequencies() == [100.0, 200.0]
}

data Row { gap: u8, ohms: u8, degrees: Int where -90 <= it <= 90 }

test "a curve passes through each of its measurements" (first: Row, second: Row, rest: List<Row>) {
  var hz = 0.0, text = "", measured = List<(F64, F64, F64)>()
  for row in [first, second].list() + rest {
    hz += F64(row.gap) + 0.25
    (ohms, degrees) = (F64(row.ohms) + 0.5, F64(row.degrees))
    text.add("{hz} {ohms} {degrees}\n")
    measured.push((hz, ohms, degrees))
  }

  curve = Curve.parse(text, :impedance)
  expect curve.frequencies() == measured.map(row => row.0)
  for (at, ohms, degrees) in measured { expect is_close(curve.at(at), ohms, degrees) }
}

// The ways that a spreadsheet may be set to show a number.
type NumberFormat = plain | thousands | accounting | decimal_comma | scientific | with_unit

fn NumberFormat.show(self, number: Int) -> Text {
  match self {
    :plain => "{number}"
    :thousands => number.with_commas()
    :accounting => " {number.with_commas()}.00 "
    :decimal_comma => if number % 2 == 0 { "{number}" } else { "{number},0" }
    :scientific => "{number.with_commas()}E+00"
    :with_unit => "{number.with_commas()} Hz"
  }
}

test "however a table was saved, all of its rows are read or it's refused" (
  gaps: [u8; 8],
  formats: [NumberFormat; 2],
  is_tabbed: Bool,
) {
  var hz = 0, text = "", measured = List<F64>()
  for gap in gaps {
    hz += 2 * Int(gap) + 100
    cells = [formats[0].show(hz), formats[1].show(8), "0"].map(cell => if cell.has(',') {
      "\"{cell}\""
    } else {
      cell
    })

    text.add("{cells.join(if is_tabbed { "\t" } else { "," })}\n")
    measured.push(F64(hz))
  }

  curve = Curve.parse(text, :impedance) catch _ {
    expect formats != [:plain, :plain]
    return
  }

  expect curve.frequencies() == measured
}

test "interpolates by pitch" {
  curve = Curve.parse("100 4 -20\n400 16 40\n1600 4 0", :impedance)
  expect is_close(curve.at(200.0), 8.0, 10.0)
  expect is_close(curve.at(800.0), 8.0, 20.0)
}

test "a phase that wraps between two points doesn't swing through zero" {
  curve = Curve.parse("100 0 -170\n400 0 {each(170, -190)}", :loudness)
  expect is_close(curve.at(200.0), 1.0, 180.0)
}

type Wrapped = Int where -360 <= it <= 360
type Unwrapped = Int where 360 < it.abs() and -9000 <= it <= 9000

// Expects rows that are an octave apart, with these phases, to turn evenly by `turn` between them.
fn expect_turns(phases: [Int], turn: fn(Int, Int) -> Int) {
  var text = ""
  for index, degrees in phases { text.add("{1 << index} 0 {degrees}\n") }
  curve = Curve.parse(text, :loudness)
  for index in 1..phases.size {
    (from, to) = (phases[index - 1], phases[index])
    for share in [0.0, 0.137, 0.5, 0.91, 1.0] {
      hz = F64(1 << (index - 1)) * share.exp2()
      expect is_close(curve.at(hz), 1.0, F64(from) + share * F64(turn(from, to)))
    }
  }
}

test "a phase beyond 360 degrees, in any row, has the whole file followed as it's written" (
  others: [Wrapped; 4],
  beyond: Unwrapped,
  more: Unwrapped?,
) {
  var phases = others.map(degrees => Int(degrees))
  if more is some(degrees) { phases[2] = degrees }
  phases.insert(each(0..=4), beyond)
  expect_turns(phases, (from, to) => to - from)
}

test "a phase that stays within 360 degrees turns the shorter way" (phases: [Wrapped; 5]) {
  expect_turns(phases.map(degrees => Int(degrees)), (from, to) => {
    var turn = to - from
    while turn >= 180 { turn -= 360 }
    while turn < -180 { turn += 360 }
    turn
  })
}

test "a file is unwrapped only beyond 360 degrees, and never if it's of impedance" {
  sign = each(1.0, -1.0)
  expect is_close(Curve.parse("100 0 0\n400 0 {sign * 360.0}", :loudness).at(200.0), 1.0, 0.0)
  expect is_close(
    Curve.parse("100 0 0\n400 0 {sign * 360.5}", :loudness).at(200.0),
    1.0,
    sign * 180.25,
  )
  expect is_close(
    Curve.parse("100 8 0\n400 8 {sign * 380.0}", :impedance).at(200.0),
    8.0,
    sign * 10.0,
  )
  expect is_close(Curve.parse("100 0 -170\n400 0 530", :loudness).at(200.0), 1.0, 180.0)
}

test "refuses what can't be a measurement" {
  expect refusal("100 80", :loudness) == "1: expected three numbers: Hz, dB and degrees"
  expect refusal("1 8 0\nnan 8 0", :impedance) == "2: expected three numbers: Hz, ohms and degrees"
  expect refusal("100,5 80,1 0,0", :loudness) == "1: expected three numbers: Hz, dB and degrees"
  expect refusal("100 80,5", :loudness) == "1: expected three numbers: Hz, dB and degrees"
  expect refusal(each("0 80 0", "5e-324 80 0"), :loudness) == "1: a frequency must be above 0"
  expect refusal("20 80 0\n{each(20, 19)} 80 0", :loudness)
    == "2: the frequencies must rise from line to line"
  expect refusal("20 0 0", :impedance) == "1: an impedance must be above 0"
  expect refusal("20 8 {each(91, -91)}", :impedance)
    == "1: a driver's impedance must have a phase within 90 degrees of 0"
  expect refusal("20 8 350\n30 8 90", :impedance) == "accepted"
  expect refusal(each("", "20 80 0"), :loudness) == "0: at least two frequencies must be measured"
}
