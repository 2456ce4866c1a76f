import ./bench { Bench }
import ./curve { Quantity }
import ./samples { driver_of }

// Each is within a third of an octave of some of the others, and only just too far from some.
const starts = [5.0, 19.0, 20.0, 25.19, 25.2, 31.7, 31.8, 200.0]
const ends = [900.0, 12500.0, 15800.0, 15874.0, 15874.1, 20000.0, 21000.0, 48000.0]

type Pick = Int where 0 <= it <= 7

// Each driver's file of this quantity has one of the ranges, and its other file is complete.
fn three_way_refusal(quantity: Quantity, ranges: [Band], aim: Str) -> Text? {
  text = "driver 0 0.frd 0.zma; driver 1 1.frd 1.zma; driver 2 2.frd 2.zma; unprotected 0; "
    + "unprotected 1; amplifier 4 ohm; {aim}; protect 2 by 12 dB up to 400 Hz; "
    + "layout bare; connect 0 amp ground; connect 1 amp ground; connect 2 amp ground"
  drivers = List.filled_by(3, index => {
    rows = "{ranges[index].low} 8 0; {ranges[index].high} 8 0"
    match quantity {
      :loudness => driver_of("{index}", rows, "20 8 0; 20000 8 0")
      :impedance => driver_of("{index}", "20 90 0; 20000 90 0", rows)
    }
  })

  _ = Bench(Job.parse(text.replace(";", "\n")), drivers) catch e { return e.message }
  none
}

fn is_short(range: Band, ranges: [Band], low: F64, high: F64) -> Bool {
  ranges.any(
    other => (max(range.low, low) / max(other.low, low)).log2() > 1.0 / 3.0
      or (min(other.high, high) / min(range.high, high)).log2() > 1.0 / 3.0
  )
}

// Returns the number that follows these words.
fn figure_after(words: Str, message: Str) -> F64? {
  rest = try message.cut_text(words).1
  rest.cut(' ').0.to_float()
}

test "just the short files are refused, until they reach as far as they're told" (
  lows: [Pick; 3],
  highs: [Pick; 3],
) {
  // The ranges are compared from `low` to `high`.
  (quantity, extension, aim, low, high) = each(
    (Quantity.impedance, "zma", "flatten 50 to 30000 Hz", 20.0, 20000.0),
    (Quantity.loudness, "frd", "flatten 20 to 20000 Hz", 20.0, 20000.0),
    (Quantity.loudness, "frd", "flatten 10 to 30000 Hz", 10.0, 30000.0),
    (Quantity.loudness, "frd", "flatten 160 to 1100 Hz", 160.0, 1100.0),
  )
  var ranges = List.filled_by(3, at => Band { low: starts[lows[at]], high: ends[highs[at]] })
  for index in 0..3 {
    if not is_short(ranges[index], ranges, low, high) { continue }
    message = three_way_refusal(quantity, ranges, aim) else "accepted"
    expect message.starts_with("{index}.{extension} has to reach ")

    // A level only excuses a loudness file.
    expect (three_way_refusal(quantity, ranges, "{aim}; level 90 dB") is none)
      == (quantity is :loudness)
    ranges[index] = Band {
      low: figure_after("down to ", message) else ranges[index].low,
      high: figure_after("up to ", message) else ranges[index].high,
    }

    expect not is_short(ranges[index], ranges, low, high)
  }

  expect three_way_refusal(quantity, ranges, aim) is none
}
