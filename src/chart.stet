// Draws curves against frequency, in plain text.
import ./band { Band }

const columns = 71
const label_width = 6

// There's a value for each of `frequencies(band)`.
pub data Series { symbol: Char, values: List<F64> }

// The rows stand for `top`, `top - step` and so on.
pub data Scale { top: F64, step: F64, rows: Size }

pub fn frequencies(band: Band) -> List<F64> {
  claim every hz in result { band.has(hz) }

  band.divide(columns - 1)
}

// A later series is drawn over an earlier one, and a value that's off the scale is left out.
pub fn draw(band: Band, scale: Scale, all_series: [Series]) -> Text {
  var grid = List.filled(scale.rows, List.filled(columns, Char(' ')))
  for series in all_series {
    for column, value in series.values {
      row = ((scale.top - value) / scale.step).round().to_int(0, scale.rows - 1) else continue
      grid[row][column] = series.symbol
    }
  }

  var out = ""
  for row, cells in grid {
    var line = "{(scale.top - F64(row) * scale.step).to_fixed(0).pad_start(label_width)} |"
    for cell in cells { line.push_char(cell) }
    out.add("{line.trim_end()}\n")
  }

  out + axis(band)
}

fn axis(band: Band) -> Text {
  var rule = "+".pad_start(label_width + 2), labels = "Hz".pad_start(label_width)
  for hz in band.round_frequencies([10.0, 20.0, 50.0]) {
    share = Band { low: band.low, high: hz }.octaves() / band.octaves()
    position = label_width + 2 + ((share * F64(columns - 1)).round().to_int() else continue)
    label = if hz >= 1000.0 { "{hz / 1000.0}k" } else { "{hz}" }
    start = position - label.size / 2
    if start <= labels.size { continue }  // It would run into the last label.
    rule = rule.pad_end(position, '-') + "+"
    labels = labels.pad_end(start) + label
  }

  "{rule.pad_end(label_width + 2 + columns, '-')}\n{labels}\n"
}

test "puts each value in its row, and each frequency under its column" {
  band = Band { low: 100.0, high: 10000.0 }
  slope = Series { symbol: 'a', values: frequencies(band).map(hz => 2.0 * hz.log10()) }
  spots = Series { symbol: 'b', values: [F64.nan(), 6.0, -F64.infinity(), 4.0] }
  expect draw(band, Scale { top: 6.0, step: 2.0, rows: 2 }, [slope, spots]).lines() == [
    "     6 | b                aaaaaaaaaaaaaaaaaaaaaaaaaaaaaaaaaaa",
    "     4 |aaabaaaaaaaaaaaaaa",
    "       ++----------+------------+----------+----------+------------+----------+",
    "    Hz 100        200          500        1k         2k           5k         10k",
  ]
}
