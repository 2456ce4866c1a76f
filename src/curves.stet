// A design's response curves, as charts and as rows of numbers.
import ./bench { Bench }
import ./chart { Scale, Series }
import ./circuit { Circuit }
import ./design { Design }
import ./response
import ./safety

const third_octaves = [10.0, 12.5, 16.0, 20.0, 25.0, 31.5, 40.0, 50.0, 63.0, 80.0]
const driver_symbols = "123456789"

pub fn loudness_key(bench: Bench) -> Text {
  var key = "* sum"
  for index, driver in bench.drivers { key.add(", {symbol_for(index)} {driver.name}") }
  key
}

fn symbol_for(driver: Size) -> Char { Char(driver_symbols.get(driver) else '+') }

pub fn loudness_chart(bench: Bench, circuit: Circuit, found: Design) -> Text {
  points = chart.frequencies(bench.acoustic)
    .map(hz => response.point_at(bench, circuit, found.choice.reversed, hz))
  var series = List.filled_by(bench.drivers.size, driver => Series {
    symbol: symbol_for(driver),
    values: points.map(point => point.drivers[driver]),
  })

  series.push(Series { symbol: '*', values: points.map(point => point.sum) })

  // A flat sum falls on the fourth row. The rows are 2 dB apart, unless a peak needs more room.
  center = found.flatness.center.round()
  step = max((highest(series) - center) / 3.0, 2.0).ceil()
  chart.draw(bench.acoustic, Scale { top: center + 3.0 * step, step, rows: 17 }, series)
}

pub fn impedance_chart(bench: Bench, circuit: Circuit) -> Text {
  ohms = chart.frequencies(bench.electrical).map(hz => safety.measure(bench, circuit, :load, hz))
  series = [Series { symbol: '*', values: ohms }]
  step = (highest(series) / 10.0).ceil()
  chart.draw(bench.electrical, Scale { top: 10.0 * step, step, rows: 11 }, series)
}

fn highest(all_series: [Series]) -> F64 {
  var top = -F64.infinity()
  for series in all_series {
    for value in series.values { top = top.max_ignoring_nan(value) }
  }

  top
}

// A row of titles, and then one for each third of an octave. Loudness is left blank where only
// impedance was measured.
pub fn rows(bench: Bench, circuit: Circuit, found: Design) -> List<List<Text>> {
  var titles: List<Text> = ["Hz", "ohm", "sum dB"]
  for driver in bench.drivers { titles.push("{driver.name} dB") }

  var all = [titles].list()
  for hz in bench.electrical.round_frequencies(third_octaves) {
    var row: List<Text> = ["{hz}", safety.measure(bench, circuit, :load, hz).to_fixed(2)]
    if bench.acoustic.has(hz) {
      point = response.point_at(bench, circuit, found.choice.reversed, hz)
      row.push(point.sum.to_fixed(1))
      for level in point.drivers { row.push(level.to_fixed(1)) }
    }

    all.push(row)
  }

  all
}
