import math { tau }
import ./samples { bench_of, capacitor, coil, driver_of, first_order, layout_of, second_order }

const settings = "amplifier 4 ohm; flatten 100 to 10000 Hz; protect tweeter by 12 dB up to 400 Hz"

test "a Linkwitz-Riley crossover is flat only with its tweeter reversed" {
  bench = bench_of(settings)
  layout = layout_of(second_order)
  (l, c) = (coil(16.0 / (tau * 2000.0)), capacitor(1.0 / (16.0 * tau * 2000.0)))
  circuit = Circuit(layout, [l, c, c, l])

  flat = flatness(bench, circuit, [false, true])
  expect flat.center.is_near(90.0, 1e-9) and flat.ripple < 1e-9 and flat.worst < 1e-9
  crossing = point_at(bench, circuit, [false, true], 2000.0)
  expect crossing.drivers.all(level => level.is_near(83.98, 0.01))
  expect point_at(bench, circuit, [false, false], 2000.0).sum < 0.0
}

test "a driver's measured phase counts in the sum" {
  bench = bench_of(
    settings,
    tweeter: driver_of("tweeter", "20 90 180; 20000 90 180", "20 8 0; 20000 8 0"),
  )
  layout = layout_of(first_order)
  circuit = Circuit(layout, [coil(8.0 / (tau * 2000.0)), capacitor(1.0 / (8.0 * tau * 2000.0))])
  expect point_at(bench, circuit, [false, true], 1000.0).sum.is_near(90.0, 1e-9)
}

test "with a level to aim for, a flat sound that's too loud is off by the difference" {
  bench = bench_of("{settings}; level 87 dB")
  layout = layout_of(first_order)
  circuit = Circuit(layout, [coil(8.0 / (tau * 2000.0)), capacitor(1.0 / (8.0 * tau * 2000.0))])
  flat = flatness(bench, circuit, [false, false])
  expect flat.center == 87.0 and flat.ripple.is_near(3.0, 1e-9) and flat.worst.is_near(3.0, 1e-9)
}

test "every driver counts in the sum, with its own polarity" (reversed: [Bool; 5]) {
  names = List.filled_by(5, driver => "d{driver}")
  layout = layout_of(names.map(name => "connect {name} amp ground").join(";"), names)
  var circuit = Circuit(layout, []), sum = 0.0
  circuit.solve(1000.0, List.filled(5, complex.one))
  sounds = List.filled_by(5, driver => complex.one * F64(1 << driver))
  for driver, sound in sounds {
    sum += if reversed[driver] { -sound.re } else { sound.re }
  }

  expect summed_level(circuit, sounds, reversed).is_near(20.0 * sum.abs().log10(), 1e-9)
}

test "flatness is judged at 24 points an octave, from one end of the band to the other" {
  frequencies = judged_frequencies(bench_of(settings.replace("100 to 10000", "128 to 1024")))
  expect frequencies.size == 73 and frequencies[0] == 128.0 and frequencies[72] == 1024.0
}

test "the running total matches the definition" (first: u8, rest: List<u8>, has_target: Bool) {
  levels = ([first].list() + rest).map(level => F64(level))
  center = if has_target { 90.0 } else { math.sum(levels) / F64(levels.size) }
  var deviation = Deviation(if has_target { 90.0 } else { none })
  for level in levels { deviation.add(level) }
  expect deviation.center.is_near(center, 1e-9)
  expect deviation.squares.is_near(math.sum_of(levels, level => (level - center).powi(2)), 1e-5)
}
