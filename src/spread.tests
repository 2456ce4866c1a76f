import ./samples { bench_of, driver_of, layout_of, stock_with_tolerances }

const settings = "amplifier 4 ohm; flatten 100 to 10000 Hz; protect tweeter by 1 dB up to 400 Hz"

// The drivers make 4 ohms, so a pad of 2 or 6 ohms leaves them 4/6 or 4/10 of the voltage.
const padded = "resistor R1 amp pad; connect woofer pad ground; connect tweeter pad ground"
const pad = "R,4 ohm,,2,50%"

test "a gap that's the same everywhere is named at the lowest frequency" {
  woofer = driver_of("woofer", "20 50 0; 20000 130 80", "20 8 0; 20000 8 0")
  layout = layout_of(padded)
  kit = Kit(stock_with_tolerances(pad), layout, [0])
  found = difference(bench_of(settings, woofer), kit, kit.builds(), [false, false])
  expect found.hz == 100.0
  expect found.widest.decibels.is_near(20.0 * F64(10.0 / 6.0).log10(), 1e-9)
  expect found.widest.loudest == [:bottom] and found.widest.quietest == [:top]
}

test "a build's ripple is about the level, or else about its own mean" {
  layout = layout_of(padded)
  kit = Kit(stock_with_tolerances(pad), layout, [0])
  (aim, ripple) = each(("", 0.0), ("level 90 dB", 20.0 * F64(8.0 / 6.0).log10()))
  expect worst_ripple(bench_of("{settings}; {aim}"), kit, kit.builds(), [false, false])
    .is_near(ripple, 1e-9)
}

expect highest_of([1.0, F64.nan(), 2.0]) == 1
