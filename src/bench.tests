import ./samples { bench_of, driver_of }

const settings = "amplifier 4 ohm; flatten 50 to 30000 Hz; protect tweeter by 12 dB up to 400 Hz"

fn refusal(loudness: Str, impedance: Str) -> Text {
  _ = bench_of(settings, tweeter: driver_of("tweeter", loudness, impedance)) catch e {
    return e.message
  }

  "accepted"
}

test "a short loudness sweep narrows what's flattened, but not what's kept safe" {
  bench =
    bench_of(settings, tweeter: driver_of("tweeter", "300 90 0; 18000 90 0", "30 8 0; 40000 8 0"))
  expect bench.flatten == Band { low: 300.0, high: 18000.0 }
  expect bench.limits == [
    Limit { subject: :load, least: 4.0, band: Band { low: 30.0, high: 20000.0 } },
    Limit { subject: :cut(1), least: 12.0, band: Band { low: 30.0, high: 400.0 } },
  ]
}

test "a job that can't be judged is refused" {
  expect refusal("20 90 0; 20000 90 0", "500 8 0; 20000 8 0")
    == "can't protect tweeter up to 400 Hz, as impedance was measured for every driver only over 500 to 20000 Hz"
  expect refusal("20 90 0; 40 90 0", "20 8 0; 20000 8 0")
    == "the band to flatten is outside the measured 20 to 40 Hz"
  expect refusal("20 90 0; 40 90 0", "50 8 0; 20000 8 0")
    == "the loudness and impedance files have no frequency in common"
  expect refusal("20 90 0; 40 90 0", "5 8 0; 10 8 0")
    == "the drivers' impedance files have no frequency in common"
}

test "loudness files that only meet at one frequency leave nothing to flatten" {
  woofer = driver_of("woofer", "20 90 0; 2000 90 0", "20 8 0; 20000 8 0")
  tweeter = driver_of("tweeter", "2000 90 0; 20000 90 0", "20 8 0; 20000 8 0")
  expect bench_of(settings, woofer, tweeter) fails Mistake {
    line: none,
    message: "flatness can't be judged at 2000 Hz alone, which is all that every file covers of the band to flatten",
  }
}
