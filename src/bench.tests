import ./samples { bench_of, driver_of }

const settings = "amplifier 4 ohm; flatten 50 to 30000 Hz; protect tweeter by 12 dB up to 400 Hz"
const with_level = "{settings}; level 90 dB"  // So the loudness files may have any ranges.

// The texts are the tweeter's files. The woofer has the same impedance, unless it's given its own.
fn refusal(loudness: Str, impedance: Str, woofer_impedance: Str? = none) -> Text {
  woofer = driver_of("woofer", "20 90 0; 20000 90 0", woofer_impedance else impedance)
  _ = bench_of(with_level, woofer, driver_of("tweeter", loudness, impedance)) catch e {
    return e.message
  }

  "accepted"
}

test "a short loudness sweep narrows what's flattened, but not what's kept safe" {
  bench =
    bench_of(with_level, tweeter: driver_of("tweeter", "300 90 0; 18000 90 0", "25 8 0; 40000 8 0"))
  expect bench.flatten == Band { low: 300.0, high: 18000.0 }
  expect bench.limits == [
    Limit { subject: :load, least: 4.0, band: Band { low: 25.0, high: 20000.0 } },
    Limit { subject: :cut(1), least: 12.0, band: Band { low: 25.0, high: 400.0 } },
  ]
}

test "a miss is measured in dB, and a value that equals its limit doesn't miss" {
  bench = bench_of("amplifier 4 ohm; flatten 400 to 1600 Hz; protect tweeter by 12 dB up to 300 Hz")
  (load, cut) = (bench.limits[0], bench.limits[1])
  expect load.miss(0.4).is_near(20.0, 1e-9) and cut.miss(9.0) == 3.0
  expect load.miss(4.0) == 0.0 and cut.miss(12.0) == 0.0
}

test "a job that can't be judged is refused" {
  expect refusal("20 90 0; 20000 90 0", "500 8 0; 20000 8 0")
    == "can't protect tweeter up to 400 Hz, as impedance was measured for every driver only over 500 to 20000 Hz"
  expect refusal("20 90 0; 40 90 0", "20 8 0; 20000 8 0")
    == "the band to flatten is outside the measured 20 to 40 Hz"
  expect refusal("20 90 0; 40 90 0", "50 8 0; 20000 8 0")
    == "the loudness and impedance files have no frequency in common"
  expect refusal("20 90 0; 40 90 0", "100 8 0; 110 8 0", "115 8 0; 120 8 0")
    == "the drivers' impedance files have no frequency in common"
}

test "impedance files with nothing in common are refused ahead of a short loudness file" {
  woofer = driver_of("woofer", "20 90 0; 20000 90 0", "100 8 0; 110 8 0")
  tweeter = driver_of("tweeter", "1000 90 0; 1200 90 0", "115 8 0; 120 8 0")
  expect bench_of(settings, woofer, tweeter) fails Mistake {
    line: none,
    message: "the drivers' impedance files have no frequency in common",
  }
}

test "loudness files that only meet at one frequency leave nothing to flatten" {
  woofer = driver_of("woofer", "20 90 0; 2000 90 0", "20 8 0; 20000 8 0")
  tweeter = driver_of("tweeter", "2000 90 0; 20000 90 0", "20 8 0; 20000 8 0")
  expect bench_of(with_level, woofer, tweeter) fails Mistake {
    line: none,
    message: "flatness can't be judged at 2000 Hz alone, which is all that every file covers of the band to flatten",
  }
}

test "a short impedance file is told of both its ends, and even if it meets no other file" {
  expect refusal("20 90 0; 20000 90 0", "500 8 0; 5000 8 0", "100 8 0; 10000 8 0")
    == "tweeter.zma has to reach down to 125.9 Hz and up to 7937.1 Hz, to come within a third of an octave of the other impedance files"
  expect refusal("20 90 0; 20000 90 0", "5 8 0; 10 8 0", "20 8 0; 20000 8 0")
    == "tweeter.zma has to reach up to 15874.1 Hz, to come within a third of an octave of the other impedance files"
}
