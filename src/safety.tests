import math { tau }
import ./samples {
  bench_of, capacitor, coil, driver_of, first_order, layout_of, second_order,
  woofer_with_narrow_dip,
}

const settings = "amplifier 4 ohm; flatten 100 to 10000 Hz; protect tweeter by 12 dB up to 400 Hz"

fn inspect(bench: Bench, circuit: Circuit, limit: Limit) -> Finding {
  inspect_along(bench, circuit, limit, route_of(bench, limit.band))
}

test "the bass at the tweeter is the textbook's for one capacitor" {
  bench = bench_of(settings)
  layout = layout_of(first_order)
  for (corner, is_safe) in [(1560.0, true), (1530.0, false)] {
    circuit = Circuit(layout, [coil(1e-3), capacitor(1.0 / (8.0 * tau * corner))])
    finding = inspect(bench, circuit, bench.limits[1])
    expect finding.lowest.hz == 400.0 and finding.is_met() == is_safe
    expect finding.lowest.value.is_near(10.0 * (1.0 + (corner / 400.0).powi(2)).log10(), 1e-9)
  }
}

test "bass that gets through at the tweeter's resonance is found" {
  tweeter =
    driver_of("tweeter", "20 90 0; 20000 90 0", "20 8 0; 200 8 0; 250 60 0; 300 8 0; 20000 8 0")
  bench = bench_of(settings, tweeter: tweeter)
  layout = layout_of(first_order)
  finding = inspect(bench, Circuit(layout, [coil(1e-3), capacitor(5e-6)]), bench.limits[1])
  expect finding.lowest.hz.is_near(250.0, 0.01) and not finding.is_met()
}

test "a dip in one measured point is found, outside the band that's flattened" {
  bench = bench_of(settings, woofer_with_narrow_dip())
  layout = layout_of(first_order)
  finding = inspect(bench, Circuit(layout, [coil(1e-3), capacitor(5e-6)]), bench.limits[0])
  expect finding.lowest.hz.is_near(50.02, 1e-4) and finding.lowest.value.is_near(2.0, 0.05)
}

// The trap is a near short at its resonance, but it's about a thousandth of an octave wide.
fn load_with_trap(bench: Bench, resonance: F64) -> Finding {
  layout = layout_of("{first_order}; coil L2 amp x; capacitor C2 x ground")
  trap = [coil(5000.0 / (tau * resonance), 0.5), capacitor(1.0 / (5000.0 * tau * resonance))]
  inspect(bench, Circuit(layout, [coil(1e-3), capacitor(5e-6), trap[0], trap[1]]), bench.limits[0])
}

test "a resonance between the checkpoints is found, wherever it is" (position: u8) {
  bench = bench_of(settings)
  resonance = 20.001 * F64(999.9).pow(F64(position) / 255.0)
  finding = load_with_trap(bench, resonance)
  expect finding.lowest.value < 0.5 and finding.lowest.hz.is_near(resonance, resonance * 1e-4)
}

test "a resonance outside the measured range isn't judged" {
  bench = bench_of(settings)
  resonance = each(19.0, 21000.0)
  expect load_with_trap(bench, resonance).is_met()
}

test "a circuit that can't be calculated isn't safe" {
  bench = bench_of(settings)
  layout = layout_of(first_order)
  finding =
    inspect(bench, Circuit(layout, [coil(1e-3), capacitor(1e300)]), bench.limits[each(0, 1)])
  expect finding.lowest.value.is_nan() and not finding.is_met()
}

test "a resonance is found beside two checkpoints that differ only by rounding" {
  wide = driver_of("woofer", "20 90 0; 20480 90 0", "20 8 0; 160 8 0; 640 8 0; 2560 8 0; 20480 8 0")
  bench = bench_of(settings, wide, wide)
  resonance = each(160.0, 640.0, 2560.0) * each(0.998, 1.002)
  expect load_with_trap(bench, resonance).lowest.value < 0.5
}

type Step = Int where 0 <= it <= 24

// Goes from `least` up through four octaves.
fn graded(least: F64, step: Step) -> F64 { least * (F64(step) / 6.0).exp2() }

// The plain way is to look five times as closely as the checkpoints do. The coils have little
// resistance and the drivers are far from resistive, so that the dips are sharp.
test "a finer sweep finds nothing lower" (values: [Step; 6], phases: [Step; 4]) {
  set_time_limit(120s)
  degrees = phases.map(step => step * 7 - 84)
  woofer = driver_of(
    "woofer",
    "500 90 0; 4000 90 0",
    "500 6 0; 1100 60 {degrees[0]}; 1150 30 {degrees[1]}; 4000 90 80",
  )
  tweeter = driver_of(
    "tweeter",
    "500 90 0; 4000 90 0",
    "500 40 0; 900 200 {degrees[2]}; 4000 6 {degrees[3]}",
  )
  bench = bench_of(settings.replace("400 Hz", "2500 Hz"), woofer, tweeter)
  layout = layout_of("{second_order}; coil L3 t x; capacitor C3 x ground")
  coils = values[..3].map(step => coil(graded(2e-4, step), 0.02))
  capacitors = values[3..].map(step => capacitor(graded(3e-6, step)))
  circuit =
    Circuit(layout, [coils[0], capacitors[0], capacitors[1], coils[1], coils[2], capacitors[2]])

  for limit in bench.limits {
    lowest = inspect(bench, circuit, limit).lowest
    expect lowest.value == measure(bench, circuit, limit.subject, lowest.hz)
    for hz in limit.band.sweep(5.0 * 96.0 + 1.0) {
      expect measure(bench, circuit, limit.subject, hz) >= lowest.value - 1e-6
    }
  }
}
