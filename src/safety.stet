// Finds where a crossover comes closest to harming the amplifier or a driver.
import parallel
import ./band { Band }
import ./bench { Bench, Limit, Subject }
import ./circuit { Circuit }
import ./complex { Complex }
import ./kit { Build, Kit }
import ./probe { Probe }

pub data Reading { hz: F64, value: F64 }

pub data Finding { limit: Limit, lowest: Reading }

// A value that couldn't be calculated is NaN, which doesn't meet any limit.
pub fn Finding.is_met(self) -> Bool { @lowest.value >= @limit.least }

const sweep_per_octave = 96.0
const narrowest_dip_in_octaves = 1e-6
pub const rounding_error = 1e-9

// The subject's value, at the frequency that the circuit was last solved for.
pub fn value_of(subject: Subject, solved: Circuit) -> F64 {
  match subject {
    :load => solved.impedance().magnitude()
    :cut(driver) => -solved.drive(driver).decibels()
  }
}

// One limit's findings, for the stated values and for the build that comes closest to harm.
pub data Inspection { stated: Finding, worst: Finding, worst_build: Build }

// The first of the builds is the stated one.
pub fn inspect_builds(bench: Bench, kit: Kit, builds: [Build], limit: Limit) -> Inspection {
  proved require bench.electrical.covers(limit.band)

  claim identical(result.stated.limit, limit) and identical(result.worst.limit, limit)
  claim limit.band.has(result.worst.lowest.hz)
  claim if result.worst.is_met() {
    result.stated.is_met() and every build in builds {
      kit.circuit(build) returns _ and meets(bench, kit.circuit(build), limit)
    }
  }

  claim result.worst.is_met() == every build in builds { passes(bench, kit, build, limit) }

  route = route_of(bench, limit.band)
  lowest =
    parallel.map(builds, build => inspect_along(bench, kit.circuit(build), limit, route).lowest)
  worst = lowest_of(lowest)
  Inspection {
    stated: Finding { limit, lowest: lowest[0] },
    worst: Finding { limit, lowest: lowest[worst] },
    worst_build: builds[worst],
  }
}

// Whether inspecting this build finds nothing that breaks the limit.
pub spec fn passes(bench: Bench, kit: Kit, build: Build, limit: Limit) -> Bool {
  bench.electrical.covers(limit.band)
    and kit.circuit(build) returns _
    and route_of(bench, limit.band) returns _
    and inspect_along(bench, kit.circuit(build), limit, route_of(bench, limit.band)) returns _
    and inspect_along(bench, kit.circuit(build), limit, route_of(bench, limit.band)).is_met()
}

// A route has a probe at each of the band's checkpoints.
spec fn is_route(route: [Probe], bench: Bench, band: Band) -> Bool {
  checkpoints(bench, band) returns _
    and (every hz in checkpoints(bench, band) {
      any probe in route { identical(probe.hz, hz) }
    })
    and every probe in route {
      band.has(probe.hz)
        and bench.electrical.has(probe.hz)
        and bench.loads(probe.hz) returns _
        and identical(probe.loads, bench.loads(probe.hz))
    }
}

fn route_of(bench: Bench, band: Band) -> List<Probe> {
  proved require bench.electrical.covers(band)
  claim is_route(result, bench, band)

  checkpoints(bench, band).map(hz => Probe(bench, hz))
}

// Looks for the lowest value in the limit's band: at each checkpoint, and then between them, since
// a sharp resonance can be far deeper than the checkpoints beside it.
fn inspect_along(bench: Bench, circuit: Circuit, limit: Limit, route: [Probe]) -> Finding {
  proved require bench.electrical.covers(limit.band)
  proved require is_route(route, bench, limit.band)

  claim identical(result.limit, limit) and limit.band.has(result.lowest.hz)
  claim if result.is_met() { meets(bench, circuit, limit) }

  readings = route.map(probe => Reading {
    hz: probe.hz,
    value: measure_with(circuit, limit.subject, probe.hz, probe.loads),
  })

  var lowest = readings[lowest_of(readings)]
  for index in 0..readings.size {
    if not is_dip(readings, index) { continue }
    bottom = follow_dip(bench, circuit, limit, readings, index)
    if is_lower(bottom.value, lowest.value) { lowest = bottom }
  }

  Finding { limit, lowest }
}

pub spec fn meets(bench: Bench, circuit: Circuit, limit: Limit) -> Bool {
  checkpoints(bench, limit.band) returns _ and every hz in checkpoints(bench, limit.band) {
    is_at_least(bench, circuit, limit.subject, hz, limit.least)
  }
}

// Whether the subject's value can be calculated at this frequency, and is no less than `least`.
pub spec fn is_at_least(
  bench: Bench,
  circuit: Circuit,
  subject: Subject,
  hz: F64,
  least: F64,
) -> Bool {
  bench.electrical.has(hz)
    and measure(bench, circuit, subject, hz) returns _
    and measure(bench, circuit, subject, hz) >= least
}

// A fine sweep of the band, and every frequency in it at which an impedance was measured.
pub fn checkpoints(bench: Bench, band: Band) -> List<F64> {
  claim result.size >= 1
  claim every hz in result { band.has(hz) }
  claim every driver in bench.drivers {
    every hz in driver.impedance.frequencies() {
      if band.has(hz) { result.has(hz) }
    }
  }

  measured = bench.drivers.flat_map(driver => driver.impedance.frequencies())
  var all = band.sweep(sweep_per_octave) + measured.filter(hz => band.has(hz))
  all.sort_by(hz => hz)
  all.dedup()
  all
}

pub fn measure(bench: Bench, circuit: Circuit, subject: Subject, hz: F64) -> F64 {
  proved require bench.electrical.has(hz)

  measure_with(circuit, subject, hz, bench.loads(hz))
}

fn measure_with(circuit: Circuit, subject: Subject, hz: F64, loads: [Complex]) -> F64 {
  var solved = copy circuit
  solved.solve(hz, loads)
  value_of(subject, solved)
}

fn read_all(bench: Bench, circuit: Circuit, limit: Limit, frequencies: [F64]) -> List<Reading> {
  proved require every hz in frequencies { bench.electrical.has(hz) }

  frequencies.map(hz => Reading { hz, value: measure(bench, circuit, limit.subject, hz) })
}

// NaN counts as the lowest of all, so that it can't be passed over.
fn is_lower(value: F64, other: F64) -> Bool {
  value < other or value.is_nan() and not other.is_nan()
}

fn lowest_of(readings: [Reading]) -> Size {
  require readings.size > 0
  claim result < readings.size
  claim every reading in readings { not is_lower(reading.value, readings[result].value) }

  var lowest = 0
  for index, reading in readings {
    if is_lower(reading.value, readings[lowest].value) { lowest = index }
  }

  lowest
}

// A tie counts for both readings. Two checkpoints may differ only by rounding, and the bottom could
// then be on either side of them.
fn is_dip(readings: [Reading], index: Size) -> Bool {
  value = readings[index].value - rounding_error
  (index == 0 or value <= readings[index - 1].value)
    and (index == readings.size - 1 or value <= readings[index + 1].value)
}

// Sweeps ever narrower windows around the dip at `index`, and returns the lowest reading.
fn follow_dip(
  bench: Bench,
  circuit: Circuit,
  limit: Limit,
  readings: [Reading],
  index: Size,
) -> Reading {
  proved require bench.electrical.covers(limit.band)
  proved require every reading in readings { limit.band.has(reading.hz) }
  claim limit.band.has(result.hz)

  var lowest = readings[index], window = window_around(readings, index)
  while window.octaves() > narrowest_dip_in_octaves {
    invariant limit.band.covers(window) and limit.band.has(lowest.hz)

    closer = read_all(bench, circuit, limit, window.divide(8))
    bottom = lowest_of(closer)
    if is_lower(closer[bottom].value, lowest.value) { lowest = closer[bottom] }
    window = window_around(closer, bottom)
  }

  lowest
}

fn window_around(readings: [Reading], index: Size) -> Band {
  Band { low: readings[max(index - 1, 0)].hz, high: readings[min(index + 1, readings.size - 1)].hz }
}
