// How far the sound of a choice's builds can stray, from flat and from each other.
import parallel
import ./bench { Bench }
import ./kit { Build, Kit }
import ./probe { Probe, ripple_probes }
import ./response { Deviation }
import ./safety { rounding_error }

// How far apart the loudest and the quietest build are, at one frequency. It isn't finite if a
// build's sound cancels exactly, or can't be calculated.
pub data Gap { hz: F64, decibels: F64, loudest: Build, quietest: Build }

// `hz` is the lowest frequency whose gap ties with the widest.
pub data Difference { widest: Gap, hz: F64 }

pub fn difference(bench: Bench, kit: Kit, builds: [Build], reversed: [Bool]) -> Difference {
  claim bench.flatten.has(result.widest.hz)
  claim are_within(bench, kit, builds, reversed, result.widest.decibels)

  probes = ripple_probes(bench)
  gaps = parallel.map(probes, probe => gap_at(probe, kit, builds, reversed))
  widest = gaps[highest_of(gaps.map(gap => gap.decibels))]

  // Each probe's builds are within its own gap, and so within the widest.
  prove every index, probe in probes {
    are_within_at(probe, kit, builds, reversed, widest.decibels)
  } by {
    prove are_within_at(probe, kit, builds, reversed, gaps[index].decibels)
    prove widest.decibels.is_nan() or gaps[index].decibels <= widest.decibels
  }

  // Gaps that tie on paper, such as those that a resistor makes, can differ by rounding.
  hz = gaps.first_where(gap => gap.decibels >= widest.decibels - rounding_error)?.hz else widest.hz
  Difference { widest, hz }
}

// Wherever ripple is judged, no build is louder than another by more than `decibels`.
pub spec fn are_within(
  bench: Bench,
  kit: Kit,
  builds: [Build],
  reversed: [Bool],
  decibels: F64,
) -> Bool {
  opaque
  ripple_probes(bench) returns _ and every probe in ripple_probes(bench) {
    are_within_at(probe, kit, builds, reversed, decibels)
  }
}

spec fn are_within_at(
  probe: Probe,
  kit: Kit,
  builds: [Build],
  reversed: [Bool],
  decibels: F64,
) -> Bool {
  every one in builds {
    every other in builds {
      level_at(probe, kit, one, reversed) returns _
        and level_at(probe, kit, other, reversed) returns _
        and not (level_at(probe, kit, one, reversed) - level_at(probe, kit, other, reversed)
          > decibels)
    }
  }
}

fn gap_at(probe: Probe, kit: Kit, builds: [Build], reversed: [Bool]) -> Gap {
  claim identical(result.hz, probe.hz)
    and are_within_at(probe, kit, builds, reversed, result.decibels)

  levels = builds.map(build => level_at(probe, kit, build, reversed))
  loudest = highest_of(levels)
  quietest = highest_of(levels.map(level => -level))
  proof span_is_widest(levels, levels[quietest], levels[loudest])
  Gap {
    hz: probe.hz,
    decibels: levels[loudest] - levels[quietest],
    loudest: builds[loudest],
    quietest: builds[quietest],
  }
}

proof fn span_is_widest(levels: [F64], low: F64, high: F64) {
  require low.is_nan() or high.is_nan() or every level in levels { low <= level <= high }
  claim every one in levels {
    every other in levels { not (one - other > high - low) }
  } by {
    if not (high - low).is_nan() { prove not (one - other > high - other) }
  }
}

// Each build's ripple is about the bench's level, or else about that build's own mean.
pub fn worst_ripple(bench: Bench, kit: Kit, builds: [Build], reversed: [Bool]) -> F64 {
  judged = ripple_probes(bench)
  ripples = parallel.map(builds, build => {
    var deviation = Deviation(bench.level)
    for probe in judged { deviation.add(level_at(probe, kit, build, reversed)) }
    deviation.ripple()
  })

  ripples[highest_of(ripples)]
}

fn level_at(probe: Probe, kit: Kit, build: Build, reversed: [Bool]) -> F64 {
  var circuit = kit.circuit(build)
  circuit.solve(probe.hz, probe.loads)
  response.summed_level(circuit, probe.sounds, reversed)
}

// NaN counts as the highest of all, so that it can't be passed over.
fn highest_of(values: [F64]) -> Size {
  require values.size > 0
  claim result < values.size
  claim values[result].is_nan() or every value in values { value <= values[result] }

  var highest = 0
  for index, value in values {
    if value.is_nan() { return index }
    if value > values[highest] { highest = index }
  }

  highest
}
