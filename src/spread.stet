// How far the sound of a choice's builds can stray, from flat and from each other.
import parallel
import ./bench { Bench }
import ./complex { Complex }
import ./kit { Build, Kit }
import ./response { Deviation }
import ./safety { rounding_error }

// How far apart the loudest and the quietest build are, at one frequency. It isn't finite if a
// build's sound cancels exactly, or can't be calculated.
pub data Gap { hz: F64, decibels: F64, loudest: Build, quietest: Build }

// `hz` is the lowest frequency whose gap ties with the widest.
pub data Difference { widest: Gap, hz: F64 }

pub fn difference(bench: Bench, kit: Kit, builds: [Build], reversed: [Bool]) -> Difference {
  gaps = parallel.map(tones(bench), tone => gap_at(tone, kit, builds, reversed))
  widest = gaps[highest_of(gaps.map(gap => gap.decibels))]

  // Gaps that tie on paper, such as those that a resistor makes, can differ by rounding.
  hz = gaps.first_where(gap => gap.decibels >= widest.decibels - rounding_error)?.hz else widest.hz
  Difference { widest, hz }
}

fn gap_at(tone: Tone, kit: Kit, builds: [Build], reversed: [Bool]) -> Gap {
  levels = builds.map(build => level_at(tone, kit, build, reversed))
  loudest = highest_of(levels)
  quietest = highest_of(levels.map(level => -level))
  Gap {
    hz: tone.hz,
    decibels: levels[loudest] - levels[quietest],
    loudest: builds[loudest],
    quietest: builds[quietest],
  }
}

// Each build's ripple is about the bench's level, or else about that build's own mean.
pub fn worst_ripple(bench: Bench, kit: Kit, builds: [Build], reversed: [Bool]) -> F64 {
  judged = tones(bench)
  ripples = parallel.map(builds, build => {
    var deviation = Deviation(bench.level)
    for tone in judged { deviation.add(level_at(tone, kit, build, reversed)) }
    deviation.ripple()
  })

  ripples[highest_of(ripples)]
}

// The drivers at a frequency where ripple is judged, which are the same for every build.
data Tone { hz: F64, loads: List<Complex>, sounds: List<Complex> }

fn tones(bench: Bench) -> List<Tone> {
  response.judged_frequencies(bench)
    .map(hz => Tone { hz, loads: bench.loads(hz), sounds: bench.sounds(hz) })
}

fn level_at(tone: Tone, kit: Kit, build: Build, reversed: [Bool]) -> F64 {
  var circuit = kit.circuit(build)
  circuit.solve(tone.hz, tone.loads)
  response.summed_level(circuit, tone.sounds, reversed)
}

// NaN counts as the highest of all, so that it can't be passed over.
fn highest_of(values: [F64]) -> Size {
  require values.size > 0

  var highest = 0
  for index, value in values {
    if value.is_nan() { return index }
    if value > values[highest] { highest = index }
  }

  highest
}
