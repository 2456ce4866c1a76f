// The drivers at one frequency. They're the same for every choice and build, so they're looked up
// once.
import ./bench { Bench }
import ./complex { Complex }
import ./response

// `loads` are the admittances. Only a probe from `ripple_probes` has any `sounds`.
pub data Probe { hz: F64, loads: List<Complex>, sounds: List<Complex> = [] }

pub fn Probe.new(bench: Bench, hz: F64) -> Probe {
  proved require bench.electrical.has(hz)

  Probe { hz, loads: bench.loads(hz) }
}

pub fn Probe.has_sounds(self) -> Bool { not @sounds.is_empty() }

// A probe with its sounds, for each frequency where ripple is judged.
pub fn ripple_probes(bench: Bench) -> List<Probe> {
  claim every probe in result { bench.flatten.has(probe.hz) }

  response.judged_frequencies(bench)
    .map(hz => Probe { hz, loads: bench.loads(hz), sounds: bench.sounds(hz) })
}
