// The sound that a crossover gives, and how flat it is.
import ./bench { Bench }
import ./circuit { Circuit }
import ./complex { Complex }
import ./safety

// The drivers' combined loudness in dB, at the frequency that the circuit was last solved for.
pub fn summed_level(solved: Circuit, sounds: [Complex], reversed: [Bool]) -> F64 {
  var sum = complex.zero
  for driver, sound in sounds {
    pressure = sound * solved.drive(driver)
    sum += if reversed[driver] { -pressure } else { pressure }
  }

  sum.decibels()
}

// Ripple is judged at these frequencies. They're even in pitch, so that every octave counts the
// same, however the measurements were spaced.
pub fn judged_frequencies(bench: Bench) -> List<F64> {
  claim every hz in result { bench.flatten.has(hz) }

  bench.flatten.sweep(24.0)
}

// A running total of how far some levels stray from the target, or from their own mean if there's
// no target.
pub type Deviation {
  target: F64?,
  count: Int = 0,
  pub readonly center: F64 = 0.0,
  pub readonly squares: F64 = 0.0,  // This never falls as levels are added.
}

pub fn Deviation.new(target: F64?) -> Deviation { Deviation { target, center: target else 0.0 } }

// This is Welford's method.
pub fn Deviation.add(edit self, level: F64) {
  @count += 1
  offset = level - @center
  if @target is none { @center += offset / F64(@count) }
  @squares += offset * (level - @center)
}

pub fn Deviation.ripple(self) -> F64 { (@squares / F64(@count)).sqrt() }

// All in dB. `ripple` is the root mean square distance from `center`, and `worst` is the greatest.
pub data Flatness { center: F64, ripple: F64, worst: F64 }

pub fn flatness(bench: Bench, circuit: Circuit, reversed: [Bool]) -> Flatness {
  // Wherever a loudness was measured in the band, the sound is within `worst` of the center.
  claim every driver in bench.drivers {
    every hz in driver.loudness.frequencies() {
      if bench.flatten.has(hz) and result.worst.is_finite() {
        point_at(bench, circuit, reversed, hz) returns _
          and (point_at(bench, circuit, reversed, hz).sum - result.center).abs() <= result.worst
      }
    }
  }

  levels = judged_frequencies(bench).map(hz => point_at(bench, circuit, reversed, hz).sum)
  var deviation = Deviation(bench.level)
  for level in levels { deviation.add(level) }
  center = deviation.center
  distances = scanned_frequencies(bench)
    .map(hz => (point_at(bench, circuit, reversed, hz).sum - center).abs())
  Flatness {
    center,
    ripple: deviation.ripple(),
    worst: distances.max() else panic("a band has at least one frequency"),
  }
}

// The worst point is looked for at these, since a narrow peak can lie between two of the judged
// frequencies.
pub fn scanned_frequencies(bench: Bench) -> List<F64> {
  claim every hz in result { bench.flatten.has(hz) }
  claim every driver in bench.drivers {
    every hz in driver.loudness.frequencies() {
      if bench.flatten.has(hz) {
        any scanned in result { identical(scanned, hz) }
      }
    }
  }

  measured = bench.drivers.flat_map(driver => driver.loudness.frequencies())
  judged_frequencies(bench)
    + safety.checkpoints(bench, bench.flatten)
    + measured.filter(hz => bench.flatten.has(hz))
}

// The loudness in dB of the whole speaker, and of each driver by itself.
pub data Point { sum: F64, drivers: List<F64> }

pub fn point_at(bench: Bench, circuit: Circuit, reversed: [Bool], hz: F64) -> Point {
  proved require bench.acoustic.has(hz)

  var solved = copy circuit
  solved.solve(hz, bench.loads(hz))
  sounds = bench.sounds(hz)
  Point {
    sum: summed_level(solved, sounds, reversed),
    drivers: List.filled_by(
      sounds.size,
      driver => (sounds[driver] * solved.drive(driver)).decibels(),
    ),
  }
}

// Whether the sound cancels exactly at this frequency, or is too extreme to calculate.
pub fn is_incalculable(bench: Bench, circuit: Circuit, reversed: [Bool], hz: F64) -> Bool {
  proved require bench.acoustic.has(hz)

  not point_at(bench, circuit, reversed, hz).sum.is_finite()
}
