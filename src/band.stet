// Ranges of frequencies, in hertz.

// Both ends are part of the band.
pub data Band { low: F64, high: F64 } where 0.0 < low <= high

pub Band is Shown {
  fn text(self) -> Text { "{@low.round_to(1)} to {@high.round_to(1)} Hz" }
}

pub fn Band.between(low: F64, high: F64) -> Band? {
  if 0.0 < low <= high { Band { low, high } } else { none }
}

pub fn Band.has(self, hz: F64) -> Bool { @low <= hz <= @high }

pub fn Band.covers(self, other: Band) -> Bool { @low <= other.low and other.high <= @high }

// Returns the frequencies that are in both bands, or none if there aren't any.
pub fn Band.overlap(self, other: Band) -> Band? {
  claim every hz: F64 {
    (result is some(both) and both.has(hz)) == (@has(hz) and other.has(hz))
  }

  Band.between(
    if @low > other.low { @low } else { other.low },
    if @high < other.high { @high } else { other.high },
  )
}

pub fn Band.octaves(self) -> F64 { @high.log2() - @low.log2() }

// Returns the frequency that's this far through the band, by pitch: 0 is its low end, and 1 its
// high end.
pub fn Band.at(self, fraction: F64) -> F64 {
  claim @has(result)

  // The ends are returned as they are, since rounding could otherwise put them outside the band.
  hz = (@low.log2() + fraction * @octaves()).exp2()
  if fraction >= 1.0 or hz > @high {
    @high
  } else if fraction > 0.0 and hz > @low {
    hz
  } else {
    @low
  }
}

// Returns frequencies from one end to the other, evenly spaced in pitch, with at least this many to
// an octave.
pub fn Band.sweep(self, per_octave: F64) -> List<F64> {
  claim result.size >= 2
  claim every hz in result { @has(hz) }

  needed = (@octaves() * per_octave).ceil().to_int() else panic("a band's ends are finite")
  @divide(max(needed, 1))
}

// Returns the ends of this many steps, which are equal in pitch.
pub fn Band.divide(self, steps: Int) -> List<F64> {
  require steps >= 1
  claim result.size == steps + 1
  claim every hz in result { @has(hz) }

  List.filled_by(steps + 1, step => @at(F64(step) / F64(steps)))
}

// Returns the frequencies in the band, from 1 Hz up, that are in the pattern or a power of ten
// away. The pattern covers the decade from 10 Hz.
pub fn Band.round_frequencies(self, pattern: [F64]) -> List<F64> {
  claim every hz in result { @has(hz) }

  var all = List<F64>(), scale = 0.1
  while scale <= @high {
    all.append(pattern.map(number => (number * scale).round_to(2)))
    scale *= 10.0
  }

  all.filter(hz => @has(hz))
}

expect Band { low: 5.0, high: 315.0 }.round_frequencies([10.0, 31.5]) == [10.0, 31.5, 100.0, 315.0]

test "a sweep is even in pitch, and includes both ends exactly" {
  sweep = Band { low: 100.0, high: 400.0 }.sweep(1.9)
  expect sweep.map(hz => hz.to_fixed(1)).join(" ") == "100.0 141.4 200.0 282.8 400.0"
  expect sweep[0] == 100.0 and sweep[4] == 400.0
  expect Band { low: 70.0, high: 70.0 }.sweep(24.0) == [70.0, 70.0]
}

test "bands overlap only where both reach" {
  bass = Band { low: 20.0, high: 500.0 }
  expect bass.overlap(Band { low: 300.0, high: 900.0 }) == Band { low: 300.0, high: 500.0 }
  expect bass.overlap(Band { low: 501.0, high: 900.0 }) is none
}
