// The measured drivers, and what's asked of them, cut down to the frequencies that were measured.
import ./band { Band }
import ./complex { Complex }
import ./curve { Curve }
import ./job { Job, Protection }
import ./mistake { Mistake }
import ./reach { nearly_covers }

pub data Driver { name: Text, loudness: Curve, impedance: Curve }

// `load` is the amplifier's load in ohms. `cut` is how many dB a driver's voltage is below the
// amplifier's.
pub type Subject = load | cut(Size)

// The subject has to be at least `least`, throughout the band.
pub data Limit { subject: Subject, least: F64, band: Band }

// By how many dB this value of the subject misses the limit.
pub fn Limit.miss(self, value: F64) -> F64 {
  if value >= @least { return 0.0 }
  match @subject {
    :load => 20.0 * (@least / value).log10()
    :cut(_) => @least - value
  }
}

pub type Bench {
  pub readonly drivers: List<Driver>,
  pub readonly electrical: Band,  // Where the circuit can be solved.
  pub readonly acoustic: Band,    // Where the sound can be worked out too.
  pub readonly flatten: Band,
  pub readonly level: F64?,
  pub readonly max_gap: F64?,  // The most dB by which two builds may differ.
  pub readonly limits: List<Limit>,
}
  // Every band that's judged was measured, for every driver.
  claim every driver in @drivers {
    driver.impedance.band.covers(@electrical) and driver.loudness.band.covers(@acoustic)
  }
  claim @electrical.covers(@acoustic) and @acoustic.covers(@flatten)
  claim every limit in @limits { @electrical.covers(limit.band) }

  // From 20 to 20000 Hz, no more than a third of an octave at either end of an impedance file goes
  // unjudged. The figures are spelled out on purpose, as `nearly_covers` explains.
  claim every driver in @drivers {
    nearly_covers(@electrical, driver.impedance.band, Band { low: 20.0, high: 20000.0 })
  }

  // Any sound at all is flat at a single frequency.
  claim @flatten.low < @flatten.high

pub fn Bench.new(job: Job, take drivers: List<Driver>) -> Bench {
  require drivers.size > 0

  claim if succeeds {
    identical(result.drivers, old drivers) and result.is_for(job)
  }

  claim if succeeds { result.hides_little_sound(job) }

  reach.refuse_short_impedance_files(job, drivers)
  electrical = electrical_band(drivers)
  if job.level is none { reach.refuse_short_loudness_files(job, drivers) }
  acoustic = acoustic_band(drivers, electrical)
  flatten = band_to_flatten(job.flatten, acoustic)
  limits = limits_of(job, drivers, electrical)
  Bench { drivers, electrical, acoustic, flatten, level: job.level, max_gap: job.max_gap, limits }
}

// Whether the bench asks all that the job does, wherever that was measured.
pub spec fn Bench.is_for(self, job: Job) -> Bool {
  // The amplifier's limit applies wherever every impedance was measured.
  @limits.size == 1 + job.protections.size
    and identical(@limits[0], Limit { subject: :load, least: job.least_ohms, band: @electrical })
    and (every hz: F64 {
      @electrical.has(hz) == every driver in @drivers { driver.impedance.band.has(hz) }
    })
    // Each protection applies at all of those frequencies, up to its own.
    and (every index, protection in job.protections {
      enforces(@limits[index + 1], protection, @electrical)
    })
    and identical(@max_gap, job.max_gap)
    // The job's band is flattened to the job's level, wherever every loudness was measured too.
    and identical(@level, job.level)
    and every hz: F64 {
      @flatten.has(hz)
        == (job.flatten.has(hz)
          and @electrical.has(hz)
          and every driver in @drivers { driver.loudness.band.has(hz) })
    }
}

// With no level, nothing ties the loudness of what's flattened to the rest. So of what any loudness
// file covers in the job's band, no more than a third of an octave is left out at either end,
// unless it's the impedance files that stop short. The ratio is spelled out on purpose, as
// `nearly_covers` explains.
pub spec fn Bench.hides_little_sound(self, job: Job) -> Bool {
  job.level is not none or every driver in @drivers {
    heard = driver.loudness.band
    (@flatten.low <= max(heard.low, job.flatten.low) * 1.2599210498948732
        or @flatten.low == job.flatten.low
        or @flatten.low == @electrical.low)
      and (@flatten.high >= min(heard.high, job.flatten.high) / 1.2599210498948732
        or @flatten.high == job.flatten.high
        or @flatten.high == @electrical.high)
  }
}

spec fn enforces(limit: Limit, protection: Protection, measured: Band) -> Bool {
  limit.subject == :cut(protection.driver)
    and identical(limit.least, protection.cut)
    and limit.band.low == measured.low
    and limit.band.high == min(protection.up_to, measured.high)
}

// Where every driver's impedance was measured.
fn electrical_band(drivers: [Driver]) -> Band {
  require drivers.size > 0
  claim if succeeds {
    every driver in drivers { driver.impedance.band.covers(result) }
  }

  claim if succeeds {
    every hz: F64 {
      result.has(hz) == every driver in drivers { driver.impedance.band.has(hz) }
    }
  }

  // Each end is one file's end, so it's as near to the others' as that file is.
  claim if succeeds {
    (any driver in drivers { result.low == driver.impedance.band.low })
      and any driver in drivers { result.high == driver.impedance.band.high }
  }

  bands = drivers.map(driver => driver.impedance.band)
  common_band(bands[0], bands)
    else fail Mistake { message: "the drivers' impedance files have no frequency in common" }
}

// Where every driver's loudness was measured too.
fn acoustic_band(drivers: [Driver], electrical: Band) -> Band {
  // Each end is set by the impedance files, or by one loudness file.
  claim if succeeds {
    (result.low == electrical.low
        or any driver in drivers { result.low == driver.loudness.band.low })
      and (result.high == electrical.high
        or any driver in drivers { result.high == driver.loudness.band.high })
  }

  common_band(electrical, drivers.map(driver => driver.loudness.band))
    else fail Mistake { message: "the loudness and impedance files have no frequency in common" }
}

fn band_to_flatten(wanted: Band, acoustic: Band) -> Band {
  flatten = acoustic.overlap(wanted)
    else fail Mistake { message: "the band to flatten is outside the measured {acoustic}" }
  if flatten.low == flatten.high {
    fail Mistake {
      message: "flatness can't be judged at {flatten.low} Hz alone, which is all that every file "
        + "covers of the band to flatten",
    }
  }

  flatten
}

// The amplifier's limit, and then one for each protection.
fn limits_of(job: Job, drivers: [Driver], electrical: Band) -> List<Limit> {
  claim if succeeds {
    result.size == 1 + job.protections.size
      and identical(result[0], Limit { subject: :load, least: job.least_ohms, band: electrical })
      and every index, protection in job.protections {
        enforces(result[index + 1], protection, electrical)
      }
  }

  var limits: List<Limit> = [Limit { subject: :load, least: job.least_ohms, band: electrical }]
  for protection in job.protections {
    band = Band.between(electrical.low, min(protection.up_to, electrical.high)) else fail Mistake {
      message: "can't protect {drivers[protection.driver].name} up to {protection.up_to} Hz, as "
        + "impedance was measured for every driver only over {electrical}",
    }

    limits.push(Limit { subject: :cut(protection.driver), least: protection.cut, band })
  }

  limits
}

fn common_band(first: Band, others: [Band]) -> Band? {
  claim if result is some(common) {
    every hz: F64 {
      common.has(hz) == (first.has(hz) and every band in others { band.has(hz) })
    }
  }

  claim if result is some(common) {
    first.covers(common) and every band in others { band.covers(common) }
  }

  claim if result is some(common) {
    (common.low == first.low or any band in others { common.low == band.low })
      and (common.high == first.high or any band in others { common.high == band.high })
  }

  var common = first
  for band in others { common = try common.overlap(band) }
  common
}

// Each driver's admittance.
pub fn Bench.loads(self, hz: F64) -> List<Complex> {
  proved require @electrical.has(hz)

  @drivers.map(driver => driver.impedance.at(hz).inverse())
}

// Each driver's sound pressure when it's connected straight to the amplifier.
pub fn Bench.sounds(self, hz: F64) -> List<Complex> {
  proved require @acoustic.has(hz)

  @drivers.map(driver => driver.loudness.at(hz))
}
