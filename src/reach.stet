// The third-of-an-octave rule. Only what every driver's file covers is judged, so a file that stops
// far short of the others of its kind is refused.
import ./band { Band }
import ./bench { Driver }
import ./job { Job }
import ./mistake { Mistake }

const audible = Band { low: 20.0, high: 20000.0 }
const third_octave = 1.2599210498948732  // As a ratio of frequencies.

// Whether the band comes within a third of an octave of both ends of the other, as far as that's
// wanted. The ratio is the cube root of 2.
//
// The claims spell out that ratio, and 20 to 20000 Hz, so that they're independent of the constants
// above. If they used those, a slip in one would change the code and its claims alike.
pub spec fn nearly_covers(band: Band, other: Band, wanted: Band) -> Bool {
  band.low <= max(other.low, wanted.low) * 1.2599210498948732
    and band.high >= min(other.high, wanted.high) / 1.2599210498948732
}

// The limits are only judged where every impedance was measured, so one short file could hide a dip
// that another shows.
pub fn refuse_short_impedance_files(job: Job, drivers: [Driver]) {
  claim if succeeds {
    every driver in drivers {
      every other in drivers {
        nearly_covers(driver.impedance.band, other.impedance.band, audible)
      }
    }
  }

  names = job.drivers.map(files => files.impedance)
  bands = drivers.map(driver => driver.impedance.band)
  refuse_short_files(names, bands, audible, "impedance files")
}

// Flatness is only judged where every loudness was measured. With no level to aim for, that part
// could be made flat at a far lower loudness than the rest.
pub fn refuse_short_loudness_files(job: Job, drivers: [Driver]) {
  claim if succeeds {
    every driver in drivers {
      every other in drivers {
        nearly_covers(driver.loudness.band, other.loudness.band, job.flatten)
      }
    }
  }

  names = job.drivers.map(files => files.loudness)
  bands = drivers.map(driver => driver.loudness.band)
  refuse_short_files(
    names,
    bands,
    job.flatten,
    "loudness files, or else the job needs `level N dB`",
  )
}

// Each file has a name and a band. The message names the first that's short, and `ending` ends it.
fn refuse_short_files(names: [Text], bands: [Band], wanted: Band, ending: Str) {
  claim if succeeds {
    every band in bands {
      every other in bands { nearly_covers(band, other, wanted) }
    }
  }

  for index, band in bands {
    if missing_reach(band, bands, wanted) is some(reach) {
      fail Mistake {
        message: "{names[index]} has to reach {reach}, to come within a third of an octave of the "
          + "other {ending}",
      }
    }
  }
}

// Says how far a file's band has to reach to come within a third of an octave of all the others, or
// returns none if it does. No file has to make up for another's sweep beyond what's `wanted`.
fn missing_reach(band: Band, all: [Band], wanted: Band) -> Text? {
  claim if result is none {
    every other in all { nearly_covers(band, other, wanted) }
  }

  latest_start = all.map(other => max(other.low, wanted.low) * third_octave).min()
    else panic("there's at least one file")
  earliest_end = all.map(other => min(other.high, wanted.high) / third_octave).max()
    else panic("there's at least one file")

  // The figures are rounded outward, so that a file that reaches them is accepted.
  var needs = List<Text>()
  if band.low > latest_start {
    needs.push("down to {(latest_start * 10.0).floor() / 10.0} Hz")
  }

  if band.high < earliest_end { needs.push("up to {(earliest_end * 10.0).ceil() / 10.0} Hz") }
  if needs.is_empty() { none } else { needs.join(" and ") }
}
