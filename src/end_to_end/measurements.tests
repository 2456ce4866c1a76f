// How far the drivers' files have to reach, and how their phases are read.
import server/scenarios
import ../main { run_job }
import ./expected { refused, report }
import ./jobs { Driver, Job, driver, example, example_tweeter, example_woofer }

test "an impedance file that starts late can't hide another driver's dip" with scenarios {
  drivers = [
    driver("woofer", zma: "20 8 0\n170 3 0\n530 8 0\n20000 8 0"),
    driver("tweeter", zma: "530 8 0\n20000 8 0"),
  ]
  expect run_job(Job { drivers }) == refused(
    "job.txt: tweeter.zma has to reach down to 25.1 Hz, to come within a third of an octave of the other impedance files"
  )
}

test "an impedance file that ends early is refused" with scenarios {
  drivers = [driver("woofer", zma: "20 8 0\n15800 8 0"), driver("tweeter")]
  expect run_job(Job { drivers }) == refused(
    "job.txt: woofer.zma has to reach up to 15874.1 Hz, to come within a third of an octave of the other impedance files"
  )
}

test "impedance files may differ by a little, or outside the audible band" with scenarios {
  drivers = [driver("woofer", zma: "5 8 0\n16000 8 0"), driver("tweeter", zma: "25 8 0\n40000 8 0")]
  expect run_job(Job { drivers }) == report("uneven_ranges")
}

test "two drivers may be unprotected, and every impedance file equally short" with scenarios {
  layout = """
    layout twin-woofer
      coil L1 amp w
      capacitor C1 w ground
      connect upper w ground
      connect lower w ground
      capacitor C2 amp t
      coil L2 t ground
      connect tweeter t ground
    """
  twin = driver("upper", "20 84 0\n20480 84 0", "200 16 0\n10000 16 0")
  job = Job {
    drivers: [twin, Driver { ..twin, name: "lower" }, driver("tweeter", zma: "200 8 0\n10000 8 0")],
    unprotected: ["upper", "lower"],
    layouts: [layout],
  }

  expect run_job(job) == report("twin_woofers")
}

// Keeps just the rows of the driver's loudness file from `low` to `high` Hz.
fn heard_between(low: F64, high: F64, whole: Driver) -> Driver {
  text = whole.frd.utf8_lossy()
  rows = text.lines().filter(row => row.cut(' ').0.to_float() is some(hz) and low <= hz <= high)
  Driver { ..whole, frd: rows.join("\n").into_bytes() }
}

const short_woofer = heard_between(20.0, 4608.2, example_woofer)
const short_tweeter = heard_between(1063.0, 20000.0, example_tweeter)

test "a short loudness file can't hide the bass or the treble" with scenarios {
  (drivers, name, reach) = each(
    ([example_woofer, short_tweeter], "tweeter.frd", "down to 100.7 Hz"),
    ([short_woofer, example_tweeter], "woofer.frd", "up to 14286.7 Hz"),
  )
  expect run_job(Job { ..example, drivers }) == refused(
    "job.txt: {name} has to reach {reach}, to come within a third of an octave of the other loudness files, or else the job needs `level N dB`"
  )
}

test "a short loudness file is accepted with a level" with scenarios {
  expect run_job(Job { ..example, level: "87 dB", drivers: [example_woofer, short_tweeter] })
    == report("short_with_level")
}

test "loudness files are only compared within the band to flatten" with scenarios {
  expect run_job(Job {
    ..example,
    flatten: "850 to 5800 Hz",
    drivers: [short_woofer, short_tweeter],
  }) == report("narrow_band")
}

test "drivers in step get the design for no phase at all, though one is unwrapped" with scenarios {
  expect run_job(Job {}) == report("in_step")

  // Both turn by 90 degrees an octave.
  unwrapped = "20 90 0\n20480 90 -900"
  wrapped = "20 90 360\n40 90 270\n80 90 180\n160 90 90\n320 90 0\n640 90 270\n"
    + "1280 90 180\n2560 90 90\n5120 90 0\n10240 90 270\n20480 90 180"
  expect run_job(Job { drivers: [driver("woofer", unwrapped), driver("tweeter", wrapped)] })
    == report("in_step")
}
