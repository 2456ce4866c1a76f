// The `protect` and `unprotected` lines.
import server/scenarios
import ../main { run_job }
import ./expected { refused, report }
import ./jobs {
  Job, alike, driver, example, example_tweeter, example_woofer, realistic,
  stock_csv_with_tolerances, three_outcomes,
}

test "each protect line can reject a design, in whatever order they come" with scenarios {
  var protect: List<Text> = ["tweeter by 20 dB up to 400 Hz", "woofer by 9 dB up to 40 Hz"]
  if each(false, true) { protect.reverse() }
  result = run_job(Job { ..three_outcomes, protect, unprotected: [] })
  expect result.exit_code == 1
  expect result.stdout.contains("bass at woofer is cut by 0.21 dB at 20 Hz (limit 9 dB)")
  expect result.stdout.contains("bass at tweeter is cut by 0.00 dB at 20 Hz (limit 20 dB)")
}

test "each protect line is reported, at the stated values and for its worst build" with scenarios {
  layout = """
    layout three-way
      coil L1 amp w
      connect woofer w ground
      capacitor C1 amp a
      coil L2 a m
      connect mid m ground
      capacitor C2 amp t
      connect tweeter t ground
    """
  job = Job {
    amplifier: "3.5 ohm",
    drivers: [example_woofer, realistic("mid"), example_tweeter],
    protect: [
      "tweeter by 12 dB up to 850 Hz",
      "mid by 9 dB up to 120 Hz",
      "tweeter by 30 dB up to 200 Hz",
    ],
    layouts: [layout],
    stock: stock_csv_with_tolerances(
      "L033,0.33 mH,0.22,2,5%; L270,2.7 mH,0.7,2,5%; "
        + "C010,1 uF,0.02,2,5%; C022,2.2 uF,0.02,2,5%; C150,15 uF,0.1,2,10%"
    ),
  }

  expect run_job(job) == report("three_way")
}

test "a job is refused if none of a protected band was measured" with scenarios {
  expect run_job(Job { ..three_outcomes, drivers: alike(zma: "500 8 0\n20000 8 0") }) == refused(
    "job.txt: can't protect tweeter up to 400 Hz, as impedance was measured for every driver only over 500 to 20000 Hz"
  )
  expect run_job(Job { ..example, protect: ["tweeter by 12 dB up to 15 Hz"] }) == refused(
    "job.txt: can't protect tweeter up to 15 Hz, as impedance was measured for every driver only over 20 to 20000 Hz"
  )
}

test "a forgotten protect line doesn't leave the tweeter bare" with scenarios {
  layout = """
    layout three-way
      coil L1 amp w
      connect woofer w ground
      capacitor C1 amp a
      coil L2 a m
      connect mid m ground
      connect tweeter amp ground
    """
  job = Job {
    drivers: [driver("woofer"), driver("mid"), driver("tweeter")],
    protect: ["mid by 6 dB up to 100 Hz"],
    layouts: [layout],
  }

  expect run_job(job) == refused(
    "job.txt: tweeter needs either `protect DRIVER by N dB up to N Hz` or `unprotected DRIVER`, above the layouts"
  )
}

test "a driver can't be both protected and unprotected, and one has to be protected"
    with scenarios {
  job = Job { unprotected: ["woofer", "tweeter"] }
  expect run_job(job)
    == refused("job.txt:7: tweeter can't have both `protect` and `unprotected` lines")
  expect run_job(Job { ..job, protect: [] })
    == refused("job.txt: `protect DRIVER by N dB up to N Hz` is needed, above the layouts")
}
