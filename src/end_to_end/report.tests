// What the report says, and which layout it's about.
import server/scenarios
import ../main { run_job }
import ./expected { report }
import ./jobs {
  Job, alike, driver, example, first_order, padded, second_order, stock_csv, three_outcomes,
}

test "prints the best layout's whole report" with scenarios {
  expect run_job(three_outcomes) == report("ideal_drivers")
}

test "two drivers may share their files" with scenarios {
  text = three_outcomes.text().replace("tweeter.frd tweeter.zma", "woofer.frd woofer.zma")
  expect run_job(three_outcomes, job_txt: text.bytes) == report("ideal_drivers")
}

test "there's no shopping list when every layout is rejected" with scenarios {
  result = run_job(Job { ..three_outcomes, amplifier: "16 ohm" })
  expect result.exit_code == 1 and result.stderr == "crossover: every layout was rejected\n"
  expect result.stdout.contains("impedance falls to 4.00 ohm at 20 Hz (limit 16 ohm)")
  expect not result.stdout.contains("Shopping")
}

test "the layout that's printed is the flattest, wherever it is in the job" with scenarios {
  var layouts = three_outcomes.layouts
  layouts.insert(each(0, layouts.size), first_order())
  result = run_job(Job { ..three_outcomes, layouts, protect: ["tweeter by 18 dB up to 400 Hz"] })
  expect result.exit_code == 0
  expect result.stdout.contains(
    "first\n  second-order  ripple 0.09 dB (every choice tried)\n  first-order   ripple"
  )
  expect result.stdout.contains("Shopping list for two speakers: second-order\n")
}

test "tied layouts keep the job's order, and so do those that are short" with scenarios {
  job = Job {
    ..example,
    protect: ["tweeter by 12 dB up to 600 Hz"],
    layouts: [
      second_order("both-kept", l1: "use OLD", l2: "use OLD"),
      padded,
      first_order("plain"),
      first_order("also-plain"),
    ],
    stock: stock_csv(
      "L068,0.68 mH,0.34,2; L150,1.5 mH,0.52,2; OLD,1 mH,0.4,3; "
        + "C015,1.5 uF,0.02,2; C033,3.3 uF,0.02,3; R039,3.9 ohm,,1"
    ),
  }

  expect run_job(job) == report("ties_and_shortages")
}

test "a series crossover is reported, with the stock's own units" with scenarios {
  layout = """
    layout series
      capacitor C1 amp m
      connect woofer amp m
      coil L1 m ground
      resistor R1 m t
      connect tweeter t ground
    """
  stock = """
    ID,Value,Resistance,Count,Shelf
    A,150 uH,0.15,2,top
    B,270 uH,0.2,2,top
    C,470 uH,0.28,2,
    D,4700 nF,,2,drawer
    E,10000 nF,,2,drawer
    F,22 uF,0.1,2,
    G,3.3 ohm,,2,
    H,6.8 ohm,,2,
    """
  job = Job {
    ..example,
    protect: ["tweeter by 12 dB up to 600 Hz"],
    layouts: [layout],
    stock: stock.bytes,
  }

  expect run_job(job) == report("series")
}

test "if one polarity cancels at a measured frequency, the other is reported" with scenarios {
  layout = """
    layout side-by-side
      capacitor C1 amp t
      connect woofer t ground
      connect tweeter t ground
    """
  job = Job {
    amplifier: "2 ohm",
    flatten: "80 to 18000 Hz",
    level: "70 dB",
    drivers: [
      driver("woofer"),
      driver("tweeter", frd: "20 84 0\n1233 84 0\n1234 90 0\n1235 84 0\n20000 84 0"),
    ],
    layouts: [layout],
    stock: stock_csv("C100,10 uF,,2"),
  }

  expect run_job(job) == report("cancelling_polarity")
}

test "a peak stays on the loudness chart" with scenarios {
  result = run_job(Job { ..three_outcomes, drivers: alike(frd: "50 110 0\n90 90 0\n20000 90 0") })
  expect result.stdout.contains("2 tweeter\n   111 |*")
}

test "the sound isn't said to stay below a narrow peak that its own table shows" with scenarios {
  drivers = alike(frd: "50 90 0\n9950 90 0\n10000 102 0\n10050 90 0\n20000 90 0")
  printed = run_job(Job { ..three_outcomes, drivers }).stdout
  expect printed.lines().any(line => line.words().list() is ["10000", _, "102.0", ..])
  expect printed.contains("sound stays within 12.06 dB of 89.9 dB")
}
