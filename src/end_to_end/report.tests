// What the report says, and which layout it's about.
import server/scenarios
import ../main { run_job }
import ./expected { report }
import ./jobs { Job, alike, first_order, three_outcomes }

test "prints the best layout's whole report" with scenarios {
  expect run_job(three_outcomes) == report("ideal_drivers")
}

test "two drivers may share their files" with scenarios {
  text = three_outcomes.text().replace("tweeter.frd tweeter.zma", "woofer.frd woofer.zma")
  expect run_job(three_outcomes, job_txt: text.bytes) == report("ideal_drivers")
}

test "there's no shopping list when every layout is rejected" with scenarios {
  result = run_job(Job { ..three_outcomes, amplifier: "16 ohm" })
  expect result.exit_code == 1 and result.stderr == "crossover: every layout was rejected\n"
  expect result.stdout.contains("impedance falls to 4.00 ohm at 20 Hz (limit 16 ohm)")
  expect not result.stdout.contains("Shopping")
}

test "the layout that's printed is the flattest, wherever it is in the job" with scenarios {
  var layouts = three_outcomes.layouts
  layouts.insert(each(0, layouts.size), first_order())
  result = run_job(Job { ..three_outcomes, layouts, protect: ["tweeter by 18 dB up to 400 Hz"] })
  expect result.exit_code == 0
  expect result.stdout.contains(
    "first\n  second-order  ripple 0.09 dB (every choice tried)\n  first-order   ripple"
  )
  expect result.stdout.contains("Shopping list for two speakers: second-order\n")
}

test "a peak stays on the loudness chart" with scenarios {
  result = run_job(Job { ..three_outcomes, drivers: alike(frd: "50 110 0\n90 90 0\n20000 90 0") })
  expect result.stdout.contains("2 tweeter\n   111 |*")
}

test "the sound isn't said to stay below a narrow peak that its own table shows" with scenarios {
  drivers = alike(frd: "50 90 0\n9950 90 0\n10000 102 0\n10050 90 0\n20000 90 0")
  printed = run_job(Job { ..three_outcomes, drivers }).stdout
  expect printed.lines().any(line => line.words().list() is ["10000", _, "102.0", ..])
  expect printed.contains("sound stays within 12.06 dB of 89.9 dB")
}
