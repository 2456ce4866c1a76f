// Files that are mistaken or absurd. A mistake in a pin, a tolerance or a range is with its
// subject.
import server/scenarios
import ../main { run_job }
import ./expected { refused }
import ./jobs { Job, alike, second_order, stock_csv, three_outcomes }

// The job is read first, then the stock and then the measurements.
test "a mistake names its file and line" with scenarios {
  falling = Job { drivers: alike(zma: "20 8 0\n10 8 0") }
  expect run_job(falling) == refused("woofer.zma:2: the frequencies must rise from line to line")

  doubled = Job { ..falling, stock: stock_csv("C5,5 uF,,5; L128,1.28 mH,0.2,4; C5,1 uF,,2") }
  expect run_job(doubled) == refused("stock.csv:4: C5 is listed twice")
  expect run_job(doubled, job_txt: "".bytes)
    == refused("job.txt: `amplifier N ohm` is needed, above the layouts")
}

test "a misspelled node is named" with scenarios {
  expect run_job(Job { layouts: [second_order().replace("C1 w ground", "C1 w gruond")] })
    == refused("job.txt:8: in second-order, no current can flow through node gruond")
}

test "a row that a spreadsheet quoted isn't taken for a comment" with scenarios {
  expect run_job(Job { drivers: alike(zma: "20,8,0\n900,8,0\n\"5,000\",2,0\n\"20,000\",8,0") })
    == refused("woofer.zma:3: a number can't have quotes or a thousands separator")
}

test "a job can't read outside its folder" with scenarios {
  text = Job {}.text().replace("woofer.frd", "../woofer.frd")
  expect run_job(Job {}, job_txt: text.bytes)
    == refused("../woofer.frd isn't a name inside the job's folder")
}

test "absurd measurements give a report or a refusal, and no crash" with scenarios {
  set_time_limit(120s)
  (drivers, exit_code) = each(
    (alike(frd: "50 1e308 0\n20000 -1e308 1e308"), 1),
    (alike(frd: "100 90 0\n100.00000000000002 90 0"), 0),
    (alike(frd: "50 90 1e308\n20000 90 -1e308"), 1),
    (alike(frd: "50 90 1e308\n60 90 -1e308\n70 90 0\n20000 90 0"), 0),
    (alike(zma: "20 1e-300 0\n20000 1e-300 0"), 1),
    (alike(zma: "20 8 90\n20000 8 90"), 1),
    (alike(zma: "1e-9 8 0\n1e12 8 0"), 0),
  )
  expect run_job(Job { ..three_outcomes, drivers }).exit_code == exit_code
}

test "an empty stock file rejects every layout" with scenarios {
  expect run_job(Job { ..three_outcomes, stock: [] }).exit_code == 1
}
