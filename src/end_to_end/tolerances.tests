// The stock's tolerance column, the worst builds and `match`.
import server/scenarios
import ../main { run_job }
import ./expected { refused, rejection, report }
import ./jobs {
  Job, dipping_drivers, driver, example, first_order, padded, second_order, stock_csv,
  stock_csv_with_tolerances,
}

fn job_with(rows: Str) -> Job {
  Job { drivers: dipping_drivers, stock: stock_csv_with_tolerances(rows) }
}

test "a tolerance with no percent sign is refused with its line" with scenarios {
  expect run_job(job_with("L100,1 mH,0.2,4,5%; C50,5 uF,,4,0.05"))
    == refused("stock.csv:3: expected a tolerance from 0% to 50%, as in 2.5%")
}

test "tolerances under another title aren't ignored" with scenarios {
  rows = example.stock.utf8_lossy()
    .lines()[1..]
    .map(row => if row.contains("uF") { "{row},10%" } else { "{row},5%" })
  stock = "id,value,resistance,count,Tolerance (%)\n{rows.join("\n")}"
  expect run_job(Job { ..example, stock: stock.bytes }) == refused(
    "stock.csv:1: rename the column `Tolerance (%)`: to `tolerance` if it has the parts' tolerances, or else to a title without `tol`"
  )
}

test "beside a tolerance column, a title like it is ignored" with scenarios {
  stock = """
    id,value,resistance,count,tolerance,tolerance notes
    L068,0.68 mH,0.34,2,5%,measured
    L100,1 mH,0.42,2,5%,
    C010,1 uF,0.02,2,10%,from the label
    C015,1.5 uF,0.02,2,10%,
    """
  expect run_job(Job { ..example, stock: stock.bytes }) == report("tolerance_notes")
}

test "the shopping list shows each tolerance as it's written" with scenarios {
  printed = run_job(job_with("L100,1 mH,0.2,4,2.50%; C50,5 uF,,4,0%")).stdout
  expect printed.contains("1 mH 2.50% coil") and printed.contains("5 uF 0% capacitor")
}

// It has one coil besides.
fn capacitor_bank(capacitors: Size) -> Text {
  "layout capacitor-bank\ncoil L1 amp w\nconnect woofer w ground\nconnect tweeter t ground\n"
    + List.filled_by(capacitors, index => "capacitor C{index} amp t").join("\n")
}

test "a layout of more than 16 parts is refused, but only with tolerances" with scenarios {
  job = Job {
    ..job_with("L100,1 mH,0.2,2,5%; C033,330 nF,,32,5%"),
    layouts: [second_order(), capacitor_bank(16)],
  }

  expect run_job(job) == refused(
    "job.txt: capacitor-bank has 17 parts, and a layout can have at most 16 when stock.csv has a tolerance column"
  )
  expect run_job(Job { ..job, stock: stock_csv("L100,1 mH,0.2,2; C033,330 nF,,32") }).exit_code == 0

  at_the_limit = Job { ..job_with(""), layouts: [second_order(), capacitor_bank(15)] }
  expect run_job(at_the_limit).stdout.contains("capacitor-bank  rejected: each speaker needs")
}

test "loose parts get another design than measured ones, which is safe in every build"
    with scenarios {
  loose = "L100,1 mH,0.2,4,5%; L128,1.28 mH,0.2,4,5%; C39,3.9 uF,,4,10%; C50,5 uF,0.1,4,10%"
  (rows, name) = each(
    ("{loose}", "loose_parts"),
    (loose.replace("5%", "0%").replace("10%", "0%"), "measured_parts"),
  )
  expect run_job(Job { ..job_with(rows), protect: ["tweeter by 23 dB up to 600 Hz"] })
    == report(name)
}

test "the worst builds include those where two parts of one id go opposite ways" with scenarios {
  expect run_job(job_with("L090,0.9 mH,0.2,4,5%; C100,10 uF,0.1,4,10%")) == report("shared_ids")
}

test "match is refused if the stock has no tolerances" with scenarios {
  expect run_job(Job { max_gap: "1 dB" })
    == refused("job.txt: `match` needs a tolerance column in stock.csv")
}

test "match picks the tighter parts, of which there are enough" with scenarios {
  job = Job {
    level: "89.5 dB",
    max_gap: "0.25 dB",
    drivers: [dipping_drivers[0], driver("tweeter", frd: "20 93 0\n20000 93 0")],
    layouts: [padded],
    stock: stock_csv_with_tolerances(
      "L056,0.56 mH,0.3,2,2.5%; L068,0.68 mH,0.3,2,10%; C56,5.6 uF,,2,20%; C47,4.7 uF,,2,2%; "
        + "C56F,5.6 uF,,1,1%; R33,3.3 ohm,,2,5%"
    ),
  }

  expect run_job(job) == report("matched_pair")
}

test "a rejection lists the limits that the worst builds break, and then match" with scenarios {
  job = Job {
    ..job_with("L090,0.9 mH,0.2,4,5%; C100,10 uF,0.1,4,10%; C470,47 uF,0.1,2,50%"),
    amplifier: "5 ohm",
    max_gap: "1.2 dB",
    protect: ["tweeter by 10.2 dB up to 600 Hz"],
    layouts: [first_order(), second_order()],
  }

  expect run_job(job) == rejection("rejected_builds")
}

test "a 0% item that fails doesn't hide a looser one that passes" with scenarios {
  layout = """
    layout trap
      coil L1 amp w use L015
      connect woofer w ground
      coil L2 w x
      capacitor C2 x ground use C010
      capacitor C1 amp t use C470
      connect tweeter t ground
    """
  job = Job {
    ..example,
    amplifier: "1 ohm",
    max_gap: "6 dB",
    protect: ["tweeter by 6 dB up to 150 Hz"],
    layouts: [layout],
    stock: stock_csv_with_tolerances(
      "L015,0.15 mH,0.15,2,10%; L330,3.3 mH,0.81,2,10%; C470,47 uF,0.15,2,10%; "
        + "C010,1 uF,0.02,2,10%; L390,3.9 mH,0.89,2,0%"
    ),
  }

  expect run_job(job) == report("exact_rival")
}
