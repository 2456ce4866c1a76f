// Parts that are pinned to a stock item.
import server/scenarios
import ../main { run_job }
import ./expected { refused, report }
import ./jobs {
  Job, dipping_drivers, example, first_order, realistic, second_order, stock_csv,
  stock_csv_with_tolerances,
}

// OLD is the coil that the technician wants to keep.
fn job_with(layouts: [Text], count_of_old: Int = 8) -> Job {
  Job {
    amplifier: "3 ohm",
    drivers: dipping_drivers,
    protect: ["tweeter by 12 dB up to 300 Hz"],
    layouts,
    stock: stock_csv(
      "L068,0.68 mH,0.2,8; L100,1 mH,0.2,8; L150,1.5 mH,0.3,8; OLD,2.2 mH,0.4,{count_of_old}; "
        + "C33,3.3 uF,,8; C47,4.7 uF,,8; C68,6.8 uF,,8; C100,10 uF,0.1,8"
    ),
  }
}

test "a pin's id has to be in the stock list exactly as written" with scenarios {
  id = each("old", "OL", "OLDER")
  expect run_job(job_with([first_order(l1: "use {id}")]))
    == refused("job.txt:9: {id} isn't an id in stock.csv")
}

test "a # in a pin's id doesn't start a comment" with scenarios {
  job = Job {
    ..example,
    layouts: [first_order(l1: "use OLD#2  # the original coil")],
    stock: concat([example.stock, "OLD,1 mH,0.4,2\nOLD#2,2.2 mH,0.6,2\n"]),
  }

  expect run_job(job) == report("hash_in_pin")
}

test "a pin of the wrong kind is refused, even in a layout that wouldn't win" with scenarios {
  expect run_job(job_with([second_order(), first_order(c1: "use L100")]))
    == refused("job.txt:19: C1 is a capacitor, but L100 is a coil")
}

test "a driver can't be pinned" with scenarios {
  expect run_job(job_with([first_order(l1: "use OLD") + " use C47"]))
    == refused("job.txt:12: only a part can be pinned, so a connect line can't have `use`")
}

test "a layout is rejected if there's too little of a pinned item for both speakers"
    with scenarios {
  (count, l2, needs) = each(
    (0, "", "1 coil pinned to OLD, and the stock has enough for 0"),
    (1, "", "1 coil pinned to OLD, and the stock has enough for 0"),
    (3, "use OLD", "2 coils pinned to OLD, and the stock has enough for 1"),
  )
  kept = second_order("kept", l1: "use OLD", l2: l2)
  alone = run_job(job_with([kept], count))
  expect alone.exit_code == 1
  expect alone.stdout.ends_with("first\n  kept  rejected: each speaker needs {needs} each\n")

  with_rival = run_job(job_with([kept, first_order("fresh")], count))
  expect with_rival.exit_code == 0 and with_rival.stdout.contains("two speakers: fresh\n")
}

test "a crossover that's all pinned is still held to the limits" with scenarios {
  job = job_with([first_order("as-found", l1: "use OLD", c1: "use C100")])
  result = run_job(Job { ..job, protect: ["tweeter by 20 dB up to 300 Hz"] })
  expect result.exit_code == 1
  expect result.stdout.ends_with("bass at tweeter is cut by 16.53 dB at 300 Hz (limit 20 dB)\n")
}

test "with every part pinned, the polarity is still chosen" with scenarios {
  layout = second_order("as-found", "use L150", "use C68", "use C47", "use L100")
  expect run_job(job_with([layout])) == report("all_pinned")
}

test "the wiring marks a pinned part, and not another that's given the same item" with scenarios {
  expect run_job(job_with([second_order(l1: "use OLD  # the original coil")]))
    == report("kept_coil")
}

test "a pinned part has its item's resistance and tolerance" with scenarios {
  job = Job {
    ..job_with([second_order(c2: "use FILM", l2: "use L100")]),
    max_gap: "3 dB",
    stock: stock_csv_with_tolerances(
      "L100,1 mH,0.2,8,5%; L128,1.28 mH,0.2,8,5%; FILM,4.7 uF,,8,2%; OLD,4.7 uF,0.3,8,10%; "
        + "C39,3.9 uF,,8,5%"
    ),
  }

  expect run_job(job) == report("pinned_tolerances")
}

test "a pin holds in its own layout alone, and doesn't affect the ranking" with scenarios {
  job = job_with([
    second_order("kept", l1: "use OLD"),
    second_order("fresh"),
    first_order("simple", c1: "use C33"),
  ])
  expect run_job(Job { ..job, drivers: [realistic("woofer"), realistic("tweeter")] })
    == report("pins_per_layout")
}

test "pins bring a layout within the choices that are tried in full" with scenarios {
  layout = """
    layout third-order
      coil L1 amp w use L100
      capacitor C1 w damp
      resistor R1 damp ground use R047
      connect woofer w ground
      resistor R2 amp pad use R010
      capacitor C2 pad middle
      coil L2 middle ground use L033
      capacitor C3 middle t use C150
      connect tweeter t ground
    """
  stock = stock_csv(
    "L015,0.15 mH,0.18,8; L022,0.22 mH,0.19,8; L027,0.27 mH,0.20,8; L033,0.33 mH,0.22,8; "
      + "L039,0.39 mH,0.23,8; L047,0.47 mH,0.24,8; L068,0.68 mH,0.29,8; L100,1 mH,0.35,8; "
      + "L120,1.2 mH,0.39,8; L150,1.5 mH,0.45,8; "
      + "C033,3.3 uF,,8; C047,4.7 uF,,8; C056,5.6 uF,,8; C068,6.8 uF,,8; C082,8.2 uF,,8; "
      + "C100,10 uF,,8; C120,12 uF,,8; C150,15 uF,,8; C180,18 uF,,8; C220,22 uF,,8; "
      + "R010,1 ohm,,8; R022,2.2 ohm,,8; R033,3.3 ohm,,8; R047,4.7 ohm,,8; R068,6.8 ohm,,8"
  )
  expect run_job(Job {
    ..job_with([layout]),
    drivers: [realistic("woofer"), realistic("tweeter")],
    stock,
  }) == report("pinned_third_order")
}

test "an unpinned part doesn't take the last pair of a pinned item" with scenarios {
  job = Job {
    ..example,
    protect: ["tweeter by 12 dB up to 600 Hz"],
    layouts: [second_order("kept", l2: "use OLD")],
    stock: stock_csv(
      "L022,0.22 mH,0.18,2; OLD,1 mH,0.4,3; L330,3.3 mH,0.81,2; "
        + "C022,2.2 uF,0.02,2; C033,3.3 uF,0.02,2; C100,10 uF,0.02,2"
    ),
  }

  expect run_job(job) == report("reserved_pair")
}
