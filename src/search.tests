import ./every_choice { expect_best, expect_flattest, judge_every_choice }
import ./job { Job }
import ./samples {
  Count, Step, bench_of, driver_of, first_order, layout_of, second_order, stock_of,
  stock_with_tolerances, woofer_with_narrow_dip,
}

const settings = "amplifier 4 ohm; flatten 200 to 10000 Hz; protect tweeter by 12 dB up to 400 Hz"

fn ids(found: Design?, stock: [Item]) -> Text {
  picks = found?.choice.picks else return "none"
  picks.map(pick => stock[pick].id).join(" ")
}

test "finds the textbook crossover, and reverses its tweeter" {
  stock = stock_of(
    "L1,0.8 mH,0.001,4; L2,1.28 mH,0.001,4; L3,3 mH,0.001,4; C1,2 uF,,4; C2,5 uF,,4; C3,15 uF,,4"
  )
  found = best_design(bench_of(settings), stock, layout_of(second_order)).approved()
  expect ids(found, stock) == "L2 C2 C2 L2"
  expect found?.choice.reversed == some([false, true].list())
}

test "an item isn't used twice if there are only three" {
  stock = stock_of("L,1.28 mH,0.001,4; C,5 uF,,3; other,5.6 uF,,2")
  found = best_design(bench_of(settings), stock, layout_of(second_order)).approved()
  expect ids(found, stock) is "L C other L" | "L other C L"
}

test "says which kind of part is short" {
  stock = stock_of("L,1 mH,0.1,4; A,5 uF,,3; B,6 uF,,1; C,7 uF,,1")
  expect best_design(bench_of(settings), stock, layout_of(second_order))
    is :short(Shortage { kind: :capacitor, needed: 2, available: 1, pinned_id: none })
}

test "the flattest choice gives way when it's unsafe at one narrow spot" {
  stock = stock_of("flat,0.64 mH,0.01,2; lossy,0.64 mH,2.5,2; C,10 uF,,2")
  layout = layout_of(first_order)
  expect ids(best_design(bench_of(settings), stock, layout).approved(), stock) == "flat C"

  bench = bench_of(settings, woofer_with_narrow_dip())
  expect ids(best_design(bench, stock, layout).approved(), stock) == "lossy C"
}

test "a narrow dip counts when the closest to safe is chosen" {
  // The capacitor just misses the tweeter's limit, and only the lossy coil covers the woofer's dip.
  stock = stock_of("flat,0.64 mH,0.01,2; lossy,0.64 mH,2.5,2; C,13 uF,,2")
  woofer = driver_of("woofer", "20 90 0; 20000 90 0", "20 8 0; 51 8 0; 52 2 0; 53 8 0; 20000 8 0")
  bench = bench_of(settings, woofer: woofer)
  budget = each(Budget.for_effort(1), heuristic_only)
  expect best_design(bench, stock, layout_of(first_order), budget)
      is :judged(:unsafe([:breach(fault, _)]), _)
    and fault.limit.subject == :cut(1)
}

test "a stock of parts that can't be calculated gives no design" {
  stock = stock_of("L,1 mH,0.1,2; C,1{"0".repeat(300)} uF,,2")
  expect best_design(bench_of(settings), stock, layout_of(first_order))
    is :judged(:incalculable, :exhaustive)
}

test "with a level to aim for, the search pads the drivers down to it" {
  stock = stock_of("L,0.64 mH,0.01,2; C,10 uF,,2; slight,0.1 ohm,,2; half,8 ohm,,2; much,24 ohm,,2")
  layout = layout_of("resistor R1 amp pad; {first_order.replace("amp", "pad")}")
  (level, pad) = each((90, "slight"), (84, "half"), (78, "much"))
  budget = each(Budget.for_effort(1), heuristic_only)
  found = best_design(bench_of("{settings}; level {level} dB"), stock, layout, budget).approved()
  expect ids(found, stock) == "{pad} L C"
}

expect Budget.for_effort(1) == Budget { choices: 1_000_000, runs: 16 }
expect Budget.for_effort(10) == Budget { choices: 10_000_000, runs: 160 }

const heuristic_only = Budget { choices: 0, runs: 4 }

// Has `count` each of seven coils and seven capacitors, including the textbook's.
fn graded_stock(count: Int) -> List<Item> {
  rows = List.filled_by(
    7,
    i => "L{i},{(i + 1) * 320} uH,0.1,{count}; C{i},{F64(i + 1) * 1.25} uF,,{count}",
  )
  stock_of(rows.join(";"))
}

test "the heuristic search finds what trying every choice does" {
  set_time_limit(120s)

  // The second woofer has a dip that the scout doesn't see until the judge has shown it.
  impedance = each("20 8 0; 20000 8 0", "20 8 0; 900 8 0; 900.1 2 0; 900.2 8 0; 20000 8 0")
  bench = bench_of(
    "{settings}; protect tweeter by {each(1, 30)} dB up to 400 Hz",
    driver_of("woofer", "20 90 0; 20000 90 0", impedance),
  )
  stock = graded_stock(each(3, 4))
  layout = layout_of(second_order)

  :judged(:approved(best), :exhaustive) =
    best_design(bench, stock, layout) else panic("there's a safe design")
  :judged(:approved(found), :heuristic) =
    best_design(bench, stock, layout, heuristic_only) else panic("the search should find a design")
  expect found.flatness.ripple.is_near(best.flatness.ripple, 1e-9)
}

test "the heuristic search copes with a stock that's only just enough" {
  stock = stock_of("L,1 mH,0.1,2; M,2 mH,0.1,3; C,5 uF,,4; none,6 uF,,1")
  found = best_design(bench_of(settings), stock, layout_of(second_order), heuristic_only).approved()
  expect ids(found, stock) is "L C C M" | "M C C L"
}

test "the heuristic search reports its closest miss" {
  bench = bench_of(settings.replace("4 ohm", "50 ohm"))
  expect best_design(bench, graded_stock(4), layout_of(second_order), heuristic_only)
      is :judged(:unsafe([:breach(fault, _)]), :heuristic)
    and fault.lowest.value.is_near(8.1, 0.1)
}

test "a layout with more choices than an Int can count isn't tried in full" {
  parts = List.filled_by(64, index => "resistor R{index} amp ground").join(";")
  stock = stock_of("L,1 mH,0.1,2; C,5 uF,,2; R,8 ohm,,200; S,9 ohm,,200")
  boundless = Budget { choices: Int.max_value(), runs: 1 }
  expect not boundless.covers(Shelf(stock, layout_of("{first_order}; {parts}")))
}

test "the flattest choice gives way when one build is unsafe at one narrow spot" {
  bench = bench_of("{settings}; level 90 dB", woofer_with_narrow_dip())
  layout = layout_of("resistor R1 amp pad; {first_order.replace("amp", "pad")}")
  (tolerance, pad) = each(("1%", "least"), ("10%", "more"))
  stock = stock_with_tolerances(
    "L,0.64 mH,0.01,2,5%; C,10 uF,,2,5%; least,2.1 ohm,,2,{tolerance}; more,3 ohm,,2,10%; most,4 ohm,,2,0%"
  )
  budget = each(Budget.for_effort(1), heuristic_only)
  expect ids(best_design(bench, stock, layout, budget).approved(), stock) == "{pad} L C"
}

test "a pinned part counts as one option toward the choices that are tried in full" {
  layout = layout_of(second_order.replace("amp w", "amp w use L2"))
  shelf = Shelf(graded_stock(2), layout)
  expect Budget { choices: 7 * 7 * 7 * 2, runs: 1 }.covers(shelf)
  expect not Budget { choices: 7 * 7 * 7 * 2 - 1, runs: 1 }.covers(shelf)
}

const side_by_side = "capacitor C1 amp t; connect woofer t ground; connect tweeter t ground"

test "a choice that cancels at one measured frequency doesn't hide one that passes" {
  tweeter = driver_of(
    "tweeter",
    "20 84 0; 1233 84 0; 1234 90 0; 1235 84 0; 20000 84 0",
    "20 8 0; 20000 8 0",
  )
  bench = bench_of("{settings.replace("4 ohm", "2 ohm")}; level 70 dB", tweeter: tweeter)
  budget = each(Budget.for_effort(1), heuristic_only)
  found = best_design(bench, stock_of("C,10 uF,,2"), layout_of(side_by_side), budget).approved()
  expect found?.choice.reversed == some([false, false].list())
}

// The rest compare the search with judging every choice, on generated jobs.

test "matches judging every choice" (values: [Step; 4], counts: [Count; 3], ohms: Step, cut: Step) {
  set_time_limit(120s)
  woofer = driver_of("woofer", "200 88 0; 900 90 -20; 3200 84 -120", "200 6 5; 3200 14 40")
  tweeter =
    driver_of("tweeter", "200 70 150; 900 92 60; 3200 91 0", "200 6 10; 700 15 0; 3200 6 -5")
  bench = bench_of(
    "amplifier {F64(ohms) / 2.0} ohm; flatten 400 to 3200 Hz; protect tweeter by {cut} dB up to 500 Hz",
    woofer,
    tweeter,
  )
  stock = stock_of(
    "L,{values[0] * 300} uH,0.3,2; A,{values[1] * 2} uF,,{counts[0]}; "
      + "B,{values[2] * 3} uF,,{counts[1]}; C,{values[3] * 5} uF,,{counts[2]}"
  )
  layout = layout_of("{first_order}; capacitor C2 w ground")
  expect_best(best_design(bench, stock, layout), judge_every_choice(bench, stock, layout))
}

test "no choice is closer to safe than the one that a rejection shows" (
  values: [Step; 4],
  resistances: [Step; 2],
  dip: [Step; 2],
  cut: Step,
) {
  set_time_limit(120s)
  hz = 200 + 50 * dip[0]
  woofer = driver_of(
    "woofer",
    "200 90 0; 1000 90 0",
    "200 6 5; {hz - 5} 7 -20; {hz} {F64(dip[1]) / 2.0} 0; {hz + 5} 7 20; 1000 9 30",
  )
  bench = bench_of(
    "amplifier 7 ohm; flatten 900 to 1000 Hz; protect tweeter by {cut} dB up to 500 Hz",
    woofer,
    driver_of("tweeter", "200 90 0; 1000 90 0", "200 8 0; 1000 8 0"),
  )
  stock = stock_of(
    "L,{values[0] * 300} uH,{F64(resistances[0]) / 4.0},2; A,{values[1] * 2} uF,,2; "
      + "M,{values[2] * 200} uH,{F64(resistances[1]) / 4.0},2; B,{values[3] * 5} uF,,2"
  )
  layout = layout_of(first_order)

  (outcome, verdicts) =
    (best_design(bench, stock, layout), judge_every_choice(bench, stock, layout))
  expect outcome is :judged(_, :exhaustive)
  expect outcome.approved() is not none or verdicts.all(verdict => verdict is :unsafe(_))
  expect_best(outcome, verdicts)
}

// Every part has two items to choose from here, and two drivers have limits of their own.
test "a three-way matches judging every choice" (
  values: [Step; 4],
  cuts: [Step; 2],
  phases: [Step; 2],
  level: Step?,
) {
  set_time_limit(120s)
  aim = if level is some(step) { "level {80 + step} dB" } else { "" }
  text = "amplifier 2.5 ohm; flatten 800 to 1200 Hz; {aim}; "
    + "driver woofer - -; driver mid - -; driver tweeter - -; unprotected woofer; "
    + "protect tweeter by {cuts[0]} dB up to 850 Hz; protect mid by {F64(cuts[1]) / 2.0} dB up to 820 Hz; "
    + "layout trial; coil L1 amp w; connect woofer w ground; "
    + "capacitor C1 amp m; connect mid m ground; capacitor C2 amp t; connect tweeter t ground"
  job = Job.parse(text.replace(";", "\n"))
  bench = Bench(job, [
    driver_of("woofer", "800 90 0; 1200 86 -40", "800 6 5; 1200 9 30"),
    driver_of("mid", "800 86 {phases[0] * 30}; 1200 90 {phases[0] * 30}", "800 8 0; 1200 7 0"),
    driver_of(
      "tweeter",
      "800 84 {phases[1] * 30}; 1200 93 {phases[1] * 30}",
      "800 12 0; 1200 6 -5",
    ),
  ])
  stock = stock_of(
    "L,{values[0] * 300} uH,0.3,2; M,{values[1] * 200} uH,0.1,2; "
      + "A,{values[2] * 2} uF,,4; B,{values[3] * 3} uF,,4"
  )
  layout = job.layouts[0]
  expect_best(best_design(bench, stock, layout), judge_every_choice(bench, stock, layout))
}

// The limits are drawn so that some jobs have many passing choices, some few, and some none.
test "with tolerances, it matches judging every choice" (
  values: [Step; 4],
  tolerances: [Step; 4],
  ohms: Step,
  cut: Step,
  gap: Step?,
  level: Step?,
) {
  set_time_limit(120s)
  var lines = "amplifier {F64(ohms) / 2.0} ohm; flatten 800 to 1600 Hz; protect tweeter by {F64(cut) / 2.0} dB up to 750 Hz"
  if gap is some(step) { lines.add("; match {F64(step) / 2.0} dB") }
  if level is some(step) { lines.add("; level {80 + step} dB") }
  bench = bench_of(
    lines,
    driver_of(
      "woofer",
      "700 88 0; 900 90 -20; 1600 84 -120",
      "700 6 5; 1000 9 20; 1005 4 0; 1010 9 20; 1600 14 40",
    ),
    driver_of("tweeter", "700 80 150; 900 92 60; 1600 91 0", "700 15 0; 1600 6 -5"),
  )
  percents = tolerances.map(step => (step - 1) * 3)
  stock = stock_with_tolerances(
    "L,{values[0] * 300} uH,0.3,2,{percents[0]}%; M,{values[1] * 200} uH,0.1,2,{percents[1]}%; "
      + "A,{values[2]} uF,,4,{percents[2]}%; B,{values[3] * 2} uF,,4,{percents[3]}%"
  )
  layout = layout_of("{first_order}; capacitor C2 w ground")

  outcome = best_design(bench, stock, layout)
  expect outcome is :judged(_, :exhaustive)
  expect_best(outcome, judge_every_choice(bench, stock, layout))
}

type Capacitor = Int where 1 <= it <= 3  // The number in its stock id.
type ScantCount = Int where 1 <= it <= 6

// The stock is scant, so pinned and unpinned parts often want the same item.
test "with pins, it matches judging every choice that keeps them" (
  values: [Step; 3],
  counts: [ScantCount; 3],
  pins: [Capacitor?; 3],
  cut: Step,
) {
  set_time_limit(120s)
  bench = bench_of(
    "amplifier 3 ohm; flatten 800 to 1600 Hz; protect tweeter by {F64(cut) / 2.0} dB up to 750 Hz",
    driver_of("woofer", "700 88 0; 900 90 -20; 1600 84 -120", "700 6 5; 1600 14 40"),
    driver_of("tweeter", "700 80 150; 900 92 60; 1600 91 0", "700 15 0; 1600 6 -5"),
  )
  rows = List.filled_by(3, index => "K{index + 1},{values[index] * 2} uF,,{counts[index]}")
  stock = stock_of("L,1 mH,0.3,2; {rows.join(";")}")
  endings = pins.map(pin => pin.map(item => "use K{item}") else "")
  layout = layout_of(
    "coil L1 amp w; capacitor C1 w ground {endings[0]}; connect woofer w ground; "
      + "capacitor C2 amp t {endings[1]}; capacitor C3 t ground {endings[2]}; connect tweeter t ground"
  )

  verdicts = judge_every_choice(bench, stock, layout)
  for budget in [Budget.for_effort(1), heuristic_only] {
    expect_best(best_design(bench, stock, layout, budget), verdicts)
  }
}

// At each of two spots, the tweeter's sound may equal the woofer's, or be too loud to calculate.
test "with sound that can't be calculated in places, it matches judging every choice" (
  values: [Step; 2],
  spots: [Step; 2],
  peaks: [Count; 2],
  level: Step,
) {
  set_time_limit(120s)
  rows = List.filled_by(2, index => {
    hz = 800 + 200 * index + 15 * spots[index]
    "{hz - 1} 84 0; {hz} {[90, 90, 87, 9000][peaks[index] - 1]} 0; {hz + 1} 84 0"
  })

  bench = bench_of(
    "amplifier 2 ohm; flatten 800 to 1200 Hz; protect tweeter by 12 dB up to 800 Hz; level {60 + 2 * level} dB",
    driver_of("woofer", "800 90 0; 1200 90 0", "800 8 0; 1200 8 0"),
    driver_of("tweeter", "800 84 0; {rows.join(";")}; 1200 84 0", "800 8 0; 1200 8 0"),
  )
  stock = stock_of("A,{values[0]} uF,,2; B,{values[1] * 2} uF,,2")
  layout = layout_of(side_by_side)

  // Only the design is compared. The search passes over a choice whose sound it can't calculate,
  // even if that's the closest to safe.
  expect_flattest(
    best_design(bench, stock, layout),
    judge_every_choice(bench, stock, layout),
    rounding: 0.0,
  )
}
