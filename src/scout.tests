import ./fault { largest_miss }
import ./samples {
  Step, bench_of, driver_of, first_order, layout_of, second_order, stock_of, stock_with_tolerances,
}

// The search minimizes the score, but the technician is shown the ripple, so the two have to agree.
test "a score is the judge's ripple, and stopping early doesn't change it" (
  values: [Step; 3],
  level: Step?,
  is_reversed: Bool,
) {
  aim = if level is some(step) { "level {80 + step} dB" } else { "" }
  bench = bench_of(
    "amplifier 0.01 ohm; flatten 400 to 1600 Hz; protect tweeter by 0.01 dB up to 300 Hz; {aim}",
    driver_of("woofer", "300 88 0; 900 90 -20; 2000 84 -120", "300 6 5; 2000 14 40"),
    driver_of("tweeter", "300 70 150; 900 92 60; 2000 91 0", "300 6 10; 700 15 0; 2000 6 -5"),
  )
  stock = stock_of("L,{values[0] * 300} uH,0.3,4; A,{values[1]} uF,,2; B,{values[2]} uF,,2")
  layout = layout_of(second_order)
  choice = Choice { picks: [0, 1, 2, 0], reversed: [false, is_reversed] }
  :approved(found) = design.judge(bench, stock, layout, choice) else panic("the limits are lax")

  scout = Scout(bench, stock, layout)
  score = scout.score_below(choice, worst_score) else panic("it can be calculated")
  ripple = (score.squares / F64(response.judged_frequencies(bench).size)).sqrt()
  expect score.miss == 0.0 and ripple.is_near(found.flatness.ripple, 1e-9)
  expect scout.score_below(choice, Score { ..score, squares: score.squares * 1.000001 }) == score
  expect scout.score_below(choice, score) is none

  bar = Score { ..score, squares: score.squares / 2.0 }
  expect bar <= scout.score_up_to(choice, bar) <= score
}

test "a new scout guesses the builds that are at fault, whichever kind of bar it has" {
  settings = each(
    "amplifier 6 ohm; protect tweeter by 12 dB up to 600 Hz",
    "amplifier 4 ohm; protect tweeter by 17 dB up to 600 Hz",
    "amplifier 4 ohm; protect tweeter by 12 dB up to 600 Hz; match 1 dB",
  )
  bench = bench_of("{settings}; flatten 100 to 16000 Hz")
  stock = stock_with_tolerances("L,0.9 mH,0.2,4,5%; C,10 uF,0.1,4,10%")
  layout = layout_of(second_order)
  choice = Choice { picks: [0, 1, 1, 0], reversed: [false, true] }
  :unsafe([fault]) = design.judge(bench, stock, layout, choice) else panic("it has one fault")

  scout = Scout(bench, stock, layout)
  score = scout.score_below(choice, worst_score) else panic("it can be calculated")
  expect fault.miss() - 0.05 < score.miss <= fault.miss()
  expect scout.score_below(choice, Score { ..worst_score, miss: 0.0 }) is none
  expect scout.score_below(choice, Score { ..worst_score, miss: score.miss }) == score
}

test "a lenient scout prefers a flat near miss to a muffled choice that passes" {
  bench = bench_of(
    "amplifier 4 ohm; flatten 100 to 16000 Hz; protect tweeter by 12 dB up to 600 Hz; match 1.4 dB"
  )
  stock = stock_with_tolerances(
    "L,0.9 mH,0.2,4,5%; C,10 uF,0.1,4,10%; M,0.9 mH,0.2,4,0%; tiny,1 nF,,4,0%"
  )
  layout = layout_of(second_order)
  flat = Choice { picks: [0, 1, 1, 0], reversed: [false, true] }
  muffled = Choice { picks: [2, 3, 3, 2], reversed: [false, true] }

  strict = Scout(bench, stock, layout)
  (scout, winner, loser) = each((strict, muffled, flat), (strict.lenient(2.0), flat, muffled))
  bar = scout.score_below(loser, worst_score) else panic("it can be calculated")
  expect scout.score_below(winner, bar) is not none
}

type Tolerance = exact | tight | loose

// "Every choice tried" rests on this. The trap's notch makes values inside a tolerance worse than
// its ends, and `match` is so tight that every gap shows in the score.
test "a scout that has learned every choice's faults finds the same misses as the judge" (
  values: [Step; 4],
  tolerances: [Tolerance; 4],
) {
  set_time_limit(120s)
  bench = bench_of(
    "amplifier 4 ohm; flatten 1500 to 2500 Hz; protect tweeter by 3 dB up to 1500 Hz; match 0.01 dB",
    driver_of("woofer", "1500 90 0; 2500 90 0", "1500 8 0; 2500 8 0"),
    driver_of("tweeter", "1500 80 0; 2500 80 0", "1500 8 0; 2500 8 0"),
  )
  percents = tolerances.map(tolerance => 10 * Int(tolerance))
  stock = stock_with_tolerances(
    "L,{3000 + 100 * values[0]} uH,0.3,2,{percents[0]}%; M,{3000 + 100 * values[1]} uH,0.3,2,{percents[1]}%; "
      + "A,{1500 + 50 * values[2]} nF,,2,{percents[2]}%; B,{1500 + 50 * values[3]} nF,,2,{percents[3]}%; "
      + "series,0.5 mH,0.1,2,10%; treble,4 uF,,2,10%"
  )
  layout = layout_of("{first_order}; coil L2 w x; capacitor C2 x ground")

  var scout = Scout(bench, stock, layout), misses = List<(Choice, F64)>()
  for bits in 0..4 {
    choice = Choice { picks: [4, 5, bits % 2, 2 + bits / 2], reversed: [false, false] }
    :unsafe(faults) = design.judge(bench, stock, layout, choice) else panic("no builds match")
    for fault in faults {
      if bench.electrical.has(fault.hz()) { _ = scout.learn(fault) }
    }

    misses.push((choice, largest_miss(faults)))
  }

  for (choice, miss) in misses {
    expect scout.score_below(choice, worst_score) is some(score) and score.miss.is_near(miss, 1e-6)
  }
}
