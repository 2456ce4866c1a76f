import ./samples { bench_of, driver_of, layout_of, second_order, stock_of, stock_with_tolerances }

type Step = Int where 1 <= it <= 12

// The search minimizes the score, but the technician is shown the ripple, so the two have to agree.
test "a score is the judge's ripple, and stopping early doesn't change it" (
  values: [Step; 3],
  level: Step?,
  is_reversed: Bool,
) {
  aim = if level is some(step) { "level {80 + step} dB" } else { "" }
  bench = bench_of(
    "amplifier 0.01 ohm; flatten 400 to 1600 Hz; protect tweeter by 0.01 dB up to 300 Hz; {aim}",
    driver_of("woofer", "300 88 0; 900 90 -20; 2000 84 -120", "300 6 5; 2000 14 40"),
    driver_of("tweeter", "300 70 150; 900 92 60; 2000 91 0", "300 6 10; 700 15 0; 2000 6 -5"),
  )
  stock = stock_of("L,{values[0] * 300} uH,0.3,4; A,{values[1]} uF,,2; B,{values[2]} uF,,2")
  layout = layout_of(second_order)
  choice = Choice { picks: [0, 1, 2, 0], reversed: [false, is_reversed] }
  :approved(found) = design.judge(bench, stock, layout, choice) else panic("the limits are lax")

  watcher = Scout(bench, stock, layout)
  score = watcher.score_below(choice, worst) else panic("it can be calculated")
  ripple = (score.squares / F64(response.judged_frequencies(bench).size)).sqrt()
  expect score.shortfall == 0.0 and ripple.is_near(found.flatness.ripple, 1e-9)
  expect watcher.score_below(choice, Score { ..score, squares: score.squares * 1.000001 }) == score
  expect watcher.score_below(choice, score) is none
}

test "a miss is measured in dB, and a value that equals its limit doesn't miss" {
  bench = bench_of("amplifier 4 ohm; flatten 400 to 1600 Hz; protect tweeter by 12 dB up to 300 Hz")
  (load, cut) = (bench.limits[0], bench.limits[1])
  expect shortfall(load, 0.4).is_near(20.0, 1e-9) and shortfall(cut, 9.0) == 3.0
  expect shortfall(load, 4.0) == 0.0 and shortfall(cut, 12.0) == 0.0
}

test "a new scout guesses the builds that are at fault, whichever kind of bar it has" {
  settings = each(
    "amplifier 6 ohm; protect tweeter by 12 dB up to 600 Hz",
    "amplifier 4 ohm; protect tweeter by 17 dB up to 600 Hz",
    "amplifier 4 ohm; protect tweeter by 12 dB up to 600 Hz; match 1 dB",
  )
  bench = bench_of("{settings}; flatten 100 to 16000 Hz")
  stock = stock_with_tolerances("L,0.9 mH,0.2,4,5%; C,10 uF,0.1,4,10%")
  layout = layout_of(second_order)
  choice = Choice { picks: [0, 1, 1, 0], reversed: [false, true] }
  :unsafe([fault]) = design.judge(bench, stock, layout, choice) else panic("it has one fault")

  watcher = Scout(bench, stock, layout)
  score = watcher.score_below(choice, worst) else panic("it can be calculated")
  expect miss_of(fault) - 0.05 < score.shortfall <= miss_of(fault)
  expect watcher.score_below(choice, Score { ..worst, shortfall: 0.0 }) is none
  expect watcher.score_below(choice, Score { ..worst, shortfall: score.shortfall }) == score
}

test "a lenient scout prefers a flat near miss to a muffled choice that passes" {
  bench = bench_of(
    "amplifier 4 ohm; flatten 100 to 16000 Hz; protect tweeter by 12 dB up to 600 Hz; match 1.4 dB"
  )
  stock = stock_with_tolerances(
    "L,0.9 mH,0.2,4,5%; C,10 uF,0.1,4,10%; M,0.9 mH,0.2,4,0%; tiny,1 nF,,4,0%"
  )
  layout = layout_of(second_order)
  flat = Choice { picks: [0, 1, 1, 0], reversed: [false, true] }
  muffled = Choice { picks: [2, 3, 3, 2], reversed: [false, true] }

  strict = Scout(bench, stock, layout)
  (watcher, winner, loser) = each((strict, muffled, flat), (strict.lenient(2.0), flat, muffled))
  bar = watcher.score_below(loser, worst) else panic("it can be calculated")
  expect watcher.score_below(winner, bar) is not none
}
