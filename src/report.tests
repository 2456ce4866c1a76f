import ./design { Choice }
import ./ranking { rank_layouts }
import ./samples { bench_of, first_order, layout_of, second_order, stock_of, stock_with_tolerances }
import ./search { Budget }

const settings = "amplifier 4 ohm; flatten 200 to 10000 Hz; protect tweeter by 12 dB up to 400 Hz"

test "a layout is only said to be tried in full if the budget covers every choice" {
  // Each of the four parts has two items, and the tweeter two polarities, which makes 32 choices.
  stock = stock_of("L,1.28 mH,0.001,4; M,3 mH,0.001,4; C,5 uF,,4; D,15 uF,,4; last,6 uF,,1")
  (choices, method) = each((32, "every choice tried"), (31, "searched, not every choice tried"))
  (amplifier, line) = each(
    ("4 ohm", "ripple 0.00 dB ({method})"),
    ("50 ohm", "rejected ({method}). The closest to safe:"),
  )
  bench = bench_of(settings.replace("4 ohm", amplifier))
  ranking = rank_layouts(bench, stock, [layout_of(second_order)], Budget { choices, runs: 2 })
  expect layouts(bench, ranking).lines()[1] == "  trial  {line}"
}

test "a layout that can't be calculated says how it was searched too" {
  expect summary(bench_of(settings), :judged(:incalculable, :heuristic)) == [
    "rejected (searched, not every choice tried): the sound cancels out, or is too extreme to calculate",
  ]
}

test "a search that can calculate nothing is rejected, and prints no figure" {
  bench = bench_of(settings)
  stock = stock_of("L,1 mH,0.1,2; C,1{"0".repeat(300)} uF,,2")
  ranking = rank_layouts(bench, stock, [layout_of(first_order)], Budget { choices: 0, runs: 2 })
  expect summary(bench, ranking[0].outcome) == [
    "rejected (searched, not every choice tried). The closest to safe:",
    "  the circuit is too extreme to calculate at 20 Hz",
    "  the circuit is too extreme to calculate at 20 Hz",
  ]
}

test "a build whose sound cancels exactly gets no figure" {
  bench = bench_of(settings.replace("12 dB", "1 dB"))
  stock = stock_with_tolerances("A,8 ohm,,2,50%; B,12 ohm,,2,0%")
  layout = layout_of(
    "resistor R1 amp w; connect woofer w ground; resistor R2 amp t; connect tweeter t ground"
  )
  :approved(found) = design.judge(bench, stock, layout, Choice {
    picks: [0, 1],
    reversed: [false, true],
  }) else panic("it breaks no limit")

  lines = worst_builds(bench, found)
  expect lines.contains("  ripple is too extreme to calculate\n")
  expect lines.contains("  speakers differ by too much to calculate at 200 Hz\n")
}
