import ./samples { Count, Step, bench_of, driver_of, layout_of, stock_with_tolerances }

test "the dials come to every setting once" (counts: [Count; 4]) {
  sizes = counts.map(count => Size(count))
  var seen = Set<List<Size>>()
  for number in 0..sizes[0] * sizes[1] * sizes[2] * sizes[3] {
    dials = dials_at(number, sizes)
    expect not seen.has(dials) and every index, dial in dials { dial < sizes[index] }
    seen.add(dials)
  }
}

// The plain way is to score every choice in full, each time.
fn plain_scores(scout: Scout, shelf: Shelf, choices: Size) -> List<Score> {
  List.filled_by(choices, number => {
    choice = shelf.choice_at(dials_at(number, shelf.dial_sizes())) else return worst_score
    scout.score_below(choice, worst_score) else worst_score
  })
}

// The trap's dips are too sharp for a new scout, and some limits can't be met. The last two
// capacitors tie.
test "as the scout learns, it finds what scoring every choice again does" (
  values: [Step; 2],
  ohms: Step,
  max_floors: Count,
  batches_at_once: Count,
) {
  set_time_limit(120s)
  bench = bench_of(
    "amplifier {F64(ohms) / 4.0} ohm; flatten 1900 to 2000 Hz; protect tweeter by 3 dB up to 1000 Hz",
    driver_of("woofer", "1000 90 0; 3000 90 0", "1000 8 0; 3000 8 0"),
    driver_of("tweeter", "1000 90 0; 3000 90 0", "1000 8 0; 3000 8 0"),
  )
  coils = List.filled_by(6, i => "L{i},{3000 + 40 * values[0] * i} uH,{F64(i + 1) / 4.0},2,0%")
  capacitors = List.filled_by(5, i => "C{i},{2000 + 90 * values[1] * min(i, 3)} nF,,3,{i / 3}%")
  stock = stock_with_tolerances((coils + capacitors).join(";"))
  layout = layout_of(
    "connect woofer amp ground; coil L1 amp x; capacitor C1 x ground; "
      + "capacitor C2 amp t; connect tweeter t ground"
  )
  shelf = Shelf(stock, layout)

  var scout = Scout(bench, stock, layout)
  var survey = Survey(shelf, [1, 7, 299, 300][max_floors - 1])
  for _ in 0..4 {
    best = survey.best(scout, batches_at_once) else panic("it can be calculated")
    scores = plain_scores(scout, shelf, 6 * 5 * 5 * 2)
    lowest = scores.find_min_by(score => score) else panic("there are choices")
    expect best == shelf.choice_at(dials_at(lowest, shelf.dial_sizes()))
    for number, score in scores { expect survey.floors[number / survey.batch_size] <= score }

    :unsafe(faults) = design.judge(bench, stock, layout, best) else return
    for fault in faults {
      if bench.electrical.has(fault.hz()) { _ = scout.learn(fault) }
    }
  }
}
