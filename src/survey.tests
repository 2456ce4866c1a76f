import ./samples { bench_of, driver_of, layout_of, stock_with_tolerances }

type Step = Int where 1 <= it <= 12
type Count = Int where 1 <= it <= 4

test "the dials come to every setting once" (counts: [Count; 4]) {
  sizes = counts.map(count => Size(count))
  var seen = Set<List<Size>>()
  for number in 0..sizes[0] * sizes[1] * sizes[2] * sizes[3] {
    dials = dials_at(number, sizes)
    expect not seen.has(dials) and every index, dial in dials { dial < sizes[index] }
    seen.add(dials)
  }
}

// The plain way is to score every choice in full, each time.
fn plain_best(watcher: Scout, shelf: Shelf, choices: Size) -> Choice? {
  List
    .filled_by(choices, number => shelf.choice_at(dials_at(number, shelf.dial_sizes())))
    .filter_map(choice => choice)
    .min_by(choice => watcher.score_below(choice, scout.worst) else scout.worst)
}

// The trap's dips are too sharp for a new scout, and some limits can't be met. The last two
// capacitors tie, and there are more choices than are tried at once.
test "as the scout learns, it finds what scoring every choice again does" (
  values: [Step; 2],
  ohms: Step,
  max_floors: Count,
) {
  set_time_limit(120s)
  bench = bench_of(
    "amplifier {F64(ohms) / 4.0} ohm; flatten 1900 to 2000 Hz; protect tweeter by 3 dB up to 1000 Hz",
    driver_of("woofer", "1000 90 0; 3000 90 0", "1000 8 0; 3000 8 0"),
    driver_of("tweeter", "1000 90 0; 3000 90 0", "1000 8 0; 3000 8 0"),
  )
  rows = List.filled_by(
    6,
    index => "L{index},{3000 + 40 * values[0] * index} uH,{F64(index + 1) / 4.0},2,0%",
  )
    + List.filled_by(
      5,
      index => "C{index},{2000 + 90 * values[1] * min(index, 3)} nF,,3,{index / 3}%",
    )
  stock = stock_with_tolerances(rows.join(";"))
  layout = layout_of(
    "connect woofer amp ground; coil L1 amp x; capacitor C1 x ground; "
      + "capacitor C2 amp t; connect tweeter t ground"
  )
  shelf = Shelf(stock, layout)

  var watcher = Scout(bench, stock, layout)
  var all = Survey(shelf, [1, 7, 299, 300][max_floors - 1])
  for _ in 0..4 {
    best = all.best(watcher) else panic("it can be calculated")
    expect best == plain_best(watcher, shelf, 6 * 5 * 5 * 2)
    :unsafe(faults) = design.judge(bench, stock, layout, best) else return
    for fault in faults {
      if bench.electrical.has(fault.hz()) { _ = watcher.learn(fault) }
    }
  }
}
