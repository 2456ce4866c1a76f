import ./bench { Subject }
import ./samples { bench_of, first_order, layout_of, stock_of, stock_with_tolerances }

fn verdict(least_ohms: F64, coil: Size, capacitor: Size) -> Verdict {
  bench = bench_of(
    "amplifier {least_ohms} ohm; flatten 100 to 10000 Hz; protect tweeter by 12 dB up to 400 Hz"
  )
  stock = stock_of("L,0.64 mH,0.01,2; C,10 uF,,2; big,40 uF,,2; last,10 uF,,1")
  judge(bench, stock, layout_of(first_order), Choice {
    picks: [coil, capacitor],
    reversed: [false, false],
  })
}

fn broken(verdict: Verdict) -> List<Subject> {
  :unsafe(faults) = verdict else return []
  faults.map(fault => match fault {
    :breach(finding, _) => finding.limit.subject
    :mismatch(_, _) => panic("these jobs have no `match`")
  })
}

test "a safe design is approved, with its shopping list" {
  :approved(design) = verdict(7.9, 0, 1) else panic("it should be approved")
  expect design.purchases == [Purchase { item: 0, quantity: 2 }, Purchase { item: 1, quantity: 2 }]
  expect design.inspections.size == 2 and design.flatness.ripple < 0.02
}

test "each broken limit is named" {
  expect broken(verdict(8.1, 0, 1)) == [:load]
  expect broken(verdict(4.0, 0, 2)) == [:cut(1)]
  expect broken(verdict(7.9, 0, 2)) == [:load, :cut(1)]
}

test "the last one in stock won't do for a pair" { expect verdict(4.0, 0, 3) is :out_of_stock }

test "a part of the wrong kind doesn't fit" {
  stock = stock_of("L,0.64 mH,0.01,2; C,10 uF,,2")
  expect not fits(stock, layout_of(first_order), Choice { picks: [1, 0], reversed: [false, false] })
}

test "a pinned part doesn't fit another item, even one with the same figures" {
  stock = stock_of("twin,0.64 mH,0.01,2; OLD,0.64 mH,0.01,2; C,10 uF,,2")
  layout = layout_of(first_order.replace("amp w", "amp w use OLD"))
  expect fits(stock, layout, Choice { picks: [1, 2], reversed: [false, false] })
  expect not fits(stock, layout, Choice { picks: [0, 2], reversed: [false, false] })
}

test "a safe design whose sound cancels exactly isn't approved" {
  bench =
    bench_of("amplifier 4 ohm; flatten 100 to 10000 Hz; protect tweeter by 12 dB up to 400 Hz")
  layout = layout_of("capacitor C1 amp t; connect woofer t ground; connect tweeter t ground")
  stock = stock_of("C,10 uF,,2")
  expect judge(bench, stock, layout, Choice { picks: [0], reversed: [false, false] })
    is :approved(_)
  expect judge(bench, stock, layout, Choice { picks: [0], reversed: [false, true] })
    is :incalculable
}

test "a choice is unsafe if any one of its builds is" {
  bench =
    bench_of("amplifier 7.9 ohm; flatten 100 to 10000 Hz; protect tweeter by 14 dB up to 400 Hz")
  stock = stock_with_tolerances("L,0.64 mH,0.01,2,0%; measured,10 uF,,2,0%; loose,10 uF,,2,10%")
  layout = layout_of(first_order)
  expect judge(bench, stock, layout, Choice { picks: [0, 1], reversed: [false, false] })
    is :approved(_)
  expect broken(judge(bench, stock, layout, Choice { picks: [0, 2], reversed: [false, false] }))
    == [:load, :cut(1)]
}

test "a difference that equals match passes, and one that's any larger doesn't" {
  settings = "amplifier 4 ohm; flatten 100 to 10000 Hz; protect tweeter by 12 dB up to 400 Hz"
  stock = stock_with_tolerances("L,0.64 mH,0.01,2,5%; C,10 uF,,2,10%")
  layout = layout_of(first_order)
  choice = Choice { picks: [0, 1], reversed: [false, false] }
  :approved(found) = judge(bench_of(settings), stock, layout, choice) else panic("it's safe")
  gap = found.difference.widest.decibels
  expect judge(bench_of("{settings}; match {gap} dB"), stock, layout, choice) is :approved(_)
  expect judge(bench_of("{settings}; match {gap - 1e-12} dB"), stock, layout, choice)
    is :unsafe([:mismatch(_, _)])
}
