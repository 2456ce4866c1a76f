import ./samples { bench_of, first_order, layout_of, stock_with_tolerances, woofer_with_narrow_dip }

const settings = "amplifier 4 ohm; flatten 200 to 10000 Hz; protect tweeter by 12 dB up to 400 Hz"

test "a lead that the judge refuses is searched again, and doesn't hide a safe one" {
  // A new scout doesn't see the dip, where the least pad is too small in some builds.
  bench = bench_of("{settings}; level 90 dB", woofer_with_narrow_dip())
  layout = layout_of("resistor R1 amp pad; {first_order.replace("amp", "pad")}")
  stock = stock_with_tolerances(
    "L,0.64 mH,0.01,2,5%; C,10 uF,,2,5%; least,2.1 ohm,,2,10%; more,3 ohm,,2,10%; most,4 ohm,,2,0%"
  )
  leads = each([2].list(), [4, 2, 2].list(), [4, 3].list()).map(pad => Lead {
    scout: Scout(bench, stock, layout),
    seed: 0,
    choice: Choice { picks: [pad, 0, 1], reversed: [false, false] },
    hope: Standing.approved(0.0),
  })

  expect follow_leads(Scout(bench, stock, layout), Shelf(stock, layout), leads) is :approved(found)
    and found.choice.picks.map(pick => stock[pick].id) == ["more", "L", "C"]
}
