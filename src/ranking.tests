import ./samples { bench_of, driver_of, first_order, layout_of, stock_of }

const settings = "amplifier 4 ohm; flatten 200 to 10000 Hz; protect tweeter by 12 dB up to 400 Hz"

test "layouts are ranked by ripple and then in the job's order, with the rejected ones last" {
  // The woofer has a narrow peak. A coil lowers that, but tilts the rest of the band.
  woofer = driver_of(
    "woofer",
    "20 90 0; 7500 90 0; 8000 100 0; 8500 90 0; 20000 90 0",
    "20 8 0; 20000 8 0",
  )
  tweeter = driver_of("tweeter", "20 0 0; 20000 0 0", "20 8 0; 20000 8 0")
  treble = "capacitor C1 amp t; connect tweeter t ground"
  layouts = [
    layout_of("connect woofer amp ground; connect tweeter amp ground", name: "unsafe"),
    layout_of("{treble}; resistor R1 amp w; connect woofer w ground", name: "short"),
    layout_of(first_order, name: "tilted"),
    layout_of("{treble}; connect woofer amp ground", name: "peaked"),
    layout_of("{treble}; connect woofer amp ground", name: "also-peaked"),
  ]
  stock = stock_of("L,0.2 mH,0.1,2; C,2 uF,,2")
  ranking = rank_layouts(bench_of(settings, woofer, tweeter), stock, layouts, Budget.for_effort(1))
  expect ranking.map(entry => entry.name) == ["peaked", "also-peaked", "tilted", "unsafe", "short"]

  // So ranking by the worst point would have given another order.
  expect ranking[0].outcome.approved() is some(peaked)
    and ranking[2].outcome.approved() is some(tilted)
    and peaked.flatness.worst > tilted.flatness.worst
}
