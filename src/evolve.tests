import ./samples { bench_of, layout_of, second_order, stock_of }

type Position = Int where 0 <= it <= 6

test "no small change improves a polished choice" (start: [Position; 4]) {
  bench =
    bench_of("amplifier 4 ohm; flatten 1000 to 4000 Hz; protect tweeter by 12 dB up to 400 Hz")
  rows = List.filled_by(7, i => "L{i},{(i + 1) * 320} uH,0.1,4; C{i},{F64(i + 1) * 1.25} uF,,4")
  stock = stock_of(rows.join(";"))
  layout = layout_of(second_order)
  (scout, shelf) = (Scout(bench, stock, layout), Shelf(stock, layout))

  dials = polish(scout, shelf, start.map(position => Size(position)) + [0])
  score = score_dials(scout, shelf, dials, worst_score) else panic("it can be calculated")
  for dial, size in shelf.dial_sizes() {
    for position in 0..size {
      expect score_dials(scout, shelf, with_dial(dials, dial, position), score) is none
    }
  }
}
