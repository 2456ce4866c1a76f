import ./samples { first_order, layout_of, second_order, stock_of }

// The heuristic search takes positions that are near each other to have similar values.
test "a dial goes through the pairs of its part's kind, in order of value" {
  stock = stock_of("C,9 uF,,2; L,2 mH,0.1,2; last,5 uF,,1; D,470 nF,,3; M,500 uH,0.1,2; E,2 uF,,8")
  options = Shelf(stock, layout_of(first_order)).options
  expect options.map(items => items.map(item => stock[item].id).join(" ")) == ["M L", "D E C"]
}

test "a choice leads back to its dials" {
  stock = stock_of("C,9 uF,,2; L,2 mH,0.1,2; D,470 nF,,3; M,500 uH,0.1,2; E,2 uF,,8")
  shelf = Shelf(stock, layout_of(first_order))
  dials = [each(0..2), each(0..3), each(0..2)].map(position => Size(position))
  expect shelf.choice_at(dials) is some(choice) and shelf.dials_for(choice) == dials
}

test "a pinned part has one option, and the others still have every item" {
  stock = stock_of("L,2 mH,0.1,2; OLD,1 mH,0.1,4; M,500 uH,0.1,2; C,9 uF,,4")
  options = Shelf(stock, layout_of(second_order.replace("amp w", "amp w use OLD"))).options
  expect options.map(items => items.map(item => stock[item].id).join(" "))
    == ["OLD", "C", "C", "M OLD L"]
}

test "an earlier part can't take the pair that a later one is pinned to" {
  stock = stock_of("OLD,1 mH,0.1,3; L,2 mH,0.1,2; C,9 uF,,4")
  shelf = Shelf(stock, layout_of(second_order.replace("L2 t ground", "L2 t ground use OLD")))
  expect shelf.choice_at([0, 0, 0, 0, 0]) is none
  expect shelf.choice_at(shelf.nearest_in_stock([0, 0, 0, 0, 0]))?.picks
    == some([1, 2, 2, 0].list())
}
