import ./samples { first_order, layout_of, second_order, stock_of, stock_with_tolerances }

test "parts vary independently, even those with the same stock id" {
  stock = stock_with_tolerances("L,1 mH,0.2,4,0%; C,4 uF,,4,10%")
  layout = layout_of(second_order)
  builds = Kit(stock, layout, [0, 1, 1, 0]).builds()
  expect builds.map(build => build.map(shift => shift.name).join(" ")) == [
    "stated stated stated stated",
    "stated bottom bottom stated",
    "stated top bottom stated",
    "stated bottom top stated",
    "stated top top stated",
  ]
}

test "with no tolerances there's only the stated build" {
  layout = layout_of(first_order)
  kit = Kit(stock_of("L,1 mH,0.2,2; C,4 uF,,2"), layout, [0, 1])
  expect kit.builds() == [kit.stated()]
}

test "a part's value varies, and its resistance doesn't" {
  part = Part { stated: samples.coil(2.0, 0.3), percent: 25.0 }
  expect Shift.all.map(shift => part.at(shift))
    == [2.0, 1.5, 2.5].map(henries => samples.coil(henries, 0.3))
}
