test "units convert exactly" {
  expect Unit.inch.amount(1) == Unit.mm.amount(25.4)
  expect Unit.ft.amount(1) == Unit.cm.amount(30.48)
  expect Unit.yd.amount(1) == Unit.m.amount(0.9144)
  expect Unit.ft2.amount(100) == Unit.m2.amount(9.290304)
  expect Unit.yd2.amount(1) == Unit.ft2.amount(9)
  expect Unit.us_gal.amount(1) == Unit.ml.amount(3785.411784)
  expect Unit.m3.amount(1) == Unit.l.amount(1000)
  expect Unit.ft3.amount(1000) == Unit.l.amount(28316.846592)
  expect Unit.yd3.amount(1) == Unit.ft3.amount(27)
  expect Unit.lb.amount(1) == Unit.g.amount(453.59237)
  expect Unit.tonne.amount(1) == Unit.kg.amount(1000)
  expect Unit.us_ton.amount(1) == Unit.lb.amount(2000)
}

test "an allowance is added exactly" {
  expect Unit.m2.amount(80, extra: 12.5) == Unit.m2.amount(90)
}

test "an amount is rounded only when it's shown" {
  expect Unit.m2.show(Unit.m2.amount(1200), :down) == "1,200 m2"
  expect Unit.m2.show(0, :up) == "0 m2"
  expect Unit.m2.show(Unit.ft2.amount(1), :down) == "0.092903 m2"
  expect Unit.m2.show(Unit.ft2.amount(1), :up) == "0.092904 m2"
}
