import ./samples

test "a discount applies to the whole line, from its exact threshold" {
  discounts: List<Discount> = [
    Discount { at_least: 50, price: 8 },
    Discount { at_least: 10, price: 9 },
  ]
  boxes = Offer { ..samples.offer("Tile", 1.44, 10), discounts }
  expect [0, 9, 10, 49, 50].map(packs => cost(boxes, packs)) == [0, 90, 90, 441, 400]
}

test "a price by the unit counts its discounts in that unit" {
  discounts: List<Discount> = [Discount { at_least: 72, price: 18 }]
  boxes = Offer { ..samples.offer("Tile", 1.44, 20), per: :m2, discounts }
  expect cost(boxes, 49) == 1411.20
  expect cost(boxes, 50) == 1296
}

test "a price can be in another unit than the pack" {
  bags = Offer { ..samples.offer("Sand", 25, 84), unit: :kg, per: :tonne }
  expect cost(bags, 3) == 6.30
}

test "a line is rounded up once" {
  screws = samples.offer("Screw", 1, 0.0125)
  expect cost(screws, 1) == 0.02
  expect cost(screws, 400) == 5
}

test "a cost that doesn't fit is refused" {
  expect cost(samples.offer("Gold", 1, 1_000_000_000), 1_000_000_000) fails OrderTooLarge {}
}
