import ./samples { over }

test "the lowest charge that the goods reach is paid, from its exact threshold" {
  terms = Terms { list_charge: 45, discounts: [over(1000, 0), over(200, 30)], minimum: 0 }
  expect [0, 199_99, 200_00, 999_99, 1000_00].map(goods => terms.delivery(goods))
    == [45, 45, 30, 30, 0]
}

test "what's paid up to the minimum doesn't earn a discount" {
  terms = Terms { list_charge: 20, discounts: [over(120, 0)], minimum: 150 }
  expect [22_00, 119_99, 120_00, 150_00, 150_01].map(goods => terms.total(goods))
    == [170_00, 170_00, 150_00, 150_00, 150_01]
}

test "the next discount is the nearest that lowers the charge" {
  discounts: List<DeliveryDiscount> = [over(900, 0), over(500, 30), over(100, 45), over(200, 30)]
  terms = Terms { list_charge: 45, discounts, minimum: 150 }
  expect terms.next_discount(0) == over(200, 30)
  expect terms.next_discount(200_00) == over(900, 0)
  expect terms.next_discount(900_00) is none
}
