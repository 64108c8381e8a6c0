import ./answers { found, only_from }
import ./job { Discount, Job, Material, Offer, Quote }
import ./request { Request }
import ./samples { material, offer, over, quote }

test "a price keeps its cents, and any fraction of one" {
  expect unit_price(1200) == "1,200.00"
  expect unit_price(0.125) == "0.125"
  expect unit_price(0.0105) == "0.0105"
}

test "cents are written as money is, even beyond 64 bits" {
  for cents in [0, 5, 1_234_50, Int.max_value()] {
    expect money_in_cents(cents) == money(Money.units(cents))
  }

  expect money_in_cents(i128(Int.max_value()) * 100 + 7) == "9,223,372,036,854,775,807.07"
}

test "a plan that one supplier might still beat is marked as provisional" {
  entered = Job {
    materials: [material("Tile", 1)],
    quotes: [quote("Acme", 0, [offer("Tile", 1, 10)])],
  }

  answers.queue([only_from("Acme", found([[1]], floor: 9.99))])
  text = render(Request(entered, 0).decide())
  expect text.contains("(its best could be as low as 9.99)")
  expect text.ends_with(
    "provisional: the search of Acme alone didn't finish, and might save up to 0.01.\n"
  )
}

test "match groups and their materials are listed in the job's order" {
  entered = Job {
    materials: [
      Material { ..material("Trim", 1), match_group: "porch" },
      Material { ..material("Spares", 1), match_group: "attic", needs: [] },
      material("Sand", 1),
      Material { ..material("Slab", 1), match_group: "porch" },
    ],
    quotes: [
      quote("Acme", 0, [offer("Sand", 1, 1), offer("Spares", 1, 1)]),
      quote("Best", 0, [offer("Slab", 1, 1), offer("Trim", 1, 1)]),
    ],
  }

  expect render(Request(entered, 100).decide()).contains("""
    Match groups
      Group  Supplier     Materials
      porch  Best         Trim, Slab
      attic  not ordered  Spares

    """)
}

test "only an order that could earn a lower charge is under Cheaper delivery" {
  tiles = quote("Acme", 45, [offer("Tile", 1, 10)])
  terms = Quote { ..tiles, delivery_discounts: [over(2000, 0), over(20, 30)], minimum_order: 50 }
  orders = [Order.new(tiles, [1]), Order.new(terms, [200]), Order.new(terms, [2])]
  expect cheaper_delivery(orders[..2]) is none
  expect cheaper_delivery(orders) == """
    Cheaper delivery
      Order  Supplier  Spend more  Saves
      3      Acme        1,980.00  30.00

    """
}

test "spare packs are listed if their quote has terms, even when a quantity discount earns them" {
  discounts: List<Discount> = [Discount { at_least: 5000, price: 0.5 }]
  entered = Job {
    materials: [material("Sand", 3000), material("Tile", 3000)],
    quotes: [
      quote("Acme", 0, [Offer { ..offer("Sand", 1, 2), discounts }]),
      Quote { ..quote("Best", 0, [Offer { ..offer("Tile", 1, 2), discounts }]), minimum_order: 1 },
    ],
  }

  expect render(Request(entered, 1000).decide()).contains("""
    Spare packs
      Order  Material  Pack  Spare     Saves
      2      Tile      box   2,000  3,500.00

    Leftovers
    """)
}

test "a quantity discount isn't bought where the minimum would take back what it saves" {
  boxes = Offer { ..offer("Tile", 1, 10), discounts: [Discount { at_least: 10, price: 8 }] }
  entered = Job {
    materials: [material("Tile", 9)],
    quotes: [Quote { ..quote("Acme", 0, [boxes]), minimum_order: 90 }],
  }

  expect Request(entered, 0).decide().chosen.orders[0].lines[0].packs == 9
}
