import ./job { Discount, Job, Material, Offer, Quote }
import ./plan { Flaw, Plan }
import ./samples { material, need, offer, over, quote, stocked }

// Tile for 450, and three tubs of grout for 33. Delivery is 45, or free from 500.
fn bathroom() -> Job {
  acme = quote("Acme", 45, [offer("Tile", 1, 50), offer("Grout", 1, 11)])
  Job {
    materials: [material("Tile", 9), material("Grout", 3)],
    quotes: [Quote { ..acme, delivery_discounts: [over(500, 0)] }],
  }
}

test "spare packs that earn free delivery are listed, with what they save" {
  expect Plan.checked(bathroom(), [[9, 3]]).spares.is_empty()
  expect Plan.checked(bathroom(), [[9, 5]]).spares
    == [Spare { order: 0, line: 1, packs: 2, saves: 23_00 }]
}

test "any number of the spare packs has to save money, and not just one or all" {
  expect Plan.checked(bathroom(), [[9, 4]]) fails Flaw.idle_spare
  expect Plan.checked(bathroom(), [[9, 6]]) fails Flaw.idle_spare

  // Twelve tubs make 522. Eleven make 571, and three 528, but five make 505.
  var entered = bathroom()
  entered.quotes[0].offers[1].discounts = [Discount { at_least: 12, price: 6 }]
  expect Plan.checked(entered, [[9, 12]]) fails Flaw.idle_spare
}

test "a minimum isn't filled with goods that save nothing" {
  var entered = bathroom()
  entered.quotes[0] = Quote { ..entered.quotes[0], delivery_discounts: [], minimum_order: 600 }
  expect Plan.checked(entered, [[9, 4]]) fails Flaw.idle_spare

  entered.quotes[0].minimum_order = 0
  expect Plan.checked(entered, [[9, 4]]).spares.is_empty()
}

test "an order of nothing but spare packs could be left out, and its delivery with it" {
  var entered = bathroom()
  best = quote("Best", 45, [offer("Grout", 1, 11)])
  entered.quotes.push(Quote { ..best, delivery_discounts: [over(11, 0)] })
  expect Plan.checked(entered, [[9, 3], [1]]) fails Flaw.idle_spare
}

test "a pack isn't spare if an earlier deadline needs it, and may be despite an earlier shortage" {
  early = quote("Acme", 0, [stocked("Tile", 1, 1, stock: 2)])
  late = quote("Best", 9, [offer("Tile", 1, 1)], day: 20)
  entered = Job {
    materials: [Material { name: "Tile", unit: :m2, needs: [need(4, 20), need(each(2, 3), 10)] }],
    quotes: [
      Quote { ..early, minimum_order: 50 },
      Quote { ..late, delivery_discounts: [over(7, 0)] },
    ],
  }

  expect Plan.checked(entered, [[2], [7]]).spares
    == [Spare { order: 1, line: 0, packs: 3, saves: 6_00 }]
}

test "a hundred million spare packs are checked at once, and may save more than any total" {
  discounts: List<Discount> = [Discount { at_least: 100_000_000, price: 0 }]
  gold = Offer { ..offer("Gold", 1, 1_000_000_000), discounts }
  entered = Job {
    materials: [material("Gold", each(1, 99_999_999))],
    quotes: [Quote { ..quote("Acme", 0, [gold]), minimum_order: 1 }],
  }

  needed = entered.materials[0].needs[0].quantity.to_int(:down)
  saves = i128(needed) * 100_000_000_000 - 1_00
  expect Plan.checked(entered, [[100_000_000]]).spares
    == [Spare { order: 0, line: 0, packs: 100_000_000 - needed, saves }]
}
