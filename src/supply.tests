import ./model
import ./samples { material, need, offer, quote, stocked }

test "stock has to reach the need with its waste, exactly" {
  tile = Material { ..material("Tile", 10), waste_percent: 20 }
  expect can_cover("Acme", [quote("Acme", 0, [stocked("Tile", 3, 1, stock: 4)])], tile)
  expect not can_cover("Acme", [quote("Acme", 0, [stocked("Tile", 2.999999, 1, stock: 4)])], tile)
  expect not can_cover("Acme", [quote("Acme", 0, [stocked("Tile", 50, 1, stock: 0)])], tile)
}

test "only this supplier's offers of this material count" {
  quotes = [quote("Acme", 0, [offer("Trim", 1, 1)]), quote("Best", 0, [offer("Tile", 1, 1)])]
  expect not can_cover("Acme", quotes, material("Tile", 1))
  expect can_cover("Best", quotes, material("Tile", 1))
  expect can_cover("Acme", quotes, Material { name: "Tile", unit: :m2, needs: [] })
}

test "a supplier's quotes add up, for the deadlines that they meet" {
  tile = Material { name: "Tile", unit: :m2, needs: [need(5, 20), need(5, 10)] }
  first_day = each(10, 11)
  second_day = each(20, 21)
  quotes =
    [second_day, first_day].map(day => quote("Acme", 0, [stocked("Tile", 1, 1, stock: 5)], day))
  expect can_cover("Acme", quotes, tile) == (first_day == 10 and second_day == 20)
}

test "the largest stock doesn't overflow" {
  sand = Material { ..material("Sand", 100_000_000), unit: :m3, waste_percent: 1000 }
  barges = Offer { ..stocked("Sand", 1_000_000, 1, Int.max_value()), unit: :m3 }
  grains = Offer { ..barges, size: 0.000001, unit: :ml }
  expect can_cover("Acme", [quote("Acme", 0, [grains, barges, barges])], sand)
  expect not can_cover("Acme", [quote("Acme", 0, [grains, grains])], sand)
}

test "agrees with trying every order from the supplier" (seed: u64) {
  entered = model.random_job(seed)
  for supplier in entered.suppliers() {
    quotes = entered.quotes.filter(each => each.supplier == supplier)
    expect entered.materials.all(wanted => can_cover(supplier, entered.quotes, wanted))
      == (model.best_order(Job { ..entered, quotes }).short == 0)
  }
}
