import random
import ./job { Discount, FineMoney, Material, Offer, Quote }
import ./model
import ./plan { Plan }
import ./samples { matching, material, need, offer, over, quote, stocked }
import ./units { Measure, Unit }

const ample_work = 1_000_000

fn propose(entered: Job, work_limit: Steps) -> Proposal {
  :ok(proposals) =
    Search.propose(entered, work_limit, work_limit) else panic("the search didn't answer")
  proposals.split
}

fn choose(entered: Job) -> Choice { propose(entered, ample_work).choice }

fn packs_for(wanted: Material, take offers: List<Offer>) -> List<job.Packs> {
  choose(Job { materials: [wanted], quotes: [quote("Acme", 0, offers)] })[0]
}

test "pack sizes are mixed to fit the need" {
  expect packs_for(material("Tile", 53), [offer("Tile", 50, 500), offer("Tile", 2, 30)]) == [1, 2]
  expect packs_for(material("Tile", 45), [offer("Tile", 50, 500), offer("Tile", 2, 30)]) == [1, 0]
}

test "an exact fit takes no extra pack, where floats would" {
  expect packs_for(Material { ..material("Tile", 100), waste_percent: 10 }, [offer("Tile", 0.1, 1)])
    == [1100]
}

test "more is bought when a discount makes it cheaper" {
  boxes = Offer { ..offer("Tile", 1, 10), discounts: [Discount { at_least: 50, price: 9 }] }
  expect packs_for(material("Tile", 46), [boxes]) == [50]
  expect packs_for(material("Tile", 44), [boxes]) == [44]
  expect packs_for(material("Tile", 46), [Offer { ..boxes, stock_packs: 49 }]) == [46]
}

test "a cheap, slow delivery only serves the later deadline" {
  tile = Material { name: "Tile", unit: :m2, needs: [need(20, 20), need(10, 10)] }
  slow = quote("Best", 0, [offer("Tile", 1, 1)], day: 20)
  expect choose(Job { materials: [tile], quotes: [quote("Acme", 0, [offer("Tile", 3, 9)]), slow] })
    == [[4], [18]]

  // What's short at the first deadline isn't ordered late.
  scarce = quote("Acme", 0, [stocked("Tile", 3, 9, stock: 2)])
  expect choose(Job { materials: [tile], quotes: [scarce, slow] }) == [[2], [20]]
}

test "Python and Stet agree on every conversion" {
  for wanted in Unit.all {
    for sold in Unit.all.filter(unit => unit.dimension == wanted.dimension) {
      sand = Material { ..material("Sand", 1_000_000), unit: wanted }
      packs = packs_for(sand, [Offer { ..offer("Sand", 0.000001, 0), unit: sold }])[0]
      expect wanted.amount(1_000_000).div_round(sold.amount(0.000001), :up) == i128(packs)
    }
  }
}

test "an offer that would take more packs than fit in 64 bits is just passed over" {
  sand = Material { ..material("Sand", 99_000_001), unit: :m3 }
  barges = Offer { ..offer("Sand", 1_000_000, 1), unit: :m3 }
  skips = Offer { ..offer("Sand", 3, 0.06), unit: :m3 }
  grains = Offer { ..offer("Sand", 0.000001, 0.5), unit: :ml, per: :m3 }
  expect packs_for(sand, [barges, skips, grains]) == [99, 1, 0]
}

test "an order is split only if that saves more than the second delivery" {
  acme = quote("Acme", 20, [offer("Tile", 1, 10), offer("Trim", 1, 13)])
  materials: List<Material> = [material("Tile", 10), material("Trim", 10)]
  expect choose(Job { materials, quotes: [acme, quote("Best", 29.99, [offer("Trim", 1, 10)])] })
    == [[10, 0], [10]]
  expect choose(Job { materials, quotes: [acme, quote("Best", 30.01, [offer("Trim", 1, 10)])] })
    == [[10, 10], [0]]
}

test "a match group stays with one supplier, even if that leaves it short" {
  entered = Job {
    materials: [matching("Tile", 10)],
    quotes: [
      quote("Acme", 0, [stocked("Tile", 1, 1, stock: 6)]),
      quote("Best", 0, [stocked("Tile", 1, 9, stock: 8)]),
    ],
  }

  expect choose(entered) == [[0], [8]]
}

test "a supplier with a pack of each material beats one who leaves less short" {
  entered = Job {
    materials: [matching("Tile", 10), matching("Trim", 10)],
    quotes: [
      quote("Acme", 0, [offer("Tile", 1, 1)]),
      quote("Best", 0, [stocked("Tile", 1, 9, stock: 1), stocked("Trim", 1, 9, stock: 1)]),
    ],
  }

  expect choose(entered) == [[0], [1, 1]]
}

test "a match group isn't ordered if nobody sells one of its materials" {
  entered = Job {
    materials: [matching("Tile", 10), matching("Trim", 10), material("Sand", 3)],
    quotes: [quote("Acme", 0, [offer("Tile", 1, 1), offer("Sand", 1, 1)])],
  }

  expect choose(entered) == [[0, 3]]
}

test "a match group's floor allows for a supplier whose search was cut short" {
  // Acme's first guess is one pack of each kind, for 6.50. Two boxes earn a discount, and cost 5.
  boxes = Offer { ..offer("Tile", 3, 3), discounts: [Discount { at_least: 2, price: 2.5 }] }
  entered = Job {
    materials: [matching("Tile", 4)],
    quotes: [
      quote("Acme", 0, [boxes, offer("Tile", 2, 3.5)]),
      quote("Best", 0, [offer("Tile", 4, 6)]),
    ],
  }

  expect propose(entered, 0).floor <= 5
  expect_cheapest(entered, 5)
}

test "the floor is never above the best order, which ample work finds" (seed: u64) {
  expect_true_floors(model.random_job(seed), [0, 10, 30, 100, ample_work])
}

test "with terms too, the floor is never above the best order, which is found" (seed: u64) {
  entered = model.random_job_with_terms(seed)
  expect_true_floors(entered, [0, 30, 100, 300, 1000, 3000, ample_work])
}

fn expect_true_floors(entered: Job, work_limits: [Steps]) {
  best = model.best_order(entered)
  for work_limit in work_limits {
    proposal = propose(entered, work_limit)
    found = Plan.checked(entered, proposal.choice)
    expect proposal.floor.units <= best.cents <= found.total.units
    expect found.is_complete() == (best.short == 0)
    if work_limit == ample_work { expect proposal.floor == found.total }
  }
}

test "a few of many cheap packs are moved or added, to reach free delivery exactly" {
  acme = quote("Acme", 45, [offer("Tile", 1, 47), offer("Screw", 1, 0.0125)])
  var entered = Job {
    materials: [material("Tile", 10), material("Screw", 1_000_000)],
    quotes: [
      Quote { ..acme, delivery_discounts: [over(500, 0)] },
      quote("Best", 0, [offer("Screw", 1, 0.01)]),
    ],
  }

  expect choose(entered) == [[10, 2400], [997_600]]
  expect_cheapest(entered, 10_476)
  entered.materials[1] = material("Screw", 1)
  expect choose(entered) == [[10, 2400], [0]]
  expect_cheapest(entered, 500)
}

test "an order from one quote is settled near free delivery, however its prices tie" {
  set_time_limit(120s)
  entered = model.random_job_near_free_delivery(u64(each(0..60)))
  proposal = propose(entered, 200_000)
  total = Plan.checked(entered, proposal.choice).total
  expect proposal.floor == total
  expect model.cheapest_from_one_quote(entered, most: total.units) == total.units
}

test "a quantity discount is given up if that earns free delivery" {
  boxes = Offer {
    ..stocked("Tile", 1, 52, stock: 10),
    discounts: [Discount { at_least: 10, price: 44 }],
  }

  entered = Job {
    materials: [material("Tile", 8)],
    quotes: [Quote { ..quote("Acme", 60, [boxes]), delivery_discounts: [over(460, 0)] }],
  }

  expect choose(entered) == [[9]]
  expect_cheapest(entered, 468)
}

test "half of a match group isn't remembered as a way to buy it" {
  trim = quote("Acme", 3.42, [offer("Trim", 1, 1.5)])
  tile = quote("Acme", 0.89, [stocked("Tile", 1, 1.25, stock: 2), offer("Tile", 4, 5)])
  entered = Job {
    materials: [matching("Tile", 4), matching("Trim", 2)],
    quotes: [
      Quote { ..trim, delivery_discounts: [over(2, 1.71)] },
      Quote { ..tile, minimum_order: 5.5 },
    ],
  }

  expect_cheapest(entered, 11.10)
}

test "needless deliveries are dropped, even among too many quotes to search" {
  materials = List.filled_by(60, at => material("Part {at}", 1))
  quotes = List.filled_by(60, at => {
    offers = List.filled_by(60, part => offer("Part {part}", 1, if part == at { 9 } else { 10 }))
    Quote { ..quote("Acme", 50, offers), delivery_discounts: [over(5000, 0)] }
  })

  entered = Job { materials, quotes }
  for work_limit in [30_000, 300_000] {
    expect Plan.checked(entered, propose(entered, work_limit).choice).total == 649
  }

  // Now each quote has just one pair of the materials, so 30 of the deliveries are needed.
  var paired = entered
  for at, edit each in paired.quotes { each.offers = copy each.offers[at / 2 * 2..at / 2 * 2 + 2] }
  expect Plan.checked(paired, propose(paired, 100_000).choice).total == 2070
}

// Reads the model's square meters as yards, and writes each need and pack in inches, feet or yards.
fn in_mixed_units(take entered: Job, edit rng: random.Rng) -> Job {
  in_a_yard = [(Unit.inch, 36), (Unit.ft, 3), (Unit.yd, 1)]
  for edit wanted in entered.materials {
    (unit, factor) = in_a_yard[rng.below(3)]
    wanted.unit = unit
    for edit due in wanted.needs { due.quantity *= factor }
  }

  for edit delivery in entered.quotes {
    for edit sold in delivery.offers {
      (unit, factor) = in_a_yard[rng.below(3)]
      sold.unit = unit
      sold.size *= factor
      if sold.per is not none { sold.per = :yd }
    }
  }

  entered
}

test "the cheapest total doesn't depend on the units" (seed: u64, units_seed: u64) {
  entered = model.random_job(seed)
  var rng = random.new(units_seed)
  expect_cheapest(in_mixed_units(entered, edit rng), Money.units(model.best_order(entered).cents))
}

test "many pack sizes at one price don't use up the work" {
  var offers: List<Offer> = [offer("Board", 1, 3)]
  for tenths in 24..=54 by 6 {
    offers.push(Offer { ..offer("Board", Measure.units(tenths * 100_000), 2.13), per: :m2 })
  }

  entered = Job { materials: [material("Board", 1000.3)], quotes: [quote("Acme", 0, offers)] }
  expect_cheapest(entered, 2131.71)  // That buys 1000.8 m2, the next multiple of 0.6.
}

fn expect_cheapest(entered: Job, total: Money) {
  proposal = propose(entered, ample_work)
  expect Plan.checked(entered, proposal.choice).total == total
  expect proposal.floor == total
}

test "larger counts agree with a table of every amount's cheapest cost" (seed: u64) {
  var rng = random.new(seed)
  needed = 1 + rng.below(200)
  offers = List.filled_by(1 + rng.below(9), _ => model.random_offer("Tile", edit rng, scale: 8))
  entered = Job {
    materials: [material("Tile", Measure(needed))],
    quotes: [quote("Acme", 0, offers)],
  }

  if model.cheapest_cover(offers, needed) is some(cents) {
    expect_cheapest(entered, Money.units(cents))
  } else {
    expect not Plan.checked(entered, choose(entered)).is_complete()
  }
}

test "no work limit puts a larger match group's floor above its cheapest supplier" (seed: u64) {
  var rng = random.new(seed)
  needed = 1 + rng.below(60)
  quotes = List.filled_by(5, at => {
    offers = List.filled_by(1 + rng.below(4), _ => model.random_offer("Tile", edit rng, scale: 8))
    quote("Supplier {at}", Money(rng.below(3)), offers)
  })

  totals = quotes.filter_map(
    each => model.cheapest_cover(each.offers, needed)
      .map(cents => cents + each.delivery_charge.units)
  )
  cheapest = Money.units(totals.min() else return)
  entered = Job { materials: [matching("Tile", Measure(needed))], quotes }
  for work_limit in [0, 30, 100, 300] { expect propose(entered, work_limit).floor <= cheapest }
  expect_cheapest(entered, cheapest)
}

fn many_deliveries(seed: u64) -> Job {
  var rng = random.new(seed)
  materials = List.filled_by(10, at => material("Part {at}", 1))
  quotes = List.filled_by(8, at => {
    offers = materials.map(wanted => offer(wanted.name, 1, FineMoney(rng.below(30))))
    quote("Supplier {at}", Money(rng.below(50)), offers)
  })

  Job { materials, quotes }
}

test "many deliveries agree with trying every set of them" (seed: u64) {
  entered = many_deliveries(seed)
  expect_cheapest(entered, Money(model.cheapest_deliveries(entered)))
}

// Adds materials whose packs can be mixed in a vast number of ways, a cent of rounding apart. They
// come from a supplier of their own, so they have no bearing on the rest of the job.
fn with_hard_materials(take entered: Job, count: Int) -> Job {
  var offers = List<Offer>()
  for number in 0..count {
    name = "Slate {number}"
    entered.materials.push(Material {
      name,
      unit: :m2,
      needs: List.filled_by(6, at => need(333, at + 1)),
    })

    tiles = stocked(name, 0.36, 21.37, stock: 833)
    boxes = stocked(name, 1.44, 21.37, stock: 208)
    pallets = stocked(name, 46.08, 21.37, stock: 6)
    for pack in [tiles, boxes, pallets] {
      offers.push(Offer { ..pack, per: :m2, discounts: [Discount { at_least: 100, price: 19.99 }] })
    }
  }

  for day in 1..=6 { entered.quotes.push(quote("Quarry", 0, offers, day)) }
  entered
}

// What the plan spends on the job itself, once hard materials compete with it for the work.
fn cost_beside_hard_materials(entered: Job, count: Int) -> Money {
  larger = with_hard_materials(entered, count)
  orders = Plan.checked(larger, propose(larger, 200_000).choice).orders
  Money.units(Int(orders.filter(order => order.supplier != "Quarry").sum(order => order.cents())))
}

test "a hunt for cents doesn't leave a needless delivery in the plan" {
  entered = Job {
    materials: [material("Tile", 1), material("Trim", 1)],
    quotes: [
      quote("Acme", 500, [offer("Tile", 1, 10), offer("Trim", 1, 11)]),
      quote("Best", 500, [offer("Trim", 1, 10)]),
    ],
  }

  expect cost_beside_hard_materials(entered, 4) == 521
}

test "unrelated hard materials don't make the rest of a job cost more" {
  set_time_limit(120s)
  count = each(1..=12)
  entered = many_deliveries(u64(count))
  expect cost_beside_hard_materials(entered, count) == Money(model.cheapest_deliveries(entered))
}
