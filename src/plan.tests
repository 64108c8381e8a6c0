import ./coverage { Dated }
import ./samples { march, matching, material, offer, quote, stocked }
import ./units { Unit }

fn hall() -> Job {
  Job {
    materials: [material("Tile", 10), material("Trim", 2)],
    quotes: [
      quote("Acme", 5, [stocked("Tile", 3, 10, stock: 2), offer("Trim", 1, 1)]),
      quote("Best", 7, [stocked("Tile", 5, 20, stock: 2)]),
      quote("Acme", 9, [offer("Tile", 1, 1)], day: 11),
    ],
  }
}

fn matching_hall() -> Job {
  Job { ..hall(), materials: [matching("Tile", 10), matching("Trim", 2)] }
}

test "a plan pays once for each delivery that it uses" {
  checked = Plan.checked(hall(), [[2, 2], [1], [0]])
  expect checked.orders.map(order => order.cents()) == [27_00, 27_00]
  expect checked.total == 54 and checked.is_complete()
  expect checked.balances.map(balance => balance.leftover) == [Unit.m2.amount(1), 0]
}

test "each of a supplier's quotes makes its own order, with its own date, charge and prices" {
  var entered = hall()
  entered.materials[0].needs.push(samples.need(3, 11))
  orders = Plan.checked(entered, [[0, 2], [2], [3]]).orders
  expect orders.map(order => order.supplier) == ["Acme", "Best", "Acme"]
  expect orders.map(order => order.delivery_date) == [march(1), march(1), march(11)]
  expect orders.map(order => order.terms.list_charge) == [5, 7, 9]
  expect orders.map(order => order.lines.map(line => line.cost)) == [[2], [40], [3]]
}

test "terms aren't pooled, and an unused quote's minimum isn't paid" {
  var entered = hall()
  for edit each in entered.quotes {
    each.delivery_discounts = [samples.over(22, 1)]
    each.minimum_order = 21
  }

  checked = Plan.checked(entered, [[2, 2], [1], [0]])
  expect checked.orders.map(order => order.cents()) == [23_00, 28_00]
  expect checked.total == 51
}

test "a choice that breaks a rule is refused" {
  expect Plan.checked(hall(), [[2, 2], [1]]) fails Flaw.wrong_shape
  expect Plan.checked(hall(), [[2], [1], [0]]) fails Flaw.wrong_shape
  expect Plan.checked(hall(), [[3, 2], [1], [0]]) fails Flaw.over_stock
  expect Plan.checked(hall(), [[2, 1], [1], [0]]) fails Flaw.needless_shortage
  expect Plan.checked(hall(), [[2, 2], [0], [9]]) fails Flaw.needless_shortage
}

test "nothing is ordered that has no needs, or that comes after its last deadline" {
  expect Plan.checked(hall(), [[2, 2], [1], [1]]) fails Flaw.unusable
  var entered = hall()
  entered.materials[1].needs = []
  expect Plan.checked(entered, [[2, 1], [1], [0]]) fails Flaw.unusable
  expect Plan.checked(entered, [[2, 0], [1], [0]]) succeeds
}

test "stock that's too late for one shortage has to be bought for the next" {
  var entered = hall()
  entered.materials[0].needs = [samples.need(1, 11), samples.need(20, 10)]
  expect Plan.checked(entered, [[2, 2], [2], [0]]) fails Flaw.needless_shortage
  expect Plan.checked(entered, [[2, 2], [2], [1]]).balances[0].shortages.size == 1
}

test "a match group can't be split, within a material or between two" {
  expect Plan.checked(matching_hall(), [[0, 2], [2], [0]]) fails Flaw.mismatched
  one_batch = Job { ..hall(), materials: [matching("Tile", 10), material("Trim", 2)] }
  expect Plan.checked(one_batch, [[2, 2], [1], [0]]) fails Flaw.mismatched
  expect Plan.checked(one_batch, [[0, 2], [2], [0]]).is_complete()
}

test "a shortage stands if the other stock is late or wouldn't match" {
  checked = Plan.checked(matching_hall(), [[2, 2], [0], [0]])
  expect checked.balances[0].shortages == [Dated { date: march(10), amount: Unit.m2.amount(4) }]
  expect not checked.is_complete()
}

test "a match group can't be left short if another supplier could cover all of it" {
  one_batch = Job { ..hall(), materials: [matching("Tile", 10), material("Trim", 2)] }
  expect Plan.checked(one_batch, [[2, 2], [0], [0]]) fails Flaw.coverable_group

  // Best has no trim, but that's in another group.
  var two_groups = matching_hall()
  two_groups.materials[1].match_group = "porch"
  expect Plan.checked(two_groups, [[2, 2], [0], [0]]) fails Flaw.coverable_group
}

test "the other supplier's cover may take several quotes, if they're in time and in stock" {
  day = each(10, 11)
  stock = each(1, 2)
  var entered = matching_hall()
  entered.quotes.push(quote("Best", 0, [stocked("Trim", 1, 1, stock)], day))
  choice: Choice = [[2, 2], [0], [0], [0]]
  if day == 10 and stock == 2 {
    expect Plan.checked(entered, choice) fails Flaw.coverable_group
  } else {
    expect not Plan.checked(entered, choice).is_complete()
  }
}

// Acme has only the tile, Best only the trim, and neither has enough.
fn halves() -> Job {
  Job {
    materials: [matching("Tile", 10), matching("Trim", 2)],
    quotes: [
      quote("Acme", 0, [stocked("Tile", 1, 1, stock: 1)]),
      quote("Best", 0, [stocked("Trim", 1, 1, stock: 1)]),
    ],
  }
}

test "a match group that nobody has all of is left unordered" {
  expect Plan.checked(halves(), [[1], [0]]) fails Flaw.half_a_set
  expect Plan.checked(halves(), [[0], [1]]) fails Flaw.half_a_set
  expect Plan.checked(halves(), [[0], [0]]).balances.all(balance => balance.shortages.size == 1)
}

test "one pack by a material's last deadline, on any quote, lets a supplier take the group" {
  day = each(10, 20, 21)
  stock = each(0, 1)
  var entered = halves()
  entered.materials[1].needs = [samples.need(1, 20), samples.need(1, 10)]
  entered.quotes.push(quote("Acme", 0, [stocked("Trim", 1, 1, stock)], day))
  expect Plan.checked(entered, [[1], [0], [0]]) fails Flaw.half_a_set
  if day <= 20 and stock == 1 {
    expect Plan.checked(entered, [[0], [0], [0]]) fails Flaw.needless_shortage
    expect Plan.checked(entered, [[1], [0], [1]]) succeeds
  } else {
    expect Plan.checked(entered, [[0], [0], [0]]) succeeds
    if stock == 1 {
      expect Plan.checked(entered, [[1], [0], [1]]) fails Flaw.half_a_set
    }
  }
}

test "a material with no needs doesn't hold up its match group" {
  var entered = halves()
  entered.materials[1].needs = []
  expect Plan.checked(entered, [[0], [0]]) fails Flaw.needless_shortage
  expect Plan.checked(entered, [[1], [0]]) succeeds
}

test "each shortage is shown the next quote that has a pack left after the plan's orders" {
  tile = Material { name: "Tile", unit: :m2, needs: [samples.need(9, 20), samples.need(9, 10)] }
  entered = Job {
    materials: [tile, matching("Trim", 2)],
    quotes: [
      quote("Acme", 0, [offer("Tile", 1, 1), offer("Trim", 1, 1)], day: 25),
      quote("Best", 0, [stocked("Tile", 1, 1, stock: 2)], day: 15),
      quote("City", 0, [stocked("Trim", 1, 1, stock: 1)], day: 10),
    ],
  }

  expect Plan.checked(entered, [[0, 0], [2], [1]]).near_misses == [10, 20].map(day => NearMiss {
    material: "Tile",
    deadline: march(day),
    supplier: "Acme",
    arrives: march(25),
  })
}

test "a quote that's ordered from for a later need can still be too late for a shortage" {
  tile = Material { name: "Tile", unit: :m2, needs: [samples.need(1, 10), samples.need(1, 20)] }
  stock = each(1, 2)
  entered = Job {
    materials: [tile],
    quotes: [quote("Acme", 0, [stocked("Tile", 1, 1, stock)], day: 11)],
  }

  expect Plan.checked(entered, [[1]]).near_misses.size == stock - 1
}

test "a total that doesn't fit is refused, though each line does" {
  gold = quote("Acme", 0, [offer("Gold", 1, 1_000_000_000)])
  entered = Job { materials: [material("Gold", 100_000_000)], quotes: [gold, gold] }
  expect Plan.checked(entered, [[50_000_000], [50_000_000]]) fails OrderTooLarge {}
}
