import ./samples { march }
import ./units { Unit }

fn on(day: Int, amount: Amount) -> Dated { Dated { date: march(day), amount } }

test "requirements include waste, and are put in order" {
  needs = [samples.need(50, 20), samples.need(100, 10)]
  tile = Material { name: "Tile", unit: :m2, needs: copy needs[..], waste_percent: 7.5 }
  expect requirements(tile) == [on(10, Unit.m2.amount(107.5)), on(20, Unit.m2.amount(53.75))]
}

test "a delivery on the deadline is in time, and one a day later isn't" {
  expect shortages([on(10, 5)], [on(10, 5)]).is_empty()
  expect shortages([on(10, 5)], [on(11, 5)]) == [on(10, 5)]
}

test "a shortage is named once" {
  expect shortages([on(10, 5), on(20, 5)], [on(1, 2), on(15, 6)]) == [on(10, 3)]
  expect leftover([on(10, 5), on(20, 5)], [on(1, 2), on(15, 6)]) == 1
}

// Two kinds of tile, and some trim, arrive on March 1. More tiles arrive on March 15.
fn mixed_balance() -> Balance {
  feet = job.Offer { ..samples.offer("Tile", 100, 1), unit: :ft2 }
  early =
    samples.quote("Acme", 0, [feet, samples.offer("Trim", 50, 1), samples.offer("Tile", 0.5, 1)])
  late = samples.quote("Best", 0, [samples.offer("Tile", 4, 1)], day: 15)
  needs: List<job.Need> = [samples.need(5, 20), samples.need(10, 10)]
  Balance.new(Material { name: "Tile", unit: :m2, needs, waste_percent: 10 }, [
    Order.new(late, [2]),
    Order.new(early, [1, 1, 2]),
  ])
}

test "a shortage counts the waste, and just this material's lines that come in time" {
  expect mixed_balance().shortages == [on(10, Unit.m2.amount(0.709696))]
}

test "what comes too late for a shortage is left over" {
  expect mixed_balance().needed == Unit.m2.amount(16.5)
  expect mixed_balance().leftover == Unit.m2.amount(2.5)
}

type Day = Int where 1 <= it <= 5

test "agrees with keeping a pile on site, day by day" (
  needs: [(Day, u8)],
  deliveries: [(Day, u8)],
) {
  var pile = 0, expected = List<Dated>()
  for today in 1..=5 {
    for (day, amount) in deliveries {
      if day == today { pile += amount }
    }

    for (day, amount) in needs {
      if day == today { pile -= amount }
    }

    if pile < 0 {
      expected.push(on(today, -pile))
      pile = 0
    }
  }

  due = needs.sorted().map(((day, amount)) => on(day, amount))
  arrivals = deliveries.map(((day, amount)) => on(day, amount))
  expect shortages(due, arrivals) == expected
  expect leftover(due, arrivals) == pile
}
