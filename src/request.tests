import ./job { Material, Offer }
import ./model
import ./pricing { OrderTooLarge }
import ./samples { material, offer, over, quote }

test "with any work limit, no single supplier beats the plan" (seed: u64, work_limit: u8) {
  expect_none_beats(model.random_job(seed), work_limit)
}

test "with terms and any work limit, no single supplier beats the plan" (
  seed: u64,
  work_limit: u8,
) {
  expect_none_beats(model.random_job_with_terms(seed), work_limit)
}

fn expect_none_beats(entered: Job, work_limit: Steps) {
  decided = Request(entered, work_limit).decide()
  for supplier in Set.of(entered.quotes.map(each => each.supplier)) {
    best = model.best_order_from(supplier, entered)
    listed = decided.alone.first_where(single => single.supplier == supplier)
    if best.short == 0 {
      expect listed?.order.total == Money.units(best.cents)
      expect decided.chosen.total.units <= best.cents
    } else {
      expect listed is none
    }
  }
}

test "deleting the other quotes can't improve on the usual supplier's row, or a rival's" (
  seed: u64,
  allowance: u8,
) {
  entered = model.random_job_with_terms(seed)

  // These limits are low enough that a small job's searches are often cut short.
  for work_limit in [100, 400, 1600] {
    asked = Request { entered, work_limit, least_supplier_work: 0 }
    plain = asked.decide()
    expect_no_better_alone(plain, none, asked)
    for supplier in entered.suppliers() {
      (decided, _) = asked.prefer(plain, Preference { supplier, allowance: Money(allowance) })
      expect_no_better_alone(decided, supplier, asked)
    }
  }
}

fn expect_no_better_alone(decided: Decision, usual: Str?, asked: Request) {
  for single in decided.alone {
    if usual != single.supplier and single.floor >= decided.chosen.total { continue }

    quotes = asked.entered.quotes.filter(each => each.supplier == single.supplier)
    own = Request { ..asked, entered: Job { ..asked.entered, quotes } }
    expect single.order.total <= own.decide().chosen.total
  }
}

test "an order too large to add up is refused" {
  entered = Job {
    materials: [material("Gold", 100_000_000)],
    quotes: [quote("Acme", 0, [offer("Gold", 0.000001, 1_000_000_000)])],
  }

  expect Request(entered, 100).decide() fails OrderTooLarge {}
}

test "more spare packs than can be measured are refused" {
  barges = Offer { ..offer("Sand", 1_000_000, 0.0001), unit: :m3 }
  acme = quote("Acme", 1_000_000_000, [barges])
  entered = Job {
    materials: [Material { ..material("Sand", 1), unit: :m3 }],
    quotes: [Quote { ..acme, delivery_discounts: [over(900_000_000, 0)] }],
  }

  expect Request(entered, 100_000).decide() fails OrderTooLarge {}
}
