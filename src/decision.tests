import ./answers { answer, found, only_from }
import ./extremes
import ./job { Material, Offer, Quote }
import ./model
import ./pricing { OrderTooLarge }
import ./samples { material, offer, over, quote }

test "with any work limit, no single supplier beats the plan" (seed: u64, work_limit: u8) {
  expect_none_beats(model.random_job(seed), work_limit)
}

test "with terms and any work limit, no single supplier beats the plan" (
  seed: u64,
  work_limit: u8,
) {
  expect_none_beats(model.random_job_with_terms(seed), work_limit)
}

fn expect_none_beats(entered: Job, work_limit: Steps) {
  decided = decide(entered, work_limit)
  for supplier in Set.of(entered.quotes.map(each => each.supplier)) {
    best = model.best_order_from(supplier, entered)
    listed = decided.alone.first_where(single => single.supplier == supplier)
    if best.short == 0 {
      expect listed?.order.total == Money.units(best.cents)
      expect decided.chosen.total.units <= best.cents
    } else {
      expect listed is none
    }
  }
}

test "deleting the other quotes can't improve on the usual supplier's row, or a rival's" (
  seed: u64,
  allowance: u8,
) {
  entered = model.random_job_with_terms(seed)

  // These limits are low enough that a small job's searches are often cut short.
  for work_limit in [100, 400, 1600] {
    plain = decide(entered, work_limit, least_work: 0)
    expect_no_better_alone(plain, none, entered, work_limit)
    for usual in entered.suppliers() {
      asked = Preference { supplier: usual, allowance: Money(allowance) }
      (decided, _) = prefer(plain, asked, entered, work_limit, least_work: 0)
      expect_no_better_alone(decided, usual, entered, work_limit)
    }
  }
}

fn expect_no_better_alone(decided: Decision, usual: Str?, entered: Job, work_limit: Steps) {
  for single in decided.alone {
    if usual != single.supplier and single.floor >= decided.chosen.total { continue }

    own = Job { ..entered, quotes: entered.quotes.filter(each => each.supplier == single.supplier) }
    expect single.order.total <= decide(own, work_limit, least_work: 0).chosen.total
  }
}

// Acme's tile costs 10, and Best's costs 12.
pub fn one_tile() -> Job {
  Job {
    materials: [material("Tile", 1)],
    quotes: [quote("Acme", 0, [offer("Tile", 1, 10)]), quote("Best", 0, [offer("Tile", 1, 12)])],
  }
}

fn judge(choice: Choice, floor: Money, acme_choice: Choice, acme_floor: Money) -> Decision {
  Decision.checked(
    one_tile(),
    answer(found(choice, floor), [
      ("Acme", found(acme_choice, acme_floor)),
      ("Best", found([[0], [1]], floor: 12)),
    ]),
  )
}

test "the search can't hide a cheaper supplier by leaving it out" {
  from_best = found([[0], [1]], floor: 12)
  expect Decision.checked(one_tile(), answer(from_best, [])) fails Flaw.supplier_left_out
  expect Decision.checked(one_tile(), only_from("Best", from_best)) fails Flaw.supplier_left_out
}

test "a wrong answer from the search is refused" {
  expect judge([[1], [0]], 9, [[1], [0]], 10).chosen.total == 10
  expect judge([[0], [1]], 9, [[1], [0]], 10) fails Flaw.worse_than_alone
  expect judge([[1], [0]], 11, [[1], [0]], 10) fails Flaw.wrong_floor
  expect judge([[1], [0]], 9, [[1], [0]], 11) fails Flaw.wrong_floor
  expect judge([[1], [0]], 9, [[0], [1]], 10) fails Flaw.not_alone
}

test "an unfinished search of one supplier only matters if it could beat the plan" {
  expect judge([[1], [0]], 9, [[2], [0]], 10).unsettled().is_empty()
  expect judge([[0], [1]], 9, [[2], [0]], 10).unsettled() is [acme]
    and acme.supplier == "Acme"
    and acme.order.total == 20
    and acme.floor == 10
}

test "a plan that's all one supplier's is listed as theirs, and can't be below their floor" {
  expect judge([[1], [0]], 9, [[2], [0]], 9).alone[0].order.total == 10
  expect judge([[1], [0]], 9, [[2], [0]], 11) fails Flaw.wrong_floor
}

test "an order too large to add up is refused" {
  entered = Job {
    materials: [material("Gold", 100_000_000)],
    quotes: [quote("Acme", 0, [offer("Gold", 0.000001, 1_000_000_000)])],
  }

  expect decide(entered, 100) fails OrderTooLarge {}
}

test "more spare packs than can be measured are refused" {
  barges = Offer { ..offer("Sand", 1_000_000, 0.0001), unit: :m3 }
  acme = quote("Acme", 1_000_000_000, [barges])
  entered = Job {
    materials: [Material { ..material("Sand", 1), unit: :m3 }],
    quotes: [Quote { ..acme, delivery_discounts: [over(900_000_000, 0)] }],
  }

  expect decide(entered, 100_000) fails OrderTooLarge {}
}

test "at the input's limits, the search's answer passes every check, or is too large" (seed: u64) {
  expect_consistent(extremes.random_job(seed), [0, 100, 1000])
}

test "with terms at the input's limits, the answer passes every check, or is too large" (
  seed: u64,
) {
  expect_consistent(extremes.random_job_with_terms(seed), [0, 1000, 20_000])
}

fn expect_consistent(entered: Job, work_limits: [Steps]) {
  var decisions = List<Decision>()
  for work_limit in work_limits {
    answer = Search.propose(entered, work_limit, work_limit)
    expect answer is :ok(_) | :failed(_)
    :ok(proposals) = answer else continue
    decided = Decision.checked(entered, proposals) catch OrderTooLarge {} {
      // Only spare packs that earn a delivery discount can hold too much to measure.
      expect entered.quotes.any(each => not each.delivery_discounts.is_empty())
      continue
    }

    decisions.push(decided)
  }

  // No search finds an order below another's floor.
  for first in decisions {
    for second in decisions {
      expect first.floor <= second.chosen.total
      for at, single in first.alone { expect single.floor <= second.alone[at].order.total }
    }
  }
}
