import ./answers { answer, found, only_from }
import ./extremes
import ./pricing { OrderTooLarge }
import ./samples { material, offer, quote }
import ./search { Search, Steps }

// Acme's tile costs 10, and Best's costs 12.
pub fn one_tile() -> Job {
  Job {
    materials: [material("Tile", 1)],
    quotes: [quote("Acme", 0, [offer("Tile", 1, 10)]), quote("Best", 0, [offer("Tile", 1, 12)])],
  }
}

fn judge(choice: Choice, floor: Money, acme_choice: Choice, acme_floor: Money) -> Decision {
  Decision.checked(
    one_tile(),
    answer(found(choice, floor), [
      ("Acme", found(acme_choice, acme_floor)),
      ("Best", found([[0], [1]], floor: 12)),
    ]),
  )
}

test "the search can't hide a cheaper supplier by leaving it out" {
  from_best = found([[0], [1]], floor: 12)
  expect Decision.checked(one_tile(), answer(from_best, [])) fails Flaw.supplier_left_out
  expect Decision.checked(one_tile(), only_from("Best", from_best)) fails Flaw.supplier_left_out
}

test "a wrong answer from the search is refused" {
  expect judge([[1], [0]], 9, [[1], [0]], 10).chosen.total == 10
  expect judge([[0], [1]], 9, [[1], [0]], 10) fails Flaw.worse_than_alone
  expect judge([[1], [0]], 11, [[1], [0]], 10) fails Flaw.wrong_floor
  expect judge([[1], [0]], 9, [[1], [0]], 11) fails Flaw.wrong_floor
  expect judge([[1], [0]], 9, [[0], [1]], 10) fails Flaw.not_alone
}

test "an unfinished search of one supplier only matters if it could beat the plan" {
  expect judge([[1], [0]], 9, [[2], [0]], 10).unsettled().is_empty()
  expect judge([[0], [1]], 9, [[2], [0]], 10).unsettled() is [acme]
    and acme.supplier == "Acme"
    and acme.order.total == 20
    and acme.floor == 10
}

test "a plan that's all one supplier's is listed as theirs, and can't be below their floor" {
  expect judge([[1], [0]], 9, [[2], [0]], 9).alone[0].order.total == 10
  expect judge([[1], [0]], 9, [[2], [0]], 11) fails Flaw.wrong_floor
}

test "at the input's limits, the search's answer passes every check, or is too large" (seed: u64) {
  expect_consistent(extremes.random_job(seed), [0, 100, 1000])
}

test "with terms at the input's limits, the answer passes every check, or is too large" (
  seed: u64,
) {
  expect_consistent(extremes.random_job_with_terms(seed), [0, 1000, 20_000])
}

fn expect_consistent(entered: Job, work_limits: [Steps]) {
  var decisions = List<Decision>()
  for work_limit in work_limits {
    answer = Search.propose(entered, work_limit, work_limit)
    expect answer is :ok(_) | :failed(_)
    :ok(proposals) = answer else continue
    decided = Decision.checked(entered, proposals) catch OrderTooLarge {} {
      // Only spare packs that earn a delivery discount can hold too much to measure.
      expect entered.quotes.any(each => not each.delivery_discounts.is_empty())
      continue
    }

    decisions.push(decided)
  }

  // No search finds an order below another's floor.
  for first in decisions {
    for second in decisions {
      expect first.floor <= second.chosen.total
      for at, single in first.alone { expect single.floor <= second.alone[at].order.total }
    }
  }
}
