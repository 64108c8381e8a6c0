// Checks what the search proposes, and chooses the plan to print.
import ./job { Charge, Job, Money }
import ./plan { Flaw, Plan }
import ./search { Proposals, Search, Steps }
import ./supply { Choice }

// Each supplier is searched alone for at least this long, however low the work limit is. One
// whose quotes have terms gets a share of it.
const least_supplier_work = 5_000_000

// A complete order from one supplier, who can't fill the job for less than `floor`.
pub data Alone { supplier: Text, order: Plan, floor: Money }

pub type Decision {
  pub readonly chosen: Plan,
  pub readonly floor: Money,
  pub readonly alone: List<Alone>,
  pub readonly usual_supplier: Text? = none,
  pub readonly extra: Money = 0,  // How much the total rose, to stay with the usual supplier.
}
  claim @floor <= @chosen.total
  claim every single in @alone { @chosen.total <= single.order.total }

  // Nobody is left short when one supplier could have done the whole job.
  claim @alone.is_empty() or @chosen.is_complete()

  // Every supplier who has any complete order at all is compared with the plan.
  claim every quote in @chosen.entered.quotes {
    every choice: Choice {
      if fills_alone(choice, @chosen.entered, quote.supplier) {
        any single in @alone { single.supplier == quote.supplier }
      }
    }
  }

  // What's shown for a supplier is a real, complete order from that supplier.
  claim every single in @alone {
    single.order.entered == @chosen.entered and single.order.is_complete_from(single.supplier)
  }

spec fn fills_alone(choice: Choice, entered: Job, supplier: Str) -> Bool {
  supply.is_from(choice, entered.quotes, supplier)
    and every material in entered.materials { supply.covers(choice, entered.quotes, material) }
}

// If the plan is one supplier's complete order, they're listed at its total.
spec fn Decision.lists_plan(self) -> Bool {
  every single in @alone {
    if @chosen.is_complete_from(single.supplier) { single.order.total == @chosen.total }
  }
}

// The suppliers whose own search ran out of work while it could still have beaten the plan.
pub fn Decision.unsettled(self) -> List<Alone> {
  claim result.is_empty() == every single in @alone { @chosen.total <= single.floor }

  @alone.filter(single => single.floor < @chosen.total)
}

// Makes the supplier's own order the plan, if that adds at most `allowance` to the total.
pub fn Decision.preferring(take self, supplier: Str, allowance: Charge) -> Decision {
  claim result.usual_supplier == supplier and result.chosen.entered == @chosen.entered
  claim result.floor == @floor and identical(result.alone, @alone)
  claim result.extra == result.chosen.total - @chosen.total and 0 <= result.extra <= allowance

  // They're kept whenever they may be, and otherwise the plan stays as it is.
  claim result.chosen.is_complete_from(supplier) or identical(result.chosen, @chosen)
  claim every single in @alone {
    if single.supplier == supplier
        and single.order.total <= @chosen.total + allowance
        and every other in @alone { single.order.total <= other.order.total } {
      result.chosen.is_complete_from(supplier)
    }
  }

  unchanged = Decision { ..self, usual_supplier: supplier, extra: 0 }
  if @chosen.is_complete_from(supplier) { return unchanged }

  usual = @alone.first_where(
    single => single.supplier == supplier and @can_stay_with(single, allowance)
  ) else return unchanged
  Decision { ..unchanged, chosen: usual.order, extra: usual.order.total - @chosen.total }
}

// No allowance lets the plan cost more than another supplier's complete order (rule 6 in NOTES.md).
fn Decision.can_stay_with(self, usual: Alone, allowance: Charge) -> Bool {
  usual.order.total - @chosen.total <= allowance
    and @alone.all(other => usual.order.total <= other.order.total)
}

pub fn decide(
  entered: Job,
  work_limit: Steps,
  least_work: Steps = least_supplier_work,
) -> Decision {
  claim if succeeds { result.chosen.entered == entered }
  claim if succeeds { result.usual_supplier is none and result.extra == 0 }
  claim if succeeds { result.lists_plan() }

  match Search.propose(entered, work_limit, max(work_limit, least_work)) {
    :ok(proposals) => Decision.checked(entered, proposals)
    :failed(too_large) => fail too_large
    :timed_out | :canceled | :malformed => fail NoAnswer {}
  }
}

fn Decision.checked(entered: Job, proposals: Proposals) -> Decision {
  claim if succeeds { result.chosen.entered == entered }
  claim if succeeds { result.usual_supplier is none and result.extra == 0 }
  claim if succeeds { result.lists_plan() }

  floor = proposals.split.floor  // This holds for any order, even one from a single supplier.
  var alone = List<Alone>()
  for supplier, proposal in proposals.alone {
    order = Plan.checked(entered, proposal.choice)
    if not order.is_complete_from(supplier) { fail Flaw.not_alone }

    alone.push(Alone { supplier, order, floor: max(proposal.floor, floor) })
  }

  for supplier in entered.suppliers() {
    if not alone.any(single => single.supplier == supplier)
        and entered.materials.all(
          material => supply.can_cover(supplier, entered.quotes, material)
        ) {
      fail Flaw.supplier_left_out
    }
  }

  chosen = Plan.checked(entered, proposals.split.choice)
  if floor > chosen.total { fail Flaw.wrong_floor }

  if alone.any(single => single.order.total < chosen.total)
      or not (alone.is_empty() or chosen.is_complete()) {
    fail Flaw.worse_than_alone
  }

  Decision { chosen, floor, alone }.with_plan_listed()
}

// The plan may be a better order from one supplier than the search of that supplier alone found.
fn Decision.with_plan_listed(take self) -> Decision {
  claim if succeeds { result.lists_plan() }

  alone = @alone.map(single => {
    if @chosen.is_complete_from(single.supplier) {
      Alone { ..single, order: @chosen }
    } else {
      single
    }
  })

  if alone.any(single => single.floor > single.order.total) { fail Flaw.wrong_floor }
  Decision { ..self, alone }
}
