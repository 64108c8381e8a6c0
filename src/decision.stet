// Checks what the search proposes, and chooses the plan to print.
import ./job { Job, Money, Quote }
import ./plan { Flaw, Plan }
import ./preference { Preference, Stay }
import ./search { Proposals, Search, Steps }
import ./supply { Choice }

// Each supplier is searched alone for at least this long, however low the work limit is. One
// whose quotes have terms gets a share of it at first, and all of it in a separate run.
const least_supplier_work = 5_000_000

// A complete order from one supplier, who can't fill the job for less than `floor`.
pub data Alone {
  supplier: Text,
  order: Plan,
  floor: Money,
  has_run_separately: Bool,  // The whole search has been run on just this supplier's quotes.
}

pub type Decision {
  pub readonly chosen: Plan,
  pub readonly floor: Money,
  pub readonly alone: List<Alone>,
}
  claim @floor <= @chosen.total
  claim every single in @alone { @chosen.total <= single.order.total }

  // Nobody is left short when one supplier could have done the whole job.
  claim @alone.is_empty() or @chosen.is_complete()

  // Every supplier who has any complete order at all is compared with the plan.
  claim every quote in @chosen.entered.quotes {
    every choice: Choice {
      if fills_alone(choice, @chosen.entered, quote.supplier) {
        any single in @alone { single.supplier == quote.supplier }
      }
    }
  }

  // What's shown for a supplier is a real, complete order from that supplier.
  claim every single in @alone {
    single.order.entered == @chosen.entered and single.order.is_complete_from(single.supplier)
  }

spec fn fills_alone(choice: Choice, entered: Job, supplier: Str) -> Bool {
  supply.is_from(choice, entered.quotes, supplier)
    and every material in entered.materials { supply.covers(choice, entered.quotes, material) }
}

// If the plan is one supplier's complete order, they're listed at its total.
spec fn Decision.lists_plan(self) -> Bool {
  every single in @alone {
    if @chosen.is_complete_from(single.supplier) { single.order.total == @chosen.total }
  }
}

// The suppliers whose own search ran out of work while it could still have beaten the plan.
pub fn Decision.unsettled(self) -> List<Alone> {
  claim result.is_empty() == every single in @alone { @chosen.total <= single.floor }

  @alone.filter(single => single.floor < @chosen.total)
}

// Makes a listed order the plan, though it may cost more. No other listed order can be cheaper.
pub fn Decision.choosing_listed(take self, at: Int) -> Decision {
  proved require 0 <= at < @alone.size
  proved require every other in @alone { @alone[at].order.total <= other.order.total }
  claim identical(result.chosen, @alone[at].order)
  claim result.floor == @floor and identical(result.alone, @alone)

  Decision { ..self, chosen: @alone[at].order }
}

// The usual supplier, and any who might beat this total, has a finished search or a separate run.
pub spec fn has_needed_runs(alone: [Alone], total: Money, usual: Text?) -> Bool {
  every single in alone {
    if usual == single.supplier or single.floor < total {
      single.has_run_separately or single.order.total <= single.floor
    }
  }
}

// The position of a listed order that matters, and that deleting the other quotes might improve.
fn next_to_run(decided: Decision, preference: Preference?) -> Int? {
  claim (result is none)
    == if preference is some(asked) {
      has_needed_runs(decided.alone, asked.total(decided), asked.supplier)
    } else {
      has_needed_runs(decided.alone, decided.chosen.total, none)
    }

  claim if result is some(at) {
    0 <= at < decided.alone.size and not decided.alone[at].has_run_separately
  }

  to_beat = if preference is some(asked) { asked.total(decided) } else { decided.chosen.total }
  decided.alone.find_where(
    single => not single.has_run_separately
      and single.floor < single.order.total
      and (preference?.supplier == single.supplier or single.floor < to_beat)
  )
}

spec fn Decision.lists_no_more_than(self, earlier: Decision) -> Bool {
  @alone.size == earlier.alone.size
    and every at, single in @alone { single.order.total <= earlier.alone[at].order.total }
}

pub fn decide(
  entered: Job,
  work_limit: Steps,
  least_work: Steps = least_supplier_work,
) -> Decision {
  claim if succeeds { result.chosen.entered == entered }
  claim if succeeds { result.lists_plan() and next_to_run(result, none) is none }

  first = Decision.checked(entered, propose(entered, work_limit, least_work))
  with_needed_runs(first, none, entered, work_limit, least_work)
}

// Applies the preference, once the listed orders that it depends on have had their separate runs.
pub fn prefer(
  take plain: Decision,
  preference: Preference,
  entered: Job,
  work_limit: Steps,
  least_work: Steps = least_supplier_work,
) -> (Decision, Stay) {
  proved require plain.chosen.entered == entered and next_to_run(plain, none) is none
  claim if succeeds { result.0.chosen.entered == entered }

  preference.apply(with_needed_runs(plain, preference, entered, work_limit, least_work))
}

fn with_needed_runs(
  take first: Decision,
  preference: Preference?,
  entered: Job,
  work_limit: Steps,
  least_work: Steps,
) -> Decision {
  proved require first.chosen.entered == entered
  claim if succeeds {
    result.chosen.entered == entered and result.lists_no_more_than(first)
  }

  claim if succeeds { next_to_run(result, preference) is none }
  claim if succeeds and first.lists_plan() { result.lists_plan() }

  // The runs that only a preference calls for don't change the plan.
  claim if succeeds and next_to_run(first, none) is none { identical(result.chosen, first.chosen) }

  spec start = first
  var decided = first
  while next_to_run(decided, preference) is some(at) {
    invariant decided.chosen.entered == entered and decided.lists_no_more_than(start)
    invariant if next_to_run(start, none) is none {
      identical(decided.chosen, start.chosen) and next_to_run(decided, none) is none
    }

    decided = decided.with_separate_run(at, entered, work_limit, least_work)
  }

  decided
}

fn propose(entered: Job, work_limit: Steps, least_work: Steps) -> Proposals {
  match Search.propose(entered, work_limit, max(work_limit, least_work)) {
    :ok(proposals) => proposals
    :failed(too_large) => fail too_large
    :timed_out | :canceled | :malformed => fail NoAnswer {}
  }
}

// Lists what a separate run finds for one supplier, and makes that the plan if it's cheaper.
fn Decision.with_separate_run(
  take self,
  at: Int,
  entered: Job,
  work_limit: Steps,
  least_work: Steps,
) -> Decision {
  proved require @chosen.entered == entered
  claim if succeeds { result.chosen.entered == entered and result.lists_plan() }
  claim if succeeds { result.lists_no_more_than(self) }

  // A supplier who couldn't beat the plan doesn't change it.
  claim if succeeds and @alone[at].floor >= @chosen.total { identical(result.chosen, @chosen) }
  claim if succeeds {
    every place, single in result.alone {
      single.has_run_separately == (place == at or @alone[place].has_run_separately)
        and single.floor >= @alone[place].floor
    }
  }

  var alone = @alone
  alone[at] = alone[at].run_separately(entered, work_limit, least_work)
  chosen = if alone[at].order.total < @chosen.total { alone[at].order } else { @chosen }
  if @floor > chosen.total { fail Flaw.wrong_floor }
  Decision { ..self, chosen, alone }.with_plan_listed()
}

// This asks just what the command would, if everyone else's quotes were deleted from the job.
fn Alone.run_separately(self, entered: Job, work_limit: Steps, least_work: Steps) -> Alone {
  claim if succeeds { result.supplier == @supplier and result.has_run_separately }
  claim if succeeds {
    result.order.total <= @order.total and result.floor >= @floor
  }

  claim if succeeds {
    identical(result.order, @order)
      or (result.order.entered == entered and result.order.is_complete_from(@supplier))
  }

  claim if succeeds {
    any propose(own, limit, _) returned _ {
      limit == work_limit
        and own.materials == entered.materials
        and own.quotes == entered.quotes.filter(quote => quote.supplier == @supplier)
    }
  }

  own_quotes = entered.quotes.filter(quote => quote.supplier == @supplier)
  proposals = propose(Job { ..entered, quotes: own_quotes }, work_limit, least_work)
  first_search = proposals.alone.get(@supplier) else fail Flaw.supplier_left_out
  found = Plan.checked(entered, among_all(proposals.split.choice, @supplier, entered.quotes))
  if not found.is_complete_from(@supplier) { fail Flaw.not_alone }

  Alone {
    supplier: @supplier,
    order: if found.total < @order.total { found } else { @order },
    floor: max(@floor, max(first_search.floor, proposals.split.floor)),
    has_run_separately: true,
  }
}

// Turns a choice from one supplier's quotes into a choice from all of them.
fn among_all(own: Choice, supplier: Str, quotes: [Quote]) -> Choice {
  var rows = own.reversed()
  quotes.map(quote => {
    if quote.supplier != supplier { return quote.offers.map(_ => 0) }
    rows.pop() else fail Flaw.wrong_shape
  })
}

pub fn Decision.checked(entered: Job, proposals: Proposals) -> Decision {
  claim if succeeds { result.chosen.entered == entered }
  claim if succeeds { result.lists_plan() }

  // Only a job with one supplier is its own separate run.
  claim if succeeds {
    every single in result.alone {
      single.has_run_separately
        == every quote in entered.quotes { quote.supplier == single.supplier }
    }
  }

  floor = proposals.split.floor  // This holds for any order, even one from a single supplier.
  var alone = List<Alone>()
  for supplier, proposal in proposals.alone {
    order = Plan.checked(entered, proposal.choice)
    if not order.is_complete_from(supplier) { fail Flaw.not_alone }

    alone.push(Alone {
      supplier,
      order,
      floor: max(proposal.floor, floor),
      has_run_separately: entered.quotes.all(quote => quote.supplier == supplier),
    })
  }

  for supplier in entered.suppliers() {
    if not alone.any(single => single.supplier == supplier)
        and entered.materials.all(
          material => supply.can_cover(supplier, entered.quotes, material)
        ) {
      fail Flaw.supplier_left_out
    }
  }

  chosen = Plan.checked(entered, proposals.split.choice)
  if floor > chosen.total { fail Flaw.wrong_floor }

  if alone.any(single => single.order.total < chosen.total)
      or not (alone.is_empty() or chosen.is_complete()) {
    fail Flaw.worse_than_alone
  }

  Decision { chosen, floor, alone }.with_plan_listed()
}

// The plan may be a better order from one supplier than the search of that supplier alone found.
fn Decision.with_plan_listed(take self) -> Decision {
  claim if succeeds { result.lists_plan() }

  alone = @alone.map(single => {
    if @chosen.is_complete_from(single.supplier) {
      Alone { ..single, order: @chosen }
    } else {
      single
    }
  })

  if alone.any(single => single.floor > single.order.total) { fail Flaw.wrong_floor }
  Decision { ..self, alone }
}
