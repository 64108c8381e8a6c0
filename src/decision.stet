// Checks what the search proposes, and sets the plan beside each single supplier's order.
import ./job { Job, Money }
import ./plan { Plan }
import ./search { Proposals }
import ./supply { Choice }

// A complete order from one supplier, who can't fill the job for less than `floor`.
pub data Alone {
  supplier: Text,
  order: Plan,
  floor: Money,
  has_run_separately: Bool,  // The whole search has been run on just this supplier's quotes.
}

pub type Decision {
  pub readonly chosen: Plan,
  pub readonly floor: Money,
  pub readonly alone: List<Alone>,
}
  claim @floor <= @chosen.total
  claim every single in @alone { @chosen.total <= single.order.total }

  // Nobody is left short when one supplier could have done the whole job.
  claim @alone.is_empty() or @chosen.is_complete()

  // Every supplier who has any complete order at all is compared with the plan.
  claim every quote in @chosen.entered.quotes {
    every choice: Choice {
      if fills_alone(choice, @chosen.entered, quote.supplier) {
        any single in @alone { single.supplier == quote.supplier }
      }
    }
  }

  // What's shown for a supplier is a real, complete order from that supplier.
  claim every single in @alone {
    single.order.entered == @chosen.entered and single.order.is_complete_from(single.supplier)
  }

spec fn fills_alone(choice: Choice, entered: Job, supplier: Str) -> Bool {
  supply.is_from(choice, entered.quotes, supplier)
    and every material in entered.materials { supply.covers(choice, entered.quotes, material) }
}

// If the plan is one supplier's complete order, they're listed at its total.
pub spec fn Decision.lists_plan(self) -> Bool {
  every single in @alone {
    if @chosen.is_complete_from(single.supplier) { single.order.total == @chosen.total }
  }
}

pub spec fn Decision.lists_no_more_than(self, earlier: Decision) -> Bool {
  @alone.size == earlier.alone.size
    and every at, single in @alone { single.order.total <= earlier.alone[at].order.total }
}

// What can be wrong with an answer whose plans are each valid. Each means a bug in the search.
pub table Flaw      | description: Str {
  not_alone         | "has a single supplier's order that's incomplete or shared"
  supplier_left_out | "leaves out a supplier who could fill the whole job"
  worse_than_alone  | "is worse than a single supplier's order"
  wrong_floor       | "costs less than its own floor"
}

pub fn Decision.checked(entered: Job, proposals: Proposals) -> Decision {
  claim if succeeds { result.chosen.entered == entered }
  claim if succeeds { result.lists_plan() }

  // Only a job with one supplier is its own separate run.
  claim if succeeds {
    every single in result.alone {
      single.has_run_separately
        == every quote in entered.quotes { quote.supplier == single.supplier }
    }
  }

  floor = proposals.split.floor  // This holds for any order, even one from a single supplier.
  var alone = List<Alone>()
  for supplier, proposal in proposals.alone {
    order = Plan.checked(entered, proposal.choice)
    if not order.is_complete_from(supplier) { fail Flaw.not_alone }

    alone.push(Alone {
      supplier,
      order,
      floor: max(proposal.floor, floor),
      has_run_separately: entered.quotes.all(quote => quote.supplier == supplier),
    })
  }

  for supplier in entered.suppliers() {
    if not alone.any(single => single.supplier == supplier)
        and entered.materials.all(
          material => supply.can_cover(supplier, entered.quotes, material)
        ) {
      fail Flaw.supplier_left_out
    }
  }

  chosen = Plan.checked(entered, proposals.split.choice)
  if floor > chosen.total { fail Flaw.wrong_floor }

  if alone.any(single => single.order.total < chosen.total)
      or not (alone.is_empty() or chosen.is_complete()) {
    fail Flaw.worse_than_alone
  }

  Decision { chosen, floor, alone }.with_plan_listed()
}

// The suppliers whose own search ran out of work while it could still have beaten the plan.
pub fn Decision.unsettled(self) -> List<Alone> {
  claim result.is_empty() == every single in @alone { @chosen.total <= single.floor }

  @alone.filter(single => single.floor < @chosen.total)
}

// Makes a listed order the plan, though it may cost more. No other listed order can be cheaper.
pub fn Decision.choosing_listed(take self, at: Int) -> Decision {
  proved require 0 <= at < @alone.size
  proved require every other in @alone { @alone[at].order.total <= other.order.total }
  claim identical(result.chosen, @alone[at].order)
  claim result.floor == @floor and identical(result.alone, @alone)

  Decision { ..self, chosen: @alone[at].order }
}

// Lists a supplier's improved order, and makes that the plan if it's cheaper.
pub fn Decision.with_improved(take self, at: Int, take better: Alone) -> Decision {
  proved require 0 <= at < @alone.size and better.supplier == @alone[at].supplier
  proved require better.order.entered == @chosen.entered
  proved require better.order.is_complete_from(better.supplier)
  proved require better.order.total <= @alone[at].order.total and better.floor >= @alone[at].floor
  claim if succeeds {
    result.chosen.entered == @chosen.entered and result.lists_plan()
  }

  claim if succeeds { result.lists_no_more_than(self) }

  // A supplier who couldn't beat the plan doesn't change it.
  claim if succeeds and @alone[at].floor >= @chosen.total { identical(result.chosen, @chosen) }
  claim if succeeds {
    every place, single in result.alone {
      single.has_run_separately
          == (if place == at {
            better.has_run_separately
          } else {
            @alone[place].has_run_separately
          })
        and single.floor >= @alone[place].floor
    }
  }

  var alone = @alone
  alone[at] = better
  chosen = if alone[at].order.total < @chosen.total { alone[at].order } else { @chosen }
  if @floor > chosen.total { fail Flaw.wrong_floor }
  Decision { ..self, chosen, alone }.with_plan_listed()
}

// The plan may be a better order from one supplier than the search of that supplier alone found.
fn Decision.with_plan_listed(take self) -> Decision {
  claim if succeeds { result.lists_plan() }

  alone = @alone.map(single => {
    if @chosen.is_complete_from(single.supplier) {
      Alone { ..single, order: @chosen }
    } else {
      single
    }
  })

  if alone.any(single => single.floor > single.order.total) { fail Flaw.wrong_floor }
  Decision { ..self, alone }
}
