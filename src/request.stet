// Runs the searches that a job needs: one of all its quotes, and then any separate runs, which are
// of just one supplier's.
import ./decision { Alone, Decision }
import ./job { Job, Money, Quote }
import ./plan { Plan }
import ./preference { Preference, Stay }
import ./search { Proposals, Search, Steps }
import ./supply { Choice }

// A job, and how much work its searches may do.
pub type Request {
  pub readonly entered: Job,
  pub readonly work_limit: Steps,

  // Each supplier is searched alone for at least this long, however low the work limit is. One
  // whose quotes have terms gets a share of it at first, and all of it in a separate run. Only a
  // test varies it, to cut a small job's searches short.
  least_supplier_work: Steps = 5_000_000,
}

pub fn Request.new(take entered: Job, work_limit: Steps) -> Request {
  Request { entered, work_limit }
}

// The decision without --prefer.
pub fn Request.decide(self) -> Decision {
  claim if succeeds { result.chosen.entered == @entered }
  claim if succeeds { result.lists_plan() and next_to_run(result, none) is none }

  @with_needed_runs(Decision.checked(@entered, @propose()), none)
}

// Applies a preference to what `decide` returned, once the listed orders that it depends on have
// had their separate runs.
pub fn Request.prefer(self, take plain: Decision, preference: Preference) -> (Decision, Stay) {
  proved require plain.chosen.entered == @entered and next_to_run(plain, none) is none
  claim if succeeds { result.0.chosen.entered == @entered }

  preference.apply(@with_needed_runs(plain, preference))
}

fn Request.propose(self) -> Proposals {
  match Search.propose(@entered, @work_limit, max(@work_limit, @least_supplier_work)) {
    :ok(proposals) => proposals
    :failed(too_large) => fail too_large
    :timed_out | :canceled | :malformed => fail NoAnswer {}
  }
}

fn Request.with_needed_runs(self, take first: Decision, preference: Preference?) -> Decision {
  proved require first.chosen.entered == @entered
  claim if succeeds {
    result.chosen.entered == @entered and result.lists_no_more_than(first)
  }

  claim if succeeds { next_to_run(result, preference) is none }
  claim if succeeds and first.lists_plan() { result.lists_plan() }

  // The runs that only a preference calls for don't change the plan.
  claim if succeeds and next_to_run(first, none) is none { identical(result.chosen, first.chosen) }

  spec start = first
  var decided = first
  while next_to_run(decided, preference) is some(at) {
    invariant decided.chosen.entered == @entered and decided.lists_no_more_than(start)
    invariant if next_to_run(start, none) is none {
      identical(decided.chosen, start.chosen) and next_to_run(decided, none) is none
    }

    better = @run_separately(decided.alone[at])
    decided = decided.with_improved(at, better)
  }

  decided
}

// The usual supplier, and any who might beat this total, has a finished search or a separate run.
pub spec fn has_needed_runs(alone: [Alone], total: Money, usual: Text?) -> Bool {
  every single in alone {
    if usual == single.supplier or single.floor < total {
      single.has_run_separately or single.order.total <= single.floor
    }
  }
}

// The position of a listed order that matters, and that deleting the other quotes might improve.
fn next_to_run(decided: Decision, preference: Preference?) -> Int? {
  claim (result is none)
    == if preference is some(asked) {
      has_needed_runs(decided.alone, asked.total(decided), asked.supplier)
    } else {
      has_needed_runs(decided.alone, decided.chosen.total, none)
    }

  claim if result is some(at) {
    0 <= at < decided.alone.size and not decided.alone[at].has_run_separately
  }

  to_beat = if preference is some(asked) { asked.total(decided) } else { decided.chosen.total }
  decided.alone.find_where(
    single => not single.has_run_separately
      and single.floor < single.order.total
      and (preference?.supplier == single.supplier or single.floor < to_beat)
  )
}

// This asks just what the command would, if everyone else's quotes were deleted from the job.
fn Request.run_separately(self, listed: Alone) -> Alone {
  claim if succeeds {
    result.supplier == listed.supplier and result.has_run_separately
  }

  claim if succeeds {
    result.order.total <= listed.order.total and result.floor >= listed.floor
  }

  claim if succeeds {
    identical(result.order, listed.order)
      or (result.order.entered == @entered and result.order.is_complete_from(listed.supplier))
  }

  claim if succeeds {
    any Request.propose(own) returned _ {
      own.work_limit == @work_limit
        and own.entered.materials == @entered.materials
        and own.entered.quotes == @entered.quotes.filter(quote => quote.supplier == listed.supplier)
    }
  }

  supplier = listed.supplier
  own_quotes = @entered.quotes.filter(quote => quote.supplier == supplier)
  proposals = Request { ..self, entered: Job { ..@entered, quotes: own_quotes } }.propose()
  first_search = proposals.alone.get(supplier) else fail decision.Flaw.supplier_left_out
  found = Plan.checked(@entered, among_all(proposals.split.choice, supplier, @entered.quotes))
  if not found.is_complete_from(supplier) { fail decision.Flaw.not_alone }

  Alone {
    supplier,
    order: if found.total < listed.order.total { found } else { listed.order },
    floor: max(listed.floor, max(first_search.floor, proposals.split.floor)),
    has_run_separately: true,
  }
}

// Turns a choice from one supplier's quotes into a choice from all of them.
fn among_all(own: Choice, supplier: Str, quotes: [Quote]) -> Choice {
  var rows = own.reversed()
  quotes.map(quote => {
    if quote.supplier != supplier { return quote.offers.map(_ => 0) }
    rows.pop() else fail plan.Flaw.wrong_shape
  })
}
