// Made-up answers from the search, for tests of what's done with them.
import ./job { Money }
import ./search { Proposal, Proposals, Search }
import ./supply { Choice }

pub fn found(take choice: Choice, floor: Money) -> Proposal { Proposal { choice, floor } }

pub fn answer(split: Proposal, alone: [(Str, Proposal)]) -> Proposals {
  Proposals { split, alone: Map.of(alone, ((supplier, own)) => (Text(supplier), own)) }
}

// The plan is this supplier's own order, and nobody else is listed, as in a separate run.
pub fn only_from(supplier: Str, own: Proposal) -> Proposals { answer(own, [(supplier, own)]) }

// The next searches give these answers. Any after them are real.
pub fn queue(answers: [Proposals]) {
  for proposals in answers { Search.propose.answer_next(:ok(proposals)) }
}
