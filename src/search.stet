// Asks Python which packs to buy. search.py answers the port, with the code in splitter/.
import ./job { Job, Money }
import ./pricing { OrderTooLarge }
import ./supply { Choice }

pub type Steps = Int where it >= 0

// The best order that a search found, and a cost that none of those it was looking for is below.
pub data Proposal { choice: Choice, floor: Money }

pub data Proposals {
  split: Proposal,
  alone: Map<Text, Proposal>,  // For each supplier who can fill the whole job.
}

pub port Search {
  propose(entered: Job, split_limit: Steps, supplier_limit: Steps) readonly within forever
    -> ok(Proposals) | failed(OrderTooLarge)
}
