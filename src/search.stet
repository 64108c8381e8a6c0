// Asks Python which packs to buy. search.py answers the port, with the code in splitter/.
import ./job { Job, Money }
import ./plan { Choice }

pub type Steps = Int where it >= 0

// The best order that a search found, and a cost that none of those it was looking for is below.
pub data Proposal { choice: Choice, floor: Money }

pub port Search {
  propose(entered: Job, work_limit: Steps) readonly within forever -> Proposal
}
