// Asks Python which packs to buy. search.py answers the port, with the code in splitter/.
import ./job { Job }
import ./plan { Choice }

pub port Search {
  propose(entered: Job) readonly within forever -> Choice
}
