import ./answers { answer, found }
import ./decision { one_tile }
import ./job { Job }
import ./request { Request }
import ./samples { material, offer, quote }

fn preferring(plain: Decision, supplier: Str, allowance: Charge) -> (Decision, Stay) {
  Preference { supplier, allowance }.apply(plain)
}

// A split costs 20. Alone, Acme and City each cost 23, Best costs 25, and Dale has no trim.
fn tile_and_trim() -> Job {
  Job {
    materials: [material("Tile", 1), material("Trim", 1)],
    quotes: [
      quote("Acme", 0, [offer("Tile", 1, 10), offer("Trim", 1, 13)]),
      quote("Best", 0, [offer("Tile", 1, 15), offer("Trim", 1, 10)]),
      quote("City", 0, [offer("Tile", 1, 11), offer("Trim", 1, 12)]),
      quote("Dale", 0, [offer("Tile", 1, 11)]),
    ],
  }
}

test "the usual supplier is kept for up to the allowance, even if another ties with them" {
  usual = each("Acme", "City")
  split = Request(tile_and_trim(), 1000).decide()
  (kept, stay) = preferring(split, usual, each(3, 1_000_000_000))
  expect kept.chosen.is_complete_from(usual) and kept.chosen.total == 23 and stay.extra == 3

  (too_dear, refused) = preferring(split, usual, 2.99)
  expect too_dear.chosen.orders == split.chosen.orders and refused.extra == 0
}

test "no allowance keeps a supplier who's dearer than another alone, or can't fill the job" {
  split = Request(tile_and_trim(), 1000).decide()
  (decided, stay) = preferring(split, each("Best", "Dale"), 1_000_000_000)
  expect decided.chosen.orders == split.chosen.orders and stay.extra == 0
}

test "a tie with the plan goes to the usual supplier, with no allowance" {
  usual = each("Acme", "Best")
  var entered = one_tile()
  entered.quotes[1].offers[0].price = 10
  (kept, stay) = preferring(Request(entered, 1000).decide(), usual, 0)
  expect kept.chosen.is_complete_from(usual) and stay.extra == 0
}

test "a plan that's already the usual supplier's isn't swapped for a dearer order of theirs" {
  only_acme = Job { ..one_tile(), quotes: [quote("Acme", 0, [offer("Tile", 1, 10)])] }
  proposals = answer(found([[1]], floor: 10), [("Acme", found([[2]], floor: 10))])
  decided = Decision.checked(only_acme, proposals)
  (kept, stay) = preferring(decided, "Acme", 100)
  expect kept.chosen.total == 10 and stay.extra == 0
}
