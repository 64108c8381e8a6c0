// Finds the quotes that just miss a shortage's deadline. They're only reported, and never ordered.
import time { Date }
import ./coverage { Balance }
import ./job { Day, Material, Name, Quote }
import ./supply { Choice }

pub data NearMiss { material: Name, deadline: Date, supplier: Name, arrives: Day }

// For each shortage in turn, the earliest quote after its deadline that could still be used.
pub fn near_misses(
  balances: [Balance],
  quotes: [Quote],
  choice: Choice,
  group_suppliers: Map<Name, Text>,
) -> List<NearMiss> {
  require choice.size == quotes.size

  var misses = List<NearMiss>()
  for balance in balances {
    material = balance.material
    only = if material.match_group is some(group) { group_suppliers.get(group) } else { none }
    for short in balance.shortages {
      at = earliest_after(short.date, material, only, quotes, choice) else continue
      misses.push(NearMiss {
        material: material.name,
        deadline: short.date,
        supplier: quotes[at].supplier,
        arrives: quotes[at].delivery_date,
      })
    }
  }

  misses
}

// Returns the quote's position in the job. With `only`, no other supplier's quotes count.
fn earliest_after(
  deadline: Date,
  material: Material,
  only: Text?,
  quotes: [Quote],
  choice: Choice,
) -> Int? {
  require choice.size == quotes.size

  var earliest: Int? = none
  for at, quote in quotes {
    if quote.delivery_date <= deadline or (only is some(name) and name != quote.supplier) {
      continue
    }

    if earliest is some(best) and quotes[best].delivery_date <= quote.delivery_date { continue }
    if not supply.check_is_bought_out(quote, choice[at], material) { earliest = at }
  }

  earliest
}
