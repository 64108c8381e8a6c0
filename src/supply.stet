// What the quotes could supply, whatever it costs. This needs no search, so it can be used to check
// that the search hasn't overlooked a supplier. `check_NAME` works out the spec function `NAME` at
// run time.
import time { Date }
import ./coverage
import ./job { Job, Material, Name, Offer, Packs, Quote }
import ./units { Amount }

// How many packs to buy: a row for each of a job's quotes, with a count for each of its offers.
pub type Choice = List<List<Packs>>

pub spec fn fits(choice: Choice, quotes: [Quote]) -> Bool {
  choice.size == quotes.size and every at, quote in quotes { choice[at].size == quote.offers.size }
}

// Every chosen pack is from this supplier's stock.
pub spec fn is_from(choice: Choice, quotes: [Quote], supplier: Str) -> Bool {
  fits(choice, quotes) and every at, quote in quotes {
    are_in_stock(choice[at], quote.offers)
      and (quote.supplier == supplier or every packs in choice[at] { packs == 0 })
  }
}

pub spec fn are_in_stock(counts: [Packs], offers: [Offer]) -> Bool {
  counts.size == offers.size and every at, offer in offers {
    if offer.stock_packs is some(stock) { counts[at] <= stock }
  }
}

pub spec fn is_bought_out(quote: Quote, counts: [Packs], material: Material) -> Bool {
  every at, offer in quote.offers {
    if offer.material == material.name {
      offer.stock_packs is some(stock) and counts.get(at) == stock
    }
  }
}

pub fn check_is_bought_out(quote: Quote, counts: [Packs], material: Material) -> Bool {
  claim result == is_bought_out(quote, counts, material)

  for at, offer in quote.offers {
    if offer.material == material.name and offer.stock_packs != counts[at] { return false }
  }

  true
}

// The chosen packs meet each of the material's needs, with waste, by its deadline.
pub spec fn covers(choice: Choice, quotes: [Quote], material: Material) -> Bool {
  every need in material.needs {
    material.needed_by(need.deadline) <= chosen_by(choice, quotes, material, need.deadline)
  }
}

pub spec fn chosen_by(choice: Choice, quotes: [Quote], material: Material, date: Date) -> Int {
  range_list(0, quotes.size).sum(at => {
    counts = choice.get(at) else []
    if quotes[at].delivery_date <= date {
      chosen_of(counts, quotes[at].offers, material)
    } else {
      0
    }
  })
}

pub spec fn chosen_of(counts: [Packs], offers: [Offer], material: Material) -> Int {
  claim result >= 0
  claim if every packs in counts { packs == 0 } { result == 0 }

  range_list(0, offers.size).sum(at => offers[at].holds(counts.get(at) else 0, material))
}

// The supplier could deliver a pack of each of the group's materials, by that one's last deadline.
pub spec fn may_take(supplier: Str, group: Name, entered: Job) -> Bool {
  every material in entered.materials {
    if material.match_group == group and not material.needs.is_empty() {
      any quote in entered.quotes {
        quote.supplier == supplier
          and (any need in material.needs { quote.delivery_date <= need.deadline })
          and any offer in quote.offers {
            offer.material == material.name and offer.stock_packs != 0
          }
      }
    }
  }
}

pub spec fn has_taker(group: Name, entered: Job) -> Bool {
  any quote in entered.quotes { may_take(quote.supplier, group, entered) }
}

pub fn check_has_taker(group: Name, entered: Job) -> Bool {
  claim result == has_taker(group, entered)

  needed = entered.materials.filter(
    material => material.match_group == group and not material.needs.is_empty()
  )
  entered.suppliers()
    .any(supplier => needed.all(member => has_a_pack(supplier, entered.quotes, member)))
}

fn has_a_pack(supplier: Str, quotes: [Quote], material: Material) -> Bool {
  quotes.any(
    quote => quote.supplier == supplier
      and material.is_in_time(quote.delivery_date)
      and quote.offers.any(offer => offer.material == material.name and offer.stock_packs != 0)
  )
}

// Some choice of one supplier's packs covers everything in the match group.
pub spec fn is_coverable(group: Name, entered: Job) -> Bool {
  any quote in entered.quotes {
    any choice: Choice {
      is_from(choice, entered.quotes, quote.supplier) and every material in entered.materials {
        if material.match_group == group { covers(choice, entered.quotes, material) }
      }
    }
  }
}

pub fn check_is_coverable(group: Name, entered: Job) -> Bool {
  claim if is_coverable(group, entered) { result }

  members = entered.materials.filter(material => material.match_group == group)
  entered.suppliers()
    .any(supplier => members.all(member => can_cover(supplier, entered.quotes, member)))
}

// Whether some choice from this supplier `covers` the material.
pub fn can_cover(supplier: Str, quotes: [Quote], material: Material) -> Bool {
  // No way to cover the material from this supplier is missed.
  claim every choice: Choice {
    if is_from(choice, quotes, supplier) and covers(choice, quotes, material) { result }
  }

  due = coverage.requirements(material)
  material.needs.all(
    need => can_deliver(
      supplier,
      quotes,
      material,
      need.deadline,
      coverage.total_by(due, need.deadline),
    )
  )
}

fn can_deliver(
  supplier: Str,
  quotes: [Quote],
  material: Material,
  date: Date,
  wanted: Amount,
) -> Bool {
  require wanted >= 0
  claim every choice: Choice {
    if is_from(choice, quotes, supplier) and wanted <= chosen_by(choice, quotes, material, date) {
      result
    }
  }

  var missing = wanted
  for at, quote in quotes {
    invariant missing >= 0
    invariant every choice: Choice {
      if missing > 0 and is_from(choice, quotes, supplier) {
        chosen_by(choice, quotes[..at], material, date) <= wanted - missing
      }
    }

    if quote.supplier == supplier and quote.delivery_date <= date {
      missing = beyond_stock(missing, quote.offers, material)
    }
  }

  missing == 0
}

// What's still wanted once all the stock is bought. This counts down, because the sum of the stock
// needn't fit in an Amount.
fn beyond_stock(wanted: Amount, offers: [Offer], material: Material) -> Amount {
  require wanted >= 0
  claim 0 <= result <= wanted
  claim every counts: List<Packs> {
    if result > 0 and are_in_stock(counts, offers) {
      chosen_of(counts, offers, material) <= wanted - result
    }
  }

  var missing = wanted
  for at, offer in offers {
    invariant 0 <= missing <= wanted
    invariant every counts: List<Packs> {
      if are_in_stock(counts, offers) {
        chosen_of(counts, offers[..at], material) <= wanted - missing
      }
    }

    if offer.material != material.name { continue }
    stock = offer.stock_packs else return 0
    size = offer.unit.amount(offer.size)
    if stock > missing / size { return 0 }
    missing -= size * stock
  }

  missing
}
