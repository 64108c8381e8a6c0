// A set of purchase orders that keeps the buyer's rules. Nothing is proved about the Python that
// chooses the packs, so they're checked here, and the claims say that no Plan can skip the checks.
part proofs/plan

import ./coverage { Balance }
import ./groups
import ./job { Job, Material, Money, Name, Packs, Quote }
import ./late { NearMiss }
import ./pricing { OrderTooLarge }
import ./purchase { Order }
import ./spares { Spare }
import ./supply { Choice, fits }

pub type Plan {
  pub readonly entered: ProofOnly<Job>,
  pub readonly choice: ProofOnly<Choice>,
  pub readonly orders: List<Order>,
  pub readonly balances: List<Balance>,
  pub readonly total: Money,
  pub readonly group_suppliers: Map<Name, Text>,  // For each match group that's ordered.
  pub readonly near_misses: List<NearMiss>,
  pub readonly spares: List<Spare>,
}
  // The orders are ones that the suppliers quoted for, and the total is what they'll charge.
  claim fits(@choice, @entered.quotes) and are_orders_for(@orders, @entered.quotes, @choice)
  claim every order in @orders { order.is_priced() }
  claim @total.units == @orders.sum(order => order.due())
  claim is_in_stock(@orders)
  claim groups.are_matched(@entered.materials, @orders)
  claim groups.has_whole_sets(@entered.materials, @orders)
  claim is_all_usable(@entered.materials, @orders)

  // Spare packs on a quote with terms pay for themselves, by the amount that's shown.
  claim spares.all_save_money(@orders, @balances)
  claim every spare in @spares { spare.is_right(@orders, @balances) }

  // The supplier that's named for a match group is the one on all of its orders.
  claim groups.are_named_from(@group_suppliers, @entered.materials, @orders)
  claim every material in @entered.materials {
    every order in @orders {
      if order.has(material) and material.match_group is some(group) {
        @group_suppliers.get(group) == order.supplier
      }
    }
  }

  // Every material is accounted for, from these same orders.
  claim @balances.map(balance => balance.material) == @entered.materials
  claim every balance in @balances { balance.has_shortages_of(@orders) }
  claim every balance in @balances { balance.has_leftover_of(@orders) }
  claim has_bought_all_it_can(@balances, @orders, @entered, @choice)

  // A match group is only left short if there's no way for any one supplier to cover it.
  claim every balance in @balances {
    if not balance.shortages.is_empty() and balance.material.match_group is some(group) {
      not supply.is_coverable(group, @entered)
    }
  }

// There's one order for each quote that anything is chosen from, and no other.
spec fn are_orders_for(orders: [Order], quotes: [Quote], choice: Choice) -> Bool {
  require fits(choice, quotes)

  used = quotes_used(choice, quotes.size)
  orders.size == used.size
    and every number, at in used { orders[number].is_for(quotes[at], choice[at]) }
}

spec fn quotes_used(choice: Choice, end: Int) -> [Int] {
  require end <= choice.size

  range_list(0, end).filter(at => choice[at].any(packs => packs > 0))
}

// What can be wrong with a choice of packs. Each means that there's a bug in the search.
pub table Flaw      | description: Str {
  wrong_shape       | "doesn't fit the quotes"
  over_stock        | "orders more than is in stock"
  mismatched        | "splits materials that have to match"
  half_a_set        | "orders part of a match group without the rest"
  unusable          | "orders a material that isn't needed, or that comes too late"
  idle_spare        | "has spare packs that save nothing"
  needless_shortage | "leaves stock unbought while there's a shortage"
  coverable_group   | "leaves a match group short that one supplier could cover"
}

pub fn Plan.checked(entered: Job, choice: Choice) -> Plan {
  claim if succeeds { result.entered == entered and result.choice == choice }

  if choice.map(row => row.size) != entered.quotes.map(quote => quote.offers.size) {
    fail Flaw.wrong_shape
  }

  var orders = List<Order>()
  for at, quote in entered.quotes {
    invariant orders.size == quotes_used(choice, at).size
    invariant every number, used in quotes_used(choice, at) {
      orders[number].is_for(entered.quotes[used], choice[used])
    }

    if choice[at].any(packs => packs > 0) { orders.push(Order.new(quote, choice[at])) }
  }

  cents = orders.sum(order => order.cents())
  total = Money.units(Int.of(cents) else fail OrderTooLarge {})
  if not purchase.are_measurable(orders) { fail OrderTooLarge {} }

  var balances = List<Balance>()
  for at, material in entered.materials {
    invariant balances.map(balance => balance.material) == entered.materials[..at]

    balances.push(Balance.new(material, orders))
  }

  if not is_in_stock(orders) { fail Flaw.over_stock }
  if not groups.check_are_matched(entered.materials, orders) { fail Flaw.mismatched }

  group_suppliers = groups.suppliers_by_group(entered.materials, orders)
  if not groups.check_has_whole_sets(entered.materials, orders, group_suppliers) {
    fail Flaw.half_a_set
  }

  if not check_has_bought_all_it_can(balances, orders, entered, choice) {
    fail Flaw.needless_shortage
  }

  if groups.left_short(balances).any(group => supply.check_is_coverable(group, entered)) {
    fail Flaw.coverable_group
  }

  if not is_all_usable(entered.materials, orders) { fail Flaw.unusable }

  Plan {
    entered: proof_only(entered),
    choice: proof_only(choice),
    orders,
    balances,
    total,
    group_suppliers,
    near_misses: late.near_misses(balances, entered.quotes, choice, group_suppliers),
    spares: spares.justified(orders, balances) else fail Flaw.idle_spare,
  }
}

pub fn Plan.is_complete(self) -> Bool {
  claim result == every balance in @balances { balance.shortages.is_empty() }

  // A plan that's called complete never leaves the buyer waiting.
  claim if result {
    every material in @entered.materials {
      every need in material.needs {
        material.needed_by(need.deadline) <= coverage.delivered_by(material, @orders, need.deadline)
      }
    }
  }

  @balances.all(balance => balance.shortages.is_empty())
}

pub fn Plan.is_complete_from(self, supplier: Str) -> Bool {
  claim result == (@is_complete() and every order in @orders { order.supplier == supplier })

  @is_complete() and @orders.all(order => order.supplier == supplier)
}

fn is_in_stock(orders: [Order]) -> Bool {
  claim result == every order in orders {
    every line in order.lines {
      if line.offer.stock_packs is some(stock) { line.packs <= stock }
    }
  }

  orders.all(
    order => order.lines.all(line => line.packs <= (line.offer.stock_packs else line.packs))
  )
}

// Nothing is ordered that has no needs, or that would arrive after its last deadline.
fn is_all_usable(materials: [Material], orders: [Order]) -> Bool {
  claim result == every material in materials {
    every order in orders {
      if order.has(material) {
        any need in material.needs { order.delivery_date <= need.deadline }
      }
    }
  }

  materials.all(
    material => orders.all(
      order => material.is_in_time(order.delivery_date) or not order.has(material)
    )
  )
}

// A quote that's in time for a shortage has none of the material left, or else wouldn't match, or
// the material is in a match group that no supplier may take.
spec fn has_bought_all_it_can(
  balances: [Balance],
  orders: [Order],
  entered: Job,
  choice: Choice,
) -> Bool {
  choice.size == entered.quotes.size and every balance in balances {
    every short in balance.shortages {
      every at, quote in entered.quotes {
        quote.delivery_date > short.date
          or supply.is_bought_out(quote, choice[at], balance.material)
          or groups.would_mismatch(quote.supplier, balance.material, entered.materials, orders)
          or (balance.material.match_group is some(group) and not supply.has_taker(group, entered))
      }
    }
  }
}

fn check_has_bought_all_it_can(
  balances: [Balance],
  orders: [Order],
  entered: Job,
  choice: Choice,
) -> Bool {
  require choice.size == entered.quotes.size
  proved require every balance in balances { coverage.are_in_order(balance.shortages) }
  claim result == has_bought_all_it_can(balances, orders, entered, choice)

  var unorderable = groups.left_short(balances)
  unorderable.retain(group => not supply.check_has_taker(group, entered))
  for balance in balances {
    latest = balance.shortages.last() else continue
    if balance.material.match_group is some(group) and unorderable.has(group) { continue }
    for at, quote in entered.quotes {
      if quote.delivery_date <= latest.date
          and not supply.check_is_bought_out(quote, choice[at], balance.material)
          and not groups.check_would_mismatch(
            quote.supplier, balance.material, entered.materials, orders,
          ) {
        return false
      }
    }
  }

  true
}
