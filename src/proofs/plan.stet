// Lemmas that relate a plan's orders to the choice that they were made from.
part of plan

import time

// The claims on what a supplier could cover are about choices, and would say little if `is_from` or
// `covers` were too strict. So this shows that they take in every plan that could be printed.
pub proof fn plans_are_choices(checked: Plan, supplier: Str) {
  claim if every order in checked.orders { order.supplier == supplier } {
    supply.is_from(checked.choice, checked.entered.quotes, supplier)
  }

  claim every balance in checked.balances {
    if balance.shortages.is_empty() {
      supply.covers(checked.choice, checked.entered.quotes, balance.material)
    }
  }

  quotes = checked.entered.quotes
  prove every at, quote in quotes {
    supply.are_in_stock(checked.choice[at], quote.offers)
      and ((every packs in checked.choice[at] { packs == 0 })
        or any order in checked.orders { order.supplier == quote.supplier })
  } by {
    row_is_ordered(checked.orders, quotes, checked.choice, at)
  }

  prove every balance in checked.balances {
    every need in balance.material.needs {
      coverage.delivered_by(balance.material, checked.orders, need.deadline)
        == supply.chosen_by(checked.choice, quotes, balance.material, need.deadline)
    }
  } by {
    orders_bring_choice(
      checked.orders, quotes, checked.choice, balance.material, need.deadline, quotes.size,
    )
  }
}

// A match group only goes to a supplier who may take it. So if none may, nothing of it is ordered.
pub proof fn groups_go_to_takers(checked: Plan, order: Order, material: Material, group: Name) {
  require checked.orders.has(order) and checked.entered.materials.has(material)
  require material.match_group == group and order.has(material)
  claim supply.may_take(order.supplier, group, checked.entered)

  prove every each in checked.orders { has_stocked_quote(each, checked.entered.quotes) } by {
    order_is_stocked(checked, each)
  }
}

spec fn has_stocked_quote(order: Order, quotes: [Quote]) -> Bool {
  any quote in quotes {
    quote.supplier == order.supplier
      and quote.delivery_date == order.delivery_date
      and every line in order.lines { quote.offers.has(line.offer) and line.offer.stock_packs != 0 }
  }
}

proof fn order_is_stocked(checked: Plan, order: Order) {
  require checked.orders.has(order)
  claim has_stocked_quote(order, checked.entered.quotes)
}

proof fn row_is_ordered(orders: List<Order>, quotes: [Quote], choice: Choice, at: Int) {
  require fits(choice, quotes) and are_orders_for(orders, quotes, choice)
  require 0 <= at < quotes.size
  require every order in orders {
    every line in order.lines {
      if line.offer.stock_packs is some(stock) { line.packs <= stock }
    }
  }

  claim supply.are_in_stock(choice[at], quotes[at].offers)
  claim (every packs in choice[at] { packs == 0 })
    or any order in orders { order.supplier == quotes[at].supplier }

  if quotes_used(choice, quotes.size).find(at) is some(number) {
    prove orders[number].is_for(quotes[at], choice[at])
  }
}

proof fn lines_bring_counts(order: Order, quote: Quote, counts: [Packs], material: Material) {
  require order.is_for(quote, counts)
  claim order.brings(material) == supply.chosen_of(counts, quote.offers, material)

  chosen = range_list(0, counts.size).filter(at => counts[at] > 0)
  pairs = chosen.map(at => (quote.offers[at], counts[at]))
  total = pairs.sum(pair => pair.0.holds(pair.1, material))
  prove order.brings(material) == total
  prove total == chosen.sum(at => quote.offers[at].holds(counts[at], material))
}

proof fn orders_bring_choice(
  orders: [Order],
  quotes: [Quote],
  choice: Choice,
  material: Material,
  date: time.Date,
  end: Int,
) {
  require fits(choice, quotes) and are_orders_for(orders, quotes, choice)
  require 0 <= end <= quotes.size
  claim quotes_used(choice, end).size <= orders.size
  claim coverage.delivered_by(material, orders[..quotes_used(choice, end).size], date)
    == supply.chosen_by(choice, quotes[..end], material, date)

  if end > 0 {
    at = end - 1
    orders_bring_choice(orders, quotes, choice, material, date, at)
    if choice[at].any(packs => packs > 0) {
      order_number(choice, at, quotes.size)
      lines_bring_counts(orders[quotes_used(choice, at).size], quotes[at], choice[at], material)
    }
  }
}

// A quote's order comes right after those of the quotes before it.
proof fn order_number(choice: Choice, at: Int, end: Int) {
  require 0 <= at < end <= choice.size and choice[at].any(packs => packs > 0)
  claim quotes_used(choice, end).get(quotes_used(choice, at).size) == at

  if at < end - 1 { order_number(choice, at, end - 1) }
}
