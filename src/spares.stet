// A line's spare packs are the most that could come off it without making or enlarging a shortage.
// On a quote with terms, they have to pay for themselves.
import ./coverage { Balance }
import ./job { Packs }
import ./pricing
import ./purchase { Order }

// `order` and `line` are positions. `saves` is in cents, and needn't fit in 64 bits as a total
// does.
pub data Spare { order: Size, line: Size, packs: Packs, saves: i128 }

// On a quote with terms, taking any number of a line's spare packs off would raise the total.
pub spec fn all_save_money(orders: [Order], balances: [Balance]) -> Bool {
  every order in orders { order_saves(order, orders, balances) }
}

spec fn order_saves(order: Order, orders: [Order], balances: [Balance]) -> Bool {
  (order.terms.discounts.is_empty() and order.terms.minimum == 0)
    or every at in 0..order.lines.size {
      every balance in balances { line_saves(order, at, orders, balance) }
    }
}

spec fn line_saves(order: Order, at: Size, orders: [Order], balance: Balance) -> Bool {
  require at < order.lines.size

  line = order.lines[at]
  balance.material.name != line.offer.material or every packs in 1..=line.packs {
    if balance.can_spare(orders, order.delivery_date, line, packs) {
      order.due_with(at, line.packs - packs) > order.due()
    }
  }
}

// It has the most packs that its line could spare, and what taking them off would add to the total.
pub spec fn Spare.is_right(self, orders: [Order], balances: [Balance]) -> Bool {
  order = orders.get(@order) else return false
  line = order.lines.get(@line) else return false
  1 <= @packs <= line.packs
    and @saves == order.due_with(@line, line.packs - @packs) - order.due()
    and any balance in balances {
      balance.material.name == line.offer.material and every packs in 1..=line.packs {
        balance.can_spare(orders, order.delivery_date, line, packs) == (packs <= @packs)
      }
    }
}

// Lists the lines with spare packs on quotes with terms. It's none if any of those packs could come
// off without raising the total.
pub fn justified(orders: [Order], balances: [Balance]) -> List<Spare>? {
  claim if succeeds and result is some(listed) {
    all_save_money(orders, balances) and every spare in listed { spare.is_right(orders, balances) }
  }

  var spares = List<Spare>()
  for number, order in orders {
    if order.terms.are_flat() { continue }
    for at, line in order.lines {
      invariant every done in 0..at {
        every balance in balances { line_saves(order, done, orders, balance) }
      }

      for index, balance in balances {
        invariant every done in balances[..index] { line_saves(order, at, orders, done) }

        if balance.material.name != line.offer.material { continue }
        packs = balance.spare_packs(orders, order.delivery_date, line)
        if packs == 0 { continue }
        fewest = line.packs - packs
        if not all_cost_more(order, at, fewest, line.packs - 1) { return none }
        saves = order.cents_with(at, fewest) - order.cents()
        spares.push(Spare { order: number, line: at, packs, saves })
      }
    }
  }

  spares
}

// Whether the order would cost more with any count from `low` to `high` on this line. There may be
// billions of them, but where neither the price nor the charge changes, the lowest is the cheapest.
fn all_cost_more(order: Order, at: Size, low: Packs, high: Packs) -> Bool {
  require at < order.lines.size and low <= high
  claim if succeeds and result {
    every packs in low..=high { order.due_with(at, packs) > order.due() }
  }

  offer = order.lines[at].offer
  if pricing.price(offer, low) == pricing.price(offer, high)
      and order.terms.delivery(order.goods_with(at, low))
        == order.terms.delivery(order.goods_with(at, high)) {
    prove every packs in low..=high { order.due_with(at, packs) >= order.due_with(at, low) } by {
      pricing.cost_rises(offer, low, packs, high)
    }

    return order.cents_with(at, low) > order.cents()
  }

  middle = low + (high - low) / 2
  all_cost_more(order, at, low, middle) and all_cost_more(order, at, middle + 1, high)
}
