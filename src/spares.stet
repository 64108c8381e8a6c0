// A line's spare packs are the most that could come off it without making or enlarging a shortage.
// On a quote with terms, they have to pay for themselves.
import ./coverage { Balance }
import ./job { Packs }
import ./pricing
import ./purchase { Order }

// `order` and `line` are positions. `saves` is in cents, and needn't fit in 64 bits as a total
// does.
pub data Spare { order: Size, line: Size, packs: Packs, saves: i128 }

// Lists the lines with spare packs on quotes with terms. It's none if any of those packs could come
// off without raising the total.
pub fn justified(orders: [Order], balances: [Balance]) -> List<Spare>? {
  var spares = List<Spare>()
  for number, order in orders {
    if order.terms.are_flat() { continue }
    for at, line in order.lines {
      for balance in balances {
        if balance.material.name != line.offer.material { continue }
        packs = balance.spare_packs(orders, order.delivery_date, line)
        if packs == 0 { continue }
        fewest = line.packs - packs
        if not all_cost_more(order, at, fewest, line.packs - 1) { return none }
        saves = order.cents_with(at, fewest) - order.cents()
        spares.push(Spare { order: number, line: at, packs, saves })
      }
    }
  }

  spares
}

// Whether the order would cost more with any count from `low` to `high` on this line. There may be
// billions of them, but where neither the price nor the charge changes, the lowest is the cheapest.
fn all_cost_more(order: Order, at: Size, low: Packs, high: Packs) -> Bool {
  require at < order.lines.size and low <= high

  offer = order.lines[at].offer
  if pricing.price(offer, low) == pricing.price(offer, high)
      and order.terms.delivery(order.goods_with(at, low))
        == order.terms.delivery(order.goods_with(at, high)) {
    return order.cents_with(at, low) > order.cents()
  }

  middle = low + (high - low) / 2
  all_cost_more(order, at, low, middle) and all_cost_more(order, at, middle + 1, high)
}
