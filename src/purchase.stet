// A purchase order: what's bought from one quote, and what it costs.
import time { Date }
import ./job { Material, Money, Offer, Packs, Price, Quote }
import ./pricing
import ./terms { Terms }
import ./units { Amount }

pub data Line { offer: Offer, packs: Packs, price: Price, cost: Money }

pub data Order { supplier: Text, delivery_date: Date, terms: Terms, lines: List<Line> }

// The order has the quote's terms, with one line for each offer that's chosen, and no other.
pub spec fn Order.is_for(self, quote: Quote, counts: [Packs]) -> Bool {
  @supplier == quote.supplier
    and @delivery_date == quote.delivery_date
    and @terms.are_of(quote)
    and counts.size == quote.offers.size
    and @lines.map(line => (line.offer, line.packs))
      == range_list(0, counts.size)
        .filter(at => counts[at] > 0)
        .map(at => (quote.offers[at], counts[at]))
}

// Each line has the price that its packs earn, and costs what they come to at that price.
pub spec fn Order.is_priced(self) -> Bool {
  every line in @lines {
    pricing.is_earned(line.price, line.offer, line.packs)
      and pricing.is_cost(line.cost.units, line.offer, line.packs, line.price)
  }
}

pub fn Order.new(quote: Quote, counts: [Packs]) -> Order {
  require counts.size == quote.offers.size
  claim if succeeds { result.is_for(quote, counts) and result.is_priced() }

  var lines = List<Line>()
  for at, offer in quote.offers {
    packs = counts[at]
    if packs == 0 { continue }
    lines.push(Line {
      offer,
      packs,
      price: pricing.price(offer, packs),
      cost: pricing.cost(offer, packs),
    })
  }

  Order {
    supplier: quote.supplier,
    delivery_date: quote.delivery_date,
    terms: Terms.new(quote),
    lines,
  }
}

// What the lines come to, in cents.
pub fn Order.goods(self) -> i128 {
  claim result == @lines.sum(line => line.cost.units)

  @lines.sum(line => i128(line.cost.units))
}

// What the order costs, in cents.
pub spec fn Order.due(self) -> Int { @terms.due(@lines.sum(line => line.cost.units)) }

pub fn Order.cents(self) -> i128 {
  claim result == @due()

  @terms.total(@goods())
}

// What the order would cost with this many packs on one line. With nothing left on it, it wouldn't
// be placed.
pub spec fn Order.due_with(self, at: Size, packs: Packs) -> Int {
  require at < @lines.size

  others = @lines.sum(line => line.cost.units) - @lines[at].cost.units
  if packs == 0 and @lines.size == 1 { return 0 }
  @terms.due(others + pricing.quoted_cents(@lines[at].offer, packs))
}

pub fn Order.goods_with(self, at: Size, packs: Packs) -> i128 {
  require at < @lines.size
  claim if succeeds {
    result
      == @lines.sum(line => line.cost.units)
        - @lines[at].cost.units
        + pricing.quoted_cents(@lines[at].offer, packs)
  }

  @goods() - @lines[at].cost.units + pricing.line_cents(@lines[at].offer, packs)
}

pub fn Order.cents_with(self, at: Size, packs: Packs) -> i128 {
  require at < @lines.size
  claim if succeeds { result == @due_with(at, packs) }

  if packs == 0 and @lines.size == 1 { 0 } else { @terms.total(@goods_with(at, packs)) }
}

pub fn Order.has(self, material: Material) -> Bool {
  claim if @brings(material) > 0 { result }
  claim if result {
    any line in @lines { line.offer.material == material.name }
  }

  @lines.any(line => line.offer.material == material.name)
}

pub spec fn Order.brings(self, material: Material) -> Int {
  @lines.sum(line => line.offer.holds(line.packs, material))
}

pub fn Line.amount(self) -> Amount {
  claim result == @offer.unit.parts(@offer.size) * @packs

  @offer.unit.amount(@offer.size) * @packs
}

// Cheap spare packs can hold more of a material than an Amount does. Half of its range is kept for
// the needs and shortages that are added to them.
pub fn are_measurable(orders: [Order]) -> Bool {
  var room = Map<Text, Amount>()
  for order in orders {
    for line in order.lines {
      edit left = room.get_or_insert(line.offer.material, i128.max_value() / 2)
      if line.packs > left / line.offer.unit.amount(line.offer.size) { return false }
      left -= line.amount()
    }
  }

  true
}
