// What a quote charges on top of an order's goods. Goods are in cents, after quantity discounts.
import ./job { Charge, DeliveryDiscount, Quote }

pub data Terms { list_charge: Charge, discounts: List<DeliveryDiscount>, minimum: Charge }

pub fn Terms.new(quote: Quote) -> Terms {
  claim result.are_of(quote)

  Terms {
    list_charge: quote.delivery_charge,
    discounts: quote.delivery_discounts,
    minimum: quote.minimum_order,
  }
}

pub spec fn Terms.are_of(self, quote: Quote) -> Bool {
  @list_charge == quote.delivery_charge
    and @discounts == quote.delivery_discounts
    and @minimum == quote.minimum_order
}

// The quote has no terms beyond its one charge.
pub fn Terms.are_flat(self) -> Bool { @discounts.is_empty() and @minimum == 0 }

// The lowest delivery charge that the goods reach, in cents.
pub spec fn Terms.earned(self, goods: Int) -> Int {
  claim 0 <= result <= @list_charge.units
  claim every discount in @discounts {
    if discount.at_least.units <= goods { result <= discount.charge.units }
  }

  claim result == @list_charge.units or any discount in @discounts {
    discount.at_least.units <= goods and result == discount.charge.units
  }

  reached = @discounts.filter(each => each.at_least.units <= goods).map(each => each.charge.units)
  min(reached.min() else @list_charge.units, @list_charge.units)
}

// All that's paid for an order. What's paid up to the minimum doesn't count toward a discount.
pub spec fn Terms.due(self, goods: Int) -> Int { max(goods, @minimum.units) + @earned(goods) }

pub fn Terms.delivery(self, goods: i128) -> Charge {
  claim result.units == @earned(goods)

  var lowest = @list_charge
  for discount in @discounts {
    if goods >= discount.at_least.units { lowest = min(lowest, discount.charge) }
  }

  lowest
}

pub fn Terms.up_to_minimum(self, goods: i128) -> Charge {
  require goods >= 0
  claim goods + result.units == max(goods, @minimum.units)

  if goods >= @minimum.units { 0 } else { @minimum - job.Money.units(Int(goods)) }
}

pub fn Terms.total(self, goods: i128) -> i128 {
  require goods >= 0
  claim result == @due(goods)

  goods + @up_to_minimum(goods).units + @delivery(goods).units
}

// The nearest discount that would lower the charge that these goods have earned.
pub fn Terms.next_discount(self, goods: i128) -> DeliveryDiscount? {
  claim (result is none) == every discount in @discounts { discount.charge.units >= @earned(goods) }
  claim if result is some(next) {
    @discounts.has(next)
      and next.at_least.units > goods
      and next.charge.units == @earned(next.at_least.units) < @earned(goods)
      and every more in goods..next.at_least.units { @earned(more) == @earned(goods) }
  }

  paid = @delivery(goods)
  @discounts.filter(each => each.charge < paid).min_by(each => (each.at_least, each.charge))
}
