// What a line of a purchase order costs. Every printed price comes from here, and not from Python.
import ./job { Discount, Money, Offer, Packs, Price }

// An order's cost, or its count of packs, doesn't fit in 64 bits, or what it brings in an Amount.
pub data OrderTooLarge {}

// How much of what the price counts is in one pack, as a fraction.
data Share { numerator: i128, denominator: i128 } where numerator > 0 and denominator > 0

fn share_per_pack(offer: Offer) -> Share {
  claim if offer.per is some(unit) {
    result.numerator * unit.parts(1) == result.denominator * offer.unit.parts(offer.size)
  } else {
    result.numerator == result.denominator
  }

  per = offer.per else return Share { numerator: 1, denominator: 1 }
  Share {
    numerator: i128(offer.size.units) * offer.unit.size,
    denominator: i128(per.size) * 1_000_000,
  }
}

spec fn earns(offer: Offer, packs: Packs, discount: Discount) -> Bool {
  share = share_per_pack(offer)
  packs * share.numerator * 1_000_000 >= discount.at_least.units * share.denominator
}

fn packs_to_earn(offer: Offer, discount: Discount) -> i128 {
  claim every packs: Packs { (packs >= result) == earns(offer, packs, discount) }

  share = share_per_pack(offer)
  (share.denominator * discount.at_least.units).div_round(share.numerator * 1_000_000, :ceiling)
    else panic("a pack isn't empty")
}

// The buyer gets every discount that the line earns, and no other.
pub spec fn is_earned(paid: Price, offer: Offer, packs: Packs) -> Bool {
  paid <= offer.price
    and (every discount in offer.discounts {
      if earns(offer, packs, discount) { paid <= discount.price }
    })
    and (paid == offer.price or any discount in offer.discounts {
      earns(offer, packs, discount) and paid == discount.price
    })
}

pub fn price(offer: Offer, packs: Packs) -> Price {
  claim is_earned(result, offer, packs)

  var lowest = offer.price
  for discount in offer.discounts {
    if packs >= packs_to_earn(offer, discount) { lowest = min(lowest, discount.price) }
  }

  lowest
}

// Whether `cents` is the exact cost of these packs at this price, rounded up to a cent.
pub spec fn is_cost(cents: Int, offer: Offer, packs: Packs, at: Price) -> Bool {
  share = share_per_pack(offer)
  one_cent = share.denominator * 100
  (cents - 1) * one_cent < packs * at.units * share.numerator <= cents * one_cent
}

pub fn cost(offer: Offer, packs: Packs) -> Money {
  claim if succeeds { is_cost(result.units, offer, packs, price(offer, packs)) }

  Money.units(Int.of(line_cents(offer, packs)) else fail OrderTooLarge {})
}

// What a line of these packs would cost, however large.
pub spec fn quoted_cents(offer: Offer, packs: Packs) -> Int {
  claim result >= 0 and is_cost(result, offer, packs, price(offer, packs))

  share = share_per_pack(offer)
  one_cent = share.denominator * 100
  (packs * price(offer, packs).units * share.numerator + one_cent - 1) / one_cent
}

// Between two counts with the same price, a line's cost never falls.
pub proof fn cost_rises(offer: Offer, low: Packs, packs: Packs, high: Packs) {
  require low <= packs <= high and price(offer, low) == price(offer, high)
  claim quoted_cents(offer, low) <= quoted_cents(offer, packs) <= quoted_cents(offer, high)
}

pub fn line_cents(offer: Offer, packs: Packs) -> i128 {
  claim if succeeds { result == quoted_cents(offer, packs) }

  share = share_per_pack(offer)
  (i128(packs) * price(offer, packs).units).mul_div(
    share.numerator,
    share.denominator * 100,
    :ceiling,
  ) else fail OrderTooLarge {}
}
