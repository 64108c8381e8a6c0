// What the buyer enters: the materials that a job needs, and the suppliers' quotes for them.
import json { Json }
import time
import ./units { Measure, Percent, Quantity, Unit }

pub type Money = Decimal(2)
pub type Charge = Money where 0 <= it <= 1_000_000_000
pub type Spend = Money where 0 < it <= 1_000_000_000

// A price has more places than money, since a screw or a kilogram of sand can cost under a cent.
pub type FineMoney = Decimal(4)
pub type Price = FineMoney where 0 <= it <= 1_000_000_000

pub type PackSize = Measure where 0 < it <= 1_000_000
pub type Packs = Int where it >= 0

// Python's dates start at the year 1.
pub type Day = time.Date where it.year >= 1, "can't be in the year 0"

pub type Name = Text where is_name(it), "can't be blank or hold control characters"

fn is_name(text: Str) -> Bool {
  not text.is_blank() and not text.chars.any(c => c.is_unsafe_to_print())
}

pub data Job { materials: List<Material>, quotes: List<Quote> }

pub data Material {
  name: Name,
  unit: Unit,
  needs: List<Need>,
  waste_percent: Percent = 0,
  match_group: Name? = none,  // Everything in a group has to come from one supplier.
}

pub data Need { quantity: Quantity, deadline: Day }

// What one delivery can bring. A supplier may give several quotes, such as a fast and a slow one.
pub data Quote {
  supplier: Name,
  delivery_date: Day,
  delivery_charge: Charge,
  delivery_discounts: List<DeliveryDiscount> = [],
  minimum_order: Charge = 0,  // If an order's goods come to less, the difference is paid too.
  offers: List<Offer>,
}

// A lower delivery charge for an order whose goods come to enough.
pub data DeliveryDiscount { at_least: Spend, charge: Charge }

pub data Offer {
  material: Name,
  pack: Name,
  size: PackSize,
  unit: Unit,
  price: Price,
  per: Unit? = none,  // What the price and the discounts count. With none, they count packs.
  discounts: List<Discount> = [],
  stock_packs: Packs? = none,  // With none, there's no limit.
}

// A lower price for the whole of a line that's large enough.
pub data Discount { at_least: Quantity, price: Price }

pub Job is Json

pub fn Job.suppliers(self) -> List<Name> {
  claim every quote in @quotes { result.has(quote.supplier) }
  claim every supplier in result {
    any quote in @quotes { quote.supplier == supplier }
  }

  Set.of(@quotes.map(quote => quote.supplier)).keys()
}

// How much of a material these packs hold.
pub spec fn Offer.holds(self, packs: Int, material: Material) -> Int {
  claim if packs >= 0 { result >= 0 }

  if @material == material.name { @unit.parts(@size) * packs } else { 0 }
}

// Whether a delivery on this date would meet any of the material's deadlines.
pub fn Material.is_in_time(self, date: time.Date) -> Bool {
  claim result == any need in @needs { date <= need.deadline }

  @needs.any(need => date <= need.deadline)
}

// How much is needed by a date, with its waste allowance.
pub spec fn Material.needed_by(self, date: time.Date) -> Int {
  @needs.sum(need => if need.deadline <= date { @with_waste(need) } else { 0 })
}

pub spec fn Material.with_waste(self, need: Need) -> Int {
  units.plus_percent(@unit.parts(need.quantity), @waste_percent)
}
