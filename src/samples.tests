// Short ways to build jobs in tests.
import time
import ./job {
  Charge, DeliveryDiscount, Material, Need, Offer, PackSize, Packs, Price, Quote, Spend,
}
import ./units { Quantity }

pub fn march(day: Int) -> time.Date { time.Date.of(2027, 3, day) else panic("not a day of March") }

pub fn need(quantity: Quantity, day: Int) -> Need { Need { quantity, deadline: march(day) } }

// A material that's all due on March 10.
pub fn material(name: Str, quantity: Quantity) -> Material {
  Material { name, unit: :m2, needs: [need(quantity, 10)] }
}

pub fn offer(name: Str, size: PackSize, price: Price) -> Offer {
  Offer { material: name, pack: "box", size, unit: :m2, price }
}

pub fn stocked(name: Str, size: PackSize, price: Price, stock: Packs) -> Offer {
  Offer { ..offer(name, size, price), stock_packs: stock }
}

pub fn matching(name: Str, quantity: Quantity) -> Material {
  Material { ..material(name, quantity), match_group: "hall" }
}

pub fn quote(supplier: Str, charge: Charge, take offers: List<Offer>, day: Int = 1) -> Quote {
  Quote { supplier, delivery_date: march(day), delivery_charge: charge, offers }
}

pub fn over(at_least: Spend, charge: Charge) -> DeliveryDiscount {
  DeliveryDiscount { at_least, charge }
}
