// Short ways to build jobs in tests.
import ./job { Offer, PackSize, Price }

pub fn offer(material: Str, size: PackSize, price: Price) -> Offer {
  Offer { material, pack: "box", size, unit: :m2, price }
}
