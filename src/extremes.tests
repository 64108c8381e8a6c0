// Random jobs in every unit, whose numbers range from the least that's allowed to the most. No
// model could try all their orders.
import random
import ./job { Discount, FineMoney, Job, Material, Money, Offer }
import ./samples
import ./units { Hundredths, Measure, Unit }

pub fn random_job(seed: u64) -> Job {
  var rng = random.new(seed)
  materials = List.filled_by(1 + rng.below(4), at => random_material("Part {at}", edit rng))
  quotes = List.filled_by(rng.below(6), _ => {
    supplier = ["Acme", "Best", "City"][rng.below(3)]
    offers = List.filled_by(rng.below(7), _ => {
      wanted = materials[rng.below(materials.size)]
      random_offer(wanted, edit rng)
    })

    samples.quote(supplier, Money.units(spread(11, edit rng) - 1), offers, day: 1 + rng.below(4))
  })

  Job { materials, quotes }
}

pub fn random_job_with_terms(seed: u64) -> Job {
  var entered = random_job(seed), rng = random.new(~seed)
  for edit quote in entered.quotes {
    if rng.below(2) == 0 { quote.minimum_order = Money.units(spread(11, edit rng)) }

    var thresholds = List.filled_by(rng.below(3), _ => spread(11, edit rng)).sorted()
    thresholds.dedup()
    var charge = quote.delivery_charge.units
    for threshold in thresholds {
      charge = charge * rng.below(3) / 2
      quote.delivery_discounts.push(samples.over(Money.units(threshold), Money.units(charge)))
    }
  }

  entered
}

// A number from 1 to 10^digits, which is often one of those two.
fn spread(digits: Int, edit rng: random.Rng) -> Int {
  match rng.below(4) {
    0 => 1
    1 => Int(10).pow(digits)
    else => 1 + rng.below(Int(10).pow(1 + rng.below(digits)))
  }
}

fn random_material(name: Str, edit rng: random.Rng) -> Material {
  var wanted = Material { name, unit: Unit.all[rng.below(Unit.all.size)], needs: [] }
  for _ in 0..rng.below(4) {
    wanted.needs.push(samples.need(Measure.units(spread(14, edit rng)), 2 + rng.below(5)))
  }

  if rng.below(2) == 0 { wanted.waste_percent = Hundredths.units(spread(5, edit rng)) }
  if rng.below(2) == 0 { wanted.match_group = "room {rng.below(2)}" }
  wanted
}

fn random_offer(wanted: Material, edit rng: random.Rng) -> Offer {
  kin = Unit.all.filter(unit => unit.dimension == wanted.unit.dimension)
  var price = spread(13, edit rng)
  var offer =
    samples.offer(wanted.name, Measure.units(spread(12, edit rng)), FineMoney.units(price))
  offer.unit = kin[rng.below(kin.size)]
  if rng.below(2) == 0 { offer.per = kin[rng.below(kin.size)] }
  if rng.below(2) == 0 { offer.stock_packs = spread(18, edit rng) - 1 }

  var thresholds = List.filled_by(rng.below(4), _ => spread(14, edit rng)).sorted()
  thresholds.dedup()
  for threshold in thresholds {
    price = price * rng.below(11) / 10
    offer.discounts.push(Discount {
      at_least: Measure.units(threshold),
      price: FineMoney.units(price),
    })
  }

  rng.shuffle(edit offer.discounts)
  offer
}
