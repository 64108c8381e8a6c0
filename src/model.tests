// Small random jobs, and a slow model that tries every order for them. It calls none of the
// program's code. Amounts are whole square meters.
import random
import ./job { Discount, FineMoney, Job, Material, Money, Offer }
import ./samples
import ./units { Measure }

// No random job has a use for more of one pack than this.
const most_packs = 9

pub fn random_job(seed: u64) -> Job {
  var rng = random.new(seed)
  var entered = Job {
    materials: [random_material("Tile", edit rng), random_material("Trim", edit rng)],
    quotes: [],
  }

  if rng.below(5) == 0 { entered.materials[1].match_group = "porch" }

  for _ in 0..2 + rng.below(3) {
    supplier = ["Acme", "Best", "City"][rng.below(3)]
    charge = Money.units(rng.below(4) * rng.below(300))
    entered.quotes.push(samples.quote(supplier, charge, [], day: [1, 1, 10, 10, 15][rng.below(5)]))
  }

  for wanted in entered.materials {
    for number in 0..4 {
      at = rng.below(entered.quotes.size)
      pack = "{wanted.name}-{number}"  // This tells the lines of a report apart.
      entered.quotes[at].offers.push(Offer { ..random_offer(wanted.name, edit rng), pack })
    }
  }

  entered
}

fn random_material(name: Str, edit rng: random.Rng) -> Material {
  var wanted = samples.material(name, Measure(1 + rng.below(3)))
  if rng.below(4) > 0 {
    wanted.needs.push(samples.need(Measure(1 + rng.below(3)), [5, 10, 20, 20][rng.below(4)]))
  }

  if rng.below(2) == 0 { wanted.waste_percent = 50 }
  if rng.below(2) == 0 { wanted.match_group = "hall" }
  wanted
}

pub fn random_offer(name: Str, edit rng: random.Rng, scale: Int = 1) -> Offer {
  size = 1 + rng.below(4 * scale)
  is_per_pack = rng.below(2) == 0

  // Few prices, so that there are ties, and with fractions of a cent.
  var price = (10_000 + 2_525 * rng.below(4)) * (if is_per_pack { size } else { 1 })
  var offer = samples.offer(name, Measure(size), FineMoney.units(price)), at_least = 0
  if not is_per_pack { offer.per = :m2 }
  if rng.below(2) == 0 { offer.stock_packs = rng.below(6 * scale) }
  for _ in 0..rng.below(3) {
    at_least += 1 + rng.below(4 * scale)
    price -= price * rng.below(4) / 10
    offer.discounts.push(Discount { at_least: Measure(at_least), price: FineMoney.units(price) })
  }

  offer
}

// The best order leaves the least short, and then costs the least.
pub data Outcome { short: Int, cents: Int }

pub Outcome is Ordered

pub fn best_order(entered: Job) -> Outcome {
  [tile, trim] = entered.materials else panic("a random job has two materials")
  trim_outcomes = best_by_quotes(entered, trim)
  var outcomes = List<Outcome>()
  for tile_quotes, tiles in best_by_quotes(entered, tile) {
    for trim_quotes, trims in trim_outcomes {
      var cents = tiles.cents + trims.cents, group_suppliers = Map<Text, Set<Text>>()
      for at, quote in entered.quotes {
        if tile_quotes[at] or trim_quotes[at] { cents += quote.delivery_charge.units }
        if tile_quotes[at] and tile.match_group is some(group) {
          group_suppliers.get_or_insert(group, Set()).add(quote.supplier)
        }

        if trim_quotes[at] and trim.match_group is some(group) {
          group_suppliers.get_or_insert(group, Set()).add(quote.supplier)
        }
      }

      // This is the sum of the shares that are short, over a common denominator.
      short = tiles.short * halves_due(trim, 31) + trims.short * halves_due(tile, 31)
      if group_suppliers.all(
        (group, suppliers) => suppliers.size == 1 and may_take(suppliers.keys()[0], group, entered)
      ) {
        outcomes.push(Outcome { short, cents })
      }
    }
  }

  outcomes.min() else panic("ordering nothing is always allowed")
}

// The supplier could deliver a pack of each of the group's materials, by its last deadline.
fn may_take(supplier: Str, group: Str, entered: Job) -> Bool {
  for wanted in entered.materials {
    if wanted.match_group != group { continue }
    last_deadline = wanted.needs.map(need => need.deadline).max() else continue
    packs = entered.quotes
      .filter(quote => quote.supplier == supplier and quote.delivery_date <= last_deadline)
      .flat_map(quote => quote.offers.filter(offer => offer.material == wanted.name))
      .sum(offer => offer.stock_packs else most_packs)
    if packs == 0 { return false }
  }

  true
}

// The best way to buy one material, for each set of quotes that it might come from.
fn best_by_quotes(entered: Job, wanted: Material) -> Map<[Bool; 4], Outcome> {
  var offers = List<(Int, Offer)>(), best = Map<[Bool; 4], Outcome>()
  for at, quote in entered.quotes {
    for offer in quote.offers {
      if offer.material == wanted.name { offers.push((at, offer)) }
    }
  }

  var combinations = 1
  for (_, offer) in offers { combinations *= (offer.stock_packs else most_packs) + 1 }

  for combination in 0..combinations {
    var digits = combination, used = [false; 4], cents = 0
    var missing = wanted.needs.map(need => halves_due(wanted, need.deadline.day))
    for (at, offer) in offers {
      choices = (offer.stock_packs else most_packs) + 1
      packs = digits % choices
      digits /= choices
      if packs > 0 { used[at] = true }
      cents += line_cents(offer, packs)
      for index, need in wanted.needs {
        if entered.quotes[at].delivery_date <= need.deadline {
          missing[index] -= 2 * packs * offer.size.to_int(:down)
        }
      }
    }

    outcome = Outcome { short: max(missing.max() else 0, 0), cents }
    if outcome <= (best.get(used) else outcome) { best[used] = outcome }
  }

  best
}

pub fn halves_due(wanted: Material, day: Int) -> Int {
  meters =
    wanted.needs.sum(need => if need.deadline.day <= day { need.quantity.to_int(:down) } else { 0 })
  meters * (if wanted.waste_percent == 50 { 3 } else { 2 })
}

fn counted(offer: Offer, packs: Int) -> Int {
  if offer.per is none { packs } else { packs * offer.size.to_int(:down) }
}

pub fn line_price(offer: Offer, packs: Int) -> FineMoney {
  var price = offer.price
  for discount in offer.discounts {
    if Measure(counted(offer, packs)) >= discount.at_least { price = discount.price }
  }

  price
}

pub fn line_cents(offer: Offer, packs: Int) -> Int {
  (counted(offer, packs) * line_price(offer, packs).units).ceil_div(100)
}

// The least that `needed` can cost, in cents, or none if there isn't enough stock.
pub fn cheapest_cover(offers: [Offer], needed: Int) -> Int? {
  var cheapest = Map.of_pairs([(0, 0)])
  for offer in offers {
    last_discount = offer.discounts.last()?.at_least else 0
    for amount, spent in copy cheapest {
      for packs in 0..=(offer.stock_packs else max(needed, last_discount.to_int(:up))) {
        reached = min(amount + packs * offer.size.to_int(:down), needed)
        cents = spent + line_cents(offer, packs)
        cheapest[reached] = min(cents, cheapest.get(reached) else cents)
      }
    }
  }

  cheapest.get(needed)
}

// For a job that needs one pack of each material, where every quote offers them all, in order, at
// whole prices.
pub fn cheapest_deliveries(entered: Job) -> Int {
  var totals = List<Int>()
  for subset in 1..1 << entered.quotes.size {
    var total = 0, prices = entered.materials.map(_ => Int.max_value())
    for at, quote in entered.quotes {
      if ((subset >> at) & 1) == 0 { continue }
      total += quote.delivery_charge.to_int(:down)
      for index, offer in quote.offers {
        prices[index] = min(prices[index], offer.price.to_int(:down))
      }
    }

    totals.push(total + prices.sum())
  }

  totals.min() else panic("the job has a quote")
}
