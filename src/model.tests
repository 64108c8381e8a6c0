// Small random jobs, and a slow model that tries every order for them. It calls none of the
// program's code. Amounts are whole square meters.
import random
import ./job { Discount, FineMoney, Job, Material, Money, Offer, Quote }
import ./samples
import ./units { Measure }

// No random job has a use for more of one pack than this, except to earn a cheaper delivery.
const most_packs = 9

pub fn random_job(seed: u64) -> Job {
  var rng = random.new(seed)
  var entered = Job {
    materials: [random_material("Tile", edit rng), random_material("Trim", edit rng)],
    quotes: [],
  }

  if rng.below(5) == 0 { entered.materials[1].match_group = "porch" }

  for _ in 0..2 + rng.below(3) {
    supplier = ["Acme", "Best", "City"][rng.below(3)]
    charge = Money.units(rng.below(4) * rng.below(300))
    entered.quotes.push(samples.quote(supplier, charge, [], day: [1, 1, 10, 10, 15][rng.below(5)]))
  }

  for wanted in entered.materials {
    for number in 0..4 {
      at = rng.below(entered.quotes.size)
      pack = "{wanted.name}-{number}"  // This tells the lines of a report apart.
      entered.quotes[at].offers.push(Offer { ..random_offer(wanted.name, edit rng), pack })
    }
  }

  entered
}

// A job where most quotes have terms. It has fewer offers, since there are more orders to try.
pub fn random_job_with_terms(seed: u64) -> Job {
  var entered = random_job(seed), rng = random.new(~seed)
  for edit quote in entered.quotes {
    quote.offers.retain(offer => not offer.pack.ends_with("-3"))
    if rng.below(2) == 0 { quote.minimum_order = Money.units(rng.below(30) * 50) }

    var charge = quote.delivery_charge.units, at_least = 0
    for _ in 0..rng.below(3) {
      at_least += [1 + rng.below(900), 100 + 100 * rng.below(9)][rng.below(2)]
      charge = charge * rng.below(3) / 2
      quote.delivery_discounts.push(samples.over(Money.units(at_least), Money.units(charge)))
    }

    rng.shuffle(edit quote.delivery_discounts)
  }

  // A supplier's deliveries often repeat an offer.
  repeated = copy entered.quotes[0].offers
  if repeated.first() is some(offer) and rng.below(2) == 0 {
    for edit other in entered.quotes[1].offers {
      if other.material != offer.material { continue }
      pack = copy other.pack
      other = Offer { ..offer, pack }
    }
  }

  entered
}

fn random_material(name: Str, edit rng: random.Rng) -> Material {
  var wanted = samples.material(name, Measure(1 + rng.below(3)))
  if rng.below(4) > 0 {
    wanted.needs.push(samples.need(Measure(1 + rng.below(3)), [5, 10, 20, 20][rng.below(4)]))
  }

  if rng.below(2) == 0 { wanted.waste_percent = 50 }
  if rng.below(2) == 0 { wanted.match_group = "hall" }
  wanted
}

pub fn random_offer(name: Str, edit rng: random.Rng, scale: Int = 1) -> Offer {
  size = 1 + rng.below(4 * scale)
  is_per_pack = rng.below(2) == 0

  // Few prices, so that there are ties, and with fractions of a cent.
  var price = (10_000 + 2_525 * rng.below(4)) * (if is_per_pack { size } else { 1 })
  var offer = samples.offer(name, Measure(size), FineMoney.units(price)), at_least = 0
  if not is_per_pack { offer.per = :m2 }
  if rng.below(2) == 0 { offer.stock_packs = rng.below(6 * scale) }
  for _ in 0..rng.below(3) {
    at_least += 1 + rng.below(4 * scale)
    price -= price * rng.below(4) / 10
    offer.discounts.push(Discount { at_least: Measure(at_least), price: FineMoney.units(price) })
  }

  offer
}

// The best order leaves the least short, and then costs the least.
pub data Outcome { short: Int, cents: Int }

pub Outcome is Ordered

pub fn best_order_from(supplier: Str, entered: Job) -> Outcome {
  best_order(Job { ..entered, quotes: entered.quotes.filter(quote => quote.supplier == supplier) })
}

// The least that --within could be for the supplier to be kept, or none if no amount would do.
pub fn cost_of_staying(supplier: Str, entered: Job) -> Money? {
  own = best_order_from(supplier, entered)
  if own.short > 0 { return none }
  if entered.quotes.any(quote => best_order_from(quote.supplier, entered) < own) { return none }
  Money.units(own.cents - best_order(entered).cents)
}

pub fn best_order(entered: Job) -> Outcome {
  [tile, trim] = entered.materials else panic("a random job has two materials")
  trim_ways = ways_by_quotes(entered, trim)
  var outcomes = List<Outcome>()
  for tile_quotes, tiles in ways_by_quotes(entered, tile) {
    for trim_quotes, trims in trim_ways {
      var used = [false; 4], group_suppliers = Map<Text, Set<Text>>()
      for at, quote in entered.quotes {
        used[at] = tile_quotes[at] or trim_quotes[at]
        if tile_quotes[at] and tile.match_group is some(group) {
          group_suppliers.get_or_insert(group, Set()).add(quote.supplier)
        }

        if trim_quotes[at] and trim.match_group is some(group) {
          group_suppliers.get_or_insert(group, Set()).add(quote.supplier)
        }
      }

      // This is the sum of the shares that are short, over a common denominator.
      short = tiles.short * halves_due(trim, 31) + trims.short * halves_due(tile, 31)
      if group_suppliers.all(
        (group, suppliers) => suppliers.size == 1 and may_take(suppliers.keys()[0], group, entered)
      ) {
        outcomes.push(Outcome { short, cents: cheapest_pair(tiles, trims, entered.quotes, used) })
      }
    }
  }

  outcomes.min() else panic("ordering nothing is always allowed")
}

// The supplier could deliver a pack of each of the group's materials, by its last deadline.
fn may_take(supplier: Str, group: Str, entered: Job) -> Bool {
  for wanted in entered.materials {
    if wanted.match_group != group { continue }
    last_deadline = wanted.needs.map(need => need.deadline).max() else continue
    packs = entered.quotes
      .filter(quote => quote.supplier == supplier and quote.delivery_date <= last_deadline)
      .flat_map(quote => quote.offers.filter(offer => offer.material == wanted.name))
      .sum(offer => offer.stock_packs else most_packs)
    if packs == 0 { return false }
  }

  true
}

fn cheapest_pair(tiles: Ways, trims: Ways, quotes: [Quote], used: [Bool; 4]) -> Int {
  var cheapest = Int.max_value()
  for tile_goods, tile_cents in tiles.cents_by_goods {
    for trim_goods, trim_cents in trims.cents_by_goods {
      var cents = tile_cents + trim_cents
      for at, quote in quotes {
        goods = tile_goods[at] + trim_goods[at]
        if used[at] {
          cents += up_to_minimum(quote, goods) + delivery(quote, goods)
        }
      }

      cheapest = min(cheapest, cents)
    }
  }

  cheapest
}

pub fn up_to_minimum(quote: Quote, goods: Int) -> Int { max(quote.minimum_order.units - goods, 0) }

pub fn delivery(quote: Quote, goods: Int) -> Int {
  var cents = quote.delivery_charge.units
  for discount in quote.delivery_discounts {
    if goods >= discount.at_least.units { cents = min(cents, discount.charge.units) }
  }

  cents
}

// Goods beyond this make no difference to what a quote adds to them.
fn last_term(quote: Quote) -> Int {
  thresholds = quote.delivery_discounts.map(discount => discount.at_least.units)
  max(thresholds.max() else 0, quote.minimum_order.units)
}

// The ways that leave the least short. Each has its goods on each quote, as far as they matter.
data Ways { short: Int, cents_by_goods: Map<[Int; 4], Int> }

// The best ways to buy one material, for each set of quotes that it might come from.
fn ways_by_quotes(entered: Job, wanted: Material) -> Map<[Bool; 4], Ways> {
  var offers = List<(Int, Offer, Int)>(), best = Map<[Bool; 4], Ways>(), combinations = 1
  last_terms = entered.quotes.map(quote => last_term(quote))
  last_deadline = wanted.needs.map(need => need.deadline).max() else panic("it has needs")
  for at, quote in entered.quotes {
    for offer in quote.offers {
      if offer.material != wanted.name or quote.delivery_date > last_deadline { continue }
      var most = most_packs
      while line_cents(offer, most) < last_terms[at] { most += 1 }
      choices = (offer.stock_packs else most) + 1
      offers.push((at, offer, choices))
      combinations *= choices
    }
  }

  for combination in 0..combinations {
    var digits = combination, used = [false; 4], goods = [0; 4], cents = 0
    var missing = wanted.needs.map(need => halves_due(wanted, need.deadline.day))
    for (at, offer, choices) in offers {
      packs = digits % choices
      digits /= choices
      if packs > 0 { used[at] = true }
      cents += line_cents(offer, packs)
      goods[at] = min(goods[at] + line_cents(offer, packs), last_terms[at])
      for index, need in wanted.needs {
        if entered.quotes[at].delivery_date <= need.deadline {
          missing[index] -= 2 * packs * offer.size.to_int(:down)
        }
      }
    }

    short = max(missing.max() else 0, 0)
    edit ways = best.get_or_insert(used, Ways { short, cents_by_goods: Map() })
    if short < ways.short { ways = Ways { short, cents_by_goods: Map() } }
    if short == ways.short {
      ways.cents_by_goods[goods] = min(cents, ways.cents_by_goods.get(goods) else cents)
    }
  }

  best
}

pub fn halves_due(wanted: Material, day: Int) -> Int {
  meters =
    wanted.needs.sum(need => if need.deadline.day <= day { need.quantity.to_int(:down) } else { 0 })
  meters * (if wanted.waste_percent == 50 { 3 } else { 2 })
}

fn counted(offer: Offer, packs: Int) -> Int {
  if offer.per is none { packs } else { packs * offer.size.to_int(:down) }
}

pub fn line_price(offer: Offer, packs: Int) -> FineMoney {
  var price = offer.price
  for discount in offer.discounts {
    if Measure(counted(offer, packs)) >= discount.at_least { price = discount.price }
  }

  price
}

pub fn line_cents(offer: Offer, packs: Int) -> Int {
  (counted(offer, packs) * line_price(offer, packs).units).ceil_div(100)
}

// The least that `needed` can cost, in cents, or none if there isn't enough stock.
pub fn cheapest_cover(offers: [Offer], needed: Int) -> Int? {
  var cheapest = Map.of_pairs([(0, 0)])
  for offer in offers {
    last_discount = offer.discounts.last()?.at_least else 0
    for amount, spent in copy cheapest {
      for packs in 0..=(offer.stock_packs else max(needed, last_discount.to_int(:up))) {
        reached = min(amount + packs * offer.size.to_int(:down), needed)
        cents = spent + line_cents(offer, packs)
        cheapest[reached] = min(cents, cheapest.get(reached) else cents)
      }
    }
  }

  cheapest.get(needed)
}

// A job with one quote, for dozens of packs that come to a little under its free delivery. Most of
// a material's sizes have the same price for a square meter, which may have fractions of a cent.
pub fn random_job_near_free_delivery(seed: u64) -> Job {
  var rng = random.new(seed), materials = List<Material>(), offers = List<Offer>(), goods = 0
  for name in ["Tile", "Trim"].first_items(1 + rng.below(4) / 3) {
    rate = (20 + rng.below(20)) * 100 + [0, 0, 50, 20][rng.below(4)]
    needed = 100 + rng.below(100)
    materials.push(samples.material(name, Measure(needed)))
    goods += rate * needed / 100
    for number in 0..3 + rng.below(3) {
      price = rate + [0, 0, 0, 0, 100][rng.below(5)]
      var offer = Offer {
        ..samples.offer(name, Measure(3 + rng.below(7)), FineMoney.units(price)),
        per: :m2,
      }

      if number > 0 and rng.below(4) == 0 { offer.stock_packs = rng.below(30) }
      if rng.below(6) == 0 {
        offer.discounts.push(Discount {
          at_least: Measure(1 + rng.below(200)),
          price: FineMoney.units(price - 100),
        })
      }

      offers.push(offer)
    }
  }

  var quote = samples.quote("Acme", 10, offers)
  quote.delivery_discounts.push(samples.over(Money.units(goods + rng.below(1100)), 0))
  if rng.below(4) == 0 { quote.minimum_order = Money.units(goods + rng.below(1100)) }
  Job { materials, quotes: [quote] }
}

// The least that a job can cost from its one quote, in cents, or none if that's above `most`.
pub fn cheapest_from_one_quote(entered: Job, most: Int) -> Int? {
  [quote] = entered.quotes else panic("the job has one quote")
  var possible_goods: List<Int> = [0]
  for wanted in entered.materials {
    var amounts = Map.of(possible_goods, goods => (goods, 0))
    for offer in quote.offers.filter(each => each.material == wanted.name) {
      costs = List.filled_by((offer.stock_packs else 300) + 1, packs => line_cents(offer, packs))
      for spent, amount in copy amounts {
        for packs, cents in costs {
          if spent + cents > most { continue }
          edit best = amounts.get_or_insert(spent + cents, 0)
          best = max(best, amount + packs * offer.size.to_int(:down))
        }
      }
    }

    amounts.retain((_, amount) => 2 * amount >= halves_due(wanted, 31))
    possible_goods = amounts.keys()
  }

  possible_goods
    .map(goods => goods + up_to_minimum(quote, goods) + delivery(quote, goods))
    .filter(total => total <= most)
    .min()
}

// For a job that needs one pack of each material, where every quote offers them all, in order, at
// whole prices.
pub fn cheapest_deliveries(entered: Job) -> Int {
  var totals = List<Int>()
  for subset in 1..1 << entered.quotes.size {
    var total = 0, prices = entered.materials.map(_ => Int.max_value())
    for at, quote in entered.quotes {
      if ((subset >> at) & 1) == 0 { continue }
      total += quote.delivery_charge.to_int(:down)
      for index, offer in quote.offers {
        prices[index] = min(prices[index], offer.price.to_int(:down))
      }
    }

    totals.push(total + prices.sum())
  }

  totals.min() else panic("the job has a quote")
}
