// Reworks a report of one of the model's jobs, as a buyer would with a calculator. It takes only
// the counts of packs from the report, and calls none of the program's code.
import ./job { FineMoney, Job, Material, Money, Offer, Quote }
import ./model { Outcome }
import ./samples

// The lines have no padding, and none is blank.
pub data Reworked { lines: List<Text>, outcome: Outcome }

// `cheapest` is the model's best total. `kept` is the usual supplier, if they should have been
// kept.
pub fn rework(entered: Job, printed: [Text], cheapest: Money, kept: Str? = none) -> Reworked {
  var reworked = Reworked { lines: [], outcome: Outcome { short: 0, cents: 0 } }
  reworked.add_orders(entered, printed)
  reworked.add_spare_packs(entered, printed)
  reworked.add_cheaper_delivery(entered, printed)
  reworked.add_balances(entered, printed)
  reworked.add_single_suppliers(entered)
  reworked.add_summary(cheapest, kept)
  reworked
}

fn packs_of(offer: Offer, printed: [Text]) -> Int {
  line = printed.first_where(each => each.contains(offer.pack)) else return 0
  line.words().list()[1].to_int() else panic("a line's second word is its count of packs")
}

fn quotes_used(entered: Job, printed: [Text]) -> List<Quote> {
  entered.quotes.filter(quote => quote.offers.any(offer => packs_of(offer, printed) > 0))
}

fn goods_of(quote: Quote, printed: [Text]) -> Int {
  quote.offers.sum(offer => model.line_cents(offer, packs_of(offer, printed)))
}

fn order_cents(quote: Quote, printed: [Text]) -> Int {
  if quote.offers.all(offer => packs_of(offer, printed) == 0) { return 0 }
  goods = goods_of(quote, printed)
  goods + model.up_to_minimum(quote, goods) + model.delivery(quote, goods)
}

fn Reworked.add_orders(edit self, entered: Job, printed: [Text]) {
  for at, quote in quotes_used(entered, printed) {
    @lines.push("Purchase order {at + 1}: {quote.supplier}, arriving {quote.delivery_date}")
    @lines.push("Material Packs Pack Price Cost")
    for offer in quote.offers {
      packs = packs_of(offer, printed)
      if packs > 0 { @lines.push(order_line(offer, packs)) }
    }

    goods = goods_of(quote, printed)
    difference = Money.units(model.up_to_minimum(quote, goods))
    if difference > 0 {
      @lines.push("Up to minimum (minimum {quote.minimum_order}) {difference}")
    }

    delivery = Money.units(model.delivery(quote, goods))
    listed = if delivery == quote.delivery_charge { "" } else { " (list {quote.delivery_charge})" }
    @lines.push("Delivery{listed} {delivery}")
    @lines.push("Order total {Money.units(order_cents(quote, printed))}")
    @outcome.cents += order_cents(quote, printed)
  }
}

// Takes packs off each line, one at a time, for as long as the shortages stay the same.
fn Reworked.add_spare_packs(edit self, entered: Job, printed: [Text]) {
  var rows = List<Text>()
  for at, quote in quotes_used(entered, printed) {
    if quote.delivery_discounts.is_empty() and quote.minimum_order == 0 { continue }
    for offer in quote.offers {
      packs = packs_of(offer, printed)
      var spare = 0, saves = 0
      while spare < packs {
        // The first line that names a pack is the one that counts.
        var fewer: List<Text> = ["{offer.material} {packs - spare - 1} {offer.pack}"]
        fewer.extend(printed)
        if shortage_of(entered, fewer) > shortage_of(entered, printed) { break }
        spare += 1
        saves = order_cents(quote, fewer) - order_cents(quote, printed)
        if saves <= 0 {
          rows.push("No report should have {spare} spare of {offer.pack}.")
        }
      }

      if spare == 0 { continue }
      rows.push("{at + 1} {offer.material} {offer.pack} {spare} {Money.units(saves)}")
    }
  }

  if not rows.is_empty() {
    @lines.append(["Spare packs", "Order Material Pack Spare Saves"])
  }

  @lines.append(rows)
}

fn shortage_of(entered: Job, printed: [Text]) -> Int {
  var scratch = Reworked { lines: [], outcome: Outcome { short: 0, cents: 0 } }
  scratch.add_balances(entered, printed)
  scratch.outcome.short
}

// Adds a cent at a time to each order's goods, until its charge falls. No threshold is above 20.00.
fn Reworked.add_cheaper_delivery(edit self, entered: Job, printed: [Text]) {
  var rows = List<Text>()
  for at, quote in quotes_used(entered, printed) {
    goods = goods_of(quote, printed)
    for more in 1..=20_00 {
      saves = model.delivery(quote, goods) - model.delivery(quote, goods + more)
      if saves == 0 { continue }
      rows.push("{at + 1} {quote.supplier} {Money.units(more)} {Money.units(saves)}")
      break
    }
  }

  if not rows.is_empty() {
    @lines.append(["Cheaper delivery", "Order Supplier Spend more Saves"])
  }

  @lines.append(rows)
}

fn order_line(offer: Offer, packs: Int) -> Text {
  paid = model.line_price(offer, packs)
  per = if offer.per is none { offer.pack } else { "m2" }
  listed = if paid == offer.price { "" } else { " (list {price(offer.price)})" }
  "{offer.material} {packs} {offer.pack} ({offer.size.to_int(:down)} m2) "
    + "{price(paid)}/{per}{listed} {Money.units(model.line_cents(offer, packs))}"
}

// Keeps a pile of each material on site, day by day, in halves of a square meter.
fn Reworked.add_balances(edit self, entered: Job, printed: [Text]) {
  all_shares =
    model.halves_due(entered.materials[0], 31) * model.halves_due(entered.materials[1], 31)
  var shortages = List<Text>(), too_late = List<Text>()
  @lines.append(["Leftovers", "Material Needed with waste Left over"])
  for wanted in entered.materials {
    needed = model.halves_due(wanted, 31)
    var pile = 0
    for day in 1..=31 {
      pile += halves_arriving(wanted, day, entered, printed)
      pile -= model.halves_due(wanted, day) - model.halves_due(wanted, day - 1)
      if pile < 0 {
        shortages.push(shortage_line(wanted, -pile, day))
        if too_late_line(wanted, day, entered, printed) is some(line) { too_late.push(line) }
        @outcome.short += -pile * all_shares / needed
        pile = 0
      }
    }

    @lines.push("{wanted.name} {area(needed)} {area(pile)}")
  }

  @add_match_groups(entered, printed)
  if not shortages.is_empty() { @lines.append(["Shortages", "Material Short Deadline"]) }
  @lines.append(shortages)
  if too_late.is_empty() { return }
  @lines.append(["Too late for a shortage", "Material Deadline Supplier Arrives"])
  @lines.append(too_late)
}

fn Reworked.add_match_groups(edit self, entered: Job, printed: [Text]) {
  groups = Set.of(entered.materials.filter_map(wanted => wanted.match_group))
  if not groups.is_empty() { @lines.append(["Match groups", "Group Supplier Materials"]) }
  for group in groups {
    supplier = supplier_of(group, entered, printed) else "not ordered"
    @lines.push("{group} {supplier} {members(group, entered).join(", ")}")
  }
}

fn members(group: Str, entered: Job) -> List<Text> {
  entered.materials.filter(wanted => wanted.match_group == group).map(wanted => Text(wanted.name))
}

// With a split group, this would give several names, which no report has.
fn supplier_of(group: Str, entered: Job, printed: [Text]) -> Text? {
  names = members(group, entered)
  used = entered.quotes.filter(
    quote => quote.offers.any(offer => names.has(offer.material) and packs_of(offer, printed) > 0)
  )
  if used.is_empty() { return none }
  Set.of(used.map(quote => quote.supplier)).keys().join(" and ")
}

fn halves_arriving(wanted: Material, day: Int, entered: Job, printed: [Text]) -> Int {
  entered.quotes
    .filter(quote => quote.delivery_date.day == day)
    .flat_map(quote => quote.offers.filter(offer => offer.material == wanted.name))
    .sum(offer => 2 * offer.size.to_int(:down) * packs_of(offer, printed))
}

fn shortage_line(wanted: Material, halves: Int, day: Int) -> Text {
  line = "{wanted.name} {area(halves)} {samples.march(day)}"
  group = wanted.match_group else return line
  "{line} no one supplier can cover \"{group}\""
}

// Waits, day by day after the deadline, for a quote with a pack to spare.
fn too_late_line(wanted: Material, deadline: Int, entered: Job, printed: [Text]) -> Text? {
  only = if wanted.match_group is some(group) { supplier_of(group, entered, printed) } else { none }
  for day in deadline + 1..=31 {
    for quote in entered.quotes {
      if quote.delivery_date.day != day or (only is some(name) and name != quote.supplier) {
        continue
      }

      for offer in quote.offers.filter(each => each.material == wanted.name) {
        if offer.stock_packs is some(stock) and stock - packs_of(offer, printed) < 1 { continue }
        return "{wanted.name} {samples.march(deadline)} {quote.supplier} {samples.march(day)}"
      }
    }
  }

  none
}

fn Reworked.add_single_suppliers(edit self, entered: Job) {
  var totals = List<(Text, Int)>()
  for supplier in Set.of(entered.quotes.map(quote => quote.supplier)) {
    best = model.best_order_from(supplier, entered)
    if best.short == 0 { totals.push((supplier, best.cents)) }
  }

  if totals.is_empty() {
    @lines.push("No single supplier can fill the whole job.")
    return
  }

  @lines.append([
    "Complete orders from a single supplier",
    "Supplier Delivered cost This plan saves",
  ])
  for (supplier, cents) in totals.sorted_by(each => each.1) {
    @lines.push("{supplier} {Money.units(cents)} {Money.units(cents - @outcome.cents)}")
  }
}

fn Reworked.add_summary(edit self, cheapest: Money, kept: Str?) {
  total = Money.units(@outcome.cents)
  extra = total - cheapest
  if kept is some(usual) { @lines.push("Kept with {usual}, for {extra} more.") }

  warning = if @outcome.short > 0 { ", which leaves the shortages above" } else { "" }
  @lines.push("Total delivered cost: {total}{warning}")
  @lines.push(
    if extra == 0 {
      "This is the cheapest possible."
    } else {
      "This is at most {extra} above the cheapest possible, which is no less than {cheapest}."
    }
  )
}

fn area(halves: Int) -> Text { "{F64(halves) / 2.0} m2" }

fn price(exact: FineMoney) -> Text {
  if exact.units % 100 == 0 { return Money.units(exact.units / 100).text() }
  exact.text().without_trailing_zeros()
}
