// Writes a decision for the buyer to read.
import unicode
import ./coverage { Balance }
import ./decision { Decision }
import ./job { Money, Price }
import ./late { NearMiss }
import ./plan { Plan }
import ./preference { Stay }
import ./purchase { Line, Order }
import ./terms { Terms }

pub fn render(decided: Decision, stay: Stay? = none) -> Text {
  chosen = decided.chosen
  var sections = List<Text>()
  for at, order in chosen.orders { sections.push(purchase_order(at + 1, order)) }
  if not chosen.spares.is_empty() { sections.push(spare_packs(chosen)) }
  if cheaper_delivery(chosen.orders) is some(text) { sections.push(text) }
  sections.push(leftovers(chosen.balances))
  if chosen.balances.any(balance => balance.material.match_group is not none) {
    sections.push(match_groups(chosen))
  }

  if not chosen.is_complete() { sections.push(shortages(chosen.balances)) }
  if not chosen.near_misses.is_empty() { sections.push(too_late(chosen.near_misses)) }
  sections.push(single_suppliers(decided))
  sections.push(summary(decided, stay))
  for single in decided.unsettled() {
    sections.push(
      "This plan is provisional: the search of {single.supplier} alone didn't finish, "
        + "and might save up to {money(chosen.total - single.floor)}.\n"
    )
  }

  sections.join("\n")
}

fn purchase_order(number: Int, order: Order) -> Text {
  var rows: List<List<Text>> = [["Material", "Packs", "Pack", "Price", "Cost"]]
  rows.append(order.lines.map(line => order_row(line)))
  rows.append(charge_rows(order.terms, order.goods()))
  rows.push(["Order total", "", "", "", money_in_cents(order.cents())])
  section("Purchase order {number}: {order.supplier}, arriving {order.delivery_date}", rows, [
    :left,
    :right,
    :left,
    :left,
    :right,
  ])
}

fn order_row(line: Line) -> List<Text> {
  offer = line.offer
  size = offer.unit.show(offer.unit.amount(offer.size), :down)
  discount = if line.price < offer.price { " (list {unit_price(offer.price)})" } else { "" }
  [
    offer.material,
    line.packs.with_commas(),
    "{offer.pack} ({size})",
    "{unit_price(line.price)}/{offer.per?.name else offer.pack}{discount}",
    money(line.cost),
  ]
}

fn charge_rows(terms: Terms, goods: i128) -> List<List<Text>> {
  var rows = List<List<Text>>()
  difference = terms.up_to_minimum(goods)
  if difference > 0 {
    rows.push(["Up to minimum", "", "", "(minimum {money(terms.minimum)})", money(difference)])
  }

  delivery = terms.delivery(goods)
  listed = if delivery < terms.list_charge { "(list {money(terms.list_charge)})" } else { "" }
  rows.push(["Delivery", "", "", listed, money(delivery)])
  rows
}

fn spare_packs(chosen: Plan) -> Text {
  var rows: List<List<Text>> = [["Order", "Material", "Pack", "Spare", "Saves"]]
  for spare in chosen.spares {
    offer = chosen.orders[spare.order].lines[spare.line].offer
    saves = money_in_cents(spare.saves)
    rows.push(["{spare.order + 1}", offer.material, offer.pack, spare.packs.with_commas(), saves])
  }

  section("Spare packs", rows, [:left, :left, :left, :right, :right])
}

fn cheaper_delivery(orders: [Order]) -> Text? {
  var rows: List<List<Text>> = [["Order", "Supplier", "Spend more", "Saves"]]
  for at, order in orders {
    goods = order.goods()
    next = order.terms.next_discount(goods) else continue
    rows.push([
      "{at + 1}",
      order.supplier,
      money(next.at_least - Money.units(Int(goods))),
      money(order.terms.delivery(goods) - next.charge),
    ])
  }

  if rows.size == 1 { return none }
  section("Cheaper delivery", rows, [:left, :left, :right, :right])
}

fn leftovers(balances: [Balance]) -> Text {
  var rows: List<List<Text>> = [["Material", "Needed with waste", "Left over"]]
  for balance in balances {
    material = balance.material
    rows.push([
      material.name,
      material.unit.show(balance.needed, :up),
      material.unit.show(balance.leftover, :down),
    ])
  }

  section("Leftovers", rows, [:left, :right, :right])
}

fn match_groups(chosen: Plan) -> Text {
  var members = Map<Text, List<Text>>()
  for balance in chosen.balances {
    group = balance.material.match_group else continue
    members.get_or_insert(group, []).push(balance.material.name)
  }

  var rows: List<List<Text>> = [["Group", "Supplier", "Materials"]]
  for group, names in members {
    rows.push([group, chosen.group_suppliers.get(group) else "not ordered", names.join(", ")])
  }

  section("Match groups", rows, [:left, :left, :left])
}

fn shortages(balances: [Balance]) -> Text {
  var rows: List<List<Text>> = [["Material", "Short", "Deadline"]]
  for balance in balances {
    material = balance.material
    for short in balance.shortages {
      var row: List<Text> = [material.name, material.unit.show(short.amount, :up), "{short.date}"]
      if material.match_group is some(group) { row.push("no one supplier can cover \"{group}\"") }
      rows.push(row)
    }
  }

  section("Shortages", rows, [:left, :right])
}

fn too_late(misses: [NearMiss]) -> Text {
  var rows: List<List<Text>> = [["Material", "Deadline", "Supplier", "Arrives"]]
  for miss in misses {
    rows.push([miss.material, "{miss.deadline}", miss.supplier, "{miss.arrives}"])
  }

  section("Too late for a shortage", rows, [:left, :left, :left, :left])
}

fn single_suppliers(decided: Decision) -> Text {
  if decided.alone.is_empty() { return "No single supplier can fill the whole job.\n" }

  var rows: List<List<Text>> = [["Supplier", "Delivered cost", "This plan saves"]]
  for single in decided.alone.sorted_by(each => each.order.total) {
    var row: List<Text> = [
      single.supplier,
      money(single.order.total),
      money(single.order.total - decided.chosen.total),
    ]
    if single.floor < single.order.total {
      row.push("(its best could be as low as {money(single.floor)})")
    }

    rows.push(row)
  }

  section("Complete orders from a single supplier", rows, [:left, :right, :right])
}

fn summary(decided: Decision, stay: Stay?) -> Text {
  total = decided.chosen.total
  warning = if decided.chosen.is_complete() { "" } else { ", which leaves the shortages above" }
  verdict = if total == decided.floor {
    "This is the cheapest possible."
  } else {
    "This is at most {money(total - decided.floor)} above the cheapest possible, "
      + "which is no less than {money(decided.floor)}."
  }

  // More searching won't close the part of the gap that the buyer chose.
  has_search_gap = total - (stay?.extra else 0) > decided.floor
  advice = if has_search_gap { "A higher --work-limit may narrow that gap.\n" } else { "" }
  usual = if stay is some(outcome) { usual_supplier(decided.chosen, outcome) } else { "" }
  "{usual}Total delivered cost: {money(total)}{warning}\n{verdict}\n{advice}"
}

fn usual_supplier(chosen: Plan, stay: Stay) -> Text {
  claim if result.starts_with("Kept") {
    (every order in chosen.orders { stay.supplier == order.supplier })
      and every balance in chosen.balances { balance.shortages.is_empty() }
  }

  if not chosen.is_complete_from(stay.supplier) {
    doubt = if stay.might_qualify {
      ", but its search didn't finish, and it might qualify"
    } else {
      ""
    }

    return "Not kept with {stay.supplier}{doubt}.\n"
  }

  "Kept with {stay.supplier}, for {money(stay.extra)} more.\n"
}

fn section(title: Str, rows: [List<Text>], alignments: [unicode.Align]) -> Text {
  var text = "{title}\n"
  for line in unicode.format_table(rows, alignments).lines() { text.add("  {line}\n") }
  text
}

fn money(amount: Money) -> Text { amount.text().with_commas() }

// Money only has 64 bits, and what spare packs save can need more.
fn money_in_cents(cents: i128) -> Text {
  require cents >= 0

  "{cents / 100}.{Int(cents % 100).zero_pad(2)}".with_commas()
}

// Shows fractions of a cent only where there are some.
fn unit_price(price: Price) -> Text { price.text().trim_suffix("0").trim_suffix("0").with_commas() }
