// Sets what arrives of a material against what's needed, to find its shortages and its leftover.
import time { Date }
import ./job { Material, Packs }
import ./purchase { Line, Order }
import ./units { Amount }

// An amount that arrives on a date, or is due or short by it.
pub data Dated { date: Date, amount: Amount } where amount >= 0

spec fn sum_of(entries: [Dated]) -> Int { entries.sum(entry => entry.amount) }

fn total(entries: [Dated]) -> Amount {
  claim result == sum_of(entries)

  entries.sum(entry => entry.amount)
}

spec fn sum_by(entries: [Dated], date: Date) -> Int {
  claim 0 <= result <= sum_of(entries)

  entries.sum(entry => if entry.date <= date { entry.amount } else { 0 })
}

pub fn total_by(entries: [Dated], date: Date) -> Amount {
  claim result == sum_by(entries, date)

  entries.sum(entry => if entry.date <= date { entry.amount } else { 0 })
}

// A material's needs with their waste allowance, earliest first.
pub fn requirements(material: Material) -> List<Dated> {
  claim sum_of(result) == material.needs.sum(need => material.with_waste(need))
  claim every date: Date { sum_by(result, date) == material.needed_by(date) }
  claim every need in material.needs {
    any entry in result { entry.date == need.deadline }
  }

  claim every entry in result {
    any need in material.needs { entry.date == need.deadline }
  }

  material.needs
    .map(need => Dated {
      date: need.deadline,
      amount: material.unit.amount(need.quantity, material.waste_percent),
    })
    .sorted_by(entry => entry.date)
}

spec fn unaccounted(due: [Dated], arrivals: [Dated], named: [Dated], date: Date) -> Int {
  sum_by(due, date) - sum_by(arrivals, date) - sum_by(named, date)
}

pub spec fn are_in_order(entries: [Dated]) -> Bool {
  every i in 0..entries.size {
    every j in 0..i { entries[j].date < entries[i].date }
  }
}

// What each deadline lacks, beyond what was already named as short at an earlier one.
fn shortages(due: [Dated], arrivals: [Dated]) -> List<Dated> {
  require every i in 0..due.size {
    every j in 0..i { due[j].date <= due[i].date }
  }

  // Whatever is due by a deadline has arrived by then, or is named as short by then.
  claim every need in due { unaccounted(due, arrivals, result, need.date) <= 0 }

  // No shortage is overstated, or named twice.
  claim every short in result {
    short.amount > 0 and unaccounted(due, arrivals, result, short.date) == 0
  }

  claim every short in result {
    any need in due { need.date == short.date }
  }

  claim are_in_order(result)

  var named = List<Dated>()
  for at, need in due {
    invariant every done in due[..at] { unaccounted(due, arrivals, named, done.date) <= 0 }
    invariant every short in named { at > 0 and short.date <= due[at - 1].date }

    date = need.date
    missing = total_by(due, date) - total_by(arrivals, date) - total_by(named, date)
    if missing > 0 { named.push(Dated { date, amount: missing }) }
  }

  named
}

// What remains at the end. A late delivery doesn't make up for a shortage, so it's left over too.
fn leftover(due: [Dated], arrivals: [Dated]) -> Amount {
  claim 0 <= result <= sum_of(arrivals)

  total(arrivals) + total(shortages(due, arrivals)) - total(due)
}

pub data Balance { material: Material, needed: Amount, shortages: List<Dated>, leftover: Amount }

pub spec fn delivered_by(material: Material, orders: [Order], date: Date) -> Int {
  orders.sum(order => if order.delivery_date <= date { order.brings(material) } else { 0 })
}

// What's needed by a date, less what the orders bring by then and what's named as short by then.
spec fn Balance.unmet(self, orders: [Order], date: Date) -> Int {
  @material.needed_by(date) - delivered_by(@material, orders, date) - sum_by(@shortages, date)
}

// Each need is met by its deadline or named as short. Each shortage is exactly what one of the
// deadlines lacks, and no deadline has two.
pub spec fn Balance.has_shortages_of(self, orders: [Order]) -> Bool {
  (every need in @material.needs { @unmet(orders, need.deadline) <= 0 })
    and (every short in @shortages {
      short.amount > 0
        and @unmet(orders, short.date) == 0
        and any need in @material.needs { need.deadline == short.date }
    })
    and are_in_order(@shortages)
}

// The leftover is what's delivered, less what's used, which is all that's needed and isn't short.
// It's never negative, and never more than was delivered.
pub spec fn Balance.has_leftover_of(self, orders: [Order]) -> Bool {
  delivered = orders.sum(order => order.brings(@material))
  @needed == @material.needs.sum(need => @material.with_waste(need))
    and @leftover == delivered - (@needed - sum_of(@shortages))
    and 0 <= @leftover <= delivered
}

pub fn Balance.new(material: Material, orders: [Order]) -> Balance {
  claim result.material == material
  claim result.has_shortages_of(orders) and result.has_leftover_of(orders)

  due = requirements(material)
  arrivals = deliveries(material, orders)
  Balance {
    material,
    needed: total(due),
    shortages: shortages(due, arrivals),
    leftover: leftover(due, arrivals),
  }
}

// With this many fewer of the line's packs arriving on this date, no shortage would be new or
// larger.
pub spec fn Balance.can_spare(
  self,
  orders: [Order],
  arrival: Date,
  line: Line,
  packs: Int,
) -> Bool {
  every need in @material.needs {
    if arrival <= need.deadline {
      @unmet(orders, need.deadline) + line.offer.unit.parts(line.offer.size) * packs <= 0
    }
  }
}

// The most packs that could come off a line of this material, which arrives on this date.
pub fn Balance.spare_packs(self, orders: [Order], arrival: Date, line: Line) -> Packs {
  claim result <= line.packs
  claim every packs in 1..=line.packs {
    @can_spare(orders, arrival, line, packs) == (packs <= result)
  }

  due = requirements(@material)
  arrivals = deliveries(@material, orders)
  size = line.offer.unit.amount(line.offer.size)
  var spare = line.packs
  for at, need in @material.needs {
    invariant every packs in 1..=line.packs {
      (packs <= spare) == every done in @material.needs[..at] {
        if arrival <= done.deadline { @unmet(orders, done.deadline) + size * packs <= 0 }
      }
    }

    date = need.deadline
    if date < arrival { continue }
    on_site = total_by(arrivals, date) + total_by(@shortages, date) - total_by(due, date)
    if on_site / size < spare { spare = Int(on_site / size) }
  }

  spare
}

fn deliveries(material: Material, orders: [Order]) -> List<Dated> {
  claim sum_of(result) == orders.sum(order => order.brings(material))
  claim every date: Date { sum_by(result, date) == delivered_by(material, orders, date) }

  var arrivals = List<Dated>()
  for order in orders {
    for line in order.lines {
      if line.offer.material == material.name {
        arrivals.push(Dated { date: order.delivery_date, amount: line.amount() })
      }
    }
  }

  arrivals
}
