// Sets what arrives of a material against what's needed, to find its shortages and its leftover.
import time { Date }
import ./job { Material }
import ./purchase { Order }
import ./units { Amount }

// An amount that arrives on a date, or is due or short by it.
pub data Dated { date: Date, amount: Amount } where amount >= 0

pub fn total(entries: [Dated]) -> Amount { entries.sum(entry => entry.amount) }

spec fn sum_by(entries: [Dated], date: Date) -> Int {
  claim result >= 0

  entries.sum(entry => if entry.date <= date { entry.amount } else { 0 })
}

fn total_by(entries: [Dated], date: Date) -> Amount {
  claim result == sum_by(entries, date)

  entries.sum(entry => if entry.date <= date { entry.amount } else { 0 })
}

// A material's needs with their waste allowance, earliest first.
pub fn requirements(material: Material) -> List<Dated> {
  material.needs
    .map(need => Dated {
      date: need.deadline,
      amount: material.unit.amount(need.quantity, material.waste_percent),
    })
    .sorted_by(entry => entry.date)
}

spec fn unaccounted(due: [Dated], arrivals: [Dated], named: [Dated], date: Date) -> Int {
  sum_by(due, date) - sum_by(arrivals, date) - sum_by(named, date)
}

// What each deadline lacks, beyond what was already named as short at an earlier one.
pub fn shortages(due: [Dated], arrivals: [Dated]) -> List<Dated> {
  require every i in 0..due.size {
    every j in 0..i { due[j].date <= due[i].date }
  }

  // Whatever is due by a deadline has arrived by then, or is named as short by then.
  claim every need in due { unaccounted(due, arrivals, result, need.date) <= 0 }

  // No shortage is overstated, or named twice.
  claim every short in result {
    short.amount > 0 and unaccounted(due, arrivals, result, short.date) == 0
  }

  var named = List<Dated>()
  for at, need in due {
    invariant every done in due[..at] { unaccounted(due, arrivals, named, done.date) <= 0 }
    invariant every short in named { at > 0 and short.date <= due[at - 1].date }
    invariant every short in named {
      short.amount > 0 and unaccounted(due, arrivals, named, short.date) == 0
    }

    date = need.date
    missing = total_by(due, date) - total_by(arrivals, date) - total_by(named, date)
    if missing > 0 { named.push(Dated { date, amount: missing }) }
  }

  named
}

// What remains at the end. A late delivery doesn't make up for a shortage, so it's left over too.
pub fn leftover(due: [Dated], arrivals: [Dated]) -> Amount {
  total(arrivals) + total(shortages(due, arrivals)) - total(due)
}

pub data Balance { material: Material, shortages: List<Dated>, leftover: Amount }

pub fn Balance.new(material: Material, orders: [Order]) -> Balance {
  var arrivals = List<Dated>()
  for order in orders {
    for line in order.lines {
      if line.offer.material == material.name {
        arrivals.push(Dated { date: order.delivery_date, amount: line.amount() })
      }
    }
  }

  due = requirements(material)
  Balance { material, shortages: shortages(due, arrivals), leftover: leftover(due, arrivals) }
}
