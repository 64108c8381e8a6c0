// Applies --prefer: whether the buyer stays with their usual supplier, and what that adds.
import ./decision { Decision }
import ./job { Charge, Money }

// The usual supplier, and the most extra that the buyer will pay to stay with them.
pub data Preference { supplier: Text, allowance: Charge }

// What came of a preference. The supplier was kept if the plan is their complete order.
pub data Stay {
  supplier: Text,
  extra: Money,         // How much the total rose.
  might_qualify: Bool,  // The supplier could be kept at their floor.
}

// Makes the supplier's own order the plan, if that adds at most the allowance to the total.
pub fn Preference.apply(self, take plain: Decision) -> (Decision, Stay) {
  spec decided = result.0
  spec stay = result.1
  claim stay.supplier == @supplier and decided.chosen.entered == plain.chosen.entered
  claim decided.floor == plain.floor and identical(decided.alone, plain.alone)
  claim decided.chosen.total == @total(plain)
  claim stay.extra == decided.chosen.total - plain.chosen.total and 0 <= stay.extra <= @allowance

  // They're kept whenever they may be, and otherwise the plan stays as it is.
  claim decided.chosen.is_complete_from(@supplier) or identical(decided.chosen, plain.chosen)
  claim every single in plain.alone {
    if single.supplier == @supplier
        and single.order.total <= plain.chosen.total + @allowance
        and every other in plain.alone { single.order.total <= other.order.total } {
      decided.chosen.is_complete_from(@supplier)
    }
  }

  claim stay.might_qualify == any single in plain.alone {
    single.supplier == @supplier
      and single.floor <= plain.chosen.total + @allowance
      and every other in plain.alone { single.floor <= other.order.total }
  }

  outcome = Stay {
    supplier: @supplier,
    extra: @total(plain) - plain.chosen.total,
    might_qualify: plain.alone.any(
      single => single.supplier == @supplier and @can_stay_at(single.floor, plain)
    ),
  }

  at = @order_to_take(plain) else return (plain, outcome)
  (plain.choosing_listed(at), outcome)
}

// What the plan would cost once this preference is applied.
pub fn Preference.total(self, plain: Decision) -> Money {
  at = @order_to_take(plain) else return plain.chosen.total
  plain.alone[at].order.total
}

// The position of the supplier's listed order, if that's to replace the plan.
fn Preference.order_to_take(self, plain: Decision) -> Int? {
  if plain.chosen.is_complete_from(@supplier) { return none }
  plain.alone.find_where(
    single => single.supplier == @supplier and @can_stay_at(single.order.total, plain)
  )
}

// No allowance lets the plan cost more than another supplier's complete order (rule 6 in NOTES.md).
fn Preference.can_stay_at(self, total: Money, plain: Decision) -> Bool {
  (total <= plain.chosen.total or total - plain.chosen.total <= @allowance)
    and plain.alone.all(other => total <= other.order.total)
}
