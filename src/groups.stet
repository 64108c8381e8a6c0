// The rules for match groups, as they apply to a plan's orders. supply.stet has those on what the
// quotes could supply. Each rule is a spec function, and `check_NAME` works out `NAME` at run time.
import ./coverage { Balance }
import ./job { Material, Name }
import ./purchase { Order }

fn must_match(a: Material, b: Material) -> Bool {
  a.match_group is not none and a.match_group == b.match_group
}

// All that's ordered of a match group comes from one supplier.
pub spec fn are_matched(materials: [Material], orders: [Order]) -> Bool {
  every a in materials {
    every b in materials {
      if a.match_group is not none and a.match_group == b.match_group {
        every first in orders {
          every second in orders {
            if first.has(a) and second.has(b) { first.supplier == second.supplier }
          }
        }
      }
    }
  }
}

pub fn check_are_matched(materials: [Material], orders: [Order]) -> Bool {
  claim result == are_matched(materials, orders)

  not materials.any(
    material => orders.any(
      order => order.has(material)
        and check_would_mismatch(order.supplier, material, materials, orders)
    )
  )
}

// Another supplier's order has something from the material's match group.
pub spec fn would_mismatch(
  supplier: Str,
  material: Material,
  materials: [Material],
  orders: [Order],
) -> Bool {
  material.match_group is some(group) and any order in orders {
    order.supplier != supplier
      and any other in materials { other.match_group == group and order.has(other) }
  }
}

pub fn check_would_mismatch(
  supplier: Str,
  material: Material,
  materials: [Material],
  orders: [Order],
) -> Bool {
  claim result == would_mismatch(supplier, material, materials, orders)

  materials.any(
    other => must_match(material, other)
      and orders.any(order => order.supplier != supplier and order.has(other))
  )
}

// Whoever is sent an order for part of a match group also brings some of each other part in time.
pub spec fn has_whole_sets(materials: [Material], orders: [Order]) -> Bool {
  every bought in materials {
    every other in materials {
      if must_match(bought, other) and not other.needs.is_empty() {
        every first in orders {
          if first.has(bought) {
            any second in orders {
              second.supplier == first.supplier
                and second.has(other)
                and any need in other.needs { second.delivery_date <= need.deadline }
            }
          }
        }
      }
    }
  }
}

pub fn check_has_whole_sets(
  materials: [Material],
  orders: [Order],
  suppliers: Map<Name, Text>,
) -> Bool {
  proved require are_matched(materials, orders) and are_all_named(suppliers, materials, orders)
  claim if result { has_whole_sets(materials, orders) }

  not materials.any(
    material => material.match_group is some(group)
      and suppliers.has(group)
      and not material.needs.is_empty()
      and not orders.any(order => order.has(material) and material.is_in_time(order.delivery_date))
  )
}

// Each supplier that's named has an order for something in the match group.
pub spec fn are_named_from(
  suppliers: Map<Name, Text>,
  materials: [Material],
  orders: [Order],
) -> Bool {
  every group, supplier in suppliers {
    any material in materials {
      material.match_group == group
        and any order in orders { order.supplier == supplier and order.has(material) }
    }
  }
}

// Each match group that's ordered has a supplier named.
spec fn are_all_named(suppliers: Map<Name, Text>, materials: [Material], orders: [Order]) -> Bool {
  every material in materials {
    if material.match_group is some(group) and any order in orders { order.has(material) } {
      suppliers.has(group)
    }
  }
}

pub fn suppliers_by_group(materials: [Material], orders: [Order]) -> Map<Name, Text> {
  claim are_named_from(result, materials, orders)
  claim are_all_named(result, materials, orders)

  var suppliers = Map<Name, Text>()
  for material in materials {
    group = material.match_group else continue
    order = orders.first_where(each => each.has(material)) else continue
    suppliers[group] = order.supplier
  }

  suppliers
}

// The match groups that have a shortage.
pub fn left_short(balances: [Balance]) -> Set<Name> {
  claim every balance in balances {
    if not balance.shortages.is_empty() and balance.material.match_group is some(group) {
      result.has(group)
    }
  }

  var groups = Set<Name>()
  for balance in balances {
    if not balance.shortages.is_empty() and balance.material.match_group is some(group) {
      groups.add(group)
    }
  }

  groups
}
